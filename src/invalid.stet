// Refuses a request whose fields each have the right type, but make no sense together.
import error

pub fn field(path: Str, take reason: error.Sentence) -> error.Error {
  error.with_field(error.bad_request(reason, code: "invalid"), path)
}
