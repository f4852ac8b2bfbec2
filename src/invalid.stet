// Refuses a request whose fields each have the right type, but make no sense together.
import error
import json
import server/http

pub fn field(path: Str, take reason: error.Sentence) -> error.Error {
  error.with_field(error.bad_request(reason, code: "invalid"), path)
}

// An error's reason is logged, and a stanza is private, so the letters are kept beside the reason.
pub fn quoting(path: Str, take reason: error.Sentence, letters: Str) -> error.Error {
  error.with_sentence(field(path, reason), `"{letters}"`, [("letters", letters)])
}

// Responds as `http.coded_errors` does, which would leave out the letters that an error quotes.
pub fn respond(request: http.Request, failure: error.Error) -> http.Response {
  some((_, [("letters", letters)])) =
    failure.sentence() else return http.coded_errors(request, failure)
  body = json.object()
    .put("error", failure.client_code())
    .put("message", "{failure.public_message()}: \"{letters}\"")
    .put("field", error.field_of(failure))
  http.json(failure.status, body.finish())
}
