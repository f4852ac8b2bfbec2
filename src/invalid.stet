// Refuses a request whose fields each have the right type, but make no sense together.
import error
import json
import server/http

pub fn field(path: Str, take reason: error.Sentence) -> error.Error {
  error.with_field(error.bad_request(reason, code: "invalid"), path)
}

// Like `field`, but the message ends by quoting part of the stanza, such as a letter or a
// manuscript's name. An error's reason is logged and a stanza is private, so the quotation travels
// as the one value of the error's "sentence", which isn't logged.
pub fn quoting(path: Str, take reason: error.Sentence, quotation: Str) -> error.Error {
  error.with_sentence(field(path, reason), `{quotation}`, [("quotation", quotation)])
}

// Returns none unless `quoting` made the error.
pub fn quotation_in(failure: error.Error) -> Text? {
  some((_, [("quotation", quotation)])) = failure.sentence() else return none
  quotation
}

// Responds as `http.coded_errors` does, which would leave out a quotation.
pub fn respond(request: http.Request, failure: error.Error) -> http.Response {
  quotation = quotation_in(failure) else return http.coded_errors(request, failure)
  body = json.object()
    .put("error", failure.client_code())
    .put("message", "{failure.public_message()}: \"{quotation}\"")
    .put("field", error.field_of(failure))
  http.json(failure.status, body.finish())
}
