// Refusals that say more than a message can, such as which pieces are at fault.
import error { Error }
import json { Json }
import server/http { Request, Response }

pub fn with_details<T: Json>(take refusal: Error, details: T) -> Error {
  error.with_attachment(refusal, "details", copy json.encode(details).bytes)
}

// Makes the response for every failure.
pub fn respond(request: Request, failure: Error) -> Response {
  [("details", details)] = failure.attachments() else return http.coded_errors(request, failure)
  written = json.decode<json.RawJson>(details) catch _ { panic("with_details wrote it") }
  response(failure.status, failure.client_code(), failure.public_message(), written)
}

// A 5xx loses its details on the way to `respond`, so a handler returns this instead of failing.
pub fn response<T: Json>(status: u16, code: Str, message: Str, details: T) -> Response {
  body = json.object().put("error", code).put("message", message).put("details", details)
  http.json(status, body.finish())
}
