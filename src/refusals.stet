// Refusals that say more than a message can, such as which pieces are at fault.
import error { Error }
import json { Json }
import server/http { Request, Response }

pub fn with_details<T: Json>(take refusal: Error, details: T) -> Error {
  error.with_attachment(refusal, "details", copy json.encode(details).bytes)
}

// Makes the response for every failure.
pub fn respond(request: Request, failure: Error) -> Response {
  [("details", details)] = failure.attachments() else return http.coded_errors(request, failure)
  body = json.object()
    .put("error", failure.client_code())
    .put("message", failure.public_message())
    .put("details", json.decode<json.RawJson>(details) catch _ { panic("with_details wrote it") })
  http.json(failure.status, body.finish())
}
