// For writes that take no body. Whoever sends one anyway mustn't think that it was acted on.
import error
import json { Json }
import server/http

data NoFields is Json {}

// Fails unless the body is empty or `{}`.
pub fn expect_empty(body: http.Body) {
  if body.bytes.is_empty() { return }
  _ = json.decode_strict<NoFields>(body.bytes) catch _ {
    fail error.bad_request("this request takes no body, so nothing was done")
  }
}
