// Reading the server's replies, for the scenario tests.
import json
import server/scenarios { Reply }

// The items of a reply's list, each of which can be read like a reply.
pub fn items(reply: Reply, list: Str = "items") -> List<Reply> {
  List.filled_by(reply.int_at("{list}.size"), at => {
    Reply { end: reply.end, body: reply.json_at("{list}.{at}") }
  })
}

// One field of each item, as text.
pub fn column(reply: Reply, field: Str, list: Str = "items") -> List<Text> {
  items(reply, list).map(item => item.text_at(field))
}

// The same, as JSON.
pub fn json_column(reply: Reply, field: Str, list: Str = "items") -> List<Text> {
  items(reply, list).map(item => item.json_at(field))
}

// Expects a 409 with this code, which names just these pieces if any are given.
pub fn expect_refusal(reply: Reply, code: Str, ids: [Text] = []) {
  expect reply.status() == 409 and reply.text_at("error") == code
  if not ids.is_empty() { expect reply.json_at("details.pieces") == json.encode(ids) }
}
