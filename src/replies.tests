// Reading the server's replies, for the scenario tests.
import json
import server/scenarios { Reply }
import ./desk { Team }

// The items of a reply's list, each of which can be read like a reply.
pub fn items(reply: Reply, list: Str = "items") -> List<Reply> {
  List.filled_by(reply.int_at("{list}.size"), at => {
    Reply { end: reply.end, body: reply.json_at("{list}.{at}") }
  })
}

// One field of each item, as text.
pub fn column(reply: Reply, field: Str, list: Str = "items") -> List<Text> {
  items(reply, list).map(item => item.text_at(field))
}

// The same, as JSON.
pub fn json_column(reply: Reply, field: Str, list: Str = "items") -> List<Text> {
  items(reply, list).map(item => item.json_at(field))
}

// A refusal's status, code and message.
pub fn refusal_of(reply: Reply) -> (Int, Text, Text) {
  (reply.status(), reply.text_at("error"), reply.text_at("message"))
}

// Expects a 409 with this code, which names just these pieces if any are given.
pub fn expect_refusal(reply: Reply, code: Str, ids: [Text] = []) {
  expect reply.status() == 409 and reply.text_at("error") == code
  if not ids.is_empty() { expect reply.json_at("details.pieces") == json.encode(ids) }
}

// ## Looking things up as the agent

// The ids on the first page of a list.
pub fn listed(team: Team, path: Str) -> List<Text> { column(team.agent.get(path), "id") }

pub fn weight_of(team: Team, path: Str) -> Text { team.agent.get(path).json_at("weight_kg") }

pub fn expect_piece(team: Team, id: Str, kind: Str, airport: Str, screening: Str) {
  shown = team.agent.get("/pieces/{id}")
  expect shown.json_at("place") == json.object().put("type", kind).put("airport", airport).finish()
  expect shown.text_at("screening") == screening
}

// One field of each entry in a piece's history, as JSON.
pub fn entries(team: Team, id: Str, field: Str) -> List<Text> {
  json_column(team.agent.get("/pieces/{id}/history"), field)
}

// The event that `desk.reweigh` leaves in a history.
pub fn reweighed(from: Str, to: Str) -> Text {
  `{"type":"reweighed","from_kg":` + from + `,"to_kg":` + to + `,"reason":"On the scale"}`
}
