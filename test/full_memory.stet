// Fills the built server's memory, and tries each way of stopping cargo that mustn't fly, or a
// person who mustn't work. None of them can wait for room.
import exec
import json
import ./filling { check, closed_flight, fill, usual_words }
import ./live { call, hire, post }

fn report(field: Str, id: Text) -> Text {
  json.object().put(field, [id]).put("reason", usual_words).finish()
}

fn main() {
  server = live.start([exec.Variable { name: "STET_MEMORY", value: "64M" }])
  (agent, screener, supervisor) = (hire("agent"), hire("screener"), hire("supervisor"))
  filling.add_categories(supervisor)
  failed = closed_flight(agent, screener, supervisor, 1, "FOOD")
  mixed = closed_flight(agent, screener, supervisor, 2, "ACID")
  held = closed_flight(agent, screener, supervisor, 3, "FOOD")
  flying = closed_flight(agent, screener, supervisor, 4, "FOOD")
  post(supervisor, "/flights/{flying}/depart")
  post(agent, "/waybills/074-00000003/missing", report("pieces", "074-00000003-3"))

  // Reports and reweighings are ordinary writes. So is a find, but the store may let one through,
  // like an offload.
  fill(screener)
  if agent.get("/healthz").status != 200 { panic("a full desk isn't reachable") }
  correction = json.object().put("weight_kg", 2).put("reason", usual_words)
  post(agent, "/pieces/074-00000004-3/reweigh", correction.finish(), 507)
  post(agent, "/waybills/074-00000004/missing", report("pieces", "074-00000004-3"), 507)
  post(supervisor, "/flights/{flying}/arrive", report("missing", "074-00000004-2"), 507)

  // These pieces are on a closed flight, in the warehouse, in the air and missing.
  for id in ["074-00000001-1", "074-00000002-3", "074-00000004-1", "074-00000003-3"] {
    fill(screener)
    post(screener, "/pieces/{id}/checks", check("failed"), 201)
  }

  fill(screener)
  pair = json.object().put("first", "ACID").put("second", "FOOD").put("reason", usual_words)
  post(supervisor, "/incompatibilities", pair.finish(), 201)

  // A removal needs room for its entry too.
  fill(screener)
  _ = call(supervisor, "DELETE", "/incompatibilities/ACID/FOOD", "", 204)
  recorded = call(agent, "GET", "/incompatibilities/history", "", 200)
  for at, kind in ["added", "removed"] {
    event = recorded.at("items").item(at).at("event")
    if event.at("type").text() != kind or event.at("reason").text() != usual_words {
      panic("the pair isn't on record as {kind}")
    }
  }

  fill(screener)
  post(supervisor, "/flights/{held}/reopen", json.object().put("reason", usual_words).finish())

  fill(screener)
  _ = call(live.admin(), "DELETE", "/staff/screener", "", 204)

  for flight in [failed, mixed, held] {
    if call(agent, "GET", "/flights/{flight}", "", 200).at("status").text() != "open" {
      panic("{flight} is still closed")
    }
  }

  live.stop(server)
}
