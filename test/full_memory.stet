// Fills the built server's memory, and tries each way of stopping cargo that mustn't fly, or a
// person who mustn't work. None of them can wait for room.
import exec
import json
import ./filling { fill }
import ./live { call, post }
import ./setup { Team, check, closed_flight, usual_words }

fn report(field: Str, id: Text) -> Text {
  json.object().put(field, [id]).put("reason", usual_words).finish()
}

fn main() {
  server = live.start([exec.Variable { name: "STET_MEMORY", value: "64M" }])
  team = setup.hire_team()
  Team { agent, screener, supervisor } = team
  setup.add_categories(supervisor)
  failed = closed_flight(team, 1, "FOOD")
  mixed = closed_flight(team, 2, "ACID")
  held = closed_flight(team, 3, "FOOD")
  flying = closed_flight(team, 4, "FOOD")
  post(supervisor, "/flights/{flying.id}/depart")
  post(agent, "/waybills/{held.waybill}/missing", report("pieces", held.spare))

  // Reports and reweighings are ordinary writes. So is a find, but the store may let one through,
  // like an offload.
  fill(screener, failed.spare)
  if agent.get("/healthz").status != 200 { panic("a full desk isn't reachable") }
  correction = json.object().put("weight_kg", 2).put("reason", usual_words)
  post(agent, "/pieces/{flying.spare}/reweigh", correction.finish(), 507)
  post(agent, "/waybills/{flying.waybill}/missing", report("pieces", flying.spare), 507)
  post(supervisor, "/flights/{flying.id}/arrive", report("missing", flying.aboard[1]), 507)

  // These pieces are on a closed flight, in the warehouse, in the air and missing.
  for id in [failed.aboard[0], mixed.spare, flying.aboard[0], held.spare] {
    fill(screener, failed.spare)
    post(screener, "/pieces/{id}/checks", check("failed"), 201)
  }

  fill(screener, failed.spare)
  pair = json.object().put("first", "ACID").put("second", "FOOD").put("reason", usual_words)
  post(supervisor, "/incompatibilities", pair.finish(), 201)

  // A removal needs room for its entry too.
  fill(screener, failed.spare)
  _ = call(supervisor, "DELETE", "/incompatibilities/ACID/FOOD", "", 204)
  recorded = call(agent, "GET", "/incompatibilities/history", "", 200)
  for at, kind in ["added", "removed"] {
    event = recorded.at("items").item(at).at("event")
    if event.at("type").text() != kind or event.at("reason").text() != usual_words {
      panic("the pair isn't on record as {kind}")
    }
  }

  fill(screener, failed.spare)
  post(supervisor, "/flights/{held.id}/reopen", json.object().put("reason", usual_words).finish())

  fill(screener, failed.spare)
  _ = call(live.admin(), "DELETE", "/staff/screener", "", 204)

  for flight in [failed.id, mixed.id, held.id] {
    if call(agent, "GET", "/flights/{flight}", "", 200).at("status").text() != "open" {
      panic("{flight} is still closed")
    }
  }

  live.stop(server)
}
