// With memory full, a large shipment can still be read through the paged lists.
import exec
import json { Json }
import tasks
import ./filling
import ./live { call, listed, post }
import ./setup { Team }

const piece_count = 3_000
const number = "074-12345675"

data NewPiece is Json { weight_kg: Int, category: Text }

// Returns a closed flight that has all of the shipment's pieces.
fn close_large_flight(team: Team, ids: [Text]) -> Text {
  Team { agent, screener, supervisor } = team
  shipment = json.object()
    .put("number", number)
    .put("shipper", "a")
    .put("consignee", "b")
    .put("description", "c")
    .put("origin", "AMS")
    .put("destination", "JFK")
    .put("piece_count", piece_count)
    .put("pieces", List.filled(piece_count, NewPiece { weight_kg: 1, category: "FOOD" }))
  post(agent, "/waybills", shipment.finish(), 201)

  schedule =
    `{"number":"KL641","date":"2027-03-02","origin":"AMS","destination":"JFK","capacity_kg":3000}`
  flight = call(supervisor, "POST", "/flights", schedule, 201).at("id").text()
  pass = setup.check("passed")
  _ = tasks.map(ids, max_tasks: 16, id => post(screener, "/pieces/{id}/checks", pass, 201))
  post(agent, "/flights/{flight}/assign", json.object().put("pieces", ids).finish())
  post(supervisor, "/flights/{flight}/close")
  flight
}

fn main() {
  server = live.start([exec.Variable { name: "STET_MEMORY", value: "64M" }])
  team = setup.hire_team()
  setup.add_categories(team.supervisor)
  ids = List.filled_by(piece_count, at => "{number}-{at + 1}")
  flight = close_large_flight(team, ids)
  filling.fill(team.screener, ids[0])

  // These come whole, so there may be no room for them.
  whole: List<Url> = [
    "/waybills/{number}",
    "/flights/{flight}/manifests/1",
    "/flights/{flight}/blockers",
  ]
  for path in whole {
    (status, _) = live.send(team.agent, "GET", path, "")
    if status is not 200 | 503 { panic("{path} got {status}") }
  }

  if listed(team.agent, "/waybills/{number}/pieces?limit=500", "id") != ids
      or listed(team.agent, "/flights/{flight}/pieces?limit=500", "id") != ids {
    panic("a paged list is wrong")
  }

  live.stop(server)
}
