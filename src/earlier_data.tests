// Starts the server on data that the last release without a history of the table saved. It has the
// pair ACID and FOOD, and a waybill with a piece of each. Both have passed, and the first had
// failed before that. No check has a note. The journal's unused end has been cut off.
import server/scenarios
import ./desk

with scenarios

const saved = embed "earlier_data/"

test "an earlier release's pairs and passes stand, and a pair has no entry until it's removed" {
  desk.with_saved_desk(saved, team => {
    expect team.agent.get("/incompatibilities/history").body == `{"items":[],"next":null}`
    flight = desk.add_flight(team, "KL641", "100")
    expect desk.assign(team.agent, flight, ["074-00000001-1", "074-00000001-2"]).status() == 200
    expect desk.close(team.supervisor, flight).json_at("details.pairs") == `[["ACID","FOOD"]]`

    expect team.supervisor.delete("/incompatibilities/FOOD/ACID").status() == 204
    history = team.agent.get("/incompatibilities/history")
    expect history.int_at("items.size") == 1 and history.text_at("items.0.by") == "sol"
    expect history.json_at("items.0.event")
      == `{"type":"removed","first":"ACID","second":"FOOD","reason":"Taints"}`
    expect desk.close(team.supervisor, flight).status() == 200
  })
}
