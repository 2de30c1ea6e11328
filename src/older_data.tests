// Starts the server on data that earlier releases saved. Each folder in older_data/ is from the
// last release without some feature, and its journal's unused end has been cut off.
import server/scenarios { kill, start }
import ./desk { Team }
import ./replies { entries, listed, reweighed, weight_of }
import ./sample { load, r, waybill }

with scenarios

// Runs a scene on these files of saved data, with a newly hired person in each role.
fn with_saved_desk(saved: [(Str, [u8])], scene: fn(Team)) {
  paths = saved.map(((name, _)) => "data/{name}")
  files = List.filled_by(saved.size, at => (paths[at][..], saved[at].1))
  desk.with_server(files, () => {
    scene(Team {
      agent: desk.hire("al", "agent"),
      screener: desk.hire("sid", "screener"),
      supervisor: desk.hire("sol", "supervisor"),
    })
  })
}

// It has the pair ACID and FOOD, and a waybill with a piece of each. Both have passed, and the
// first had failed before that. No check has a note.
const before_pair_history = embed "older_data/before_pair_history/"

test "an earlier release's pairs and passes stand, and a pair has no entry until it's removed" {
  with_saved_desk(before_pair_history, team => {
    expect team.agent.get("/incompatibilities/history").body == `{"items":[],"next":null}`
    flight = desk.add_flight(team, "KL641", "100")
    expect desk.assign(team.agent, flight, ["074-00000001-1", "074-00000001-2"]).status() == 200
    expect desk.close(team.supervisor, flight).json_at("details.pairs") == `[["ACID","FOOD"]]`

    expect team.supervisor.delete("/incompatibilities/FOOD/ACID").status() == 204
    history = team.agent.get("/incompatibilities/history")
    expect history.int_at("items.size") == 1 and history.text_at("items.0.by") == "sol"
    expect history.json_at("items.0.event")
      == `{"type":"removed","first":"ACID","second":"FOOD","reason":"Taints"}`
    expect desk.close(team.supervisor, flight).status() == 200
  })
}

// The sample shipment is in the air on flight A, and flight B is open.
const before_missing_pieces = embed "older_data/before_missing_pieces/"

test "a flight that left under an earlier release can arrive a piece short" {
  with_saved_desk(before_missing_pieces, team => {
    expect team.agent.get("/waybills/{waybill}").json_at("counts")
      == `{"warehouse":0,"assigned":0,"in_air":3,"delivered":0,"missing":0}`
    expect listed(team, "/missing/pieces").is_empty()
    sample.land_without_r(team)
  })
}

// The sample shipment is assigned to flight A, which is open.
const before_reweighing = embed "older_data/before_reweighing/"

test "a piece that an earlier release assigned can be reweighed" {
  with_saved_desk(before_reweighing, team => {
    expect desk.reweigh(team.agent, r, "35").status() == 200
    expect load(team) == "65.000" and weight_of(team, "/waybills/{waybill}") == "65.000"
    kill()
    start([])
    expect load(team) == "65.000" and weight_of(team, "/waybills/{waybill}") == "65.000"
    expect entries(team, r, "event")[3..] == [reweighed("30.000", "35.000")]
  })
}
