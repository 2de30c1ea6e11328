// A shipment of three pieces and its flight, for the tests that follow one closely.
import server/scenarios { kill, start }
import ./desk { Team }
import ./replies { column, expect_piece, expect_refusal, listed }

pub const waybill = "074-00000001"
pub const p: Text = "074-00000001-1"
pub const q: Text = "074-00000001-2"
pub const r: Text = "074-00000001-3"
pub const flight_a = "KL641-2027-03-02-AMS"
pub const flight_b = "DL100-2027-03-02-JFK"
pub const flight_c = "KL643-2027-03-02-AMS"

// The pieces p, q and r are FOOD in the warehouse at AMS. They weigh 10, 20 and 30 kg, and have
// passed. Flight A goes from AMS to JFK, takes 100 kg, and is open and empty.
pub fn with_shipment(to: Str = "JFK", scene: fn(Team)) {
  desk.with_desk(team => {
    pieces = [("10", "FOOD"), ("20", "FOOD"), ("30", "FOOD")]
    desk.pass_all(team, desk.accept(team, waybill, pieces, to: to))
    expect desk.add_flight(team, "KL641", "100") == flight_a
    scene(team)
  })
}

// The same, with all three assigned to flight A.
pub fn with_loaded_flight(scene: fn(Team)) {
  with_shipment(team => {
    expect desk.assign(team.agent, flight_a, [p, q, r]).status() == 200
    scene(team)
  })
}

// The shipment is bound for LAX instead. Flight C goes to JFK like A, and B goes on from there.
pub fn with_connection(scene: fn(Team)) {
  with_shipment(to: "LAX", team => {
    expect desk.add_flight(team, "KL643", "100") == flight_c
    expect desk.add_flight(team, "DL100", "100", from: "JFK", to: "LAX") == flight_b
    scene(team)
  })
}

// Flight A's load.
pub fn load(team: Team) -> Text { team.agent.get("/flights/{flight_a}").json_at("load_kg") }

// Flight A is in the air with all three pieces. It lands without r, and that outlasts a crash.
pub fn land_without_r(team: Team) {
  arrived = desk.arrive_short(team.supervisor, flight_a, [r])
  expect arrived.status() == 200 and arrived.text_at("status") == "arrived"
  expect_r_missing_at_jfk(team)
  kill()
  start([])
  expect_r_missing_at_jfk(team)
}

fn expect_r_missing_at_jfk(team: Team) {
  expect team.agent.get("/waybills/{waybill}").json_at("counts")
    == `{"warehouse":2,"assigned":0,"in_air":0,"delivered":0,"missing":1}`
  expect_piece(team, r, "missing", "JFK", "unscreened")
  expect listed(team, "/warehouses/JFK/pieces") == [p, q]
  expect listed(team, "/missing/pieces") == [r]
  expect listed(team, "/missing/pieces?airport=JFK") == [r]
  expect listed(team, "/missing/pieces?airport=AMS").is_empty()
  expect load(team) == "0.000"
  expect team.agent.get("/flights/{flight_a}/manifests").int_at("items.size") == 1
  manifest = team.agent.get("/flights/{flight_a}/manifests/1")
  expect column(manifest, "id", list: "pieces") == [p, q, r]
    and manifest.json_at("withdrawn") == "null"
  expect_refusal(desk.assign(team.agent, flight_b, [p, q, r]), "not_available", [r])
}
