import server/scenarios { Reply, kill, start }
import ./desk { Team }

with scenarios

const waybill = "074-00000001"
const p: Text = "074-00000001-1"
const q: Text = "074-00000001-2"
const r: Text = "074-00000001-3"
const flight_a = "KL641-2027-03-02-AMS"

// The pieces p, q and r weigh 10, 20 and 30 kg, and have passed. They're bound from AMS to JFK, as
// is flight A, which takes 100 kg.
fn with_shipment(scene: fn(Team)) {
  desk.with_desk(team => {
    for id in desk.accept(team, waybill, [("10", "FOOD"), ("20", "FOOD"), ("30", "FOOD")]) {
      expect desk.check_piece(team.screener, id, "passed").status() == 201
    }

    expect desk.add_flight(team, "KL641", "100") == flight_a
    scene(team)
  })
}

fn weight_of(team: Team, path: Str) -> Text { team.agent.get(path).json_at("weight_kg") }
fn load(team: Team) -> Text { team.agent.get("/flights/{flight_a}").json_at("load_kg") }

// One field of each entry in a piece's history, as JSON.
fn entries(team: Team, id: Str, field: Str) -> List<Text> {
  shown = team.agent.get("/pieces/{id}/history")
  List.filled_by(shown.int_at("items.size"), at => shown.json_at("items.{at}.{field}"))
}

fn reweighed(from: Str, to: Str) -> Text {
  `{"type":"reweighed","from_kg":` + from + `,"to_kg":` + to + `,"reason":"On the scale"}`
}

// All that a reweighing of the shipment could change.
fn records(team: Team) -> List<Text> {
  var paths: List<Text> = ["/waybills/{waybill}", "/flights/{flight_a}"]
  paths.push("/flights/{flight_a}/manifests")
  for id in [p, q, r] { paths += ["/pieces/{id}", "/pieces/{id}/history"] }
  paths.map(path => team.agent.get(path).body)
}

fn expect_refused(team: Team, id: Str, weight: Str, code: Str) -> Reply {
  before = records(team)
  reply = desk.reweigh(team.agent, id, weight)
  expect reply.status() == 409 and reply.text_at("error") == code
  expect records(team) == before
  reply
}

test "a new weight shows on the piece, its waybill and its history, and outlasts a restart" {
  with_shipment(team => {
    reply = desk.reweigh(team.agent, p, "12.5")
    expect reply.status() == 200
    expect reply.body
      == `{"id":"074-00000001-1","weight_kg":12.500,"category":"FOOD","screening":"passed",`
        + `"place":{"type":"warehouse","airport":"AMS"}}`
    expect team.agent.get("/pieces/{p}").body == reply.body
    expect weight_of(team, "/waybills/{waybill}") == "62.500"
    expect entries(team, p, "event.type") == [`"accepted"`, `"screened"`, `"reweighed"`]
    expect entries(team, p, "event")[2] == reweighed("10.000", "12.500")
    expect entries(team, p, "by")[2] == `"ann"`

    before = records(team)
    kill()
    start([])
    expect records(team) == before
  })
}

test "a piece that was entered too heavy fits its flight once it's reweighed" {
  with_shipment(team => {
    crate = desk.accept(team, "074-00000002", [("950", "MAIL")])
    expect desk.assign(team.agent, flight_a, crate).text_at("error") == "overweight"
    expect desk.reweigh(team.agent, crate[0], "95").status() == 200
    expect desk.assign(team.agent, flight_a, crate).status() == 200
    expect load(team) == "95.000"
  })
}

test "every reweighing is recorded, even one that finds the same weight, and a failure stands" {
  with_shipment(team => {
    _ = desk.check_piece(team.screener, p, "failed")
    for weight in ["11", "11", "10"] {
      expect desk.reweigh(team.agent, p, weight).text_at("screening") == "failed"
    }

    expect entries(team, p, "event")[3..] == [
      reweighed("10.000", "11.000"),
      reweighed("11.000", "11.000"),
      reweighed("11.000", "10.000"),
    ]
    expect weight_of(team, "/waybills/{waybill}") == "60.000"
  })
}

test "a piece that's in the air, missing or delivered is out of reach, and one that's found isn't" {
  with_shipment(team => {
    _ = desk.assign(team.agent, flight_a, [p, q])
    _ = desk.close(team.supervisor, flight_a)
    expect desk.depart(team.supervisor, flight_a).status() == 200
    expect desk.report_missing(team.agent, waybill, [r]).status() == 200
    for id in [p, r] {
      refused = expect_refused(team, id, each("10", "31"), "out_of_reach")
      expect refused.text_at("message").contains("reweighed")
    }

    _ = desk.arrive(team.supervisor, flight_a)
    expect desk.deliver(team.agent, waybill, [p]).status() == 200
    _ = expect_refused(team, p, "11", "out_of_reach")

    _ = desk.report_found(team.agent, waybill, [r], "NBO")
    reply = desk.reweigh(team.agent, r, "31")
    expect reply.json_at("place") == `{"type":"warehouse","airport":"NBO"}`
    expect reply.text_at("screening") == "unscreened"
    expect weight_of(team, "/waybills/{waybill}") == "61.000"
  })
}

test "only an agent reweighs, with a proper weight and reason, a piece that exists" {
  with_shipment(team => {
    before = records(team)
    for other in [team.screener, team.supervisor, desk.admin()] {
      expect desk.reweigh(other, p, "11").status() == 403
    }

    for weight in ["0", "-1", "1.0005", "1000000.001", "null"] {
      expect desk.reweigh(team.agent, p, weight).status() == 400
    }

    for body in [
      `{"weight_kg":11,"reason":" "}`,
      `{"weight_kg":11}`,
      `{"reason":"On the scale"}`,
      `{"weight_kg":11,"reason":"On the scale","category":"MAIL"}`,
      json.object().put("weight_kg", 11).put("reason", "a".repeat(501)).finish(),
    ] {
      expect team.agent.post("/pieces/{p}/reweigh", body).status() == 400
    }

    expect desk.reweigh(team.agent, "{waybill}-4", "11").status() == 404
    expect records(team) == before
    expect weight_of(team, "/pieces/{p}") == "10.000" and entries(team, p, "event").size == 2

    for weight in ["0.001", "1000000.000"] {
      expect desk.reweigh(team.agent, p, weight).json_at("weight_kg") == weight
    }
  })
}
