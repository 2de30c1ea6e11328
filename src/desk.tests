// What the scenario tests share. They run the real server on a simulated network, disk and clock.
import json
import server/scenarios { Reply, TestClient, as_user }
import ./main

// ## Scenes and people

const admin_token = "the-administrators-own-token"

pub fn with_server(files: [(Str, [u8])] = [], scene: fn()) {
  scenarios.run(main.main, settings: ["ADMIN_TOKEN={admin_token}"], files: files, scene)
}

pub fn admin() -> TestClient {
  as_user("admin").with_header("authorization", "Bearer {admin_token}")
}

pub fn hire(name: Str, role: Str) -> TestClient {
  reply = admin().post("/staff", json.object().put("name", name).put("role", role).finish())
  expect reply.status() == 201
  as_user(name).with_login(reply)
}

pub data Team { agent: TestClient, screener: TestClient, supervisor: TestClient }

// Runs a scene at a desk that has a person in each role, and the categories ACID, FOOD and MAIL.
pub fn with_desk(scene: fn(Team)) {
  with_server(() => {
    team = Team {
      agent: hire("ann", "agent"),
      screener: hire("sam", "screener"),
      supervisor: hire("sue", "supervisor"),
    }

    for code in ["ACID", "FOOD", "MAIL"] {
      expect add_category(team.supervisor, code).status() == 201
    }

    scene(team)
  })
}

// The same client, sending an idempotency key if there is one.
pub fn keyed(client: TestClient, key: Str?) -> TestClient {
  client.with_header("idempotency-key", key else return client)
}

// ## Requests, which may be refused

pub fn add_category(client: TestClient, code: Str) -> Reply {
  client.post("/categories", json.object().put("code", code).put("description", "goods").finish())
}

pub fn forbid(
  client: TestClient,
  first: Str,
  second: Str,
  reason: Str = "unsafe together",
) -> Reply {
  pair = json.object().put("first", first).put("second", second).put("reason", reason)
  client.post("/incompatibilities", pair.finish())
}

// A waybill, given each piece's weight and category.
pub fn shipment(number: Str, pieces: [(Str, Str)], from: Str = "AMS", to: Str = "JFK") -> Text {
  listed =
    pieces.map(((weight, category)) => "\{\"weight_kg\":{weight},\"category\":\"{category}\"}")
  """
    \{"number":"{number}","shipper":"Acme","consignee":"Bolt","description":"samples",
    "origin":"{from}","destination":"{to}","piece_count":{pieces.size},"pieces":[{listed.join(",")}]}
    """
}

pub fn check_piece(client: TestClient, id: Str, result: Str) -> Reply {
  client.post(
    "/pieces/{id}/checks",
    json.object().put("result", result).put("method", "x-ray").finish(),
  )
}

pub fn pass_with_note(client: TestClient, id: Str) -> Reply {
  body = `{"result":"passed","method":"x-ray","note":"Opened: a tin of wax"}`
  client.post("/pieces/{id}/checks", body)
}

pub fn reweigh(client: TestClient, id: Str, weight: Str) -> Reply {
  client.post("/pieces/{id}/reweigh", "\{\"weight_kg\":{weight},\"reason\":\"On the scale\"}")
}

pub fn schedule(
  number: Str,
  capacity: Str,
  from: Str = "AMS",
  to: Str = "JFK",
  date: Str = "2027-03-02",
) -> Text {
  """
    \{"number":"{number}","date":"{date}","origin":"{from}","destination":"{to}",
    "capacity_kg":{capacity}}
    """
}

pub fn assign(client: TestClient, flight: Str, ids: [Text]) -> Reply {
  client.post("/flights/{flight}/assign", json.object().put("pieces", ids).finish())
}

pub fn offload(client: TestClient, flight: Str, ids: [Text]) -> Reply {
  body = json.object().put("pieces", ids).put("reason", "no room").finish()
  client.post("/flights/{flight}/offload", body)
}

pub fn close(client: TestClient, flight: Str) -> Reply {
  client.post("/flights/{flight}/close", "")
}

pub fn reopen(client: TestClient, flight: Str) -> Reply {
  client.post("/flights/{flight}/reopen", `{"reason":"late cargo"}`)
}

pub fn depart(client: TestClient, flight: Str) -> Reply {
  client.post("/flights/{flight}/depart", "")
}

pub fn arrive(client: TestClient, flight: Str) -> Reply {
  client.post("/flights/{flight}/arrive", "")
}

pub fn arrive_short(client: TestClient, flight: Str, ids: [Text]) -> Reply {
  body = json.object().put("missing", ids).put("reason", "Not on the pallet").finish()
  client.post("/flights/{flight}/arrive", body)
}

pub fn deliver(client: TestClient, waybill: Str, ids: [Text]) -> Reply {
  body = json.object().put("pieces", ids).put("received_by", "Bolt's driver").finish()
  client.post("/waybills/{waybill}/deliver", body)
}

pub fn report_missing(client: TestClient, waybill: Str, ids: [Text]) -> Reply {
  body = json.object().put("pieces", ids).put("reason", "Not at the ramp").finish()
  client.post("/waybills/{waybill}/missing", body)
}

pub fn report_found(client: TestClient, waybill: Str, ids: [Text], airport: Str) -> Reply {
  body = json.object().put("pieces", ids).put("airport", airport).finish()
  client.post("/waybills/{waybill}/found", body)
}

// ## Steps that set a scene up, and have to succeed

// Accepts a waybill, and returns its pieces' ids.
pub fn accept(
  team: Team,
  number: Str,
  pieces: [(Str, Str)],
  from: Str = "AMS",
  to: Str = "JFK",
) -> List<Text> {
  expect team.agent.post("/waybills", shipment(number, pieces, from, to)).status() == 201
  List.filled_by(pieces.size, at => "{number}-{at + 1}")
}

// Schedules a flight, and returns its id.
pub fn add_flight(
  team: Team,
  number: Str,
  capacity: Str,
  from: Str = "AMS",
  to: Str = "JFK",
  date: Str = "2027-03-02",
) -> Text {
  reply = team.supervisor.post("/flights", schedule(number, capacity, from, to, date))
  expect reply.status() == 201
  reply.text_at("id")
}

pub fn pass_all(team: Team, ids: [Text]) {
  for id in ids {
    expect check_piece(team.screener, id, "passed").status() == 201
  }
}

// Returns an open flight and its pieces, of FOOD, MAIL and ACID, which have all passed screening.
pub fn ready_flight(team: Team) -> (Text, List<Text>) {
  ids = accept(team, "074-00000001", [("1", "FOOD"), ("2", "MAIL"), ("4", "ACID")])
  flight = add_flight(team, "KL641", "100")
  pass_all(team, ids)
  expect assign(team.agent, flight, ids).status() == 200
  (flight, ids)
}

// Assigns the pieces to an open flight, and closes it.
pub fn close_with(team: Team, flight: Str, ids: [Text]) {
  expect assign(team.agent, flight, ids).status() == 200
  expect close(team.supervisor, flight).status() == 200
}

// Returns a closed flight and its pieces: one of 1 kg for each of `goods`. The flight and their
// waybill are both numbered by `serial`.
pub fn closed_flight(team: Team, serial: Int, goods: [Str]) -> (Text, List<Text>) {
  ids = accept(team, "074-{serial.zero_pad(8)}", goods.map(category => ("1", category)))
  flight = add_flight(team, "KL{serial}", "1000")
  pass_all(team, ids)
  close_with(team, flight, ids)
  (flight, ids)
}

// Puts the pieces in the air, on a flight that's still open.
pub fn send_off(team: Team, flight: Str, ids: [Text]) {
  close_with(team, flight, ids)
  expect depart(team.supervisor, flight).status() == 200
}

// Takes an open flight to its destination.
pub fn fly(team: Team, flight: Str) {
  expect close(team.supervisor, flight).status() == 200
  expect depart(team.supervisor, flight).status() == 200
  expect arrive(team.supervisor, flight).status() == 200
}
