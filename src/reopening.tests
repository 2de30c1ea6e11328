import json
import server/scenarios
import ./desk { accept, check_piece, ready_flight, with_desk }
import ./replies { json_column, listed, refusal_of }
import ./sample { flight_a, p, q, r, with_loaded_flight }

with scenarios

test "a reopened flight takes more cargo, and is checked again when it closes" {
  with_desk(team => {
    (flight, _) = ready_flight(team)
    expect desk.reopen(team.supervisor, flight).text_at("error") == "wrong_status"
    _ = desk.close(team.supervisor, flight)
    expect desk.reopen(team.agent, flight).status() == 403
    expect desk.reopen(team.supervisor, flight).text_at("status") == "open"

    late = accept(team, "074-00000002", [("1", "MAIL")])
    expect desk.assign(team.agent, flight, late).status() == 200
    expect desk.close(team.supervisor, flight).text_at("error") == "manifest_blocked"
    _ = check_piece(team.screener, late[0], "passed")
    expect desk.close(team.supervisor, flight).int_at("manifest_version") == 2

    listed = team.agent.get("/flights/{flight}/manifests")
    expect listed.int_at("items.0.piece_count") == 3 and listed.int_at("items.1.piece_count") == 4
    expect listed.json_at("items.0.withdrawn.cause") == `{"type":"reopened","reason":"late cargo"}`
    expect listed.json_at("items.1.withdrawn") == "null"
  })
}

test "offloading after closure issues a new manifest, and leaves the earlier one on record" {
  with_desk(team => {
    (flight, ids) = ready_flight(team)
    _ = desk.close(team.supervisor, flight)
    listed = team.agent.get("/flights/{flight}/manifests/1").json_at("pieces")

    amended = desk.offload(team.agent, flight, ids[..2])
    expect amended.text_at("status") == "closed" and amended.int_at("manifest_version") == 2

    earlier = team.agent.get("/flights/{flight}/manifests/1")
    expect earlier.json_at("pieces") == listed and earlier.text_at("by") == "sue"
    expect earlier.json_at("withdrawn.cause") == `{"type":"offload","reason":"no room"}`
    latest = team.agent.get("/flights/{flight}/manifests/2")
    expect latest.int_at("pieces.size") == 1 and latest.text_at("pieces.0.id") == ids[2]
    expect latest.text_at("by") == "ann"

    expect desk.offload(team.agent, flight, ids).text_at("error") == "not_aboard"
    expect team.agent.get("/flights/{flight}/manifests").int_at("items.size") == 2
  })
}

test "a failed check reopens the piece's flight, and a pass doesn't" {
  with_desk(team => {
    (flight, ids) = ready_flight(team)
    _ = desk.close(team.supervisor, flight)
    expect check_piece(team.screener, ids[1], "passed").status() == 201
    expect team.agent.get("/flights/{flight}").text_at("status") == "closed"

    expect check_piece(team.screener, ids[1], "failed").status() == 201
    expect team.agent.get("/flights/{flight}").text_at("status") == "open"
    expect team.agent.get("/flights/{flight}/manifests/1").json_at("withdrawn.cause")
      == `{"type":"failed_screening","piece":"074-00000001-2"}`
    expect desk.close(team.supervisor, flight).json_at("details.failed_screening")
      == `["074-00000001-2"]`
  })
}

test "a new incompatibility reopens just the closed flights that hold both goods" {
  with_desk(team => {
    (mixed, _) = ready_flight(team)
    food_only = desk.add_flight(team, "KL643", "100")
    ids = accept(team, "074-00000002", [("1", "FOOD")])
    _ = check_piece(team.screener, ids[0], "passed")
    _ = desk.assign(team.agent, food_only, ids)
    for flight in [mixed, food_only] { expect desk.close(team.supervisor, flight).status() == 200 }

    expect desk.forbid(team.supervisor, "FOOD", "ACID").json_at("reopened_flights")
      == `["KL641-2027-03-02-AMS"]`
    expect team.agent.get("/flights/{food_only}").text_at("status") == "closed"
    expect desk.close(team.supervisor, mixed).int_at("details.incompatible.size") == 2

    _ = team.supervisor.delete("/incompatibilities/ACID/FOOD")
    expect desk.close(team.supervisor, mixed).status() == 200
  })
}

test "a closed flight that's emptied stays closed under an empty manifest, and can fly" {
  with_loaded_flight(team => {
    _ = desk.close(team.supervisor, flight_a)
    expect desk.offload(team.agent, flight_a, [p, q, r]).text_at("status") == "closed"
    path = "/flights/{flight_a}/manifests"
    latest = team.agent.get("{path}/2")
    expect latest.text_at("by") == "ann" and latest.json_at("pieces") == "[]"
    expect latest.json_at("weight_kg") == "0.000" and latest.json_at("withdrawn") == "null"

    first = team.agent.get("{path}?limit=1")
    second = team.agent.get("{path}?limit=1&from={first.text_at("next")}")
    expect json_column(first, "version") == ["1"] and json_column(second, "version") == ["2"]
    expect second.json_at("next") == "null"

    for stage in ["depart", "arrive"] {
      expect team.supervisor.post("/flights/{flight_a}/{stage}", "").status() == 200
      expect refusal_of(desk.offload(team.agent, flight_a, [p, q, r]))
        == (409, "wrong_status", "the flight has left")
    }

    expect listed(team, "/warehouses/AMS/pieces") == [p, q, r]
  })
}

test "a new pair reopens its flights in the order in which they're listed, by date and then id" {
  with_desk(team => {
    for at, (number, date) in [
      ("KL643", "2027-03-02"),
      ("AA100", "2027-03-03"),
      ("ZZ900", "2027-03-01"),
      ("KL642", "2027-03-02"),
    ] {
      ids = accept(team, "074-0000000{at}", [("1", "FOOD"), ("1", "ACID")])
      desk.pass_all(team, ids)
      desk.close_with(team, desk.add_flight(team, number, "100", date: date), ids)
    }

    in_order: List<Text> = [
      "ZZ900-2027-03-01-AMS", "KL642-2027-03-02-AMS", "KL643-2027-03-02-AMS",
      "AA100-2027-03-03-AMS",
    ]
    expect desk.forbid(team.supervisor, "FOOD", "ACID").json_at("reopened_flights")
      == json.encode(in_order)
    expect listed(team, "/flights?status=") == in_order
  })
}
