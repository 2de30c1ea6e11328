import server/scenarios
import ./desk { accept, check_piece, ready_flight, with_desk }

with scenarios

test "a reopened flight takes more cargo, and is checked again when it closes" {
  with_desk(team => {
    (flight, _) = ready_flight(team)
    expect desk.reopen(team.supervisor, flight).text_at("error") == "wrong_status"
    _ = desk.close(team.supervisor, flight)
    expect desk.reopen(team.agent, flight).status() == 403
    expect desk.reopen(team.supervisor, flight).text_at("status") == "open"

    late = accept(team, "074-00000002", [("1", "MAIL")])
    expect desk.assign(team.agent, flight, late).status() == 200
    expect desk.close(team.supervisor, flight).text_at("error") == "manifest_blocked"
    _ = check_piece(team.screener, late[0], "passed")
    expect desk.close(team.supervisor, flight).int_at("manifest_version") == 2

    listed = team.agent.get("/flights/{flight}/manifests")
    expect listed.int_at("items.0.piece_count") == 3 and listed.int_at("items.1.piece_count") == 4
    expect listed.json_at("items.0.withdrawn.cause") == `{"type":"reopened","reason":"late cargo"}`
    expect listed.json_at("items.1.withdrawn") == "null"
  })
}

test "offloading after closure issues a new manifest, and leaves the earlier one on record" {
  with_desk(team => {
    (flight, ids) = ready_flight(team)
    _ = desk.close(team.supervisor, flight)
    listed = team.agent.get("/flights/{flight}/manifests/1").json_at("pieces")

    amended = desk.offload(team.agent, flight, ids[..2])
    expect amended.text_at("status") == "closed" and amended.int_at("manifest_version") == 2

    earlier = team.agent.get("/flights/{flight}/manifests/1")
    expect earlier.json_at("pieces") == listed and earlier.text_at("by") == "sue"
    expect earlier.json_at("withdrawn.cause") == `{"type":"offload","reason":"no room"}`
    latest = team.agent.get("/flights/{flight}/manifests/2")
    expect latest.int_at("pieces.size") == 1 and latest.text_at("pieces.0.id") == ids[2]
    expect latest.text_at("by") == "ann"

    expect desk.offload(team.agent, flight, ids).text_at("error") == "not_aboard"
    expect team.agent.get("/flights/{flight}/manifests").int_at("items.size") == 2
  })
}

test "a failed check reopens the piece's flight, and a pass doesn't" {
  with_desk(team => {
    (flight, ids) = ready_flight(team)
    _ = desk.close(team.supervisor, flight)
    expect check_piece(team.screener, ids[1], "passed").status() == 201
    expect team.agent.get("/flights/{flight}").text_at("status") == "closed"

    expect check_piece(team.screener, ids[1], "failed").status() == 201
    expect team.agent.get("/flights/{flight}").text_at("status") == "open"
    expect team.agent.get("/flights/{flight}/manifests/1").json_at("withdrawn.cause")
      == `{"type":"failed_screening","piece":"074-00000001-2"}`
    expect desk.close(team.supervisor, flight).json_at("details.failed_screening")
      == `["074-00000001-2"]`
  })
}

test "a new incompatibility reopens just the closed flights that hold both goods" {
  with_desk(team => {
    (mixed, _) = ready_flight(team)
    food_only = desk.add_flight(team, "KL643", "100")
    ids = accept(team, "074-00000002", [("1", "FOOD")])
    _ = check_piece(team.screener, ids[0], "passed")
    _ = desk.assign(team.agent, food_only, ids)
    for flight in [mixed, food_only] { expect desk.close(team.supervisor, flight).status() == 200 }

    expect desk.forbid(team.supervisor, "FOOD", "ACID").json_at("reopened_flights")
      == `["KL641-2027-03-02-AMS"]`
    expect team.agent.get("/flights/{food_only}").text_at("status") == "closed"
    expect desk.close(team.supervisor, mixed).int_at("details.incompatible.size") == 2

    _ = team.supervisor.delete("/incompatibilities/ACID/FOOD")
    expect desk.close(team.supervisor, mixed).status() == 200
  })
}
