import tasks
import server/scenarios
import ./desk { check_piece, ready_flight, with_desk }

with scenarios

test "a flight departs only when it's closed, and its pieces are then out of reach" {
  with_desk(team => {
    (flight, ids) = ready_flight(team)
    expect desk.depart(team.supervisor, flight).text_at("error") == "wrong_status"
    _ = desk.close(team.supervisor, flight)
    expect desk.arrive(team.supervisor, flight).text_at("error") == "wrong_status"
    expect desk.depart(team.agent, flight).status() == 403
    expect desk.depart(team.supervisor, flight).text_at("status") == "departed"

    expect team.agent.get("/waybills/074-00000001").int_at("counts.in_air") == 3
    expect desk.offload(team.agent, flight, ids).text_at("error") == "wrong_status"
    expect desk.reopen(team.supervisor, flight).text_at("error") == "wrong_status"
    expect check_piece(team.screener, ids[0], "passed").text_at("error") == "out_of_reach"
    expect desk.forbid(team.supervisor, "FOOD", "ACID").json_at("reopened_flights") == "[]"
    expect desk.arrive(team.supervisor, flight).text_at("status") == "arrived"
  })
}

test "pieces arrive in the next warehouse, and can take a connecting flight" {
  with_desk(team => {
    (flight, ids) = ready_flight(team)
    desk.fly(team, flight)
    expect team.agent.get("/warehouses/JFK/pieces").int_at("items.size") == 3
    expect team.agent.get("/flights/{flight}/manifests/1").int_at("piece_count") == 3

    history = team.agent.get("/pieces/{ids[0]}/history")
    expect history.json_at("items.3.event")
      == `{"type":"departed","flight":"KL641-2027-03-02-AMS","manifest_version":1}`
    expect history.json_at("items.4.event")
      == `{"type":"arrived","flight":"KL641-2027-03-02-AMS","airport":"JFK"}`

    onward = desk.add_flight(team, "DL100", "9", from: "JFK", to: "LAX")
    expect desk.assign(team.agent, onward, ids).status() == 200
  })
}

test "a failed check that races a departure either stops it or is recorded in the air" {
  with_desk(team => {
    (flight, ids) = ready_flight(team)
    _ = desk.close(team.supervisor, flight)
    statuses = simulate(only: [], () => {
      tasks.all(
        () => desk.depart(team.supervisor, flight).status(),
        () => check_piece(team.screener, ids[0], "failed").status(),
      )
    })

    shown = team.agent.get("/pieces/{ids[0]}")
    outcome = (team.agent.get("/flights/{flight}").text_at("status"), shown.text_at("place.type"))
    expect shown.text_at("screening") == "failed"
    expect (statuses == (200, 201) and outcome == ("departed", "in_air"))
      or (statuses == (409, 201) and outcome == ("open", "assigned"))
  })
}

test "a failed check that races an arrival is never lost" {
  with_desk(team => {
    (flight, ids) = ready_flight(team)
    _ = desk.close(team.supervisor, flight)
    _ = desk.depart(team.supervisor, flight)
    statuses = simulate(only: [], () => {
      tasks.all(
        () => desk.arrive(team.supervisor, flight).status(),
        () => check_piece(team.screener, ids[0], "failed").status(),
      )
    })

    expect statuses == (200, 201)
    expect team.agent.get("/warehouses/JFK/pieces").text_at("items.0.screening") == "failed"
  })
}

test "a departure that's told of a missing piece is refused, whatever the flight's status" {
  with_desk(team => {
    (flight, ids) = ready_flight(team)
    (path, report) = ("/flights/{flight}/depart", `{"missing":["074-00000001-1"],"reason":"left"}`)
    expect team.supervisor.post(path, report).status() == 400
    expect desk.close(team.supervisor, flight).status() == 200
    expect team.supervisor.post(path, report).status() == 400
    expect team.agent.post(path, report).status() == 403

    expect team.agent.get("/flights/{flight}").text_at("status") == "closed"
    expect team.agent.get("/pieces/{ids[0]}").text_at("place.type") == "assigned"
    expect team.agent.get("/pieces/{ids[0]}/history").int_at("items.size") == 3

    marked_as_json = team.supervisor.with_header("content-type", "application/json")
    expect marked_as_json.post(path, each("", `{}`)).text_at("status") == "departed"
  })
}
