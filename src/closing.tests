import tasks
import server/scenarios
import ./desk { accept, add_flight, check_piece, ready_flight, with_desk }

with scenarios

test "a manifest can't close until each piece has passed and no goods clash" {
  with_desk(team => {
    ids = accept(team, "074-00000001", [("1", "FOOD"), ("2", "MAIL"), ("4", "MAIL"), ("8", "ACID")])
    flight = add_flight(team, "KL641", "100")
    _ = desk.forbid(team.supervisor, "FOOD", "ACID")
    _ = desk.assign(team.agent, flight, ids)
    for (at, result) in [(0, "passed"), (2, "failed"), (3, "passed")] {
      _ = check_piece(team.screener, ids[at], result)
    }

    refused = desk.close(team.supervisor, flight)
    expect refused.status() == 409 and refused.text_at("error") == "manifest_blocked"
    expect refused.json_at("details")
      == `{"unscreened":["074-00000001-2"],"failed_screening":["074-00000001-3"],`
        + `"incompatible":["074-00000001-1","074-00000001-4"],"pairs":[["ACID","FOOD"]]}`
    expect team.agent.get("/flights/{flight}/blockers").body == refused.json_at("details")
    expect team.agent.get("/flights/{flight}/manifests").int_at("items.size") == 0

    _ = check_piece(team.screener, ids[1], "passed")
    _ = desk.offload(team.agent, flight, ids[2..])
    expect desk.close(team.agent, flight).status() == 403
    expect desk.close(team.supervisor, flight).int_at("manifest_version") == 1

    issued = team.agent.get("/flights/{flight}/manifests/1")
    expect issued.text_at("by") == "sue" and issued.json_at("weight_kg") == "3.000"
    expect issued.json_at("pieces")
      == `[{"id":"074-00000001-1","weight_kg":1.000,"category":"FOOD"},`
        + `{"id":"074-00000001-2","weight_kg":2.000,"category":"MAIL"}]`
  })
}

test "a closed flight takes no more cargo, and doesn't close twice" {
  with_desk(team => {
    flight = add_flight(team, "KL641", "100")
    expect desk.close(team.supervisor, flight).text_at("status") == "closed"
    expect desk.close(team.supervisor, flight).text_at("message")
      == "the flight has to be open, but is closed"
    ids = accept(team, "074-00000001", [("1", "FOOD")])
    expect desk.assign(team.agent, flight, ids).text_at("error") == "wrong_status"
  })
}

test "an unscreened piece that's assigned during closing never gets on the manifest" {
  with_desk(team => {
    (flight, _) = ready_flight(team)
    late = accept(team, "074-00000002", [("1", "MAIL")])
    (closed, assigned) = simulate(only: [], () => {
      tasks.all(
        () => desk.close(team.supervisor, flight).status(),
        () => desk.assign(team.agent, flight, late).status(),
      )
    })

    expect [closed, assigned].sorted() == [200, 409]
    expect not team.agent.get("/flights/{flight}/manifests/1").contains(late[0])
  })
}

test "closing takes no body but an empty one, which is checked after the role" {
  with_desk(team => {
    (flight, _) = ready_flight(team)
    path = "/flights/{flight}"
    for body in [`{"reason":"Done"}`, "junk", "null", "[]"] {
      expect team.supervisor.post("{path}/close", body).status() == 400
      expect team.agent.post("{path}/close", body).status() == 403
    }

    expect team.agent.get(path).text_at("status") == "open"
    expect team.agent.get("{path}/manifests").int_at("items.size") == 0

    expect team.supervisor.post("{path}/close", each("", `{}`, " \{ }\n")).status() == 200
    expect team.supervisor.post("{path}/close", "junk").status() == 400
  })
}
