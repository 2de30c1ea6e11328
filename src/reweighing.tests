import tasks
import server/scenarios { Reply, kill, start }
import ./desk { Team }
import ./replies { entries, expect_refusal, json_column, reweighed, weight_of }
import ./sample { flight_a, load, p, q, r, waybill, with_loaded_flight, with_shipment }

with scenarios

fn status_and_version(team: Team) -> (Text, Int) {
  shown = team.agent.get("/flights/{flight_a}")
  (shown.text_at("status"), shown.int_at("manifest_version"))
}

// All that a reweighing of the shipment could change.
fn records(team: Team) -> List<Text> {
  var paths: List<Text> = ["/waybills/{waybill}", "/flights/{flight_a}"]
  paths.push("/flights/{flight_a}/manifests")
  for id in [p, q, r] { paths += ["/pieces/{id}", "/pieces/{id}/history"] }
  paths.map(path => team.agent.get(path).body)
}

fn expect_refused(team: Team, id: Str, weight: Str, code: Str) -> Reply {
  before = records(team)
  reply = desk.reweigh(team.agent, id, weight)
  expect_refusal(reply, code)
  expect records(team) == before
  reply
}

test "a new weight shows on the piece, its waybill and its history, and outlasts a restart" {
  with_shipment(team => {
    reply = desk.reweigh(team.agent, p, "12.5")
    expect reply.status() == 200
    expect reply.body
      == `{"id":"074-00000001-1","weight_kg":12.500,"category":"FOOD","screening":"passed",`
        + `"place":{"type":"warehouse","airport":"AMS"}}`
    expect team.agent.get("/pieces/{p}").body == reply.body
    expect weight_of(team, "/waybills/{waybill}") == "62.500"
    expect entries(team, p, "event.type") == [`"accepted"`, `"screened"`, `"reweighed"`]
    expect entries(team, p, "event")[2] == reweighed("10.000", "12.500")
    expect entries(team, p, "by")[2] == `"ann"`

    before = records(team)
    kill()
    start([])
    expect records(team) == before
  })
}

test "a piece that was entered too heavy fits its flight once it's reweighed" {
  with_shipment(team => {
    crate = desk.accept(team, "074-00000002", [("950", "MAIL")])
    expect desk.assign(team.agent, flight_a, crate).text_at("error") == "overweight"
    expect desk.reweigh(team.agent, crate[0], "95").status() == 200
    expect desk.assign(team.agent, flight_a, crate).status() == 200
    expect load(team) == "95.000"
  })
}

test "every reweighing is recorded, even one that finds the same weight, and a failure stands" {
  with_shipment(team => {
    _ = desk.check_piece(team.screener, p, "failed")
    for weight in ["11", "11", "10"] {
      expect desk.reweigh(team.agent, p, weight).text_at("screening") == "failed"
    }

    expect entries(team, p, "event")[3..] == [
      reweighed("10.000", "11.000"),
      reweighed("11.000", "11.000"),
      reweighed("11.000", "10.000"),
    ]
    expect weight_of(team, "/waybills/{waybill}") == "60.000"
  })
}

test "a piece that's in the air, missing or delivered is out of reach, and one that's found isn't" {
  with_shipment(team => {
    _ = desk.assign(team.agent, flight_a, [p, q])
    _ = desk.close(team.supervisor, flight_a)
    expect desk.depart(team.supervisor, flight_a).status() == 200
    expect desk.report_missing(team.agent, waybill, [r]).status() == 200
    for id in [p, r] {
      refused = expect_refused(team, id, each("10", "31"), "out_of_reach")
      expect refused.text_at("message").contains("reweighed")
    }

    _ = desk.arrive(team.supervisor, flight_a)
    expect desk.deliver(team.agent, waybill, [p]).status() == 200
    _ = expect_refused(team, p, "11", "out_of_reach")

    _ = desk.report_found(team.agent, waybill, [r], "NBO")
    reply = desk.reweigh(team.agent, r, "31")
    expect reply.json_at("place") == `{"type":"warehouse","airport":"NBO"}`
    expect reply.text_at("screening") == "unscreened"
    expect weight_of(team, "/waybills/{waybill}") == "61.000"
  })
}

test "only an agent reweighs, with a proper weight and reason, a piece that exists" {
  with_shipment(team => {
    before = records(team)
    for other in [team.screener, team.supervisor, desk.admin()] {
      expect desk.reweigh(other, p, "11").status() == 403
    }

    for weight in ["0", "-1", "1.0005", "1000000.001", "null"] {
      expect desk.reweigh(team.agent, p, weight).status() == 400
    }

    for body in [
      `{"weight_kg":11,"reason":" "}`,
      `{"weight_kg":11}`,
      `{"reason":"On the scale"}`,
      `{"weight_kg":11,"reason":"On the scale","category":"MAIL"}`,
      json.object().put("weight_kg", 11).put("reason", "a".repeat(501)).finish(),
    ] {
      expect team.agent.post("/pieces/{p}/reweigh", body).status() == 400
    }

    expect desk.reweigh(team.agent, "{waybill}-4", "11").status() == 404
    expect records(team) == before
    expect weight_of(team, "/pieces/{p}") == "10.000" and entries(team, p, "event").size == 2

    for weight in ["0.001", "1000000.000"] {
      expect desk.reweigh(team.agent, p, weight).json_at("weight_kg") == weight
    }
  })
}

fn manifest_weights(team: Team, version: Int) -> List<Text> {
  json_column(
    team.agent.get("/flights/{flight_a}/manifests/{version}"),
    "weight_kg",
    list: "pieces",
  )
}

test "a new weight shows in its flight's load, and in the manifest" {
  with_loaded_flight(team => {
    expect desk.reweigh(team.agent, r, "3").text_at("place.flight") == flight_a
    expect load(team) == "33.000"
    expect desk.reweigh(team.agent, q, "25.001").status() == 200
    expect load(team) == "38.001"
    expect desk.offload(team.agent, flight_a, [r]).json_at("load_kg") == "35.001"
    expect desk.close(team.supervisor, flight_a).status() == 200
    expect manifest_weights(team, 1) == ["10.000", "25.001"]
  })
}

const advice = "so the weight wasn't recorded: offload the piece and then reweigh it"

fn expect_overweight(team: Team, id: Str, weight: Str, would_be: Str) {
  expect expect_refused(team, id, weight, "overweight").text_at("message")
    == "the load would be {would_be} kg, and the limit is 100.000 kg, {advice}"
}

test "a new weight can fill a flight, but one that overloads it needs an offload first" {
  with_loaded_flight(team => {
    expect_overweight(team, r, "300", "330.000")
    expect_overweight(team, r, "70.001", "100.001")
    expect weight_of(team, "/pieces/{r}") == "30.000" and entries(team, r, "event").size == 3
    expect desk.reweigh(team.agent, r, "70").status() == 200
    expect load(team) == "100.000"

    _ = desk.offload(team.agent, flight_a, [r])
    for weight in ["70.001", "300"] { expect desk.reweigh(team.agent, r, weight).status() == 200 }
    expect load(team) == "30.000"
  })
}

test "an agent is told of an overload on a closed flight too, and how to record the weight" {
  with_loaded_flight(team => {
    _ = desk.close(team.supervisor, flight_a)
    expect_overweight(team, r, "300", "330.000")
    expect_overweight(team, r, "70.001", "100.001")
    for weight in ["70", "25"] {
      expect expect_refused(team, r, weight, "wrong_status").text_at("message")
        == "the flight has to be open, but is closed, {advice}"
    }

    expect desk.reweigh(team.agent, r, "30").status() == 200
    expect status_and_version(team) == ("closed", 1)

    expect desk.offload(team.agent, flight_a, [r]).status() == 200
    expect desk.reweigh(team.agent, r, "300").status() == 200
    expect status_and_version(team) == ("closed", 2)
    expect manifest_weights(team, 2) == ["10.000", "20.000"]
  })
}

test "an assignment's refusals say nothing of reweighing, and a closed flight's comes first" {
  with_shipment(team => {
    crate = desk.accept(team, "074-00000002", [("300", "MAIL")])
    expect desk.assign(team.agent, flight_a, crate).text_at("message")
      == "the load would be 300.000 kg, and the limit is 100.000 kg"
    _ = desk.close(team.supervisor, flight_a)
    expect desk.assign(team.agent, flight_a, crate).text_at("message")
      == "the flight has to be open, but is closed"
  })
}

test "on a closed flight a weight can be confirmed, but it's changed only after a reopening" {
  with_loaded_flight(team => {
    _ = desk.close(team.supervisor, flight_a)
    for weight in ["9.999", "10.001"] { _ = expect_refused(team, p, weight, "wrong_status") }
    _ = expect_refused(team, p, "950", "overweight")

    expect desk.reweigh(team.agent, p, "10").status() == 200
    expect entries(team, p, "event")[3..] == [reweighed("10.000", "10.000")]
    expect status_and_version(team) == ("closed", 1)

    _ = desk.reopen(team.supervisor, flight_a)
    expect desk.reweigh(team.agent, p, "11").status() == 200
    desk.fly(team, flight_a)

    // A manifest keeps the weights that it was issued with.
    expect desk.reweigh(team.agent, p, "12").status() == 200
    expect manifest_weights(team, 1) == ["10.000", "20.000", "30.000"]
    expect manifest_weights(team, 2) == ["11.000", "20.000", "30.000"]
    expect weight_of(team, "/flights/{flight_a}/manifests/2") == "61.000" and load(team) == "0.000"
  })
}

test "of three agents who each take a flight's last room at once, just one succeeds" {
  with_shipment(team => {
    _ = desk.assign(team.agent, flight_a, [p, q])
    (bo, cy) = (desk.hire("bo", "agent"), desk.hire("cy", "agent"))
    statuses = simulate(only: [], () => {
      tasks.all(
        () => desk.reweigh(team.agent, p, "60").status(),
        () => desk.reweigh(bo, q, "65").status(),
        () => desk.assign(cy, flight_a, [r]).status(),
      )
    })

    expect (statuses, load(team)) is ((200, 409, 409), "80.000")
      | ((409, 200, 409), "75.000")
      | ((409, 409, 200), "60.000")
  })
}

test "when two agents reweigh a piece at once, the second entry starts from the first one's weight" {
  with_shipment(team => {
    _ = desk.assign(team.agent, flight_a, [p])
    (agents, weights) = ([team.agent, desk.hire("bo", "agent")], ["11.000", "12.000"])
    replies =
      simulate(only: [], () => tasks.map_index(2, i => desk.reweigh(agents[i], p, weights[i])))
    expect replies.all(reply => reply.status() == 200)

    last = weights.find(load(team)) else panic("the load is neither weight")
    expect entries(team, p, "event")[3..]
      == [reweighed("10.000", weights[1 - last]), reweighed(weights[1 - last], weights[last])]
  })
}

test "a reweighing that races a closure is either in the manifest or refused" {
  with_shipment(team => {
    _ = desk.assign(team.agent, flight_a, [p])
    (closed, status) = simulate(only: [], () => {
      tasks.all(
        () => desk.close(team.supervisor, flight_a).status(),
        () => desk.reweigh(team.agent, p, "11").status(),
      )
    })

    weight = weight_of(team, "/pieces/{p}")
    expect closed == 200 and (status, weight) is (200, "11.000") | (409, "10.000")
    expect manifest_weights(team, 1) == [weight]
  })
}

test "a key that was used for one weight can't be used for another" {
  with_loaded_flight(team => {
    agent = desk.keyed(team.agent, "reweigh")
    expect desk.reweigh(agent, p, "11").status() == 200
    expect_refusal(desk.reweigh(agent, p, "12"), "key_reused")
    expect weight_of(team, "/pieces/{p}") == "11.000"
  })
}
