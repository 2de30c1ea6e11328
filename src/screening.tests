import tasks
import server/scenarios { wait }
import ./desk { Team, accept, check_piece, send_off, with_desk }
import ./replies { column, expect_refusal }

with scenarios

test "a piece's latest check counts, and its history has them all" {
  with_desk(team => {
    [id, other] =
      accept(team, "074-00000001", [("1", "FOOD"), ("1", "FOOD")]) else panic("two pieces")
    for result in ["passed", "failed"] {
      wait(1m)
      expect check_piece(team.screener, id, result).text_at("screening") == result
    }

    expect desk.pass_with_note(team.screener, id).text_at("screening") == "passed"
    history = team.agent.get("/pieces/{id}/history")
    expect history.int_at("items.size") == 4
    expect history.json_at("items.0.event") == `{"type":"accepted","airport":"AMS"}`
    expect history.json_at("items.2.event")
      == `{"type":"screened","result":"failed","method":"x-ray"}`
    expect history.text_at("items.0.by") == "ann" and history.text_at("items.2.by") == "sam"
    expect history.text_at("items.2.at").starts_with("2027-03-01T09:02")
    expect team.agent.get("/pieces/{other}").text_at("screening") == "unscreened"
  })
}

test "only a screener records a check, and only of a piece that exists" {
  with_desk(team => {
    id = accept(team, "074-00000001", [("1", "FOOD")])[0]
    expect check_piece(team.agent, id, "passed").status() == 403
    expect check_piece(team.supervisor, id, "passed").status() == 403
    expect check_piece(team.screener, id, "unscreened").status() == 400
    expect check_piece(team.screener, "074-00000001-2", "passed").status() == 404
  })
}

test "passing a failed piece takes a note, and no other check does" {
  with_desk(team => {
    ids = accept(team, "074-00000001", [("1", "FOOD"), ("1", "FOOD")])
    path = "/pieces/{ids[0]}"
    expect check_piece(team.screener, ids[0], "failed").status() == 201
    null_note = `{"result":"passed","method":"x-ray","note":null}`
    for body in [`{"result":"passed","method":"x-ray"}`, null_note] {
      refused = team.screener.post("{path}/checks", body)
      expect_refusal(refused, "note_required")
    }

    expect team.screener.post("{path}/checks", null_note.replace("null", `" "`)).status() == 400
    expect team.agent.get(path).text_at("screening") == "failed"
    expect team.agent.get("{path}/history").int_at("items.size") == 2

    expect desk.pass_with_note(team.screener, ids[0]).status() == 201
    expect team.agent.get("{path}/history").text_at("items.2.event.note") == "Opened: a tin of wax"
    for id in ids {
      expect check_piece(team.screener, id, "passed").status() == 201
    }
  })
}

test "a routine pass that races a failure never clears it" {
  with_desk(team => {
    id = accept(team, "074-00000001", [("1", "FOOD")])[0]
    sid = desk.hire("sid", "screener")
    statuses = simulate(only: [], () => {
      tasks.all(
        () => check_piece(team.screener, id, "failed").status(),
        () => check_piece(sid, id, "passed").status(),
      )
    })

    is_pass_first = team.agent.get("/pieces/{id}/history").text_at("items.1.by") == "sid"
    expect statuses == (201, if is_pass_first { 201 } else { 409 })
    expect team.agent.get("/pieces/{id}").text_at("screening") == "failed"
  })
}

// Returns a flight from AMS to JFK, one from there to LAX, and two pieces for LAX that have passed
// and left on the first.
fn connection_in_air(team: Team) -> (Text, Text, List<Text>) {
  ids = accept(team, "074-00000001", [("1", "FOOD"), ("1", "FOOD")], to: "LAX")
  desk.pass_all(team, ids)
  first = desk.add_flight(team, "KL641", "9")
  send_off(team, first, ids)
  (first, desk.add_flight(team, "DL100", "9", from: "JFK", to: "LAX"), ids)
}

test "a piece that's failed in the air lands as failed, and stops its onward flight" {
  with_desk(team => {
    (first, onward, ids) = connection_in_air(team)
    failed = check_piece(team.screener, ids[0], "failed")
    expect failed.status() == 201 and failed.text_at("screening") == "failed"
    expect failed.text_at("place.type") == "in_air"
    expect team.agent.get("/flights/{first}").text_at("status") == "departed"
    manifests = team.agent.get("/flights/{first}/manifests")
    expect manifests.int_at("items.size") == 1 and manifests.int_at("items.0.piece_count") == 2
    expect manifests.json_at("items.0.withdrawn") == "null"

    expect desk.arrive(team.supervisor, first).status() == 200
    expect desk.assign(team.agent, onward, ids).status() == 200
    refused = desk.close(team.supervisor, onward)
    expect_refusal(refused, "manifest_blocked")
    expect refused.json_at("details")
      == `{"unscreened":[],"failed_screening":["074-00000001-1"],"incompatible":[],"pairs":[]}`

    events = column(team.agent.get("/pieces/{ids[0]}/history"), "event.type")
    expect events.join(" ") == "accepted screened assigned departed screened arrived assigned"
  })
}

test "no piece can be passed in the air, even with a note" {
  with_desk(team => {
    (_, _, ids) = connection_in_air(team)
    _ = check_piece(team.screener, ids[0], "failed")
    for id in ids {
      expect_refusal(desk.pass_with_note(team.screener, id), "out_of_reach")
      expect_refusal(check_piece(team.screener, id, "passed"), "out_of_reach")
    }

    expect team.agent.get("/pieces/{ids[0]}").text_at("screening") == "failed"
  })
}

test "a piece that's failed on its last flight can be delivered, and none can be failed after" {
  with_desk(team => {
    (first, onward, ids) = connection_in_air(team)
    _ = desk.arrive(team.supervisor, first)
    send_off(team, onward, ids)
    expect check_piece(team.screener, ids[0], "failed").status() == 201
    expect desk.arrive(team.supervisor, onward).status() == 200
    expect desk.deliver(team.agent, "074-00000001", ids).text_at("delivery") == "complete"
    expect team.agent.get("/pieces/{ids[0]}").text_at("screening") == "failed"

    refused = check_piece(team.screener, ids[1], "failed")
    expect_refusal(refused, "out_of_reach")
  })
}
