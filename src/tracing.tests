import tasks
import server/scenarios
import ./desk { Team, check_piece, close_with, send_off }
import ./replies { column, entries, expect_piece, expect_refusal, listed }
import ./sample { flight_a, flight_b, flight_c, p, q, r, waybill, with_connection }

with scenarios

fn events(team: Team, id: Str) -> Text {
  column(team.agent.get("/pieces/{id}/history"), "event.type").join(" ")
}

fn last_event(team: Team, id: Str) -> Text {
  entries(team, id, "event").last() else panic("no entry")
}

test "one report takes pieces off two closed flights, and reopens both" {
  with_connection(team => {
    close_with(team, flight_a, [p, q])
    close_with(team, flight_c, [r])
    reported = desk.report_missing(team.agent, waybill, [p, r])
    expect reported.status() == 200 and reported.body == team.agent.get("/waybills/{waybill}").body
    expect reported.json_at("counts")
      == `{"warehouse":0,"assigned":1,"in_air":0,"delivered":0,"missing":2}`

    for (id, flight, load) in [(p, flight_a, "20.000"), (r, flight_c, "0.000")] {
      expect_piece(team, id, "missing", "AMS", "unscreened")
      expect last_event(team, id)
        == `{"type":"missing","airport":"AMS","flight":"` + flight + `","reason":"Not at the ramp"}`
      shown = team.agent.get("/flights/{flight}")
      expect shown.text_at("status") == "open" and shown.json_at("load_kg") == load
      manifests = team.agent.get("/flights/{flight}/manifests")
      expect column(manifests, "withdrawn.by") == ["ann"]
      expect manifests.json_at("items.0.withdrawn.cause")
        == `{"type":"missing","reason":"Not at the ramp"}`
    }

    expect_refusal(desk.depart(team.supervisor, flight_a), "wrong_status")
    expect desk.close(team.supervisor, flight_a).status() == 200
    expect column(team.agent.get("/flights/{flight_a}/manifests/2"), "id", list: "pieces") == [q]
    expect team.agent.get("/pieces/{q}").text_at("screening") == "passed"
  })
}

test "each piece is missing where it should have been, and a manifest is withdrawn only once" {
  with_connection(team => {
    _ = desk.assign(team.agent, flight_a, [p, r])
    desk.fly(team, flight_a)
    close_with(team, flight_b, [p, r])
    expect desk.report_missing(team.agent, waybill, [p, q, r]).int_at("counts.missing") == 3
    for id in [p, r] { expect_piece(team, id, "missing", "JFK", "unscreened") }
    expect_piece(team, q, "missing", "AMS", "unscreened")
    expect events(team, q) == "accepted screened missing"
    manifests = team.agent.get("/flights/{flight_b}/manifests")
    expect column(manifests, "withdrawn.cause.type") == ["missing"]

    expect listed(team, "/warehouses/AMS/pieces").is_empty()
    expect listed(team, "/flights/{flight_b}/pieces").is_empty()
    expect_refusal(desk.assign(team.agent, flight_c, [q]), "not_available", [q])
    expect_refusal(desk.offload(team.agent, flight_b, [p]), "not_aboard", [p])
  })
}

test "a report that races a departure either stops it or is refused" {
  with_connection(team => {
    close_with(team, flight_a, [p, q])
    statuses = simulate(only: [], () => {
      tasks.all(
        () => desk.depart(team.supervisor, flight_a).status(),
        () => desk.report_missing(team.agent, waybill, [p]).status(),
      )
    })

    outcome = (
      team.agent.get("/flights/{flight_a}").text_at("status"),
      team.agent.get("/pieces/{p}").text_at("place.type"),
    )
    expect (statuses == (200, 409) and outcome == ("departed", "in_air"))
      or (statuses == (409, 200) and outcome == ("open", "missing"))
  })
}

test "a missing piece keeps a failure, and can be failed but not passed" {
  with_connection(team => {
    _ = check_piece(team.screener, p, "failed")
    expect desk.report_missing(team.agent, waybill, [p, q]).status() == 200
    for (id, screening) in [(p, "failed"), (q, "unscreened")] {
      refused = desk.pass_with_note(team.screener, id)
      expect_refusal(refused, "out_of_reach")
      expect refused.text_at("message").contains("can't be passed while it's in the air or missing")
      expect last_event(team, id) == `{"type":"missing","airport":"AMS","reason":"Not at the ramp"}`
      expect_piece(team, id, "missing", "AMS", screening)
    }

    expect check_piece(team.screener, q, "failed").status() == 201
    expect_piece(team, q, "missing", "AMS", "failed")

    found = desk.report_found(team.agent, waybill, [p, q], "NBO")
    expect found.status() == 200 and found.body == team.agent.get("/waybills/{waybill}").body
    expect listed(team, "/warehouses/NBO/pieces") == [p, q]
    for id in [p, q] { expect_piece(team, id, "warehouse", "NBO", "failed") }
    expect_refusal(check_piece(team.screener, p, "passed"), "note_required")
  })
}

test "only an agent reports or finds a piece, and of two who find it at once just one succeeds" {
  with_connection(team => {
    others = [team.screener, team.supervisor]
    for other in others {
      expect desk.report_missing(other, waybill, [p]).status() == 403
    }

    expect desk.report_missing(team.agent, waybill, [p]).status() == 200
    expect_refusal(desk.report_missing(team.agent, waybill, [p]), "not_available", [p])
    for other in others {
      expect desk.report_found(other, waybill, [p], "AMS").status() == 403
    }

    expect_refusal(desk.report_found(team.agent, waybill, [p, q], "AMS"), "not_missing", [q])

    (agents, airports) = ([team.agent, desk.hire("bo", "agent")], ["AMS", "JFK"])
    replies = simulate(only: [], () => {
      tasks.map_index(2, i => desk.report_found(agents[i], waybill, [p], airports[i]))
    })

    winner = replies.find_where(reply => reply.status() == 200) else panic("nobody found it")
    expect_refusal(replies[1 - winner], "not_missing", [p])
    for i, airport in airports {
      expect listed(team, "/warehouses/{airport}/pieces").has(p) == (i == winner)
    }

    expect events(team, p) == "accepted screened missing found"
  })
}

test "when two agents report a piece while a third assigns it, it goes missing once" {
  with_connection(team => {
    (bo, cy) = (desk.hire("bo", "agent"), desk.hire("cy", "agent"))
    (first, second, assigned) = simulate(only: [], () => {
      tasks.all(
        () => desk.report_missing(team.agent, waybill, [p, q]).status(),
        () => desk.report_missing(bo, waybill, [r, q]).status(),
        () => desk.assign(cy, flight_a, [q]).status(),
      )
    })

    expect (first, second) is (200, 409) | (409, 200)
    expect (assigned == 200 and events(team, q) == "accepted screened assigned missing")
      or (assigned == 409 and events(team, q) == "accepted screened missing")
    expect team.agent.get("/flights/{flight_a}").json_at("load_kg") == "0.000"
    expect team.agent.get("/waybills/{waybill}").json_at("counts")
      == `{"warehouse":1,"assigned":0,"in_air":0,"delivered":0,"missing":2}`
  })
}

test "a piece can go missing again, and needs a new pass each time" {
  with_connection(team => {
    for _ in 0..2 {
      expect desk.report_missing(team.agent, waybill, [p]).status() == 200
      expect desk.report_found(team.agent, waybill, [p], "AMS").status() == 200
      expect desk.assign(team.agent, flight_a, [p]).status() == 200
      expect_refusal(desk.close(team.supervisor, flight_a), "manifest_blocked")
      expect check_piece(team.screener, p, "passed").status() == 201
      expect desk.close(team.supervisor, flight_a).status() == 200
    }

    expect events(team, p) == "accepted screened" + " missing found assigned screened".repeat(2)
  })
}

test "a report or a find that names the wrong waybill or pieces is refused whole" {
  (route, field) = each(("missing", "reason"), ("found", "airport"))
  with_connection(team => {
    foreign = desk.accept(team, "074-00000002", [("1", "MAIL")])[0]
    if route == "found" { _ = desk.report_missing(team.agent, waybill, [p]) }
    (path, before) = ("/waybills/{waybill}/{route}", events(team, p))
    unknown = "{waybill}-4"
    for (id, code) in [(foreign, "wrong_waybill"), (unknown, "unknown_pieces")] {
      body = json.object().put("pieces", [p, id]).put(field, "AMS").finish()
      expect_refusal(team.agent.post(path, body), code, [id])
    }

    good = json.object().put("pieces", [p]).put(field, "AMS").finish()
    expect team.agent.post("/waybills/074-00000003/{route}", good).status() == 404
    named = json.quote(p)
    for bad in [
      good.replace(named, ""),
      good.replace(named, "{named},{named}"),
      good.replace("AMS", " "),
    ] {
      expect team.agent.post(path, bad).status() == 400
    }

    expect events(team, p) == before
    expect team.agent.post(path, good).status() == 200
  })
}

test "the tracing list has the pieces that are missing now, in pages and in the order of their ids" {
  with_connection(team => {
    later = desk.accept(team, "074-00000002", List.filled(10, ("1", "MAIL")))
    _ = desk.assign(team.agent, flight_a, [q])
    desk.fly(team, flight_a)
    _ = desk.report_missing(team.agent, "074-00000002", later)
    _ = desk.report_missing(team.agent, waybill, [r, q, p])

    first = team.screener.get("/missing/pieces?limit=2")
    expect column(first, "id") == [p, q]
    expect first.json_at("items.1") == team.agent.get("/pieces/{q}").body
    expect listed(team, "/missing/pieces?from={first.text_at("next")}") == [r] + later
    at_origin = team.supervisor.get("/missing/pieces?airport=AMS&limit=2")
    expect column(at_origin, "id") == [p, r]
    expect listed(team, "/missing/pieces?airport=AMS&from={at_origin.text_at("next")}") == later
    expect listed(team, "/missing/pieces?airport=JFK") == [q]

    _ = desk.report_found(team.agent, waybill, [q], "JFK")
    expect team.agent.get("/missing/pieces?airport=JFK").body == `{"items":[],"next":null}`
    expect listed(team, "/missing/pieces?airport=") == [p, r] + later
    for airport in ["jfk", "JFKX"] {
      expect team.agent.get("/missing/pieces?airport={airport}").status() == 400
    }

    expect desk.admin().get("/missing/pieces").status() == 403
  })
}

test "a piece that didn't arrive is found at the origin, and flies once it's passed again" {
  with_connection(team => {
    send_off(team, flight_a, [p, q, r])
    sample.land_without_r(team)

    expect desk.report_found(team.agent, waybill, [r], "AMS").status() == 200
    expect listed(team, "/missing/pieces").is_empty()
    expect desk.assign(team.agent, flight_c, [r]).status() == 200
    refused = desk.close(team.supervisor, flight_c)
    expect_refusal(refused, "manifest_blocked")
    expect refused.json_at("details")
      == `{"unscreened":["074-00000001-3"],"failed_screening":[],"incompatible":[],"pairs":[]}`
    expect check_piece(team.screener, r, "passed").status() == 201
    expect desk.close(team.supervisor, flight_c).status() == 200

    expect events(team, r) == "accepted screened assigned departed missing found assigned screened"
    history = team.agent.get("/pieces/{r}/history")
    expect history.text_at("items.4.by") == "sue" and history.text_at("items.5.by") == "ann"
    expect history.json_at("items.4.event")
      == `{"type":"missing","airport":"JFK","flight":"KL641-2027-03-02-AMS",`
        + `"reason":"Not on the pallet"}`
    expect history.json_at("items.5.event") == `{"type":"found","airport":"AMS"}`
  })
}

test "a refused arrival or report changes nothing" {
  with_connection(team => {
    send_off(team, flight_a, [p, q])
    expect_refusal(desk.arrive_short(team.supervisor, flight_a, [q, r]), "not_aboard", [r])
    unknown = "{waybill}-4"
    expect_refusal(desk.arrive_short(team.supervisor, flight_a, [q, unknown]), "unknown_pieces", [
      unknown,
    ])
    expect_refusal(desk.arrive_short(team.supervisor, flight_c, [q]), "wrong_status")
    expect desk.arrive_short(team.supervisor, flight_a, [q, q]).status() == 400
    path = "/flights/{flight_a}/arrive"
    for body in [
      `{"missing":["074-00000001-2"]}`,
      `{"missing":["074-00000001-2"],"reason":null}`,
      `{"missing":["074-00000001-2"],"reason":" "}`,
      `{"pieces":["074-00000001-2"],"reason":"Not on the pallet"}`,
      `{"missing":["074-00000001-2"`,
      `["074-00000001-2"]`,
    ] {
      expect team.supervisor.post(path, body).status() == 400
    }

    expect_refusal(desk.report_missing(team.agent, waybill, [q, r]), "not_available", [q])
    expect team.agent.get("/flights/{flight_a}").text_at("status") == "departed"
    expect_piece(team, r, "warehouse", "AMS", "passed")
    expect team.supervisor.post(path, `{"missing":[]}`).status() == 200
    expect listed(team, "/warehouses/JFK/pieces") == [p, q]
  })
}

test "a flight arrives whole if no piece is named" {
  body = each("", `{}`, `{"reason":"All there"}`, `{"missing":[],"reason":"All there"}`)
  with_connection(team => {
    send_off(team, flight_a, [p, q])
    expect team.supervisor.post("/flights/{flight_a}/arrive", body).status() == 200
    for id in [p, q] { expect_piece(team, id, "warehouse", "JFK", "passed") }
  })
}

test "a flight can arrive with none of its pieces, and one that failed in the air stays failed" {
  with_connection(team => {
    send_off(team, flight_a, [p, q])
    _ = check_piece(team.screener, p, "failed")
    expect desk.arrive_short(team.supervisor, flight_a, [p, q]).text_at("status") == "arrived"
    expect_piece(team, p, "missing", "JFK", "failed")
    expect_piece(team, q, "missing", "JFK", "unscreened")
  })
}

test "a delivery isn't complete until the missing piece is found, and it then needs no check" {
  with_connection(team => {
    _ = desk.assign(team.agent, flight_a, [p, q, r])
    desk.fly(team, flight_a)
    send_off(team, flight_b, [p, q, r])
    expect desk.arrive_short(team.supervisor, flight_b, [q]).status() == 200
    expect_refusal(desk.deliver(team.agent, waybill, [p, q, r]), "not_available", [q])
    partial = desk.deliver(team.agent, waybill, [p, r])
    expect partial.text_at("delivery") == "partial"
    expect partial.int_at("counts.delivered") == 2 and partial.int_at("counts.missing") == 1
    expect_refusal(desk.report_missing(team.agent, waybill, [p]), "not_available", [p])

    expect desk.report_found(team.agent, waybill, [q], "LAX").status() == 200
    expect_piece(team, q, "warehouse", "LAX", "unscreened")
    expect desk.deliver(team.agent, waybill, [q]).text_at("delivery") == "complete"
  })
}
