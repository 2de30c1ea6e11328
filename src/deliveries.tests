import tasks
import server/scenarios
import ./desk { accept, ready_flight, with_desk }
import ./replies { expect_refusal }
import ./sample { p, r, waybill, with_loaded_flight }

with scenarios

test "a split shipment is delivered in parts, as they arrive" {
  with_desk(team => {
    (first, ids) = ready_flight(team)
    _ = desk.offload(team.agent, first, ids[2..])
    desk.fly(team, first)
    expect team.agent.get("/waybills/074-00000001").text_at("delivery") == "not_started"

    early = desk.deliver(team.agent, "074-00000001", ids)
    expect early.text_at("error") == "not_available"
      and early.json_at("details.pieces") == `["074-00000001-3"]`

    partial = desk.deliver(team.agent, "074-00000001", ids[..2])
    expect partial.text_at("delivery") == "partial"
    expect partial.json_at("counts")
      == `{"warehouse":1,"assigned":0,"in_air":0,"delivered":2,"missing":0}`

    later = desk.add_flight(team, "KL643", "100")
    _ = desk.assign(team.agent, later, ids[2..])
    desk.fly(team, later)
    expect desk.deliver(team.agent, "074-00000001", ids[2..]).text_at("delivery") == "complete"
    expect team.agent.get("/pieces/{ids[0]}").json_at("place") == `{"type":"delivered"}`
    expect team.agent.get("/pieces/{ids[0]}/history").json_at("items.5.event")
      == `{"type":"delivered","airport":"JFK","received_by":"Bolt's driver"}`
    expect desk.check_piece(team.screener, ids[0], "failed").text_at("error") == "out_of_reach"
  })
}

test "a piece is delivered only by an agent, under its own waybill" {
  with_desk(team => {
    (flight, ids) = ready_flight(team)
    _ = accept(team, "074-00000002", [("1", "MAIL")])
    desk.fly(team, flight)
    expect desk.deliver(team.supervisor, "074-00000001", ids).status() == 403
    expect desk.deliver(team.agent, "074-00000002", ids).text_at("error") == "wrong_waybill"
    expect desk.deliver(team.agent, "074-00000003", ids).status() == 404
  })
}

test "when two agents deliver the same piece at once, just one succeeds" {
  with_desk(team => {
    (flight, ids) = ready_flight(team)
    desk.fly(team, flight)
    agents = [team.agent, desk.hire("bo", "agent")]
    statuses = simulate(
      only: [],
      () => tasks.map_index(
        2,
        i => desk.deliver(agents[i], "074-00000001", ids[i..i + 2]).status(),
      ),
    )
    expect statuses.sorted() == [200, 409]
    expect team.agent.get("/waybills/074-00000001").int_at("counts.delivered") == 2
  })
}

test "a refusal names unknown pieces, or else another waybill's, or else those that aren't there" {
  with_loaded_flight(team => {
    foreign = accept(team, "074-00000002", [("1", "FOOD")])[0]
    unknown = "{waybill}-4"
    expect_refusal(desk.deliver(team.agent, waybill, [r, foreign, unknown, p]), "unknown_pieces", [
      unknown,
    ])
    expect_refusal(desk.deliver(team.agent, waybill, [r, foreign, p]), "wrong_waybill", [foreign])
    expect_refusal(desk.deliver(team.agent, waybill, [r, p]), "not_available", [r, p])
  })
}
