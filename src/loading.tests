import tasks
import server/scenarios
import ./desk { accept, add_flight, with_desk }

with scenarios

test "a shipment is split over two flights, and its counts add up" {
  with_desk(team => {
    ids = accept(team, "074-00000001", [("1", "FOOD"), ("2", "FOOD"), ("4", "FOOD"), ("8", "FOOD")])
    (first, second) = (add_flight(team, "KL641", "100"), add_flight(team, "KL643", "100"))
    expect desk.assign(team.screener, first, ids).status() == 403
    expect desk.assign(team.agent, first, ids[..2]).json_at("load_kg") == "3.000"
    expect desk.assign(team.agent, second, ids[2..3]).int_at("piece_count") == 1

    expect team.agent.get("/waybills/074-00000001").json_at("counts")
      == `{"warehouse":1,"assigned":3,"in_air":0,"delivered":0,"missing":0}`
    expect team.agent.get("/flights/{first}/pieces").int_at("items.size") == 2
    expect team.agent.get("/pieces/{ids[2]}").text_at("place.flight") == second
    expect team.agent.get("/warehouses/AMS/pieces").text_at("items.0.id") == ids[3]
  })
}

test "a flight can be filled to its limit, and not a gram over" {
  with_desk(team => {
    ids = accept(team, "074-00000001", [("0.1", "FOOD"), ("0.2", "FOOD"), ("0.001", "FOOD")])
    flight = add_flight(team, "KL641", "0.3")
    expect desk.assign(team.agent, flight, ids).text_at("message")
      == "the load would be 0.301 kg, and the limit is 0.300 kg"
    expect desk.assign(team.agent, flight, ids[..2]).status() == 200
    expect desk.assign(team.agent, flight, ids[2..]).text_at("error") == "overweight"
    expect team.agent.get("/pieces/{ids[2]}/history").int_at("items.size") == 1
  })
}

test "if one piece can't be assigned none is, and the refusal names it" {
  with_desk(team => {
    ids = accept(team, "074-00000001", [("1", "FOOD"), ("1", "FOOD")])
    (first, second) = (add_flight(team, "KL641", "100"), add_flight(team, "KL643", "100"))
    _ = desk.assign(team.agent, first, ids[1..])

    taken = desk.assign(team.agent, second, ids)
    expect taken.status() == 409 and taken.text_at("error") == "not_available"
    expect taken.json_at("details.pieces") == `["074-00000001-2"]`
    expect desk.assign(team.agent, second, [ids[0], "074-00000001-3"]).json_at("details.pieces")
      == `["074-00000001-3"]`
    expect desk.assign(team.agent, second, [ids[0], ids[0]]).status() == 400
    expect desk.assign(team.agent, second, []).status() == 400

    elsewhere = add_flight(team, "BA117", "9", from: "LHR")
    expect desk.assign(team.agent, elsewhere, ids[..1]).text_at("error") == "not_available"
    expect team.agent.get("/pieces/{ids[0]}").text_at("place.type") == "warehouse"
  })
}

test "when two agents assign the same piece at once, just one succeeds" {
  with_desk(team => {
    ids = accept(team, "074-00000001", [("1", "FOOD"), ("1", "FOOD"), ("1", "FOOD")])
    agents = [team.agent, desk.hire("bo", "agent")]
    legs = [add_flight(team, "KL641", "100"), add_flight(team, "KL643", "100")]
    statuses = simulate(
      only: [],
      () => tasks.map_index(2, i => desk.assign(agents[i], legs[i], ids[i..i + 2]).status()),
    )
    expect statuses.sorted() == [200, 409]
    for i, leg in legs {
      expect team.agent.get("/flights/{leg}").int_at("piece_count")
        == if statuses[i] == 200 { 2 } else { 0 }
    }
  })
}

test "when two agents want a flight's last room at once, just one gets it" {
  with_desk(team => {
    ids = accept(team, "074-00000001", [("6", "FOOD"), ("6", "FOOD")])
    agents = [team.agent, desk.hire("bo", "agent")]
    flight = add_flight(team, "KL641", "10")
    statuses = simulate(
      only: [],
      () => tasks.map_index(2, i => desk.assign(agents[i], flight, ids[i..i + 1]).status()),
    )
    expect statuses.sorted() == [200, 409]
    expect team.agent.get("/flights/{flight}").json_at("load_kg") == "6.000"
  })
}

test "an offloaded piece frees its weight, and can travel later" {
  with_desk(team => {
    ids = accept(team, "074-00000001", [("6", "FOOD"), ("4", "FOOD")])
    (first, later) = (add_flight(team, "KL641", "10"), add_flight(team, "KL643", "10"))
    _ = desk.assign(team.agent, first, ids)
    expect desk.offload(team.supervisor, first, ids[..1]).status() == 403
    expect desk.offload(team.agent, first, ids[..1]).json_at("load_kg") == "4.000"
    expect desk.assign(team.agent, later, ids[..1]).status() == 200

    stale = desk.offload(team.agent, first, ids)
    expect stale.text_at("error") == "not_aboard"
      and stale.json_at("details.pieces") == `["074-00000001-1"]`
    expect team.agent.get("/pieces/{ids[0]}/history").json_at("items.2.event")
      == `{"type":"offloaded","flight":"KL641-2027-03-02-AMS","reason":"no room"}`
  })
}

test "when two agents each move a piece to another flight at once, it ends up on one" {
  with_desk(team => {
    ids = accept(team, "074-00000001", [("1", "FOOD")])
    agents = [team.agent, desk.hire("bo", "agent")]
    legs = ["KL641", "KL643", "KL645"].map(number => add_flight(team, number, "10"))
    _ = desk.assign(team.agent, legs[2], ids)
    statuses = simulate(only: [], () => tasks.map_index(2, i => {
      (
        desk.offload(agents[i], legs[2], ids).status(),
        desk.assign(agents[i], legs[i], ids).status(),
      )
    }))

    expect statuses.map(both => both.0).sorted() == [200, 409]
    expect statuses.map(both => both.1).sorted() == [200, 409]
    expect legs.sum(leg => team.agent.get("/flights/{leg}").int_at("piece_count")) == 1
    expect team.agent.get("/pieces/{ids[0]}/history").int_at("items.size") == 4
  })
}
