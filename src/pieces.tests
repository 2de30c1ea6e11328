import server/scenarios
import ./desk { accept, with_desk }
import ./replies { column }
import ./sample { with_loaded_flight }

with scenarios

test "pieces are found by id, by waybill and by warehouse" {
  with_desk(team => {
    _ = accept(team, "074-00000001", [("1.5", "FOOD"), ("2", "MAIL")])
    _ = accept(team, "074-00000002", [("3", "ACID")])
    expect team.agent.get("/pieces/074-00000001-1").body
      == `{"id":"074-00000001-1","weight_kg":1.500,"category":"FOOD","screening":"unscreened",`
        + `"place":{"type":"warehouse","airport":"AMS"}}`

    expect team.agent.get("/waybills/074-00000001/pieces").int_at("items.size") == 2
    expect team.agent.get("/warehouses/AMS/pieces").int_at("items.size") == 3
    expect team.agent.get("/warehouses/JFK/pieces").int_at("items.size") == 0
    for path in [
      "/pieces/074-00000002-2", "/pieces/074-00000002-2/history", "/waybills/074-00000003/pieces",
    ] {
      expect team.agent.get(path).status() == 404
    }
  })
}

test "a page has 100 pieces in numerical order, and a cursor that no page gave gets the first" {
  with_loaded_flight(team => {
    ids = accept(team, "074-00000002", List.filled(101, ("1", "FOOD")))
    path = "/warehouses/AMS/pieces"
    first = team.agent.get(path)
    second = team.agent.get("{path}?from={first.text_at("next")}")
    expect column(first, "id") == ids[..100] and column(second, "id") == ids[100..]
    expect second.json_at("next") == "null"
    expect team.agent.get("{path}?from=zz").body == first.body
    for limit in [0, 501] {
      expect team.agent.get("{path}?limit={limit}").status() == 400
    }
  })
}
