import server/scenarios { kill, start }
import ./desk { shipment, with_desk }
import ./replies { expect_refusal, refusal_of }
import ./sample { waybill, with_loaded_flight }

with scenarios

test "an accepted shipment outlasts a crash" {
  with_desk(team => {
    body = shipment("074-00000001", [("12.5", "FOOD"), ("0.001", "ACID")])
    accepted = team.agent.post("/waybills", body)
    expect accepted.status() == 201
    expect accepted.int_at("piece_count") == 2 and accepted.json_at("weight_kg") == "12.501"

    kill()
    start([])
    expect team.screener.get("/waybills/074-00000001").body == accepted.body
    expect team.supervisor.get("/waybills").text_at("items.0.number") == "074-00000001"
    expect team.agent.get("/waybills/074-00000002").status() == 404
  })
}

test "only an agent accepts a waybill, and only once" {
  with_desk(team => {
    body = shipment("074-00000001", [("1", "FOOD")])
    expect team.supervisor.post("/waybills", body).status() == 403
    expect team.agent.post("/waybills", body).status() == 201
    expect team.agent.post("/waybills", body).text_at("error") == "waybill_exists"
  })
}

test "a shipment that doesn't match its waybill, or makes no sense, is refused whole" {
  with_desk(team => {
    body = shipment("074-00000001", [("7", "FOOD"), ("1", "ACID")])
    for (right, wrong, code) in [
      (`"piece_count":2`, `"piece_count":3`, "count_mismatch"),
      (`"piece_count":2`, `"piece_count":1`, "count_mismatch"),
      ("JFK", "AMS", "same_airport"),
      ("ACID", "ACIDS", "unknown_category"),
    ] {
      expect team.agent.post("/waybills", body.replace(right, wrong)).text_at("error") == code
    }

    for weight in ["0", "-1", "0.0001", "1000000.001", "1e30"] {
      refused = team.agent.post("/waybills", shipment("074-00000001", [(weight, "FOOD")]))
      expect refused.status() == 400 and refused.text_at("field") == "pieces[0].weight_kg"
    }

    expect team.agent.post("/waybills", body.replace("074-", "074")).status() == 400
    expect team.agent.get("/waybills").int_at("items.size") == 0
  })
}

test "a shipment is checked for its count, its airports, its number and its categories, in order" {
  with_loaded_flight(team => {
    pieces = [("1", "FOOD"), ("1", "FUEL"), ("1", "FUEL")]
    circular = shipment(waybill, pieces, to: "AMS")
    miscounted = circular.replace(`"piece_count":3`, `"piece_count":2`)
    expect refusal_of(team.agent.post("/waybills", miscounted))
      == (400, "count_mismatch", "the waybill has 2 pieces, but 3 are listed")
    expect refusal_of(team.agent.post("/waybills", circular))
      == (400, "same_airport", "the origin and the destination must differ")
    expect_refusal(team.agent.post("/waybills", shipment(waybill, pieces)), "waybill_exists")
    expect refusal_of(team.agent.post("/waybills", shipment("074-00000002", pieces)))
      == (409, "unknown_category", "piece 2 has an unknown category")
    expect team.agent.get("/waybills").int_at("items.size") == 1
  })
}
