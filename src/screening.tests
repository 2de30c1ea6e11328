import server/scenarios { wait }
import ./desk { accept, check_piece, with_desk }

with scenarios

test "a piece's latest check counts, and its history has them all" {
  with_desk(team => {
    [id, other] =
      accept(team, "074-00000001", [("1", "FOOD"), ("1", "FOOD")]) else panic("two pieces")
    for result in ["passed", "failed", "passed"] {
      wait(1m)
      expect check_piece(team.screener, id, result).text_at("screening") == result
    }

    history = team.agent.get("/pieces/{id}/history")
    expect history.int_at("items.size") == 4
    expect history.json_at("items.0.event") == `{"type":"accepted","airport":"AMS"}`
    expect history.json_at("items.2.event")
      == `{"type":"screened","result":"failed","method":"x-ray"}`
    expect history.text_at("items.0.by") == "ann" and history.text_at("items.2.by") == "sam"
    expect history.text_at("items.2.at").starts_with("2027-03-01T09:02")
    expect team.agent.get("/pieces/{other}").text_at("screening") == "unscreened"
  })
}

test "only a screener records a check, and only of a piece that exists" {
  with_desk(team => {
    id = accept(team, "074-00000001", [("1", "FOOD")])[0]
    expect check_piece(team.agent, id, "passed").status() == 403
    expect check_piece(team.supervisor, id, "passed").status() == 403
    expect check_piece(team.screener, id, "unscreened").status() == 400
    expect check_piece(team.screener, "074-00000001-2", "passed").status() == 404
  })
}
