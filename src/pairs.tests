import tasks
import server/scenarios { Reply, kill, move_clock, start, wait }
import ./desk { add_category, forbid, hire, with_desk, with_server }
import ./replies

with scenarios

test "a pair is the same in either order" {
  with_server(() => {
    sue = hire("sue", "supervisor")
    for code in ["ACID", "FOOD"] { _ = add_category(sue, code) }
    expect forbid(sue, "FOOD", "ACID").status() == 201
    expect forbid(sue, "ACID", "FOOD").text_at("error") == "pair_exists"
    expect sue.get("/incompatibilities").json_at("items")
      == `[{"first":"ACID","second":"FOOD","reason":"unsafe together"}]`

    expect sue.delete("/incompatibilities/FOOD/ACID").status() == 204
    expect sue.delete("/incompatibilities/ACID/FOOD").status() == 404
  })
}

test "a pair needs two different categories that exist" {
  with_server(() => {
    sue = hire("sue", "supervisor")
    _ = add_category(sue, "ACID")
    expect forbid(sue, "ACID", "ACID").text_at("error") == "same_category"
    expect forbid(sue, "ACID", "FOOD").text_at("error") == "unknown_category"
  })
}

const history = "/incompatibilities/history"

fn summaries(page: Reply) -> List<Text> {
  fields = ["by", "event.type", "event.first", "event.second", "event.reason"]
  replies.items(page).map(entry => fields.map(field => entry.text_at(field)).join(" "))
}

test "the table's history lists each addition and removal, in pages, and outlasts a restart" {
  with_desk(team => {
    expect forbid(team.supervisor, "FOOD", "ACID", "Taints").body
      == `{"first":"FOOD","second":"ACID","reason":"Taints","reopened_flights":[]}`
    wait(1m)
    expect team.supervisor.delete("/incompatibilities/FOOD/ACID").status() == 204
    expect forbid(team.supervisor, "ACID", "FOOD", "Leaks").status() == 201

    whole = team.agent.get(history)
    entries = summaries(whole)
    expect entries
      == ["sue added ACID FOOD Taints", "sue removed ACID FOOD Taints", "sue added ACID FOOD Leaks"]
    expect whole.json_at("items.0.event")
      == `{"type":"added","first":"ACID","second":"FOOD","reason":"Taints"}`
    expect whole.text_at("items.0.at").starts_with("2027-03-01T09:00")
    expect whole.text_at("items.1.at").starts_with("2027-03-01T09:01")

    first = team.agent.get("{history}?limit=2")
    second = team.agent.get("{history}?limit=2&from={first.text_at("next")}")
    expect summaries(first) == entries[..2] and summaries(second) == entries[2..]
    expect second.json_at("next") == "null"

    kill()
    start([])
    expect team.agent.get(history).body == whole.body
  })
}

test "the table's history has nothing for a repeat or a refusal, and only staff may read it" {
  with_desk(team => {
    keyed = desk.keyed(team.supervisor, "pair")
    for _ in 0..2 {
      expect forbid(keyed, "ACID", "FOOD", "Taints").status() == 201
    }

    expect forbid(team.supervisor, "ACID", "FOOD").status() == 409
    expect team.supervisor.delete("/incompatibilities/ACID/FOOD").status() == 204
    expect team.supervisor.delete("/incompatibilities/ACID/FOOD").status() == 404
    expect forbid(team.agent, "ACID", "FOOD").status() == 403
    expect forbid(team.supervisor, "ACID", "FUEL").status() == 409

    for reader in [team.agent, team.screener, team.supervisor] {
      expect summaries(reader.get(history))
        == ["sue added ACID FOOD Taints", "sue removed ACID FOOD Taints"]
    }

    expect desk.admin().get(history).status() == 403
  })
}

test "the table's history stays in order when the clock is set back" {
  with_desk(team => {
    _ = forbid(team.supervisor, "FOOD", "MAIL", "Stains")
    move_clock(-1h)
    _ = forbid(team.supervisor, "ACID", "FOOD", "Taints")
    expect summaries(team.agent.get(history))
      == ["sue added FOOD MAIL Stains", "sue added ACID FOOD Taints"]
  })
}

test "whatever fails while two supervisors edit it, the table's history has just what was saved" {
  set_time_limit(5m)
  with_desk(team => {
    sol = hire("sol", "supervisor")
    _ = forbid(team.supervisor, "ACID", "FOOD", "Taints")
    (addition, removal) = simulate(() => {
      tasks.all(
        () => forbid(team.supervisor, "MAIL", "ACID", "Burns"),
        () => sol.delete("/incompatibilities/ACID/FOOD"),
      )
    })

    pairs = team.agent.get("/incompatibilities").json_at("items")
    (is_added, is_removed) = (pairs.contains("Burns"), not pairs.contains("Taints"))
    if addition.end is :status(201) { expect is_added }
    if removal.end is :status(204) { expect is_removed }

    var expected: List<Text> = ["sue added ACID FOOD Taints"]
    if is_added { expected.push("sue added ACID MAIL Burns") }
    if is_removed { expected.push("sol removed ACID FOOD Taints") }
    expect summaries(team.agent.get(history)).sorted() == expected.sorted()
  })
}

test "a removal that gives a reason is refused, since its entry would show another" {
  with_desk(team => {
    _ = forbid(team.supervisor, "ACID", "FOOD", "Leak")
    (pair, body) = ("/incompatibilities/ACID/FOOD", `{"reason":"Mistake"}`)
    expect team.supervisor.call("DELETE", pair, body).status() == 400
    expect team.agent.call("DELETE", pair, body).status() == 403
    expect team.agent.get("/incompatibilities").int_at("items.size") == 1
    expect summaries(team.agent.get(history)) == ["sue added ACID FOOD Leak"]

    expect team.supervisor.call("DELETE", pair, each("", `{}`)).status() == 204
  })
}
