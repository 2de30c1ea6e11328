// Tests of all the routes together: who may use them, and what survives a fault.
import tasks
import server/access_test { Customer }
import server/request_search
import server/scenarios { fill_in_path, served_routes }
import ./desk { Team, hire, keyed, with_desk, with_server }

with scenarios

// Takes cargo through every stage, and leaves some at each, so that the next two tests have a
// request that works for each route. They call it once for each of their names.
fn set_up(name: Str) -> Customer {
  team = Team {
    agent: hire("{name}-agent", "agent"),
    screener: hire("{name}-screener", "screener"),
    supervisor: hire("{name}-supervisor", "supervisor"),
  }

  serial = access_test.names.find_where(other => other == name) else panic("an unknown name")
  (food, acid, waybill) = ("FOOD{serial}", "ACID{serial}", "074-0000000{serial}")
  for code in [food, acid] { _ = desk.add_category(team.supervisor, code) }
  _ = desk.forbid(team.supervisor, food, acid)
  _ = team.supervisor.delete("/incompatibilities/{food}/{acid}")
  _ = desk.forbid(team.supervisor, food, acid)
  ids = desk.accept(team, waybill, List.filled(16, ("1", food[..])) + [("1", acid[..])])
  desk.pass_all(team, ids)

  [flown, flying, closed, open, short] = [1, 2, 3, 4, 5].map(
    leg => desk.add_flight(team, "KL{serial}{leg}", "4")
  ) else panic("five flights")
  _ = desk.assign(team.agent, flown, ids[..4])
  desk.fly(team, flown)
  desk.send_off(team, short, ids[14..16])
  _ = desk.arrive_short(team.supervisor, short, ids[14..16])
  _ = desk.deliver(team.agent, waybill, ids[..2])
  desk.send_off(team, flying, ids[4..5])
  desk.close_with(team, closed, ids[5..7])
  _ = desk.offload(team.agent, closed, ids[6..7])
  _ = desk.close(team.supervisor, open)
  _ = desk.reopen(team.supervisor, open)
  _ = desk.assign(team.agent, open, ids[7..8])
  _ = desk.report_missing(team.agent, waybill, ids[8..12])
  _ = desk.report_found(team.agent, waybill, ids[8..10], "AMS")
  _ = desk.reweigh(team.agent, ids[12], "2")

  writes = "POST PUT PATCH DELETE /* except"
  agents_routes = "/waybills/* /pieces/:id/reweigh /flights/:id/assign /flights/:id/offload"
  Customer {
    people: [team.supervisor, team.agent, team.screener],
    staff: [desk.admin()],
    staff_only: ["/staff/*"],
    refused: [
      (team.agent, "{writes} {agents_routes}"),
      (team.screener, "{writes} /pieces/:id/checks"),
      (team.supervisor, "POST {agents_routes} /pieces/:id/checks"),
      (desk.admin(), "/* except /staff/* /healthz"),
    ],
  }
}

test "each role is refused the routes that aren't its own" {
  set_time_limit(5m)
  access_test.run(with_server, set_up, [:shared("/*")])
}

test "no sequence of requests breaks a rule, or causes a panic" (seed: request_search.Seed) {
  set_time_limit(5m)
  request_search.run(with_server, seed, set_up)
}

// This takes its routes from the server, so it covers those that are added later.
test "every write but a revocation refuses a body that it can't act on" {
  body = each(`{"unheard_of":1}`, `{}{"unheard_of":1}`, "junk", "null", "[]", `""`, "0", " ")
  with_desk(team => {
    (flight, ids) = desk.ready_flight(team)
    names: List<Text> = [flight, ids[0], "074-00000001", "ACID"]
    var heedless = List<Text>()
    for (method, pattern) in served_routes() {
      if method is "GET" | "HEAD" { continue }
      statuses = fill_in_path(pattern, names).flat_map(path => {
        [team.agent, team.screener, team.supervisor, desk.admin()].map(
          client => client.call(method, path, body).status()
        )
      })

      // The others have the wrong role, or the wrong kind of name in the path.
      is_refused = statuses.has(400) and statuses.all(status => status is 400 | 403 | 404)
      if not is_refused { heedless.push("{method} {pattern}") }
    }

    expect heedless == ["DELETE /staff/:name"]
  })
}

// The fault is a crash, a power loss, a full disk or a failed sync, at each write in turn.
test "whatever fails, an offload after closure is saved whole or not at all, and only once" {
  set_time_limit(5m)
  with_desk(team => {
    (flight, ids) = desk.ready_flight(team)
    _ = desk.close(team.supervisor, flight)
    agent = keyed(team.agent, "offload")
    reply = simulate(() => desk.offload(agent, flight, ids[..2]))

    shown = team.agent.get("/flights/{flight}")
    saved = (shown.int_at("manifest_version"), shown.int_at("piece_count"))
    expect shown.text_at("status") == "closed"
    expect saved == (2, 1) or (saved == (1, 3) and reply.end is not :status(200))

    expect desk.offload(agent, flight, ids[..2]).int_at("manifest_version") == 2
    expect team.agent.get("/pieces/{ids[0]}/history").int_at("items.size") == 4
    expect team.agent.get("/waybills/074-00000001").json_at("counts")
      == `{"warehouse":2,"assigned":1,"in_air":0,"delivered":0,"missing":0}`
  })
}

test "whatever fails while two agents assign the same piece, it's on one flight at most" {
  set_time_limit(5m)
  with_desk(team => {
    ids = desk.accept(team, "074-00000001", [("1", "FOOD")])
    agents = [team.agent, hire("bo", "agent")]
    legs = ["KL641", "KL643"].map(number => desk.add_flight(team, number, "10"))
    replies = simulate(() => tasks.map_index(2, i => desk.assign(agents[i], legs[i], ids)))

    aboard = legs.map(leg => team.agent.get("/flights/{leg}").int_at("piece_count"))
    expect aboard.sum() + team.agent.get("/warehouses/AMS/pieces").int_at("items.size") == 1
    for i, reply in replies {
      if reply.end is :status(200) { expect aboard[i] == 1 }
    }
  })
}

test "whatever fails, a report of missing pieces is saved whole or not at all, and only once" {
  set_time_limit(5m)
  with_desk(team => {
    (flight, ids) = desk.ready_flight(team)
    _ = desk.close(team.supervisor, flight)
    agent = keyed(team.agent, "missing")
    reply = simulate(() => desk.report_missing(agent, "074-00000001", ids[..2]))

    status = team.agent.get("/flights/{flight}").text_at("status")
    saved = (status, team.agent.get("/missing/pieces").int_at("items.size"))
    expect saved == ("open", 2) or (saved == ("closed", 0) and reply.end is not :status(200))

    expect desk.report_missing(agent, "074-00000001", ids[..2]).int_at("counts.missing") == 2
    expect team.agent.get("/pieces/{ids[0]}/history").int_at("items.size") == 4
  })
}

test "whatever fails, a new weight is saved with its entry and its flight's load, and only once" {
  set_time_limit(5m)
  with_desk(team => {
    (flight, ids) = desk.ready_flight(team)
    agent = keyed(team.agent, "reweigh")
    reply = simulate(() => desk.reweigh(agent, ids[0], "3"))

    saved = (
      team.agent.get("/pieces/{ids[0]}").json_at("weight_kg"),
      team.agent.get("/flights/{flight}").json_at("load_kg"),
      team.agent.get("/pieces/{ids[0]}/history").int_at("items.size"),
    )
    expect saved == ("3.000", "9.000", 4)
      or (saved == ("1.000", "7.000", 3) and reply.end is not :status(200))

    expect desk.reweigh(agent, ids[0], "3").json_at("weight_kg") == "3.000"
    expect team.agent.get("/pieces/{ids[0]}/history").int_at("items.size") == 4
  })
}
