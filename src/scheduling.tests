import server/scenarios
import ./desk { add_flight, schedule, with_desk }
import ./sample { flight_a, p, with_loaded_flight }

with scenarios

test "a supervisor schedules each leg once" {
  with_desk(team => {
    body = schedule("KL641", "100")
    expect team.agent.post("/flights", body).status() == 403
    expect team.supervisor.post("/flights", body).text_at("id") == "KL641-2027-03-02-AMS"
    expect team.supervisor.post("/flights", body).text_at("error") == "flight_exists"
    expect team.supervisor.post("/flights", schedule("KL641", "100", from: "LHR")).status() == 201
    expect team.supervisor.post("/flights", schedule("KL641", "100", from: "JFK")).text_at("error")
      == "same_airport"
    expect team.supervisor.post("/flights", schedule("KL641", "100", date: "2027-02-30")).status()
      == 400
    expect team.agent.get("/flights/KL641-2027-03-02-AMS").text_at("status") == "open"
    expect team.agent.get("/flights/KL641").status() == 404
  })
}

test "flights are listed by date, and can be narrowed by status" {
  with_desk(team => {
    later = add_flight(team, "AA100", "100")
    earlier = add_flight(team, "KL641", "1", date: "2027-03-01")
    for path in ["/flights", "/flights?status=open"] {
      listed = team.agent.get(path)
      expect listed.text_at("items.0.id") == earlier and listed.text_at("items.1.id") == later
    }

    expect team.agent.get("/flights?status=closed").int_at("items.size") == 0
    expect team.agent.get("/flights?status=lost").status() == 400
  })
}

test "a flight that isn't scheduled, or a manifest that wasn't issued, isn't found" {
  with_loaded_flight(team => {
    unknown = "KL999-2027-03-02-AMS"
    reads = ["blockers", "pieces", "manifests", "manifests/1"].map(
      part => team.agent.get("/flights/{unknown}/{part}")
    )
    for reply in reads + [
      desk.assign(team.agent, unknown, [p]),
      desk.offload(team.agent, unknown, [p]),
      desk.close(team.supervisor, unknown),
      desk.reopen(team.supervisor, unknown),
      desk.depart(team.supervisor, unknown),
      desk.arrive(team.supervisor, unknown),
    ] {
      expect reply.status() == 404 and reply.text_at("error") == "not_found"
    }

    expect team.supervisor.post("/flights/{unknown}/close", "junk").status() == 400
    expect desk.close(team.supervisor, flight_a).status() == 200
    for (version, status) in [(0, 404), (1, 200), (2, 404)] {
      expect team.agent.get("/flights/{flight_a}/manifests/{version}").status() == status
    }
  })
}
