// Takes the largest shipment through the built server, from acceptance to delivery.
import json { Json }
import tasks
import web
import ./live { call, hire, post, start }

const most_pieces = 5_000
const most_categories = 250
const number = "074-12345675"

data NewPiece is Json { weight_kg: Int, category: Text }

fn category(at: Int) -> Text { (at % most_categories).zero_pad(32) }

fn accept_largest(agent: web.Client, supervisor: web.Client, longest: Str) -> List<Text> {
  for at in 0..most_categories {
    post(
      supervisor,
      "/categories",
      json.object().put("code", category(at)).put("description", longest).finish(),
      201,
    )
  }

  shipment = json.object()
    .put("number", number)
    .put("shipper", longest)
    .put("consignee", longest)
    .put("description", longest)
    .put("origin", "AMS")
    .put("destination", "JFK")
    .put("piece_count", most_pieces)
    .put("pieces", List.filled_by(most_pieces, at => NewPiece {
      weight_kg: 1,
      category: category(at),
    }))

  post(agent, "/waybills", shipment.finish(), 201)
  List.filled_by(most_pieces, at => "{number}-{at + 1}")
}

fn record_longest_pairs(supervisor: web.Client, longest: Str) {
  pair = json.object()
    .put("first", category(0))
    .put("second", category(1))
    .put("reason", longest)
    .finish()
  for _ in 0..250 {
    post(supervisor, "/incompatibilities", pair, 201)
    _ = call(supervisor, "DELETE", "/incompatibilities/{category(1)}/{category(0)}", "", 204)
  }

  // Entries this long end a page before its limit.
  path: Url = "/incompatibilities/history?limit=500"
  kinds = List.filled_by(500, at => Text(if at % 2 == 0 { "added" } else { "removed" }))
  if live.listed(supervisor, path, "event.type") != kinds
      or live.listed(supervisor, path, "event.reason") != List.filled(500, Text(longest)) {
    panic("the table's history is wrong")
  }
}

// Every piece goes missing from a closed flight and then on arrival, and is found at the origin.
fn lose_and_find(
  agent: web.Client,
  screener: web.Client,
  supervisor: web.Client,
  ids: [Text],
  longest: Str,
) {
  schedule =
    `{"number":"KL643","date":"2027-03-02","origin":"AMS","destination":"JFK","capacity_kg":5000}`
  flight = call(supervisor, "POST", "/flights", schedule, 201).at("id").text()
  for is_on_arrival in [false, true] {
    pass_all(screener, ids)
    post(agent, "/flights/{flight}/assign", json.object().put("pieces", ids).finish())
    post(supervisor, "/flights/{flight}/close")
    report = json.object().put("reason", longest)
    if is_on_arrival {
      post(supervisor, "/flights/{flight}/depart")
      post(supervisor, "/flights/{flight}/arrive", report.put("missing", ids).finish())
    } else {
      post(agent, "/waybills/{number}/missing", report.put("pieces", ids).finish())
    }

    if live.listed(agent, "/missing/pieces?limit=500", "id") != ids {
      panic("the tracing list is wrong")
    }

    post(
      agent,
      "/waybills/{number}/found",
      json.object().put("pieces", ids).put("airport", "AMS").finish(),
    )
  }
}

fn pass_all(screener: web.Client, ids: [Text]) {
  pass = `{"result":"passed","method":"x-ray"}`
  _ = tasks.map(ids, max_tasks: 16, id => post(screener, "/pieces/{id}/checks", pass, 201))
}

// Every piece is on this open flight, and their new weights fill it exactly.
fn reweigh_all(agent: web.Client, flight: Str, ids: [Text], longest: Str) {
  correction = json.object().put("weight_kg", 200).put("reason", longest).finish()
  _ = tasks.map(ids, max_tasks: 16, id => post(agent, "/pieces/{id}/reweigh", correction))
  post(agent, "/pieces/{ids[0]}/reweigh", `{"weight_kg":200.001,"reason":"a gram more"}`, 409)
  if call(agent, "GET", "/flights/{flight}", "", 200).at("load_kg").float() != 1_000_000.0 {
    panic("the load is wrong")
  }
}

fn main() {
  var server = start()
  (agent, screener, supervisor) = (hire("agent"), hire("screener"), hire("supervisor"))
  longest = "📦".repeat(500)
  ids = accept_largest(agent, supervisor, longest)
  record_longest_pairs(supervisor, longest)
  lose_and_find(agent, screener, supervisor, ids, longest)
  all = json.object().put("pieces", ids).finish()
  schedule = `{"number":"KL641","date":"2027-03-02","origin":"AMS","destination":"JFK","capacity_kg":1000000}`
  flight = call(supervisor, "POST", "/flights", schedule, 201).at("id").text()
  post(agent, "/flights/{flight}/assign", all)
  refused = call(supervisor, "POST", "/flights/{flight}/close", "", 409)
  if refused.at("details").at("unscreened").decode<List<Text>>() != ids {
    panic("a piece wasn't named")
  }

  // One more piece is too many, however light it is.
  extra = `{"number":"074-00000001","shipper":"a","consignee":"b","description":"c","origin":"AMS",`
    + `"destination":"JFK","piece_count":1,"pieces":[{"weight_kg":1,"category":"00000000000000000000000000000000"}]}`
  post(agent, "/waybills", extra, 201)
  post(agent, "/flights/{flight}/assign", `{"pieces":["074-00000001-1"]}`, 409)

  pass_all(screener, ids)
  post(supervisor, "/flights/{flight}/close")
  post(
    agent,
    "/flights/{flight}/offload",
    json.object().put("pieces", ids).put("reason", longest).finish(),
  )
  post(supervisor, "/flights/{flight}/reopen", `{"reason":"load it again"}`)
  post(agent, "/flights/{flight}/assign", all)
  reweigh_all(agent, flight, ids, longest)
  post(supervisor, "/flights/{flight}/close")
  post(supervisor, "/flights/{flight}/depart")
  failure =
    json.object().put("result", "failed").put("method", longest).put("note", longest).finish()
  _ = tasks.map(ids, max_tasks: 16, id => post(screener, "/pieces/{id}/checks", failure, 201))
  post(supervisor, "/flights/{flight}/arrive")
  post(
    agent,
    "/waybills/{number}/deliver",
    json.object().put("pieces", ids).put("received_by", longest).finish(),
  )

  // It's all really on the disk.
  live.crash_and_restart(edit server)
  if call(agent, "GET", "/waybills/{number}", "", 200).at("counts").at("delivered").int()
      != most_pieces {
    panic("a delivery is lost")
  }

  if call(agent, "GET", "/flights/{flight}/manifests/1", "", 200).at("piece_count").int()
      != most_pieces {
    panic("the first manifest is lost")
  }

  live.stop(server)
}
