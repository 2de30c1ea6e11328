// Fills the built server's memory, and tries each way of stopping cargo that mustn't fly, or a
// person who mustn't work. None of them can wait for room.
import exec
import json
import web
import ./live { call, hire, post }

// The store's reserve is only for small changes, so their words have to be short.
const usual_words = "The second view shows a battery that wasn't declared"

fn check(result: Str, words: Str = usual_words) -> Text {
  json.object().put("result", result).put("method", words).put("note", words).finish()
}

fn report(field: Str, id: Text) -> Text {
  json.object().put(field, [id]).put("reason", usual_words).finish()
}

// Records long passes and then usual ones, until the server has no room for another.
fn fill(screener: web.Client) {
  pass_until_refused(screener, "📦".repeat(500))
  pass_until_refused(screener, usual_words)
}

fn pass_until_refused(screener: web.Client, words: Str) {
  request = web.Request { method: "POST", body: :bytes("application/json", check("passed", words)) }
  for _ in 0..50_000 {
    :response(reply) =
      screener.send("/pieces/074-00000001-3/checks", request) else panic("no reply")
    if reply.status == 507 { return }
    if reply.status != 201 { panic("a pass got {reply.status}") }
  }

  panic("the memory never filled")
}

// Returns a closed flight with the first two pieces of a new waybill: FOOD, and the other goods.
fn closed_flight(
  agent: web.Client,
  screener: web.Client,
  supervisor: web.Client,
  serial: Int,
  other: Str,
) -> Text {
  number = "074-{serial.zero_pad(8)}"
  post(
    agent,
    "/waybills",
    """
      \{"number":"{number}","shipper":"a","consignee":"b","description":"c","origin":"AMS",
      "destination":"JFK","piece_count":3,"pieces":[\{"weight_kg":1,"category":"FOOD"},
      \{"weight_kg":1,"category":"{other}"},\{"weight_kg":1,"category":"FOOD"}]}
      """,
    201,
  )

  schedule = """
    \{"number":"KL{serial}","date":"2027-03-02","origin":"AMS","destination":"JFK","capacity_kg":9}
    """
  flight = call(supervisor, "POST", "/flights", schedule, 201).at("id").text()
  ids: List<Text> = ["{number}-1", "{number}-2"]
  for id in ids { post(screener, "/pieces/{id}/checks", check("passed"), 201) }
  post(agent, "/flights/{flight}/assign", json.object().put("pieces", ids).finish())
  post(supervisor, "/flights/{flight}/close")
  flight
}

fn main() {
  server = live.start([exec.Variable { name: "STET_MEMORY", value: "64M" }])
  (agent, screener, supervisor) = (hire("agent"), hire("screener"), hire("supervisor"))
  for code in ["ACID", "FOOD"] {
    post(
      supervisor,
      "/categories",
      json.object().put("code", code).put("description", "goods").finish(),
      201,
    )
  }

  failed = closed_flight(agent, screener, supervisor, 1, "FOOD")
  mixed = closed_flight(agent, screener, supervisor, 2, "ACID")
  held = closed_flight(agent, screener, supervisor, 3, "FOOD")
  flying = closed_flight(agent, screener, supervisor, 4, "FOOD")
  post(supervisor, "/flights/{flying}/depart")
  post(agent, "/waybills/074-00000003/missing", report("pieces", "074-00000003-3"))

  // Reports and reweighings are ordinary writes. So is a find, but the store may let one through,
  // like an offload.
  fill(screener)
  correction = json.object().put("weight_kg", 2).put("reason", usual_words)
  post(agent, "/pieces/074-00000004-3/reweigh", correction.finish(), 507)
  post(agent, "/waybills/074-00000004/missing", report("pieces", "074-00000004-3"), 507)
  post(supervisor, "/flights/{flying}/arrive", report("missing", "074-00000004-2"), 507)

  // These pieces are on a closed flight, in the warehouse, in the air and missing.
  for id in ["074-00000001-1", "074-00000002-3", "074-00000004-1", "074-00000003-3"] {
    fill(screener)
    post(screener, "/pieces/{id}/checks", check("failed"), 201)
  }

  fill(screener)
  pair = json.object().put("first", "ACID").put("second", "FOOD").put("reason", usual_words)
  post(supervisor, "/incompatibilities", pair.finish(), 201)

  // A removal needs room for its entry too.
  fill(screener)
  _ = call(supervisor, "DELETE", "/incompatibilities/ACID/FOOD", "", 204)
  recorded = call(agent, "GET", "/incompatibilities/history", "", 200)
  for at, kind in ["added", "removed"] {
    event = recorded.at("items").item(at).at("event")
    if event.at("type").text() != kind or event.at("reason").text() != usual_words {
      panic("the pair isn't on record as {kind}")
    }
  }

  fill(screener)
  post(supervisor, "/flights/{held}/reopen", json.object().put("reason", usual_words).finish())

  fill(screener)
  _ = call(live.admin(), "DELETE", "/staff/screener", "", 204)

  for flight in [failed, mixed, held] {
    if call(agent, "GET", "/flights/{flight}", "", 200).at("status").text() != "open" {
      panic("{flight} is still closed")
    }
  }

  if exec.stop(server, :term, 10s) is not :exited(0) { panic("the server didn't stop cleanly") }
}
