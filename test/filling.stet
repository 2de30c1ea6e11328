// What the scripts that fill the server's memory share.
import json
import web
import ./live { call, post }

// The store's reserve is only for small changes, so their words have to be short.
pub const usual_words = "The second view shows a battery that wasn't declared"

pub fn check(result: Str, words: Str = usual_words) -> Text {
  json.object().put("result", result).put("method", words).put("note", words).finish()
}

// Records long passes and then usual ones, until the server has no room for another. They're of the
// spare piece that comes with closed flight 1.
pub fn fill(screener: web.Client) {
  pass_until_refused(screener, "📦".repeat(500))
  pass_until_refused(screener, usual_words)
}

fn pass_until_refused(screener: web.Client, words: Str) {
  request = web.Request { method: "POST", body: :bytes("application/json", check("passed", words)) }
  for _ in 0..50_000 {
    :response(reply) =
      screener.send("/pieces/074-00000001-3/checks", request) else panic("no reply")
    if reply.status == 507 { return }
    if reply.status != 201 { panic("a pass got {reply.status}") }
  }

  panic("the memory never filled")
}

pub fn add_categories(supervisor: web.Client) {
  for code in ["ACID", "FOOD"] {
    post(
      supervisor,
      "/categories",
      json.object().put("code", code).put("description", "goods").finish(),
      201,
    )
  }
}

// Returns a closed flight with the first two pieces of a new waybill: FOOD, and the other goods.
pub fn closed_flight(
  agent: web.Client,
  screener: web.Client,
  supervisor: web.Client,
  serial: Int,
  other: Str,
) -> Text {
  number = "074-{serial.zero_pad(8)}"
  post(
    agent,
    "/waybills",
    """
      \{"number":"{number}","shipper":"a","consignee":"b","description":"c","origin":"AMS",
      "destination":"JFK","piece_count":3,"pieces":[\{"weight_kg":1,"category":"FOOD"},
      \{"weight_kg":1,"category":"{other}"},\{"weight_kg":1,"category":"FOOD"}]}
      """,
    201,
  )

  schedule = """
    \{"number":"KL{serial}","date":"2027-03-02","origin":"AMS","destination":"JFK","capacity_kg":9}
    """
  flight = call(supervisor, "POST", "/flights", schedule, 201).at("id").text()
  ids: List<Text> = ["{number}-1", "{number}-2"]
  for id in ids { post(screener, "/pieces/{id}/checks", check("passed"), 201) }
  post(agent, "/flights/{flight}/assign", json.object().put("pieces", ids).finish())
  post(supervisor, "/flights/{flight}/close")
  flight
}
