// The staff, categories and closed flights that the scripts on full memory start from.
import json
import web
import ./live { call, hire, post }

pub data Team { agent: web.Client, screener: web.Client, supervisor: web.Client }

pub fn hire_team() -> Team {
  Team { agent: hire("agent"), screener: hire("screener"), supervisor: hire("supervisor") }
}

// The store's reserve is only for small changes, so their words have to be short.
pub const usual_words = "The second view shows a battery that wasn't declared"

pub fn check(result: Str, words: Str = usual_words) -> Text {
  json.object().put("result", result).put("method", words).put("note", words).finish()
}

pub fn add_categories(supervisor: web.Client) {
  for code in ["ACID", "FOOD"] {
    post(
      supervisor,
      "/categories",
      json.object().put("code", code).put("description", "goods").finish(),
      201,
    )
  }
}

// `spare` is a piece of the same waybill, which is still in the warehouse.
pub data ClosedFlight { id: Text, waybill: Text, aboard: List<Text>, spare: Text }

// Closes a flight that has two pieces of a new waybill: FOOD, and the other goods.
pub fn closed_flight(team: Team, serial: Int, other: Str) -> ClosedFlight {
  Team { agent, screener, supervisor } = team
  number = "074-{serial.zero_pad(8)}"
  post(
    agent,
    "/waybills",
    """
      \{"number":"{number}","shipper":"a","consignee":"b","description":"c","origin":"AMS",
      "destination":"JFK","piece_count":3,"pieces":[\{"weight_kg":1,"category":"FOOD"},
      \{"weight_kg":1,"category":"{other}"},\{"weight_kg":1,"category":"FOOD"}]}
      """,
    201,
  )

  schedule = """
    \{"number":"KL{serial}","date":"2027-03-02","origin":"AMS","destination":"JFK","capacity_kg":9}
    """
  flight = call(supervisor, "POST", "/flights", schedule, 201).at("id").text()
  ids: List<Text> = ["{number}-1", "{number}-2"]
  for id in ids { post(screener, "/pieces/{id}/checks", check("passed"), 201) }
  post(agent, "/flights/{flight}/assign", json.object().put("pieces", ids).finish())
  post(supervisor, "/flights/{flight}/close")
  ClosedFlight { id: flight, waybill: number, aboard: ids, spare: "{number}-3" }
}
