// Takes the largest shipment through the built server, from acceptance to delivery. It's run in an
// empty folder, with the program's path in PROGRAM, a free port in PORT, and its address in URL.
import exec
import json { Json }
import settings
import tasks
import web

const admin_token = "the-administrators-own-token"
const most_pieces = 5_000
const most_categories = 250
const number = "074-12345675"

data NewPiece is Json { weight_kg: Int, category: Text }

// Starts the server, and waits until it says that it's ready.
fn start() -> exec.Child {
  program = settings.program("PROGRAM") else panic("PROGRAM isn't set")
  options = exec.Start {
    output: :pipe,
    error: :inherit,
    overrides: exec.any_environment(),
    env: [exec.Variable { name: "ADMIN_TOKEN", value: admin_token }],
  }

  :started(server) = exec.start(program, options) else panic("the server didn't start")
  if Exec.stream(server, :output)?.next() is none { panic("the server didn't start") }
  server
}

fn client(token: Str) -> web.Client {
  url = settings.url("URL") else panic("URL isn't set")
  web.Client { site: web.site(url), auth: web.bearer_from_secret(copy token, url) }
}

// Returns the reply's body, and panics unless it has this status.
fn call(by: web.Client, method: Str, path: Url, body: Str, status: Int) -> json.Doc {
  request = web.Request {
    method,
    body: if body.is_empty() { :empty } else { :bytes("application/json", body) },
  }

  :response(reply) = by.send(path, request) else panic("no reply to {method} {path}")
  if reply.status != status { panic("{method} {path} got {reply.status}") }
  json.parse(if reply.body.is_empty() { "null" } else { reply.body.utf8_lossy() })
}

fn post(by: web.Client, path: Url, body: Str = "", status: Int = 200) {
  _ = call(by, "POST", path, body, status)
}

fn hire(role: Str) -> web.Client {
  body = json.object().put("name", role).put("role", role).finish()
  client(call(client(admin_token), "POST", "/staff", body, 201).at("token").text())
}

fn category(at: Int) -> Text { (at % most_categories).zero_pad(32) }

fn accept_largest(agent: web.Client, supervisor: web.Client, longest: Str) -> List<Text> {
  for at in 0..most_categories {
    post(
      supervisor,
      "/categories",
      json.object().put("code", category(at)).put("description", longest).finish(),
      201,
    )
  }

  shipment = json.object()
    .put("number", number)
    .put("shipper", longest)
    .put("consignee", longest)
    .put("description", longest)
    .put("origin", "AMS")
    .put("destination", "JFK")
    .put("piece_count", most_pieces)
    .put("pieces", List.filled_by(most_pieces, at => NewPiece {
      weight_kg: 1,
      category: category(at),
    }))

  post(agent, "/waybills", shipment.finish(), 201)
  List.filled_by(most_pieces, at => "{number}-{at + 1}")
}

fn main() {
  var server = start()
  (agent, screener, supervisor) = (hire("agent"), hire("screener"), hire("supervisor"))
  longest = "📦".repeat(500)
  ids = accept_largest(agent, supervisor, longest)
  all = json.object().put("pieces", ids).finish()
  schedule = `{"number":"KL641","date":"2027-03-02","origin":"AMS","destination":"JFK","capacity_kg":1000000}`
  flight = call(supervisor, "POST", "/flights", schedule, 201).at("id").text()
  post(agent, "/flights/{flight}/assign", all)
  refused = call(supervisor, "POST", "/flights/{flight}/close", "", 409)
  if refused.at("details").at("unscreened").decode<List<Text>>() != ids {
    panic("a piece wasn't named")
  }

  // One more piece is too many, however light it is.
  extra = `{"number":"074-00000001","shipper":"a","consignee":"b","description":"c","origin":"AMS",`
    + `"destination":"JFK","piece_count":1,"pieces":[{"weight_kg":1,"category":"00000000000000000000000000000000"}]}`
  post(agent, "/waybills", extra, 201)
  post(agent, "/flights/{flight}/assign", `{"pieces":["074-00000001-1"]}`, 409)

  _ = tasks.map(
    ids,
    max_tasks: 16,
    id => post(screener, "/pieces/{id}/checks", `{"result":"passed","method":"x-ray"}`, 201),
  )
  post(supervisor, "/flights/{flight}/close")
  post(
    agent,
    "/flights/{flight}/offload",
    json.object().put("pieces", ids).put("reason", longest).finish(),
  )
  post(supervisor, "/flights/{flight}/reopen", `{"reason":"load it again"}`)
  post(agent, "/flights/{flight}/assign", all)
  post(supervisor, "/flights/{flight}/close")
  post(supervisor, "/flights/{flight}/depart")
  post(supervisor, "/flights/{flight}/arrive")
  post(
    agent,
    "/waybills/{number}/deliver",
    json.object().put("pieces", ids).put("received_by", longest).finish(),
  )

  // It's all really on the disk.
  _ = exec.stop(server, :kill, 0s)
  server = start()
  if call(agent, "GET", "/waybills/{number}", "", 200).at("counts").at("delivered").int()
      != most_pieces {
    panic("a delivery is lost")
  }

  if call(agent, "GET", "/flights/{flight}/manifests/1", "", 200).at("piece_count").int()
      != most_pieces {
    panic("the first manifest is lost")
  }

  if exec.stop(server, :term, 10s) is not :exited(0) { panic("the server didn't stop cleanly") }
}
