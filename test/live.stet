// What the scripts share. Each is run in an empty folder, with the built server's path in PROGRAM,
// a free port in PORT, and its address in URL.
import exec
import json
import settings
import web

const admin_token = "the-administrators-own-token"

// Starts the server with these further settings, and waits until it says that it's ready.
pub fn start(extra: [exec.Variable] = []) -> exec.Child {
  program = settings.program("PROGRAM") else panic("PROGRAM isn't set")
  options = exec.Start {
    output: :pipe,
    error: :inherit,
    overrides: exec.any_environment(),
    env: [exec.Variable { name: "ADMIN_TOKEN", value: admin_token }] + extra,
  }

  :started(server) = exec.start(program, options) else panic("the server didn't start")
  if Exec.stream(server, :output)?.next() is none { panic("the server didn't start") }
  server
}

// Kills the server, as a crash would, and starts it again.
pub fn crash_and_restart(edit server: exec.Child, extra: [exec.Variable] = []) {
  _ = exec.stop(server, :kill, 0s)
  server = start(extra)
}

pub fn stop(server: exec.Child) {
  if exec.stop(server, :term, 10s) is not :exited(0) { panic("the server didn't stop cleanly") }
}

fn client(token: Str) -> web.Client {
  url = settings.url("URL") else panic("URL isn't set")
  web.Client { site: web.site(url), auth: web.bearer_from_secret(copy token, url) }
}

pub fn admin() -> web.Client { client(admin_token) }

// Returns the reply's status and its body.
pub fn send(by: web.Client, method: Str, path: Url, body: Str) -> (Int, json.Doc) {
  request = web.Request {
    method,
    body: if body.is_empty() { :empty } else { :bytes("application/json", body) },
  }

  :response(reply) = by.send(path, request) else panic("no reply to {method} {path}")
  (reply.status, json.parse(if reply.body.is_empty() { "null" } else { reply.body.utf8_lossy() }))
}

// Returns the reply's body, and panics unless it has this status.
pub fn call(by: web.Client, method: Str, path: Url, body: Str, status: Int) -> json.Doc {
  (got, reply) = send(by, method, path, body)
  if got != status { panic("{method} {path} got {got}") }
  reply
}

// Returns a field of each item, such as "id" or "event.type", from all the pages of a list. `path`
// has to have a query.
pub fn listed(by: web.Client, path: Url, field: Str) -> List<Text> {
  var cursor = "", found = List<Text>()
  loop {
    page = call(by, "GET", "{path}&from={cursor}", "", 200)
    for item in page.at("items").items() {
      var value = item
      for name in field.split('.') { value = value.at(name) }
      found.push(value.text())
    }

    cursor = page.at("next").opt_text() else return found
  }
}

pub fn post(by: web.Client, path: Url, body: Str = "", status: Int = 200) {
  _ = call(by, "POST", path, body, status)
}

pub fn hire(role: Str) -> web.Client {
  body = json.object().put("name", role).put("role", role).finish()
  client(call(admin(), "POST", "/staff", body, 201).at("token").text())
}
