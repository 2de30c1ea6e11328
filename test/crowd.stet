// A desk whose memory is full, at which a supervisor adds a pair that many closed flights hold.
import exec
import tasks
import web
import ./filling
import ./live { listed, post }
import ./setup { Team }

const pair = `{"first":"FOOD","second":"ACID","reason":"Leak"}`

fn flights_that_are(status: Str, reader: web.Client) -> List<Text> {
  listed(reader, "/flights?limit=100&status={status}", "id").sorted()
}

// `open` and `closed` are sorted.
fn expect_desk(reader: web.Client, open: [Text], closed: [Text], pair_count: Int) {
  if flights_that_are("open", reader) != open or flights_that_are("closed", reader) != closed {
    panic("the wrong flights are open")
  }

  if listed(reader, "/incompatibilities?limit=9", "reason").size != pair_count
      or listed(reader, "/incompatibilities/history?limit=9", "by").size != pair_count {
    panic("the table or its history doesn't have {pair_count} rows")
  }
}

// Adds FOOD and ACID when `mixed_count` closed flights hold both, and `plain_count` hold just FOOD.
// After each refusal it reopens the flights that were named. Returns the number of refusals.
pub fn add_pair(mixed_count: Int, plain_count: Int, key: Str? = none) -> Int {
  settings = [
    exec.Variable { name: "STET_MEMORY", value: "64M" },
    exec.Variable { name: "DATA", value: "data-{mixed_count}-{plain_count}" },
  ]
  var server = live.start(settings)
  team = setup.hire_team()
  Team { agent, screener, supervisor } = team
  setup.add_categories(supervisor)
  closed = tasks.map_index(mixed_count + plain_count, max_tasks: 16, at => {
    setup.closed_flight(team, at + 1, if at < mixed_count { "ACID" } else { "FOOD" })
  })

  flights = closed.map(flight => flight.id)
  (mixed, plain) = (flights[..mixed_count].sorted(), flights[mixed_count..].sorted())
  filling.fill(screener, closed[0].spare)

  var sender = copy supervisor, reopened = List<Text>(), refusals = 0
  if key is some(text) { sender.headers.push(("idempotency-key", text)) }
  loop {
    (status, reply) = live.send(sender, "POST", "/incompatibilities", pair)
    if status == 201 { break }
    if status != 507 { panic("the pair got {status}") }
    if not reply.at("message").text().contains("reopen") { panic("the refusal has no advice") }

    done = Set.of(reopened)
    expect_desk(agent, reopened.sorted(), flights.filter(id => not done.has(id)).sorted(), 0)
    named = reply.at("details").at("flights").decode<List<Text>>()
    if named.is_empty() { panic("the refusal names no flight") }
    _ = tasks.map(named, max_tasks: 4, id => {
      post(supervisor, "/flights/{id}/reopen", `{"reason":"Leak"}`)
    })

    reopened += named
    refusals += 1
  }

  if refusals == 1 and reopened.sorted() != mixed { panic("the wrong flights were named") }
  expect_desk(agent, mixed, plain, 1)
  live.crash_and_restart(edit server, settings)
  expect_desk(agent, mixed, plain, 1)
  live.stop(server)
  refusals
}
