// A desk whose memory is full, and which has closed flights that a new pair would reopen.
import exec
import tasks
import ./filling
import ./live { listed, post }
import ./setup { Team }

// The mixed flights hold FOOD and ACID, and the plain ones just FOOD. Both lists are sorted.
pub type Crowd {
  server: exec.Child,
  settings: List<exec.Variable>,
  team: Team,
  pub readonly mixed: List<Text>,
  plain: List<Text>,
  reopened: Set<Text> = Set(),  // by the supervisor
}

pub fn start(mixed_count: Int, plain_count: Int) -> Crowd {
  settings: List<exec.Variable> = [
    exec.Variable { name: "STET_MEMORY", value: "64M" },
    exec.Variable { name: "DATA", value: "data-{mixed_count}-{plain_count}" },
  ]
  server = live.start(settings)
  team = setup.hire_team()
  setup.add_categories(team.supervisor)
  flights = tasks.map_index(mixed_count + plain_count, max_tasks: 16, at => {
    setup.closed_flight(team, at + 1, if at < mixed_count { "ACID" } else { "FOOD" })
  })

  filling.fill(team.screener, flights[0].spare)
  ids = flights.map(flight => flight.id)
  (mixed, plain) = (ids[..mixed_count].sorted(), ids[mixed_count..].sorted())
  Crowd { server, settings, team, mixed, plain }
}

// ## What the supervisor does

// A refusal has the flights that it names, sorted.
pub type Answer = added | refused(List<Text>)

// Asks once for the pair FOOD and ACID.
pub fn Crowd.send_pair(self, key: Str? = none) -> Answer {
  var sender = copy @team.supervisor
  if key is some(text) { sender.headers.push(("idempotency-key", text)) }
  pair = `{"first":"FOOD","second":"ACID","reason":"Leak"}`
  (status, reply) = live.send(sender, "POST", "/incompatibilities", pair)
  if status == 201 { return :added }
  if status != 507 { panic("the pair got {status}") }
  if not reply.at("message").text().contains("reopen") { panic("the refusal has no advice") }
  named = reply.at("details").at("flights").decode<List<Text>>()
  if named.is_empty() { panic("the refusal names no flight") }
  :refused(named.sorted())
}

pub fn Crowd.reopen(edit self, flights: [Text]) {
  supervisor = @team.supervisor
  _ = tasks.map(flights, max_tasks: 4, id => {
    post(supervisor, "/flights/{id}/reopen", `{"reason":"Leak"}`)
  })

  @reopened.extend(flights)
}

// ## What should then be true

// The table is empty, and no flight is open unless the supervisor reopened it.
pub fn Crowd.expect_no_pair(self) {
  closed = (@mixed + @plain).filter(id => not @reopened.has(id)).sorted()
  @expect_desk(@reopened.keys().sorted(), closed, pair_count: 0)
}

// The table has the pair, and just the mixed flights are open. A crash doesn't change that.
pub fn Crowd.expect_pair_outlasts_crash(edit self) {
  @expect_desk(@mixed, @plain, pair_count: 1)
  live.crash_and_restart(edit @server, @settings)
  @expect_desk(@mixed, @plain, pair_count: 1)
}

// `open` and `closed` are sorted.
fn Crowd.expect_desk(self, open: [Text], closed: [Text], pair_count: Int) {
  if @flights_that_are("open") != open or @flights_that_are("closed") != closed {
    panic("the wrong flights are open")
  }

  if listed(@team.agent, "/incompatibilities?limit=9", "reason").size != pair_count
      or listed(@team.agent, "/incompatibilities/history?limit=9", "by").size != pair_count {
    panic("the table or its history doesn't have {pair_count} rows")
  }
}

fn Crowd.flights_that_are(self, status: Str) -> List<Text> {
  listed(@team.agent, "/flights?limit=100&status={status}", "id").sorted()
}

pub fn Crowd.stop(self) { live.stop(@server) }
