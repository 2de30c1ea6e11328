// The table of goods, whose pairs of categories can't fly together. All of its routes are here, and
// goods.stet has what they store.
import error { Error }
import format
import json { Json }
import runtime
import tasks
import server/http { Request, Response }
import server/saved_state { Tx }
import server/verbs { Verbs }
import ./access { AnyStaff, Supervisor }
import ./bodies
import ./flight { Flight }
import ./goods { Category, Incompatibility, Pair, PairEntry }
import ./manifest { NewPair }
import ./paging { Page, PageQuery }
import ./refusals
import ./reopening
import ./state { database, State }

pub fn add_routes(edit router: http.Router<Text>) {
  router.read("GET /incompatibilities", list_pairs)
  router.read("GET /incompatibilities/history", show_history)
  router.write("POST /incompatibilities", post_pair)
  router.write("DELETE /incompatibilities/:first/:second", delete_pair)
}

fn list_pairs(_: AnyStaff, request: Request, query: PageQuery) -> Page<Pair> {
  database.read(request, state => {
    Page.of(state.incompatibilities.all().page(query.from, query.limit, ((first, second), row) => {
      Pair { first, second, reason: row.reason }
    }))
  })
}

fn show_history(_: AnyStaff, request: Request, query: PageQuery) -> Page<PairEntry> {
  database.read(request, state => {
    Page.of(state.pair_history.all().page(query.from, query.limit, (_, entry) => entry))
  })
}

// ## Adding a pair

data AddedPair is Json { pair: format.Flat<Pair>, reopened_flights: List<Text> }

// A new pair reopens its flights in the same change, and there may be no room for one so large.
fn post_pair(supervisor: Supervisor, request: Request, pair: Pair) -> Response {
  error.check(pair.first != pair.second, "name two different categories", code: "same_category")

  // Running out of memory or time would otherwise end the whole request.
  tasks.isolated(() => save_pair(supervisor, request, pair)) catch e {
    match e {
      Error(failure) => {
        if failure.status != 507 { fail failure }
        code = if failure.cause is :full { "full" } else { "memory" }
        refuse_for_room(request, pair, code, failure)
      }
      tasks.StopReport(stop) if stop.had_side_effect =>
        fail error.outcome_unknown("a new pair was stopped as it was saved", :unknown, :app)
      tasks.StopReport(stop) => match stop.reason {
        :memory => {
          failure = error.new_with_cause(507, "a new pair ran out of memory", :no_memory)
          refuse_for_room(request, pair, "memory", failure)
        }
        :cpu => {
          failure = error.new_with_cause(507, "a new pair ran out of time", :slow)
          refuse_for_room(request, pair, "over_cpu", failure)
        }
        :canceled | :shutdown => fail error.stopped("a new pair was canceled")
        :panic => fail error.other("a new pair panicked: {runtime.last_stop()?.json() else ""}")
      }
    }
  }
}

fn save_pair(supervisor: Supervisor, request: Request, pair: Pair) -> Response {
  database.write(request, supervisor.caller, (state, tx) => {
    tx.allow_when_full()
    reopened = add_pair(edit state, tx, pair)
    http.json_of(201, AddedPair { pair: format.Flat(pair), reopened_flights: reopened })
  })
}

// Returns the ids of the flights that it reopens.
fn add_pair(edit state: State, tx: Tx, pair: Pair) -> List<Text> {
  spec named = (min(pair.first, pair.second), max(pair.first, pair.second))
  claim if succeeds {
    state.incompatibilities.row(named)?.reason == some(pair.reason)
      and state.incompatibilities.differs_only_at((old state).incompatibilities, named)
  }

  if not (state.categories.has(pair.first) and state.categories.has(pair.second)) {
    fail error.conflict("add both categories first", code: "unknown_category")
  }

  key = goods.pair_key(pair.first, pair.second)
  if state.incompatibilities.has(key) {
    fail error.conflict("that pair is already in the table", code: "pair_exists")
  }

  state.incompatibilities.insert(key, Incompatibility { reason: pair.reason })
  added = Pair { first: key.0, second: key.1, reason: pair.reason }
  goods.add_pair_entry(edit state.pair_history, tx, :added(added))
  reopen_all_with(edit state, tx, key.0, key.1)
}

// Reopens the closed flights that hold both of these categories, and returns their ids.
fn reopen_all_with(edit state: State, tx: Tx, first: Category, second: Category) -> List<Text> {
  claim identical(state, State {
    ..old state,
    flights: state.flights,
    withdrawals: state.withdrawals,
  })

  claim if succeeds {
    every id: Text {
      if result.has(id) {
        (old state).flights.row(id) is some(was)
          and was.status is :closed
          and state.flights.row(id) == some(Flight { ..was, status: :open })
      } else {
        state.flights.row(id) == (old state).flights.row(id)
      }
    }
  }

  claim if succeeds {
    every id: Text {
      result.has(id) == (old state).is_closed_with(id, first, second)
    }
  }

  claim if succeeds and (old state).only_latest_is_in_force() { state.only_latest_is_in_force() }

  ids = state.closed_flights_with(first, second)
  for done, id in ids {
    invariant if (old state).only_latest_is_in_force() { state.only_latest_is_in_force() }
    invariant every other: Text {
      if ids[..done].has(other) {
        (old state).flights.row(other) is some(was)
          and was.status is :closed
          and state.flights.row(other) == some(Flight { ..was, status: :open })
      } else {
        state.flights.row(other) == (old state).flights.row(other)
      }
    }

    reopening.reopen(edit state, tx, id, :new_incompatibility(NewPair { first, second }))
  }

  ids
}

// ## Refusing a pair for lack of room

data ToReopen is Json { flights: List<Text> }

const advice = "there's no room to save the pair along with the reopenings that it needs, so nothing was changed: reopen these flights, and try again with a short reason"

// The flights are named this many at a time if there's no room to name them all.
const batch_size = 1_000

// Tells the supervisor which flights to reopen, since each of those changes is small. If no closed
// flight holds both goods, it just fails with `failure`.
fn refuse_for_room(request: Request, pair: Pair, code: Str, take failure: Error) -> Response {
  refusal = tasks.isolated(
    () => name_flights(request, pair, code, none)
  ) catch tasks.StopReport(_) {
    name_flights(request, pair, code, batch_size)
  }

  response = refusal else fail failure

  // The server logs a 5xx that's a failure, but not one that's returned.
  Log.line("http: 507 {failure} (POST /incompatibilities), and its flights were named")
  response
}

fn name_flights(request: Request, pair: Pair, code: Str, most: Size?) -> Response? {
  database.read(request, state => {
    flights = state.closed_flights_with(pair.first, pair.second, most)
    if flights.is_empty() { return none }
    some(refusals.response(507, code, advice, ToReopen { flights }))
  })
}

// ## Removing a pair

fn delete_pair(
  supervisor: Supervisor,
  request: Request,
  first: Category,
  second: Category,
  body: http.Body,
) -> Response {
  bodies.expect_empty(body)
  database.write(request, supervisor.caller, (state, tx) => {
    remove_pair(edit state, tx, first, second)
    http.empty(204)
  })
}

fn remove_pair(edit state: State, tx: Tx, first: Category, second: Category) {
  spec named = (min(first, second), max(first, second))
  claim succeeds == ((old state).incompatibilities.row(named) is not none)
  claim state.incompatibilities.row(named) is none
  claim state.incompatibilities.differs_only_at((old state).incompatibilities, named)

  key = goods.pair_key(first, second)
  row = error.found(state.incompatibilities.get(key))
  state.incompatibilities.remove(key)
  removed = Pair { first: key.0, second: key.1, reason: row.reason }
  goods.add_pair_entry(edit state.pair_history, tx, :removed(removed))
}
