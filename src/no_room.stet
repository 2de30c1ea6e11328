// A new pair reopens its flights in the same change, and there may be no room for one so large.
// The supervisor is then told which flights to reopen, since each of those changes is small.
import error { Error }
import json { Json }
import runtime
import tasks
import server/http { Request, Response }
import ./goods { Pair }
import ./refusals
import ./state { database }

// Returns the response of `save`, which adds the pair, or else the refusal that names its flights.
pub fn save_or_name_flights(
  request: Request,
  pair: Pair,
  save: concurrent fn() -> Response fails Error,
) -> Response {
  // Running out of memory or time would otherwise end the whole request.
  tasks.isolated(save) catch e {
    failure = match e {
      Error(refusal) => refusal
      tasks.StopReport(stop) => error_for(stop)
    }

    if failure.status != 507 { fail failure }
    response = name_flights(request, pair, failure) else fail failure

    // The server logs a 5xx that's a failure, but not one that's returned.
    Log.line("http: 507 {failure} (POST /incompatibilities), and its flights were named")
    response
  }
}

fn error_for(stop: tasks.StopReport) -> Error {
  if stop.had_side_effect {
    return error.outcome_unknown("a new pair was stopped as it was saved", :unknown, :app)
  }

  match stop.reason {
    :memory => error.new_with_cause(507, "a new pair ran out of memory", :no_memory)
    :cpu => error.new_with_cause(507, "a new pair ran out of time", :slow)
    :canceled | :shutdown => error.stopped("a new pair was canceled")
    :panic => error.other("a new pair panicked: {runtime.last_stop()?.json() else ""}")
  }
}

// The flights are named this many at a time if there's no room to name them all.
const batch_size = 1_000

// Returns none if no closed flight holds both goods.
fn name_flights(request: Request, pair: Pair, failure: Error) -> Response? {
  tasks.isolated(() => refusal(request, pair, failure, none)) catch tasks.StopReport(_) {
    refusal(request, pair, failure, batch_size)
  }
}

data ToReopen is Json { flights: List<Text> }

const advice = "there's no room to save the pair along with the reopenings that it needs, so nothing was changed: reopen these flights, and try again with a short reason"

fn refusal(request: Request, pair: Pair, failure: Error, most: Size?) -> Response? {
  code = match failure.cause {
    :full => "full"
    :slow => "over_cpu"
    else => "memory"
  }

  database.read(request, state => {
    flights = state.closed_flights_with(pair.first, pair.second, most)
    if flights.is_empty() { return none }
    some(refusals.response(507, code, advice, ToReopen { flights }))
  })
}
