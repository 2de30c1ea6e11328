// Withdrawing a flight's manifest, which stays on record with the reason.
import server/http { Request, Response }
import server/saved_state { Tx }
import server/verbs { Verbs }
import ./access { Supervisor }
import ./flight { Flight }
import ./goods { Category }
import ./manifest { Cause, NewPair, Reason, Withdrawal }
import ./scheduling
import ./state { database, State, has_withdrawn }

pub fn add_routes(edit router: http.Router<Text>) {
  router.write("POST /flights/:id/reopen", post_reopen)
}

fn post_reopen(supervisor: Supervisor, request: Request, id: Str, reason: Reason) -> Response {
  database.write(request, supervisor.caller, (state, tx) => {
    tx.allow_when_full()
    reopen(edit state, tx, id, :reopened(reason))
    http.json_of(200, scheduling.flight_view(state, id))
  })
}

pub fn reopen(edit state: State, tx: Tx, flight_id: Str, take cause: Cause) {
  claim succeeds == ((old state).flights.row(flight_id)?.status is some(:closed))
  claim if succeeds {
    state.flights.row(flight_id)?.status is some(:open)
      and state.flights.differs_only_at((old state).flights, flight_id)
      and has_withdrawn(old state, state, tx, flight_id, old cause)
  }

  flight = state.flight(flight_id)
  flight.expect_status(:closed)
  withdrawal = Withdrawal { at: tx.now, by: tx.user_id, cause }
  state.withdrawals.insert((flight_id, flight.manifest_version), withdrawal)
  state.flights.put(flight_id, Flight { ..flight, status: :open })
}

// Reopens the closed flights that hold both of these categories, and returns their ids.
pub fn reopen_all_with(edit state: State, tx: Tx, first: Category, second: Category) -> List<Text> {
  claim identical(state, State {
    ..old state,
    flights: state.flights,
    withdrawals: state.withdrawals,
  })

  claim if succeeds {
    every id: Text {
      if result.has(id) {
        (old state).flights.row(id) is some(was)
          and was.status is :closed
          and state.flights.row(id) == some(Flight { ..was, status: :open })
      } else {
        state.flights.row(id) == (old state).flights.row(id)
      }
    }
  }

  claim if succeeds {
    every id: Text {
      result.has(id) == (old state).is_closed_with(id, first, second)
    }
  }

  claim if succeeds and (old state).only_latest_is_in_force() { state.only_latest_is_in_force() }

  ids = state.closed_flights_with(first, second)
  for done, id in ids {
    invariant if (old state).only_latest_is_in_force() { state.only_latest_is_in_force() }
    invariant every other: Text {
      if ids[..done].has(other) {
        (old state).flights.row(other) is some(was)
          and was.status is :closed
          and state.flights.row(other) == some(Flight { ..was, status: :open })
      } else {
        state.flights.row(other) == (old state).flights.row(other)
      }
    }

    reopen(edit state, tx, id, :new_incompatibility(NewPair { first, second }))
  }

  ids
}
