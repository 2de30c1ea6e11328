// Withdrawing a flight's manifest, which stays on record with the reason.
import server/http { Request, Response }
import server/saved_state { Tx }
import server/verbs { Verbs }
import ./access { Supervisor }
import ./flight { Flight }
import ./manifest { Cause, Reason, Withdrawal }
import ./scheduling
import ./state { database, State, has_withdrawn }

pub fn add_routes(edit router: http.Router<Text>) {
  router.write("POST /flights/:id/reopen", post_reopen)
}

fn post_reopen(supervisor: Supervisor, request: Request, id: Str, reason: Reason) -> Response {
  database.write(request, supervisor.caller, (state, tx) => {
    tx.allow_when_full()
    reopen(edit state, tx, id, :reopened(reason))
    http.json_of(200, scheduling.flight_view(state, id))
  })
}

pub fn reopen(edit state: State, tx: Tx, flight_id: Str, take cause: Cause) {
  claim succeeds == ((old state).flights.row(flight_id)?.status is some(:closed))
  claim if succeeds {
    state.flights.row(flight_id)?.status is some(:open)
      and state.flights.differs_only_at((old state).flights, flight_id)
      and has_withdrawn(old state, state, tx, flight_id, old cause)
  }

  flight = state.flight(flight_id)
  flight.expect_status(:closed)
  withdrawal = Withdrawal { at: tx.now, by: tx.user_id, cause }
  state.withdrawals.insert((flight_id, flight.manifest_version), withdrawal)
  state.flights.put(flight_id, Flight { ..flight, status: :open })
}
