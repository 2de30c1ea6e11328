// Closing a flight's manifest.
import error
import server/http { Request, Response }
import server/saved_state { Tx }
import server/verbs { Verbs }
import ./access { AnyStaff, Supervisor }
import ./bodies
import ./clearance { Blockers }
import ./flight { Flight }
import ./manifest
import ./refusals
import ./scheduling
import ./state { database, State, has_issued }

pub fn add_routes(edit router: http.Router<Text>) {
  router.read("GET /flights/:id/blockers", show_blockers)
  router.write("POST /flights/:id/close", post_close)
}

fn show_blockers(_: AnyStaff, request: Request, id: Str) -> Blockers {
  database.read(request, state => {
    state.expect_flight(id)
    state.blockers(id)
  })
}

fn post_close(supervisor: Supervisor, request: Request, id: Str, body: http.Body) -> Response {
  bodies.expect_empty(body)
  database.write(request, supervisor.caller, (state, tx) => {
    close(edit state, tx, id)
    http.json_of(200, scheduling.flight_view(state, id))
  })
}

fn close(edit state: State, tx: Tx, flight_id: Str) {
  claim succeeds
    == ((old state).flights.row(flight_id)?.status == some(:open)
      and (old state).may_fly(flight_id))
  claim if succeeds { has_issued(old state, state, tx, flight_id) }
  claim identical(state, State { ..old state, flights: state.flights, manifests: state.manifests })

  state.flight(flight_id).expect_status(:open)
  issue_manifest(edit state, tx, flight_id)
}

// Fails unless all that's aboard may fly, and names the pieces that may not.
pub fn check_clear(state: State, flight_id: Str) {
  blockers = state.blockers(flight_id)
  if not blockers.is_empty() {
    refusal = error.conflict(
      "the flight holds incompatible goods, or pieces that haven't passed screening",
      code: "manifest_blocked",
    )
    fail refusals.with_details(refusal, blockers)
  }
}

// Closes the flight under its manifest's next version.
pub fn issue_manifest(edit state: State, tx: Tx, flight_id: Str) {
  claim if succeeds { has_issued(old state, state, tx, flight_id) }

  check_clear(state, flight_id)
  flight = state.flight(flight_id)
  version = flight.manifest_version + 1
  lines = state.lines_aboard(flight_id)
  manifest.add_version(edit state.manifests, tx, flight_id, flight.manifest_version, lines)
  state.flights.put(flight_id, Flight { ..flight, status: :closed, manifest_version: version })
}
