// A flight's departure and arrival, which move all of its pieces.
import error
import json { Json }
import server/http { Request, Response }
import server/saved_state { Tx }
import server/verbs { Verbs }
import ./access { Supervisor }
import ./bodies
import ./cargo { PieceId, PieceKey }
import ./closing
import ./flight { Flight }
import ./history { Arrival, Departure, Loss }
import ./scheduling
import ./selection { SelectionOrEmpty }
import ./state { database, State, moved_just }
import ./words { Words }

pub fn add_routes(edit router: http.Router<Text>) {
  router.write("POST /flights/:id/depart", post_depart)
  router.write("POST /flights/:id/arrive", post_arrive)
}

fn post_depart(supervisor: Supervisor, request: Request, id: Str, body: http.Body) -> Response {
  bodies.expect_empty(body)
  database.write(request, supervisor.caller, (state, tx) => {
    depart(edit state, tx, id)
    http.json_of(200, scheduling.flight_view(state, id))
  })
}

fn depart(edit state: State, tx: Tx, flight_id: Str) {
  claim succeeds
    == ((old state).flights.row(flight_id)?.status is some(:closed)
      and (old state).may_fly(flight_id))
  claim if succeeds {
    (old state).flights.row(flight_id) is some(was)
      and state.flights.row(flight_id) == some(Flight { ..was, status: :departed })
      and state.flights.differs_only_at((old state).flights, flight_id)
      and moved_just(
        old state,
        state,
        :in_air(flight_id),
        key => (old state).carries(flight_id, key),
      )
  }

  flight = state.flight(flight_id)
  flight.expect_status(:closed)
  departure = Departure { flight: flight_id, manifest_version: flight.manifest_version }
  state.move_pieces(tx, state.keys_aboard(flight_id), :in_air(flight_id), :departed(departure))

  // A closed flight should always be clear, but this is the last chance to be sure.
  closing.check_clear(state, flight_id)
  state.flights.put(flight_id, Flight { ..flight, status: :departed })
}

data ArrivalReport is Json { missing: SelectionOrEmpty = [], reason: Words? }

// The pieces that a flight arrived without.
data Shortfall { pieces: List<PieceId>, reason: Words }

fn ArrivalReport.shortfall(self) -> Shortfall? {
  if @missing.is_empty() { return none }
  reason = error.check_field("reason", @reason, "is needed when a piece is missing")
  Shortfall { pieces: @missing, reason }
}

// The body is optional, so the report is read only if there is one.
fn post_arrive(
  supervisor: Supervisor,
  request: Request,
  id: Str,
  body: http.Body,
  report: http.Later<ArrivalReport>,
) -> Response {
  shortfall = if body.bytes.is_empty() { none } else { report.read().shortfall() }
  database.write(request, supervisor.caller, (state, tx) => {
    arrive(edit state, tx, id, shortfall)
    http.json_of(200, scheduling.flight_view(state, id))
  })
}

fn arrive(edit state: State, tx: Tx, flight_id: Str, shortfall: Shortfall?) {
  spec lost = shortfall?.pieces else []
  claim succeeds
    == ((old state).flights.row(flight_id)?.status is some(:departed)
      and (old state).has_all_in(lost, :in_air(flight_id)))
  claim if succeeds {
    (old state).flights.row(flight_id) is some(was)
      and state.flights.row(flight_id) == some(Flight { ..was, status: :arrived })
      and state.flights.differs_only_at((old state).flights, flight_id)
      and every key: PieceKey {
        piece = (old state).pieces.row(key)
        state.pieces.row(key)
          == if lost.has(PieceId.of(key)) {
            piece?.moved_to(:missing(was.schedule.destination))
          } else if (old state).carries(flight_id, key) {
            piece?.moved_to(:warehouse(was.schedule.destination))
          } else {
            piece
          }
      }
  }

  // Each piece has either landed or gone missing, so none is left aboard.
  claim if succeeds {
    every key: PieceKey { not state.carries(flight_id, key) }
  }

  flight = state.flight(flight_id)
  flight.expect_status(:departed)
  airport = flight.schedule.destination
  if shortfall is some(Shortfall { pieces, reason }) {
    selection.check_aboard(state, pieces, :in_air(flight_id))
    loss = Loss { airport, flight: flight_id, reason }
    state.move_pieces(tx, pieces.map(id => id.key()), :missing(airport), :missing(loss))
  }

  // The missing pieces are no longer aboard, so they don't land.
  arrival = Arrival { flight: flight_id, airport }
  state.move_pieces(tx, state.keys_aboard(flight_id), :warehouse(airport), :arrived(arrival))
  state.flights.put(flight_id, Flight { ..flight, status: :arrived })
}
