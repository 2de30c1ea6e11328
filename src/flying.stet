// A flight's departure and arrival, which move all of its pieces.
import server/http { Request, Response }
import server/saved_state { Tx }
import server/verbs { Verbs }
import ./access { Supervisor }
import ./closing
import ./flight { Flight }
import ./flights
import ./history { Arrival, Departure }
import ./state { database, State, moved_just }

pub fn add_routes(edit router: http.Router<Text>) {
  router.write("POST /flights/:id/depart", post_depart)
  router.write("POST /flights/:id/arrive", post_arrive)
}

fn post_depart(supervisor: Supervisor, request: Request, id: Str) -> Response {
  database.write(request, supervisor.caller, (state, tx) => {
    depart(edit state, tx, id)
    http.json_of(200, flights.view(state, id))
  })
}

pub fn depart(edit state: State, tx: Tx, flight_id: Str) {
  claim succeeds
    == ((old state).flights.row(flight_id)?.status is some(:closed)
      and (old state).may_fly(flight_id))
  claim if succeeds {
    (old state).flights.row(flight_id) is some(was)
      and state.flights.row(flight_id) == some(Flight { ..was, status: :departed })
      and state.flights.differs_only_at((old state).flights, flight_id)
      and moved_just(
        old state,
        state,
        :in_air(flight_id),
        key => (old state).carries(flight_id, key),
      )
  }

  flight = state.flight(flight_id)
  flight.expect_status(:closed)
  departure = Departure { flight: flight_id, manifest_version: flight.manifest_version }
  state.move_pieces(tx, state.keys_aboard(flight_id), :in_air(flight_id), :departed(departure))

  // A closed flight should always be clear, but this is the last chance to be sure.
  closing.check_clear(state, flight_id)
  state.flights.put(flight_id, Flight { ..flight, status: :departed })
}

fn post_arrive(supervisor: Supervisor, request: Request, id: Str) -> Response {
  database.write(request, supervisor.caller, (state, tx) => {
    arrive(edit state, tx, id)
    http.json_of(200, flights.view(state, id))
  })
}

pub fn arrive(edit state: State, tx: Tx, flight_id: Str) {
  claim succeeds == ((old state).flights.row(flight_id)?.status is some(:departed))
  claim if succeeds {
    (old state).flights.row(flight_id) is some(was)
      and state.flights.row(flight_id) == some(Flight { ..was, status: :arrived })
      and state.flights.differs_only_at((old state).flights, flight_id)
      and moved_just(
        old state,
        state,
        :warehouse(was.schedule.destination),
        key => (old state).carries(flight_id, key),
      )
  }

  flight = state.flight(flight_id)
  flight.expect_status(:departed)
  airport = flight.schedule.destination
  arrival = Arrival { flight: flight_id, airport }
  state.move_pieces(tx, state.keys_aboard(flight_id), :warehouse(airport), :arrived(arrival))
  state.flights.put(flight_id, Flight { ..flight, status: :arrived })
}
