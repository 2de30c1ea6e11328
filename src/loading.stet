// Assigning pieces to a flight, and offloading them to travel later. A shipment is split by moving
// just some of its pieces.
import error
import json { Json }
import server/http { Request, Response }
import server/saved_state { Tx }
import server/verbs { Verbs }
import ./access { Agent }
import ./cargo { PieceId, max_pieces }
import ./closing
import ./history { Assignment, Event, Offload }
import ./manifest { Reason }
import ./reopening
import ./scheduling
import ./selection { Selection }
import ./state { database, State, has_issued, has_withdrawn, moved_just }
import ./words { Words }

pub fn add_routes(edit router: http.Router<Text>) {
  router.write("POST /flights/:id/assign", post_assign)
  router.write("POST /flights/:id/offload", post_offload)
}

data AssignRequest is Json { pieces: Selection }

fn post_assign(agent: Agent, request: Request, id: Str, body: AssignRequest) -> Response {
  database.write(request, agent.caller, (state, tx) => {
    assign(edit state, tx, id, body.pieces)
    http.json_of(200, scheduling.flight_view(state, id))
  })
}

// Unscreened and incompatible goods may be assigned, since it's closing that refuses them.
fn assign(edit state: State, tx: Tx, flight_id: Str, ids: [PieceId]) {
  // It takes pieces only from the warehouse at an open flight's origin, and then refuses them only
  // if they don't fit.
  claim succeeds
    == ((old state).flights.row(flight_id) is some(was)
      and was.status is :open
      and (old state).has_all_in(ids, :warehouse(was.schedule.origin))
      and state.load(flight_id) <= was.schedule.capacity_kg
      and state.count_aboard(flight_id) <= 5_000)

  // The load and the count above are the true ones with just these pieces added, even if it then
  // refuses them. Otherwise it could make up a load, and refuse anything.
  claim if (old state).flights.row(flight_id) is some(was)
      and was.status is :open
      and (old state).has_all_in(ids, :warehouse(was.schedule.origin)) {
    moved_just(old state, state, :assigned(flight_id), key => ids.has(PieceId.of(key)))
  }

  claim if (old state).totals_are_right() { state.totals_are_right() }

  claim identical(state, State {
    ..old state,
    pieces: state.pieces,
    history: state.history,
    loads: state.loads,
  })

  flight = state.flight(flight_id)
  flight.expect_status(:open)
  selection.check(
    state,
    ids,
    error.conflict(
      "these pieces aren't in the warehouse at the flight's origin",
      code: "not_available",
    ),
    (_, piece) => piece.place == :warehouse(flight.schedule.origin),
  )

  state.move_pieces(
    tx,
    ids.map(id => id.key()),
    :assigned(flight_id),
    :assigned(Assignment { flight: flight_id }),
  )

  // Failing undoes the moves.
  flight.expect_room_for(state.load(flight_id))
  if state.count_aboard(flight_id) > max_pieces {
    fail error.conflict("a flight takes at most {max_pieces} pieces", code: "too_many_pieces")
  }
}

data OffloadRequest is Json { pieces: Selection, reason: Words }

fn post_offload(agent: Agent, request: Request, id: Str, body: OffloadRequest) -> Response {
  database.write(request, agent.caller, (state, tx) => {
    offload(edit state, tx, id, body.pieces, body.reason)
    http.json_of(200, scheduling.flight_view(state, id))
  })
}

// The request names the flight, so that an agent who is out of date can't take a piece off the one
// that it has since been moved to.
fn offload(edit state: State, tx: Tx, flight_id: Str, ids: [PieceId], reason: Words) {
  claim if succeeds {
    (old state).flights.row(flight_id) is some(was)
      and was.status is :open | :closed
      and (old state).has_all_in(ids, :assigned(flight_id))
      and moved_just(
        old state,
        state,
        :warehouse(was.schedule.origin),
        key => ids.has(PieceId.of(key)),
      )
      and state.flights.row(flight_id)?.status == some(was.status)
  }

  // After closure, it withdraws the manifest and issues the next. Before, it touches none.
  claim if succeeds {
    if (old state).flights.row(flight_id)?.status is some(:closed) {
      has_withdrawn(old state, state, tx, flight_id, :offload(Reason { reason }))
        and has_issued(old state, state, tx, flight_id)
    } else {
      identical(state, State {
        ..old state,
        pieces: state.pieces,
        history: state.history,
        loads: state.loads,
      })
    }
  }

  // Taking pieces off a closed flight never makes it unsafe, so that isn't refused either.
  claim if (old state).is_valid()
      and (old state).flights.row(flight_id)?.status is some(:closed)
      and (old state).has_all_in(ids, :assigned(flight_id)) {
    succeeds
  }

  claim if (old state).flights.row(flight_id)?.status is some(:open)
      and (old state).has_all_in(ids, :assigned(flight_id)) {
    succeeds
  }

  flight = state.flight(flight_id)
  if flight.status is :departed | :arrived {
    fail error.conflict("the flight has left", code: "wrong_status")
  }

  selection.check_aboard(state, ids, :assigned(flight_id))

  // A closed flight stays closed, under a new manifest.
  was_closed = flight.status is :closed
  if was_closed {
    reopening.reopen(edit state, tx, flight_id, :offload(Reason { reason }))
  }

  event: Event = :offloaded(Offload { flight: flight_id, reason })
  state.move_pieces(tx, ids.map(id => id.key()), :warehouse(flight.schedule.origin), event)

  if was_closed { closing.issue_manifest(edit state, tx, flight_id) }
}
