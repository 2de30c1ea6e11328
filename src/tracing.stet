// Reporting pieces missing on the ground, and finding them again.
import error
import json { Json }
import server/http { Request, Response }
import server/saved_state { Tx }
import server/verbs { Verbs }
import ./access { Agent }
import ./cargo { Airport, PieceId, PieceKey, WaybillNumber }
import ./flight { Flight }
import ./history { EntryKey, Loss, Recovery, only_grew }
import ./manifest { Reason }
import ./reopening
import ./selection { Selection }
import ./state { database, State, has_withdrawn, moved_just }
import ./waybills
import ./words { Words }

pub fn add_routes(edit router: http.Router<Text>) {
  router.write("POST /waybills/:number/missing", post_missing)
  router.write("POST /waybills/:number/found", post_found)
}

data Report is Json { pieces: Selection, reason: Words }

fn post_missing(agent: Agent, request: Request, number: WaybillNumber, body: Report) -> Response {
  database.write(request, agent.caller, (state, tx) => {
    report_missing(edit state, tx, number, body.pieces, body.reason)
    http.json_of(200, waybills.view(state, number))
  })
}

fn report_missing(edit state: State, tx: Tx, number: WaybillNumber, ids: [PieceId], reason: Words) {
  claim if (old state).is_valid() {
    succeeds
      == ((old state).waybills.row(number) is not none and every id in ids {
        id.waybill == number
          and (old state).pieces.row(id.key())?.place is some(:warehouse(_) | :assigned(_))
      })
  }

  claim if succeeds { lost_just(old state, state, ids) }
  claim if succeeds { reopened_just(old state, state, tx, ids, reason) }
  claim if succeeds { recorded_losses(old state, state, tx, ids, reason) }
  claim if succeeds { kept_the_books(old state, state) }

  selection.check_waybill(state, number, ids)
  selection.check(
    state,
    ids,
    error.conflict("these pieces are neither in a warehouse nor assigned", code: "not_available"),
    (_, piece) => piece.place is :warehouse(_) | :assigned(_),
  )

  for done, id in ids {
    invariant lost_just(old state, state, ids[..done])
    invariant reopened_just(old state, state, tx, ids[..done], reason)
    invariant recorded_losses(old state, state, tx, ids[..done], reason)
    invariant kept_the_books(old state, state)

    mark_missing(edit state, tx, id.key(), reason)
  }
}

fn mark_missing(edit state: State, tx: Tx, key: PieceKey, reason: Words) {
  loss = match state.piece(key).place {
    :warehouse(airport) => Loss { airport, flight: none, reason }
    :assigned(id) => Loss { airport: state.flight(id).schedule.origin, flight: id, reason }
    else => panic("only pieces on the ground are reported, and each of them once")
  }

  // Unlike an offload, this leaves the flight open, so that a supervisor decides whether to wait.
  if loss.flight is some(id) and state.flight(id).status is :closed {
    reopening.reopen(edit state, tx, id, :missing(Reason { reason }))
  }

  state.move_pieces(tx, [key], :missing(loss.airport), :missing(loss))
}

// Each of these pieces is now missing where it should have been, and no other has changed.
spec fn lost_just(before: State, after: State, ids: [PieceId]) -> Bool {
  every key: PieceKey {
    if ids.has(PieceId.of(key)) {
      before.pieces.row(key) is some(was)
        and after.pieces.row(key) is some(now)
        and now == was.moved_to(now.place)
        and now.place is :missing(airport)
        and (was.place == :warehouse(airport)
          or (was.place is :assigned(id)
            and before.flights.row(id)?.schedule.origin == some(airport)))
    } else {
      after.pieces.row(key) == before.pieces.row(key)
    }
  }
}

// The closed flights that had one of these pieces are open, saying why, and no other has changed.
spec fn reopened_just(before: State, after: State, tx: Tx, ids: [PieceId], reason: Words) -> Bool {
  every flight_id: Text {
    if before.flights.row(flight_id) is some(was)
        and was.status is :closed
        and any id in ids { before.carries(flight_id, id.key()) } {
      after.flights.row(flight_id) == some(Flight { ..was, status: :open })
        and has_withdrawn(before, after, tx, flight_id, :missing(Reason { reason }))
    } else {
      after.flights.row(flight_id) == before.flights.row(flight_id)
    }
  }
}

// Each of these pieces has a new entry, and every new entry is a true report of one of them.
spec fn recorded_losses(
  before: State,
  after: State,
  tx: Tx,
  ids: [PieceId],
  reason: Words,
) -> Bool {
  only_grew(before.history, after.history)
    and every key: PieceKey {
      after.history.count_in(:under(key))
        >= before.history.count_in(:under(key)) + Int(ids.has(PieceId.of(key)))
    }
    and every key: EntryKey {
      if before.history.row(key) is none and after.history.row(key) is some(entry) {
        ids.has(PieceId.of((key.0, key.1)))
          and entry.by == tx.user_id
          and entry.at == tx.now
          and entry.event is :missing(loss)
          and loss.reason == reason
          and loss.flight == before.pieces.row((key.0, key.1))?.place.flight()
          and after.pieces.row((key.0, key.1))?.place == some(:missing(loss.airport))
      }
    }
}

// No piece is added or removed, no flight is heavier, and the totals and withdrawals stay right.
spec fn kept_the_books(before: State, after: State) -> Bool {
  every number: WaybillNumber {
    after.pieces.count_in(:under(number)) == before.pieces.count_in(:under(number))
  }
    and every id: Text { after.grams_aboard(id) <= before.grams_aboard(id) }
    and every key: (Text, Int) {
      before.withdrawals.row(key) is none
        or identical(after.withdrawals.row(key), before.withdrawals.row(key))
    }
    and (if before.totals_are_right() { after.totals_are_right() })
    and if before.only_latest_is_in_force() { after.only_latest_is_in_force() }
}

data Find is Json { pieces: Selection, airport: Airport }

fn post_found(agent: Agent, request: Request, number: WaybillNumber, body: Find) -> Response {
  database.write(request, agent.caller, (state, tx) => {
    report_found(edit state, tx, number, body.pieces, body.airport)
    http.json_of(200, waybills.view(state, number))
  })
}

// It can be any airport, since cargo gets left behind or loaded on the wrong aircraft.
fn report_found(
  edit state: State,
  tx: Tx,
  number: WaybillNumber,
  ids: [PieceId],
  airport: Airport,
) {
  claim succeeds
    == ((old state).waybills.row(number) is not none and every id in ids {
      id.waybill == number and (old state).pieces.row(id.key())?.place is some(:missing(_))
    })

  claim if succeeds {
    moved_just(old state, state, :warehouse(airport), key => ids.has(PieceId.of(key)))
  }

  selection.check_waybill(state, number, ids)
  selection.check(
    state,
    ids,
    error.conflict("these pieces aren't missing", code: "not_missing"),
    (_, piece) => piece.place is :missing(_),
  )

  state.move_pieces(tx, ids.map(id => id.key()), :warehouse(airport), :found(Recovery { airport }))
}
