// Reporting pieces missing on the ground, and finding them again.
import error
import json { Json }
import server/http { Request, Response }
import server/saved_state { Tx }
import server/verbs { Verbs }
import ./access { Agent }
import ./cargo { Airport, PieceId, PieceKey, WaybillNumber }
import ./history { Loss, Recovery }
import ./manifest { Reason }
import ./reopening
import ./selection { Selection }
import ./state { database, State }
import ./waybills
import ./words { Words }

pub fn add_routes(edit router: http.Router<Text>) {
  router.write("POST /waybills/:number/missing", post_missing)
  router.write("POST /waybills/:number/found", post_found)
}

data Report is Json { pieces: Selection, reason: Words }

fn post_missing(agent: Agent, request: Request, number: WaybillNumber, body: Report) -> Response {
  database.write(request, agent.caller, (state, tx) => {
    report_missing(edit state, tx, number, body.pieces, body.reason)
    http.json_of(200, waybills.view(state, number))
  })
}

fn report_missing(edit state: State, tx: Tx, number: WaybillNumber, ids: [PieceId], reason: Words) {
  selection.check_waybill(state, number, ids)
  selection.check(
    state,
    ids,
    error.conflict("these pieces are neither in a warehouse nor assigned", code: "not_available"),
    (_, piece) => piece.place is :warehouse(_) | :assigned(_),
  )

  for id in ids { mark_missing(edit state, tx, id.key(), reason) }
}

fn mark_missing(edit state: State, tx: Tx, key: PieceKey, reason: Words) {
  loss = match state.piece(key).place {
    :warehouse(airport) => Loss { airport, flight: none, reason }
    :assigned(id) => Loss { airport: state.flight(id).schedule.origin, flight: id, reason }
    else => panic("only pieces on the ground are reported, and each of them once")
  }

  // Unlike an offload, this leaves the flight open, so that a supervisor decides whether to wait.
  if loss.flight is some(id) and state.flight(id).status is :closed {
    reopening.reopen(edit state, tx, id, :missing(Reason { reason }))
  }

  state.move_pieces(tx, [key], :missing(loss.airport), :missing(loss))
}

data Find is Json { pieces: Selection, airport: Airport }

fn post_found(agent: Agent, request: Request, number: WaybillNumber, body: Find) -> Response {
  database.write(request, agent.caller, (state, tx) => {
    report_found(edit state, tx, number, body.pieces, body.airport)
    http.json_of(200, waybills.view(state, number))
  })
}

// It can be any airport, since cargo gets left behind or loaded on the wrong aircraft.
fn report_found(
  edit state: State,
  tx: Tx,
  number: WaybillNumber,
  ids: [PieceId],
  airport: Airport,
) {
  selection.check_waybill(state, number, ids)
  selection.check(
    state,
    ids,
    error.conflict("these pieces aren't missing", code: "not_missing"),
    (_, piece) => piece.place is :missing(_),
  )

  state.move_pieces(tx, ids.map(id => id.key()), :warehouse(airport), :found(Recovery { airport }))
}
