// Handing pieces over to the consignee, all together or as they arrive.
import error
import json { Json }
import server/http { Request, Response }
import server/saved_state { Tx }
import server/verbs { Verbs }
import ./access { Agent }
import ./cargo { PieceId, WaybillNumber }
import ./history { Receipt }
import ./selection { Selection }
import ./state { database, State, moved_just }
import ./waybills
import ./words { Words }

pub fn add_routes(edit router: http.Router<Text>) {
  router.write("POST /waybills/:number/deliver", post_deliver)
}

data Handover is Json { pieces: Selection, received_by: Words }

fn post_deliver(agent: Agent, request: Request, number: WaybillNumber, body: Handover) -> Response {
  database.write(request, agent.caller, (state, tx) => {
    deliver(edit state, tx, number, body.pieces, body.received_by)
    http.json_of(200, waybills.view(state, number))
  })
}

fn deliver(edit state: State, tx: Tx, number: WaybillNumber, ids: [PieceId], received_by: Words) {
  // Each piece is the waybill's own, and was waiting at its destination, so none is delivered
  // twice.
  claim succeeds
    == ((old state).waybills.row(number) is some(waybill)
      and (old state).has_all_in(ids, :warehouse(waybill.destination))
      and every id in ids { id.waybill == number })
  claim if succeeds {
    moved_just(old state, state, :delivered, key => ids.has(PieceId.of(key)))
  }

  airport = error.found(state.waybills.get(number)).destination
  selection.check_waybill(state, number, ids)
  selection.check(
    state,
    ids,
    error.conflict(
      "these pieces aren't in the warehouse at the destination",
      code: "not_available",
    ),
    (_, piece) => piece.place == :warehouse(airport),
  )

  state.move_pieces(tx, ids.map(id => id.key()), :delivered, :delivered(Receipt {
    airport,
    received_by,
  }))
}
