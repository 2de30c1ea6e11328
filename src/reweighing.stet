// Correcting a piece's weight.
import error
import json { Json }
import server/http { Request, Response }
import server/saved_state { Tx }
import server/verbs { Verbs }
import ./access { Agent }
import ./cargo { Piece, PieceId, Weight }
import ./history { Reweighing, add_entry }
import ./pieces
import ./state { database, State }
import ./words { Words }

pub fn add_routes(edit router: http.Router<Text>) {
  router.write("POST /pieces/:id/reweigh", post_reweigh)
}

data Correction is Json { weight_kg: Weight, reason: Words }

fn post_reweigh(agent: Agent, request: Request, id: PieceId, body: Correction) -> Response {
  database.write(request, agent.caller, (state, tx) => {
    reweigh(edit state, tx, id, body.weight_kg, body.reason)
    http.json_of(200, pieces.view(id, state.piece(id.key())))
  })
}

fn reweigh(edit state: State, tx: Tx, id: PieceId, weight: Weight, reason: Words) {
  piece = state.piece(id.key())
  if piece.place is not :warehouse(_) | :assigned(_) {
    fail error.conflict(
      "a piece can't be reweighed while it's in the air or missing, or once it's delivered",
      code: "out_of_reach",
    )
  }

  if piece.place is :assigned(flight_id) and weight != piece.weight {
    flight = state.flight(flight_id)

    // A manifest lists each piece's weight, and reweighing isn't a way to withdraw one.
    flight.expect_status(:open)
    load = state.load(flight_id) - piece.weight + weight
    flight.expect_room_for(load)
    state.loads.put(flight_id, load)
  }

  state.pieces.put(id.key(), Piece { ..piece, weight })
  reweighing = Reweighing { from_kg: piece.weight, to_kg: weight, reason }
  add_entry(edit state.history, tx, id.key(), :reweighed(reweighing))
}
