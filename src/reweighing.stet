// Correcting a piece's weight.
import error
import json { Json }
import server/http { Request, Response }
import server/saved_state { Tx }
import server/verbs { Verbs }
import ./access { Agent }
import ./cargo { Piece, PieceId, Weight }
import ./history { Reweighing, add_entry, only_recorded }
import ./pieces
import ./state { database, State }
import ./words { Words }

pub fn add_routes(edit router: http.Router<Text>) {
  router.write("POST /pieces/:id/reweigh", post_reweigh)
}

data Correction is Json { weight_kg: Weight, reason: Words }

fn post_reweigh(agent: Agent, request: Request, id: PieceId, body: Correction) -> Response {
  database.write(request, agent.caller, (state, tx) => {
    reweigh(edit state, tx, id, body.weight_kg, body.reason)
    http.json_of(200, pieces.view(id, state.piece(id.key())))
  })
}

const way_out: error.Sentence = "the weight wasn't recorded: offload the piece and then reweigh it"

fn reweigh(edit state: State, tx: Tx, id: PieceId, weight: Weight, reason: Words) {
  // A piece that's at hand is refused only a new weight that its flight can't take.
  claim if (old state).is_valid() {
    succeeds
      == ((old state).pieces.row(id.key()) is some(was) and match was.place {
        :warehouse(_) => true
        :assigned(flight_id) => weight == was.weight
          or ((old state).flights.row(flight_id) is some(flight)
            and flight.status is :open
            and (old state).grams_aboard(flight_id) - was.weight.units + weight.units
              <= flight.schedule.capacity_kg.units)
        :in_air(_) | :missing(_) | :delivered => false
      })
  }

  // This piece alone changes, in its weight alone, and gets the one entry that says so.
  claim if succeeds {
    (old state).pieces.row(id.key()) is some(was)
      and state.pieces.row(id.key()) == some(Piece { ..was, weight })
      and state.pieces.differs_only_at((old state).pieces, id.key())
      and only_recorded(
        (old state).history,
        state.history,
        tx,
        :reweighed(Reweighing { from_kg: was.weight, to_kg: weight, reason }),
        key => key == id.key(),
      )
      and state.history.count_in(:under(id.key()))
        == (old state).history.count_in(:under(id.key())) + 1
  }

  claim identical(state, State {
    ..old state,
    pieces: state.pieces,
    history: state.history,
    loads: state.loads,
  })

  piece = state.piece(id.key())
  if piece.place is not :warehouse(_) | :assigned(_) {
    fail error.conflict(
      "a piece can't be reweighed while it's in the air or missing, or once it's delivered",
      code: "out_of_reach",
    )
  }

  if piece.place is :assigned(flight_id) and weight != piece.weight {
    load = state.load(flight_id) - piece.weight + weight
    flight = state.flight(flight_id)

    // An overload comes first, so that the agent hears of it even if the flight is closed.
    flight.expect_room_for(load, way_out)

    // A manifest lists each piece's weight, and reweighing isn't a way to withdraw one.
    flight.expect_status(:open, way_out)
    state.loads.put(flight_id, load)
  }

  state.pieces.put(id.key(), Piece { ..piece, weight })
  reweighing = Reweighing { from_kg: piece.weight, to_kg: weight, reason }
  add_entry(edit state.history, tx, id.key(), :reweighed(reweighing))
}
