// The pieces that a request names. They move together, or not at all.
import error
import json { Json }
import ./cargo { Piece, PieceId, Place, WaybillNumber, max_pieces }
import ./refusals
import ./state { State }

pub type Selection = List<PieceId>
  where 1 <= it.size <= max_pieces and Set.of(it).size == it.size,
    "must name 1 to 5,000 pieces, each of them once"

pub type SelectionOrEmpty = List<PieceId>
  where it.size <= max_pieces and Set.of(it).size == it.size,
    "must name at most 5,000 pieces, each of them once"

data AtFault is Json { pieces: List<PieceId> }

// Fails with `refusal` unless each piece passes `is_fit`, and names those that don't.
pub fn check(
  state: State,
  ids: [PieceId],
  take refusal: error.Error,
  is_fit: fn(PieceId, Piece) -> Bool,
) {
  claim succeeds == every id in ids {
    state.pieces.row(id.key()) is some(piece) and is_fit(id, piece)
  }

  unknown = ids.filter(id => not state.pieces.has(id.key()))
  if not unknown.is_empty() {
    fail refusals.with_details(
      error.conflict("there are no such pieces", code: "unknown_pieces"),
      AtFault { pieces: unknown },
    )
  }

  unfit = ids.filter(id => not is_fit(id, state.piece(id.key())))
  if not unfit.is_empty() {
    fail refusals.with_details(refusal, AtFault { pieces: unfit })
  }
}

// Fails unless the waybill exists, and each piece is its own.
pub fn check_waybill(state: State, number: WaybillNumber, ids: [PieceId]) {
  state.expect_waybill(number)
  check(
    state,
    ids,
    error.conflict("these pieces belong to another waybill", code: "wrong_waybill"),
    (id, _) => id.waybill == number,
  )
}

// Fails unless each piece is in `place`, which is on a flight.
pub fn check_aboard(state: State, ids: [PieceId], place: Place) {
  claim succeeds == state.has_all_in(ids, place)

  check(
    state,
    ids,
    error.conflict("these pieces aren't on the flight", code: "not_aboard"),
    (_, piece) => piece.place == place,
  )
}
