// Terms for the claims that say what a move, a closing or a reopening does. None of this runs.
part of state

// Each of these pieces is stored, and is in this place.
pub spec fn State.has_all_in(self, ids: [PieceId], place: Place) -> Bool {
  every id in ids { @pieces.row(id.key())?.place == some(place) }
}

// The chosen pieces are now in `place`, without their passes if they're missing, and nothing else
// about any piece has changed.
pub spec fn moved_just(
  before: State,
  after: State,
  place: Place,
  is_chosen: fn(PieceKey) -> Bool,
) -> Bool {
  every key: PieceKey {
    if is_chosen(key) {
      before.pieces.row(key) is some(was) and after.pieces.row(key) == some(was.moved_to(place))
    } else {
      after.pieces.row(key) == before.pieces.row(key)
    }
  }
}

pub spec fn State.carries(self, flight_id: Str, key: PieceKey) -> Bool {
  @pieces.row(key) is some(piece) and piece.is_on(flight_id)
}

// The flight is closed under its next version, which lists its load and names this change's user.
pub spec fn has_issued(before: State, after: State, tx: Tx, flight_id: Str) -> Bool {
  before.flights.row(flight_id) is some(was)
    and after.flights.row(flight_id) is some(now)
    and now.status is :closed
    and now.manifest_version == was.manifest_version + 1
    and after.flights.differs_only_at(before.flights, flight_id)
    and after.manifests.row((flight_id, now.manifest_version)) is some(issued)
    and after.lists_the_load(flight_id, now.manifest_version)
    and issued.by == tx.user_id
    and issued.at == tx.now
}

// The manifest that the flight had is marked as withdrawn by this change's user, for this cause.
pub spec fn has_withdrawn(
  before: State,
  after: State,
  tx: Tx,
  flight_id: Str,
  cause: Cause,
) -> Bool {
  before.flights.row(flight_id) is some(was)
    and after.withdrawals.row((flight_id, was.manifest_version))
      == some(Withdrawal { at: tx.now, by: tx.user_id, cause })
}
