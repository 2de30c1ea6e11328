// Moving pieces, which keeps their histories and their flights' loads.
part of state

// Puts these pieces in a new place, and adds the event to each one's history.
pub fn State.move_pieces(edit self, tx: Tx, keys: [PieceKey], place: Place, event: Event) {
  claim identical(self, State { ..old self, pieces: @pieces, history: @history, loads: @loads })
  claim succeeds == every key in keys { (old @pieces).row(key) is not none }
  claim if succeeds { moved_just(old self, self, place, key => keys.has(key)) }
  claim if succeeds {
    every key: PieceKey {
      @history.count_in(:under(key)) >= (old @history).count_in(:under(key)) + Int(keys.has(key))
    }
  }

  claim only_grew(old @history, @history)
  claim only_recorded(old @history, @history, tx, event, key => keys.has(key))
  claim every number: WaybillNumber {
    @pieces.count_in(:under(number)) == (old @pieces).count_in(:under(number))
  }

  // The totals stay right, and only a flight that the pieces join can get heavier.
  claim if (old self).totals_are_right() { @totals_are_right() }
  claim every id: Text {
    place.flight() == some(id) or @grams_aboard(id) <= (old self).grams_aboard(id)
  }

  claim if place.flight() is some(id) and every key in keys { (old self).carries(id, key) } {
    @grams_aboard(id) == (old self).grams_aboard(id)
  }

  for done, key in keys {
    invariant only_recorded(old @history, @history, tx, event, other => keys.has(other))

    invariant if place.flight() is some(id)
        and every other in keys { (old self).carries(id, other) } {
      @grams_aboard(id) == (old self).grams_aboard(id)
    }

    invariant every number: WaybillNumber {
      @pieces.count_in(:under(number)) == (old @pieces).count_in(:under(number))
    }

    invariant every other: PieceKey {
      @history.count_in(:under(other))
        >= (old @history).count_in(:under(other)) + Int(keys[..done].has(other))
    }

    invariant every other: PieceKey {
      if keys[..done].has(other) {
        (old @pieces).row(other) is some(was) and @pieces.row(other) == some(was.moved_to(place))
      } else {
        @pieces.row(other) == (old @pieces).row(other)
      }
    }

    @move_piece(key, place)
    add_entry(edit @history, tx, key, event)
  }
}

fn State.move_piece(edit self, key: PieceKey, place: Place) {
  claim if (old self).totals_are_right() { @totals_are_right() }
  claim if succeeds {
    (old @pieces).row(key) is some(was) and every id: Text {
      @grams_aboard(id)
        == (old self).grams_aboard(id) - was.grams_on(id) + Piece { ..was, place }.grams_on(id)
    }
  }

  piece = @piece(key)
  (from, to) = (piece.place.flight(), place.flight())
  if from != to {
    if from is some(id) { @loads.put(id, @load(id) - piece.weight) }
    if to is some(id) { @loads.put(id, @load(id) + piece.weight) }
  }

  @pieces.put(key, piece.moved_to(place))
}
