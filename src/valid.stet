// What's true of the stored data between any two changes. A new store starts out valid, and
// `State.rules` has every route prove that it stays so. None of this runs.
part of state

// ## Valid states

pub spec fn State.is_valid(self) -> Bool {
  @waybills_are_whole()
    and @totals_are_right()
    and @no_flight_is_overweight()
    and @pieces_are_with_their_flights()
    and @only_latest_is_in_force()
    and @manifests_list_their_loads()
    and @closed_flights_may_fly()
    and @pair_history_has_no_gaps()
    and @pair_history_leads_to_the_table()
}

pub proof fn new_state_is_valid() { claim State {}.is_valid() }

// `is_valid` is quicker to prove a part at a time.
fn prove_each_part(before: State, after: State, tx: Tx) {
  if tx.skips_proof { return }
  proved require if before.is_valid() { after.waybills_are_whole() }
  proved require if before.is_valid() { after.totals_are_right() }
  proved require if before.is_valid() { after.no_flight_is_overweight() }
  proved require if before.is_valid() { after.pieces_are_with_their_flights() }
  proved require if before.is_valid() { after.only_latest_is_in_force() }
  proved require if before.is_valid() { after.manifests_list_their_loads() }
  proved require if before.is_valid() { after.closed_flights_may_fly() }
  proved require if before.is_valid() { after.pair_history_has_no_gaps() }
  proved require if before.is_valid() { after.pair_history_leads_to_the_table() }
}

// Each waybill has as many pieces as it declares.
spec fn State.waybills_are_whole(self) -> Bool {
  every number: WaybillNumber {
    if @waybills.row(number) is some(waybill) {
      @pieces.count_in(:under(number)) == waybill.piece_count
    }
  }
}

pub spec fn State.totals_are_right(self) -> Bool {
  every id: Text {
    if @loads.row(id) is some(total) { total.units == @grams_aboard(id) }
  }
}

// This goes by the pieces' own weights, and not by the running total.
spec fn State.no_flight_is_overweight(self) -> Bool {
  every id: Text {
    @grams_aboard(id) <= (@flights.row(id)?.schedule.capacity_kg.units else 0)
  }
}

// No piece is left behind by its flight, or is on one that has arrived or doesn't exist.
spec fn State.pieces_are_with_their_flights(self) -> Bool {
  every key: PieceKey {
    match @pieces.row(key)?.place {
      some(:assigned(id)) => @flights.row(id)?.status is some(:open | :closed)
      some(:in_air(id)) => @flights.row(id)?.status is some(:departed)
      else => true
    }
  }
}

// A flight's manifests are numbered from 1 to its version. Each has been withdrawn, except for the
// latest one of a flight that isn't open.
pub spec fn State.only_latest_is_in_force(self) -> Bool {
  every id: Text {
    if @flights.row(id) is some(flight) {
      flight.manifest_version >= if flight.status is :open { 0 } else { 1 }
    }
  }
    and every id: Text, version: Int {
      latest = @flights.row(id)?.manifest_version else 0
      is_issued = 1 <= version <= latest
      is_in_force = version == latest and @flights.row(id)?.status is not some(:open)
      (@manifests.row((id, version)) is not none) == is_issued
        and (@withdrawals.row((id, version)) is not none) == (is_issued and not is_in_force)
    }
}

// From closure until arrival, a flight's latest manifest lists exactly what is aboard.
spec fn State.manifests_list_their_loads(self) -> Bool {
  every id: Text {
    if @flights.row(id) is some(flight) and flight.status is :closed | :departed {
      @lists_the_load(id, flight.manifest_version)
    }
  }
}

// This version has each of the flight's pieces, with its weight and category, and no others. This
// doesn't use the code that writes it.
pub spec fn State.lists_the_load(self, flight_id: Str, version: Int) -> Bool {
  every line: Line {
    lists(@manifests, flight_id, version, line) == @is_line_of(flight_id, line)
  }
}

spec fn State.is_line_of(self, flight_id: Str, line: Line) -> Bool {
  @pieces.row(line.id.key()) is some(piece)
    and piece.is_on(flight_id)
    and line.weight_kg == piece.weight
    and line.category == piece.category
}

// This holds whatever checks and incompatibilities have been recorded since the flight closed.
spec fn State.closed_flights_may_fly(self) -> Bool {
  every id: Text {
    if @flights.row(id)?.status is some(:closed) { @may_fly(id) }
  }
}

// So a new entry comes after all the others.
spec fn State.pair_history_has_no_gaps(self) -> Bool {
  every position: Int {
    (@pair_history.row(position) is not none) == (0 <= position < @pair_history.count_in(:all))
  }
}

// An auditor who goes by a pair's latest entry is never wrong about whether it's in force, or why.
spec fn State.pair_history_leads_to_the_table(self) -> Bool {
  every position: Int {
    if @pair_history.row(position) is some(entry) and @is_last_for(entry.event.key(), position) {
      match entry.event {
        :added(it) => @incompatibilities.row((it.first, it.second))?.reason == some(it.reason)
        :removed(it) => @incompatibilities.row((it.first, it.second)) is none
      }
    }
  }
}

spec fn State.is_last_for(self, key: (Category, Category), position: Int) -> Bool {
  every later: Int {
    if later > position and @pair_history.row(later) is some(entry) { entry.event.key() != key }
  }
}

// ## Harm that no change does

fn prove_no_harm(before: State, after: State, tx: Tx) {
  if tx.skips_proof { return }
  proved require if before.is_valid() { journeys_are_real(before, after) }
  proved require if before.is_valid() { alarms_are_heeded(before, after) }
  proved require if before.is_valid() { missing_pieces_are_grounded(before, after) }
  proved require if before.is_valid() { history_is_true(before, after, tx) }
}

// The harm that the rules on checks are there to stop, in other words: a failed piece takes off, or
// its alarm is cleared without anyone having had it at hand and said why.
spec fn alarms_are_heeded(before: State, after: State) -> Bool {
  every key: PieceKey {
    if before.pieces.row(key) is some(was) and was.screening is :failed {
      after.pieces.row(key) is some(now)
        and if now.screening is :failed {
          now.place is not :in_air(_) or now.place == was.place
        } else {
          was.place is :warehouse(_) | :assigned(_)
            and now.place == was.place
            and any position: Int {
              before.history.row((key.0, key.1, position)) is none
                and after.history.row((key.0, key.1, position))?.event is some(:screened(check))
                and check.result is :passed
                and check.note is not none
            }
        }
    }
  }
}

// A piece that has gone missing never flies again until it has been found, and passed since. That
// follows from these four facts about each change.
spec fn missing_pieces_are_grounded(before: State, after: State) -> Bool {
  every key: PieceKey {
    if before.pieces.row(key) is some(was) and after.pieces.row(key) is some(now) {
      (if now.place is :missing(_) and now.place != was.place { now.screening is not :passed })
        and (if was.place is :missing(_) { now.place == was.place or now.place is :warehouse(_) })
        and (if now.place is :in_air(_) and now.place != was.place { was.screening is :passed })
        and if now.screening is :passed and was.screening is not :passed {
          was.place is :warehouse(_) | :assigned(_) and any position: Int {
            before.history.row((key.0, key.1, position)) is none
              and after.history.row((key.0, key.1, position))?.event is some(:screened(check))
              and check.result is :passed
          }
        }
    }
  }
}

// The harm that the rule on moves is there to stop, in other words: a delivered piece never comes
// back, and a piece only gets to another airport by landing there, or by being found there.
spec fn journeys_are_real(before: State, after: State) -> Bool {
  every key: PieceKey {
    if before.pieces.row(key) is some(was) {
      (if was.place is :delivered { after.pieces.row(key) == some(was) })
        and (after.last_airport(key) == before.last_airport(key)
          or (was.place is :missing(_) and after.pieces.row(key)?.place is some(:warehouse(_)))
          or (was.place is :in_air(id)
            and after.flights.row(id) is some(flight)
            and flight.status is :arrived
            and after.last_airport(key) == some(flight.schedule.destination)))
    }
  }
}

// Where the piece is or should have been, or where it took off from.
spec fn State.last_airport(self, key: PieceKey) -> Airport? {
  match try @pieces.row(key)?.place {
    :warehouse(airport) | :missing(airport) => airport
    :assigned(id) | :in_air(id) => @flights.row(id)?.schedule.origin
    :delivered => @waybills.row(key.0)?.destination
  }
}

// Each entry that a change adds says who made that change and when, and what it did to the piece.
spec fn history_is_true(before: State, after: State, tx: Tx) -> Bool {
  every key: EntryKey {
    if before.history.row(key) is none and after.history.row(key) is some(entry) {
      entry.by == tx.user_id
        and entry.at == tx.now
        and has_happened(before, after, (key.0, key.1), entry.event)
    }
  }
}

spec fn has_happened(before: State, after: State, key: PieceKey, event: Event) -> Bool {
  piece = after.pieces.row(key) else return false
  (from, to) = (before.pieces.row(key)?.place, piece.place)
  earlier = before.pieces.row(key)?.screening
  keeps_screening = event is not :accepted(_) | :screened(_) | :missing(_)
  if keeps_screening and earlier != some(piece.screening) { return false }

  match event {
    :accepted(it) =>
      from is none and to == :warehouse(it.airport) and piece.screening is :unscreened
    :screened(it) =>
      from == some(to) and (it.result, piece.screening) is (:passed, :passed) | (:failed, :failed)
    :assigned(it) => from is some(:warehouse(_)) and to == :assigned(it.flight)
    :offloaded(it) => from == some(:assigned(it.flight)) and to is :warehouse(_)
    :departed(it) => from == some(:assigned(it.flight))
      and to == :in_air(it.flight)
      and after.flights.row(it.flight)?.manifest_version == some(it.manifest_version)
    :arrived(it) => from == some(:in_air(it.flight)) and to == :warehouse(it.airport)
    :delivered(it) => from == some(:warehouse(it.airport)) and to is :delivered
    :missing(it) => to == :missing(it.airport)
      and piece.screening
        == (if earlier is some(:failed) { Screening.failed } else { Screening.unscreened })
      and match it.flight {
        none => from == some(:warehouse(it.airport))
        some(id) => from == some(:assigned(id)) or from == some(:in_air(id))
      }
    :found(it) => from is some(:missing(_)) and to == :warehouse(it.airport)
    :reweighed(it) => from == some(to)
      and to is :warehouse(_) | :assigned(_)
      and before.pieces.row(key)?.weight == some(it.from_kg)
      and piece.weight == it.to_kg
      and after.pieces.differs_only_at(before.pieces, key)
  }
}
