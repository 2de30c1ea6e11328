// The rules in NOTES.md, as tests of a change from `before` to `after`. Each section starts with a
// function that names its rules, and `State.rules` calls those.
//
// Every rule is tested as each change ends. They differ in how much is also proved, and a new rule
// should take the first form that suits it:
// 1. `keeps_rule`, then `proved require`. No route can break it, whatever rows are stored.
// 2. `guard_rule`, then `proved require` given `before.is_valid()`. No route can break it, starting
//    from valid data (valid.stet). `keeps_rule` won't do, since its proof can't assume that.
// 3. `guard_rule` alone. This is for a rule about roles, since a proof doesn't know which role a
//    handler lets in, and for one whose purpose is already proved as a part of `State.is_valid`.
//
// Only the tests that break a rule on purpose have `tx.skips_proof` set.
part of state

// ## Counts and weights

fn keep_counts_and_weights(before: State, after: State, edit tx: Tx) {
  kept_counts = tx.keeps_rule("a waybill keeps all of its pieces", counts_add_up(before, after))
  proved require kept_counts

  kept_categories =
    tx.keeps_rule("a piece's category is fixed", categories_are_fixed(before, after))
  proved require kept_categories

  kept_weights = tx.keeps_rule(
    "a weight changes only by a reweighing that records both weights",
    weights_change_by_reweighing(before, after),
  )
  proved require kept_weights

  kept_schedules = tx.keeps_rule(
    "a flight's schedule and weight limit are fixed",
    schedules_are_fixed(before, after),
  )
  proved require kept_schedules

  kept_limits = tx.keeps_rule(
    "no flight is loaded past its weight limit",
    loads_are_within_limits(before, after),
  )
  proved require kept_limits
}

fn counts_add_up(before: State, after: State) -> Bool {
  waybills_add_up = after.waybills.all_changes(before.waybills, (number, was, _) => {
    was is none and after.has_every_piece(number)
  })

  pieces_add_up = after.pieces.all_changes(before.pieces, ((number, _), was, now) => {
    now is not none and (was is not none or after.has_every_piece(number))
  })

  waybills_add_up and pieces_add_up
}

fn State.has_every_piece(self, number: WaybillNumber) -> Bool {
  @waybills.get(number) is some(waybill) and @pieces.count_under(number) == waybill.piece_count
}

fn categories_are_fixed(before: State, after: State) -> Bool {
  after.pieces.all_changes(before.pieces, (_, was, now) => {
    was is none or was?.category == now?.category
  })
}

fn weights_change_by_reweighing(before: State, after: State) -> Bool {
  after.pieces.all_changes(before.pieces, (key, was, now) => {
    was is none
      or was?.weight == now?.weight
      or (after.history.get((key.0, key.1, before.history.count_under(key)))?.event
          is some(:reweighed(it))
        and was?.weight == some(it.from_kg)
        and now?.weight == some(it.to_kg))
  })
}

fn schedules_are_fixed(before: State, after: State) -> Bool {
  after.flights.all_changes(before.flights, (_, was, now) => {
    was is none or was?.schedule == now?.schedule
  })
}

fn loads_are_within_limits(before: State, after: State) -> Bool {
  after.pieces.all_new_values(
    before.pieces,
    piece => (piece.place.flight(), piece.weight),
    ((flight_id, _)) => {
      id = flight_id else return true
      after.flights.get(id) is some(flight) and after.load(id) <= flight.schedule.capacity_kg
    },
  )
}

// ## Checks

fn keep_checks(before: State, after: State, edit tx: Tx) {
  kept_reach = tx.keeps_rule(
    "a piece isn't passed in the air or while it's missing, or checked once it's delivered",
    checks_are_in_reach(before, after),
  )
  proved require kept_reach

  kept_failures = tx.keeps_rule(
    "only a pass with a note clears a failure",
    failures_need_a_note_to_clear(before, after),
  )
  proved require kept_failures

  kept_unpassed =
    tx.keeps_rule("a missing piece has no pass", missing_pieces_have_no_pass(before, after))
  proved require kept_unpassed
}

fn checks_are_in_reach(before: State, after: State) -> Bool {
  after.history.all_changes(before.history, ((waybill, number, _), _, now) => {
    some(:screened(check)) = now?.event else return true
    before.pieces.get((waybill, number)) is some(piece) and check.reaches(piece.place)
  })
}

fn failures_need_a_note_to_clear(before: State, after: State) -> Bool {
  after.pieces.all_changes(before.pieces, (key, was, now) => {
    is_cleared = was?.screening is some(:failed) and now?.screening is not some(:failed)
    not is_cleared
      or (after.history.get((key.0, key.1, before.history.count_under(key)))?.event
          is some(:screened(check))
        and check.result is :passed
        and check.note is not none)
  })
}

// So a piece that's found has no pass either, and needs a new one before its flight can close.
fn missing_pieces_have_no_pass(before: State, after: State) -> Bool {
  after.pieces.all_changes(before.pieces, (_, _, now) => {
    now?.place is not some(:missing(_)) or now?.screening is not some(:passed)
  })
}

// ## Manifests

fn keep_manifests(before: State, after: State, edit tx: Tx) {
  kept_safe = tx.keeps_rule(
    "only screened and compatible goods are closed or flown",
    closes_safely(before, after),
  )
  proved require kept_safe

  // What these three protect is proved as `manifests_list_their_loads` and
  // `closed_flights_may_fly`.
  tx.guard_rule("a manifest lists exactly what is aboard", manifests_list_the_load(before, after))

  tx.guard_rule(
    "what a manifest lists doesn't change under it",
    closed_loads_are_sealed(before, after),
  )

  tx.guard_rule("a new incompatibility applies to closed flights", new_pairs_apply(before, after))
}

fn closes_safely(before: State, after: State) -> Bool {
  after.flights.all_changes(before.flights, (id, _, now) => {
    now?.status is not some(:closed | :departed) or after.blockers(id).is_empty()
  })
}

fn manifests_list_the_load(before: State, after: State) -> Bool {
  after.flights.all_changes(before.flights, (id, _, now) => {
    now?.status is not some(:closed | :departed) or after.manifest_matches(id)
  })
}

fn State.manifest_matches(self, flight_id: Str) -> Bool {
  @flights.get(flight_id) is some(flight)
    and @manifests.has((flight_id, flight.manifest_version))
    and manifest.lines_of(@manifests, flight_id, flight.manifest_version)
      == @lines_aboard(flight_id)
}

// Those rules only look at a flight whose own row has changed. The next two cover the other ways to
// spoil its manifest.
fn closed_loads_are_sealed(before: State, after: State) -> Bool {
  after.pieces.all_changes(before.pieces, (_, was, now) => {
    is_failed_in_air = now?.screening == some(:failed) and now?.place is some(:in_air(_))
    is_harmless = was?.place == now?.place
      and was?.weight == now?.weight
      and (now?.screening == some(:passed) or is_failed_in_air)
    is_harmless or not (is_sealed(before, after, was) or is_sealed(before, after, now))
  })
}

// Whether the piece is on a flight that isn't open, and that the change leaves as it was.
fn is_sealed(before: State, after: State, piece: Piece?) -> Bool {
  id = piece?.place.flight() else return false
  after.flights.get(id)?.status != some(:open) and after.flights.get(id) == before.flights.get(id)
}

fn new_pairs_apply(before: State, after: State) -> Bool {
  after.incompatibilities.all_changes(before.incompatibilities, ((first, second), _, now) => {
    now is none or after.closed_flights_with(first, second).is_empty()
  })
}

// ## The record

fn keep_the_record(before: State, after: State, edit tx: Tx) {
  kept_manifests = tx.keeps_rule("a manifest stays on record", manifests_are_fixed(before, after))
  proved require kept_manifests

  kept_history = tx.keeps_rule("history is never rewritten", history_is_fixed(before, after))
  proved require kept_history

  kept_recorded =
    tx.keeps_rule("each change to a piece is in its history", changes_are_recorded(before, after))
  proved require kept_recorded

  kept_pairs = tx.keeps_rule(
    "each change to the table of goods is in its history",
    pair_changes_are_recorded(before, after),
  )
  proved require kept_pairs

  kept_entries = tx.keeps_rule(
    "no entry in the table's history is made up",
    pair_entries_are_true(before, after, tx),
  )
  proved require kept_entries
}

fn manifests_are_fixed(before: State, after: State) -> Bool {
  after.manifests.all_old_rows(before.manifests, _ => false)
    and after.withdrawals.all_old_rows(before.withdrawals, _ => false)
}

fn history_is_fixed(before: State, after: State) -> Bool {
  after.history.all_old_rows(before.history, _ => false)
    and after.pair_history.all_old_rows(before.pair_history, _ => false)
}

fn changes_are_recorded(before: State, after: State) -> Bool {
  after.pieces.all_changes(before.pieces, (key, _, _) => {
    after.history.count_under(key) > before.history.count_under(key)
  })
}

// The history's next entry says what happened, so a change can add or remove only one pair.
fn pair_changes_are_recorded(before: State, after: State) -> Bool {
  after.incompatibilities.all_changes(before.incompatibilities, (key, _, _) => {
    after.pair_history.get(before.pair_history.size()) is some(entry)
      and pair_change(before, after, key) == some(entry.event)
  })
}

fn pair_entries_are_true(before: State, after: State, tx: Tx) -> Bool {
  after.pair_history.all_changes(before.pair_history, (position, _, now) => {
    position == before.pair_history.size()
      and now is some(entry)
      and entry.by == tx.user_id
      and entry.at == tx.now
      and pair_change(before, after, entry.event.key()) == some(entry.event)
  })
}

// Returns none unless the pair was added or removed.
fn pair_change(before: State, after: State, key: (Category, Category)) -> PairEvent? {
  (first, second) = key
  match (before.incompatibilities.get(key), after.incompatibilities.get(key)) {
    (none, some(row)) => :added(Pair { first, second, reason: row.reason })
    (some(row), none) => :removed(Pair { first, second, reason: row.reason })
    else => none
  }
}

// ## Roles

fn guard_roles(before: State, after: State, edit tx: Tx) {
  is_supervisor = tx.role == roles.supervisor_code
  by_admin = after.staff.all_changes(before.staff, (_, _, _) => tx.role == roles.admin_code)
  tx.guard_rule("only the administrator changes the staff", by_admin)

  by_supervisor = after.categories.all_changes(before.categories, (_, _, _) => is_supervisor)
    and after.incompatibilities.all_changes(before.incompatibilities, (_, _, _) => is_supervisor)
  tx.guard_rule("only a supervisor changes the table of goods", by_supervisor)

  by_screener = after.pieces.all_changes(before.pieces, (_, was, now) => {
    goes_missing = was?.place is not some(:missing(_)) and now?.place is some(:missing(_))
    loses_pass = was?.screening is some(:passed) and now?.screening is some(:unscreened)
    now?.screening == some(was?.screening else :unscreened)
      or (goes_missing and loses_pass)
      or tx.role == roles.screener_code
  })

  tx.guard_rule("only a screener changes a piece's screening, unless it goes missing", by_screener)

  by_agent = after.pieces.all_changes(before.pieces, (_, was, now) => {
    is_flown = was?.place is some(:in_air(_)) or now?.place is some(:in_air(_))
    was?.place == now?.place or if is_flown { is_supervisor } else { tx.role == roles.agent_code }
  })

  tx.guard_rule(
    "only an agent moves a piece on the ground, and only a supervisor flies it",
    by_agent,
  )

  closed_by_supervisor = after.flights.all_new_values(
    before.flights,
    flight => flight.status,
    status => status is :open or is_supervisor,
  )
  tx.guard_rule("only a supervisor closes a flight or sends it on", closed_by_supervisor)
}

// The rules above go by what happens to cargo and flights. These go by what's put on record.
fn guard_authors(before: State, after: State, edit tx: Tx) {
  is_supervisor = tx.role == roles.supervisor_code
  scheduled =
    after.flights.all_changes(before.flights, (_, was, _) => was is not none or is_supervisor)
  tx.guard_rule("only a supervisor schedules a flight", scheduled)

  checked = after.history.all_changes(before.history, (_, _, now) => {
    now?.event is not some(:screened(_)) or tx.role == roles.screener_code
  })

  tx.guard_rule("only a screener records a check", checked)

  reweighed = after.history.all_changes(before.history, (_, _, now) => {
    now?.event is not some(:reweighed(_)) or tx.role == roles.agent_code
  })

  tx.guard_rule("only an agent reweighs a piece", reweighed)

  withdrawn = after.withdrawals.all_changes(before.withdrawals, (_, _, now) => match now?.cause {
    some(:reopened(_) | :new_incompatibility(_)) => is_supervisor
    some(:offload(_) | :missing(_)) => tx.role == roles.agent_code
    some(:failed_screening(_)) => tx.role == roles.screener_code
    none => false
  })

  tx.guard_rule("a role only withdraws a manifest for its own causes", withdrawn)

  issued = after.manifests.all_changes(before.manifests, ((id, version), _, _) => {
    is_supervisor
      or (after.withdrawals.get((id, version - 1))?.cause is some(:offload(_))
        and tx.role == roles.agent_code)
  })

  tx.guard_rule("only a supervisor or a late offload issues a manifest", issued)
}

// ## Stages and moves

fn keep_stages_and_moves(before: State, after: State, edit tx: Tx) {
  kept_stages = tx.keeps_rule("a flight's stages come in order", stages_are_in_order(before, after))
  proved require kept_stages

  kept_together = tx.keeps_rule(
    "a flight departs and arrives with all of its pieces",
    flights_take_their_pieces(before, after),
  )
  proved require kept_together

  // Its proof needs to know that each piece is with its flight, which only valid data promises.
  are_moves_possible = moves_are_possible(before, after)
  tx.guard_rule("a piece only makes a move that's possible", are_moves_possible)
  proved require if not tx.skips_proof and before.is_valid() { are_moves_possible }
}

fn stages_are_in_order(before: State, after: State) -> Bool {
  after.flights.all_changes(before.flights, (_, was, now) => match was?.status {
    none => now?.status is some(:open)
    some(:open) => now?.status is some(:open | :closed)
    some(:closed) => now?.status is some(:open | :closed | :departed)
    some(:departed) => now?.status is some(:arrived)
    some(:arrived) => false
  })
}

fn moves_are_possible(before: State, after: State) -> Bool {
  after.pieces.all_changes(before.pieces, ((number, _), was, now) => {
    now is some(piece) and after.allows_move(number, was?.place, piece.place)
  })
}

// Whether a piece of this waybill may have made this move, in the change that has just ended.
fn State.allows_move(self, number: WaybillNumber, from: Place?, to: Place) -> Bool {
  match (from, to) {
    (none, :warehouse(airport)) => @waybills.get(number)?.origin == some(airport)
    (some(:warehouse(airport)), :assigned(id)) => @flights.get(id) is some(flight)
      and flight.status is :open
      and flight.schedule.origin == airport
    (some(:assigned(id)), :warehouse(airport)) => @flights.get(id) is some(flight)
      and flight.status is :open | :closed
      and flight.schedule.origin == airport
    (some(:assigned(id)), :in_air(flown)) =>
      flown == id and @flights.get(id)?.status is some(:departed)
    (some(:in_air(id)), :warehouse(airport) | :missing(airport)) => @flights.get(id) is some(flight)
      and flight.status is :arrived
      and flight.schedule.destination == airport
    (some(:warehouse(airport)), :delivered) => @waybills.get(number)?.destination == some(airport)
    (some(:warehouse(airport)), :missing(expected_at)) => expected_at == airport
    (some(:assigned(id)), :missing(airport)) => @flights.get(id) is some(flight)
      and flight.status is :open
      and flight.schedule.origin == airport
    (some(:missing(_)), :warehouse(_)) => true
    // It has been checked. `checks_are_in_reach` says which checks are possible there.
    else => from == some(to) and to is not :delivered
  }
}

fn flights_take_their_pieces(before: State, after: State) -> Bool {
  after.flights.all_changes(before.flights, (id, _, now) => match now?.status {
    some(:departed) => after.aboard(id).all(one => one.piece.place is :in_air(_))
    some(:arrived) => after.aboard(id).is_empty()
    else => true
  })
}
