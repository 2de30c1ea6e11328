// The rules in NOTES.md, as tests of a change. They run after every change, whichever route made
// it, and nothing is saved if one fails. Routes still make their own refusals, so that only happens
// if one has a bug.
part of state

fn keep_counts(before: State, after: State, edit tx: Tx) {
  waybills_add_up = after.waybills.all_changes(before.waybills, (number, was, _) => {
    was is none and after.has_every_piece(number)
  })

  pieces_add_up = after.pieces.all_changes(before.pieces, ((number, _), was, now) => {
    now is not none and (was is not none or after.has_every_piece(number))
  })

  tx.guard_rule("a waybill keeps all of its pieces", waybills_add_up and pieces_add_up)

  same_piece = after.pieces.all_changes(before.pieces, (_, was, now) => {
    was is none or (was?.weight == now?.weight and was?.category == now?.category)
  })

  tx.guard_rule("a piece's weight and category are fixed", same_piece)
}

fn State.has_every_piece(self, number: WaybillNumber) -> Bool {
  @waybills.get(number) is some(waybill) and @pieces.count_under(number) == waybill.piece_count
}

fn keep_weight_limits(before: State, after: State, edit tx: Tx) {
  same_schedule = after.flights.all_changes(before.flights, (_, was, now) => {
    was is none or was?.schedule == now?.schedule
  })

  tx.guard_rule("a flight's schedule and weight limit are fixed", same_schedule)

  within_limit = after.pieces.all_new_values(
    before.pieces,
    piece => piece.place.flight(),
    flight_id => {
      id = flight_id else return true
      after.flights.get(id) is some(flight) and after.load(id) <= flight.schedule.capacity_kg
    },
  )
  tx.guard_rule("no flight is loaded past its weight limit", within_limit)
}

fn keep_manifests_true(before: State, after: State, edit tx: Tx) {
  closes_safely = after.flights.all_changes(before.flights, (id, _, now) => {
    now?.status is not some(:closed | :departed) or after.blockers(id).is_empty()
  })

  tx.guard_rule("only screened and compatible goods are closed or flown", closes_safely)

  lists_the_load = after.flights.all_changes(before.flights, (id, _, now) => {
    now?.status is not some(:closed | :departed) or after.manifest_matches(id)
  })

  tx.guard_rule("a manifest lists exactly what is aboard", lists_the_load)

  // Those rules only look at a flight whose own row has changed. The next two cover the other ways
  // to spoil its manifest.
  load_is_sealed = after.pieces.all_changes(before.pieces, (_, was, now) => {
    is_harmless = was?.place == now?.place and now?.screening == some(:passed)
    is_harmless or not (is_sealed(before, after, was) or is_sealed(before, after, now))
  })

  tx.guard_rule("what a manifest lists doesn't change under it", load_is_sealed)

  pairs_apply = after.incompatibilities.all_changes(
    before.incompatibilities,
    ((first, second), _, now) => {
      now is none or after.closed_flights_with(first, second).is_empty()
    },
  )
  tx.guard_rule("a new incompatibility applies to closed flights", pairs_apply)
}

fn State.manifest_matches(self, flight_id: Str) -> Bool {
  @flights.get(flight_id) is some(flight)
    and @manifests.get((flight_id, flight.manifest_version)) is some(latest)
    and latest.lines == manifest.lines_for(@aboard(flight_id))
}

// Whether the piece is on a flight that isn't open, and that the change leaves as it was.
fn is_sealed(before: State, after: State, piece: Piece?) -> Bool {
  id = piece?.place.flight() else return false
  after.flights.get(id)?.status != some(:open) and after.flights.get(id) == before.flights.get(id)
}

fn keep_records(before: State, after: State, edit tx: Tx) {
  stays_on_record = after.manifests.all_old_rows(before.manifests, _ => false)
    and after.withdrawals.all_old_rows(before.withdrawals, _ => false)
  tx.guard_rule("a manifest stays on record", stays_on_record)

  history_is_fixed = after.history.all_old_rows(before.history, _ => false)
  tx.guard_rule("history is never rewritten", history_is_fixed)

  is_recorded = after.pieces.all_changes(before.pieces, (key, _, _) => {
    after.history.count_under(key) > before.history.count_under(key)
  })

  tx.guard_rule("each change to a piece is in its history", is_recorded)
}

fn keep_roles(before: State, after: State, edit tx: Tx) {
  is_supervisor = tx.role == roles.supervisor_code
  by_admin = after.staff.all_changes(before.staff, (_, _, _) => tx.role == roles.admin_code)
  tx.guard_rule("only the administrator changes the staff", by_admin)

  by_supervisor = after.categories.all_changes(before.categories, (_, _, _) => is_supervisor)
    and after.incompatibilities.all_changes(before.incompatibilities, (_, _, _) => is_supervisor)
  tx.guard_rule("only a supervisor changes the table of goods", by_supervisor)

  by_screener = after.pieces.all_changes(before.pieces, (_, was, now) => {
    now?.screening == some(was?.screening else :unscreened) or tx.role == roles.screener_code
  })

  tx.guard_rule("only a screener changes a piece's screening", by_screener)

  by_agent = after.pieces.all_changes(before.pieces, (_, was, now) => {
    is_flown = was?.place is some(:in_air(_)) or now?.place is some(:in_air(_))
    was?.place == now?.place or if is_flown { is_supervisor } else { tx.role == roles.agent_code }
  })

  tx.guard_rule(
    "only an agent moves a piece on the ground, and only a supervisor flies it",
    by_agent,
  )

  closed_by_supervisor = after.flights.all_new_values(
    before.flights,
    flight => flight.status,
    status => status is :open or is_supervisor,
  )
  tx.guard_rule("only a supervisor closes a flight or sends it on", closed_by_supervisor)
}
