// These tests break each rule on purpose. The routes never do, so nothing else would notice if a
// rule were weakened.
import ./cargo { PieceNumber, Weight }
import ./flight { Schedule }
import ./goods { Incompatibility, PairEntry }
import ./history { Acceptance, Reweighing }
import ./manifest { Manifest }

const waybill_number = "074-00000001"

// A changed piece needs an entry, or the rule on histories would hide the one that a test is after.
// The rules that run only read checks and reweighings, so any other event will do for every edit.
// That an entry tells the truth is proved instead, as `history_is_true`.
const any_event: Event = :accepted(Acceptance { airport: "AMS" })

fn edit_piece(edit state: State, number: PieceNumber, change: fn(edit Piece)) {
  key: PieceKey = (waybill_number, number)
  var piece = state.pieces.get(key)
    else Piece { weight: 4, category: "FOOD", screening: :unscreened, place: :warehouse("AMS") }
  change(edit piece)
  tx = saved_state.fake_tx("ann", Moment.epoch())
  state.pieces.put(key, piece)
  add_entry(edit state.history, tx, key, any_event)
}

fn place(edit state: State, number: PieceNumber, to: Place) {
  edit_piece(edit state, number, piece => piece.place = to)
}

fn close(edit state: State, id: Str) {
  lines = state.lines_aboard(id)
  state.manifests.put((id, 1), Manifest { at: Moment.epoch(), by: "sue", contents: :whole(lines) })
  _ = state.flights.update(id, flight => {
    flight.status = :closed
    flight.manifest_version = 1
  })
}

fn set_status(edit state: State, id: Str, status: Status) {
  _ = state.flights.update(id, flight => flight.status = status)
}

const saved_pair = Pair { first: "FUEL", second: "MAIL", reason: "burns" }
const new_pair = Pair { first: "ACID", second: "MAIL", reason: "leaks" }

fn by_ann(take event: PairEvent) -> PairEntry { PairEntry { at: Moment.epoch(), by: "ann", event } }

// Pieces 1 and 2 are FOOD and ACID on the flight "closed". Piece 3 is unscreened on "open", which
// has no room for piece 4. The flight "empty" is open too. FUEL can't fly with MAIL.
fn desk_state() -> State {
  var state = State {}
  waybill = Waybill {
    shipper: "a",
    consignee: "b",
    description: "c",
    origin: "AMS",
    destination: "JFK",
    piece_count: 4,
  }

  state.waybills.put(waybill_number, waybill)
  date = time.date(Moment.epoch())
  for id in ["closed", "open", "empty"] {
    capacity_kg: Weight = if id == "open" { 7.999 } else { 99 }
    state.flights.put(id, Flight {
      schedule: Schedule { number: "KL641", date, origin: "AMS", destination: "JFK", capacity_kg },
    })
  }

  for number in 1..=2 {
    edit_piece(edit state, number, piece => {
      piece = Piece {
        weight: 4,
        category: ["FOOD", "ACID"][number - 1],
        screening: :passed,
        place: :assigned("closed"),
      }
    })
  }

  place(edit state, 3, :assigned("open"))
  place(edit state, 4, :warehouse("AMS"))
  close(edit state, "closed")
  state.incompatibilities.put(("FUEL", "MAIL"), Incompatibility { reason: "burns" })
  state.pair_history.put(0, by_ann(:added(saved_pair)))
  state
}

// Returns whether the first rule that the edit breaks has these words in its name.
fn breaks(words: Str, role: Role, make_edit: fn(edit State)) -> Bool {
  before = desk_state()
  var after = copy before, tx = saved_state.fake_tx("ann", Moment.epoch(), role.code)
  make_edit(edit after)
  saved_state.run_rules(before, after, edit tx)
  tx.broken_rule is some(rule) and "{rule.text()}".contains(words)
}

test "a piece can't be lost, added or swapped" {
  expect breaks("all of its pieces", :agent, state => state.pieces.remove((waybill_number, 4)))
  expect breaks("all of its pieces", :agent, state => edit_piece(edit state, 5, _ => {}))
  expect breaks("all of its pieces", :agent, state => state.waybills.remove(waybill_number))
  expect breaks(
    "only by a reweighing",
    :agent,
    state => edit_piece(edit state, 4, piece => piece.weight = 1),
  )
  expect breaks(
    "category is fixed",
    :agent,
    state => edit_piece(edit state, 4, piece => piece.category = "MAIL"),
  )
}

// Gives a piece this weight, with an entry that says that it went from `from_kg` to `to_kg`.
fn reweigh(edit state: State, number: PieceNumber, weight: Weight, from_kg: Weight, to_kg: Weight) {
  key: PieceKey = (waybill_number, number)
  _ = state.pieces.update(key, piece => piece.weight = weight)
  event: Event = :reweighed(Reweighing { from_kg, to_kg, reason: "on the scale" })
  add_entry(edit state.history, saved_state.fake_tx("ann", Moment.epoch()), key, event)
}

test "a weight changes only with an entry that has the old weight and the new one" {
  expect not breaks("", :agent, state => reweigh(edit state, 4, 5, 4, 5))
  expect breaks("records both weights", :agent, state => reweigh(edit state, 4, 5, 5, 5))
  expect breaks("records both weights", :agent, state => reweigh(edit state, 4, 5, 4, 4))
}

test "only an agent reweighs a piece, even if its weight stays as it was" {
  role = each(Role.all)
  weight: Weight = each(4, 5)
  expect breaks("agent reweighs", role, state => reweigh(edit state, 4, weight, 4, weight))
    == (role is not :agent)
}

test "a flight can't be overloaded" {
  expect not breaks("", :agent, state => place(edit state, 4, :assigned("empty")))
  expect breaks("past its weight", :agent, state => place(edit state, 4, :assigned("open")))
  expect not breaks("", :agent, state => reweigh(edit state, 3, 7.999, 4, 7.999))
  expect breaks("past its weight", :agent, state => reweigh(edit state, 3, 8, 4, 8))
  expect breaks("limit are fixed", :supervisor, state => {
    _ = state.flights.update("open", flight => flight.schedule.capacity_kg = 1)
  })
}

test "a flight that was loaded before totals were saved has the right load, and keeps it" {
  var state = desk_state()
  expect state.loads.size() == 0 and state.load("closed") == 8 and state.load("empty") == 0

  tx = saved_state.fake_tx("ann", Moment.epoch())
  state.move_pieces(tx, [(waybill_number, 1), (waybill_number, 4)], :assigned("open"), any_event)
  expect state.loads.all().to_list() == [("closed", 4), ("open", 12)]
}

test "a flight's status follows only the one before it, or is closed and then open" {
  (from, to) = (each(Status.all), each(Status.all))
  var before = desk_state()
  set_status(edit before, "empty", from)
  var after = copy before
  set_status(edit after, "empty", to)
  expect stages_are_in_order(before, after)
    == (to == from or Int(to) == Int(from) + 1 or (from, to) == (:closed, :open))
}

test "a flight can't skip a stage, or leave a piece behind" {
  expect breaks("in order", :supervisor, state => set_status(edit state, "empty", :arrived))
  expect breaks("in order", :supervisor, state => {
    state.flights.put("new", Flight { ..state.flight("empty"), status: :arrived })
  })

  expect breaks("with all of its pieces", :supervisor, state => {
    set_status(edit state, "closed", :departed)
    place(edit state, 1, :in_air("closed"))
  })

  var flying = desk_state()
  set_status(edit flying, "closed", :departed)
  for number in 1..=2 { place(edit flying, number, :in_air("closed")) }
  var landed = copy flying
  set_status(edit landed, "closed", :arrived)
  place(edit landed, 1, :warehouse("JFK"))
  expect not flights_take_their_pieces(flying, landed)
  place(edit landed, 2, :warehouse("JFK"))
  expect flights_take_their_pieces(flying, landed)
}

// Each flight is named for its status after the move, and goes from AMS to JFK, as the waybill
// does.
test "of all the moves between two places, just these are possible" {
  var state = desk_state(), places: List<Place> = [:delivered]
  for airport in ["AMS", "JFK", "LAX"] { places += [:warehouse(airport), :missing(airport)] }
  for status in Status.all {
    state.flights.put(status.name, Flight { ..state.flight("empty"), status })
    places += [:assigned(status.name), :in_air(status.name)]
  }

  possible: List<(Place, Place)> = [
    (:warehouse("AMS"), :assigned("open")),
    (:assigned("open"), :warehouse("AMS")),
    (:assigned("closed"), :warehouse("AMS")),
    (:assigned("departed"), :in_air("departed")),
    (:in_air("arrived"), :warehouse("JFK")),
    (:warehouse("JFK"), :delivered),
    (:warehouse("AMS"), :missing("AMS")),
    (:warehouse("JFK"), :missing("JFK")),
    (:warehouse("LAX"), :missing("LAX")),
    (:assigned("open"), :missing("AMS")),
    (:in_air("arrived"), :missing("JFK")),
  ]
  for to in places {
    expect state.allows_move(waybill_number, none, to) == (to == :warehouse("AMS"))
    for from in places {
      is_check = from == to and to is not :delivered
      is_find = (from, to) is (:missing(_), :warehouse(_))
      expect state.allows_move(waybill_number, from, to)
        == (is_check or is_find or possible.has((from, to)))
    }
  }
}

test "a piece can't change airports without a flight" {
  expect breaks("that's possible", :agent, state => place(edit state, 4, :warehouse("JFK")))
  expect breaks("that's possible", :agent, state => place(edit state, 4, :delivered))
}

test "a piece can only be failed in the air or while missing, and can't be checked once delivered" {
  result = each(history.Verdict.all)
  to = each(Place.in_air("closed"), Place.missing("AMS"), Place.delivered)
  var before = desk_state()
  place(edit before, 1, to)
  var after = copy before
  tx = saved_state.fake_tx("sam", Moment.epoch())
  check = history.Check { result, method: "x-ray", note: "a second look" }
  add_entry(edit after.history, tx, (waybill_number, 1), :screened(check))
  expect checks_are_in_reach(before, after) == (result is :failed and to is not :delivered)
}

test "a failure can't be cleared, except by a pass with a note" {
  key: PieceKey = (waybill_number, 4)
  var before = desk_state()
  edit_piece(edit before, 4, piece => piece.screening = :failed)
  explained = history.Check { result: :passed, method: "x-ray", note: "a tin of wax" }
  event = each(
    Event.screened(explained),
    Event.screened(history.Check { ..explained, note: none }),
    Event.screened(history.Check { ..explained, result: :failed }),
    any_event,
  )

  var after = copy before, tx = saved_state.fake_tx("sam", Moment.epoch(), roles.screener_code)
  _ = after.pieces.update(key, piece => piece.screening = :passed)
  add_entry(edit after.history, tx, key, event)
  saved_state.run_rules(before, after, edit tx)
  expect (tx.broken_rule is none) == (event == :screened(explained))
}

test "a piece can't keep its pass as it goes missing" {
  expect breaks("has no pass", :agent, state => place(edit state, 1, :missing("AMS")))
  expect not breaks("", :agent, state => place(edit state, 4, :missing("AMS")))
}

test "a manifest can't be unsafe or out of date" {
  expect breaks("screened and compatible", :supervisor, state => close(edit state, "open"))
  expect breaks("exactly what is aboard", :supervisor, state => {
    _ = state.flights.update("empty", flight => flight.status = :closed)
  })

  expect breaks("under it", :agent, state => place(edit state, 4, :assigned("closed")))
  expect breaks("under it", :agent, state => place(edit state, 1, :warehouse("AMS")))
  expect breaks("under it", :agent, state => reweigh(edit state, 1, 3, 4, 3))
  expect breaks(
    "under it",
    :screener,
    state => edit_piece(edit state, 1, piece => piece.screening = :failed),
  )
  expect breaks("applies to closed", :supervisor, state => {
    state.incompatibilities.put(("ACID", "FOOD"), Incompatibility { reason: "leaks" })
  })
}

test "the record can't be rewritten or skipped" {
  expect breaks("stays on record", :supervisor, state => state.manifests.remove(("closed", 1)))
  expect breaks("never rewritten", :agent, state => state.history.remove((waybill_number, 1, 0)))
  expect breaks("in its history", :agent, state => {
    _ = state.pieces.update((waybill_number, 4), piece => piece.place = :delivered)
  })
}

fn add_new_pair(edit state: State, entries: [PairEntry]) {
  state.incompatibilities.put(("ACID", "MAIL"), Incompatibility { reason: "leaks" })
  for at, entry in entries { state.pair_history.put(1 + at, entry) }
}

test "a pair can't be added without an entry that says so" {
  (event, is_true) = each(
    (PairEvent.added(new_pair), true),
    (PairEvent.removed(new_pair), false),
    (PairEvent.added(Pair { ..new_pair, reason: "smells" }), false),
    (PairEvent.added(Pair { ..new_pair, first: "MAIL", second: "ACID" }), false),
  )
  expect breaks("", :supervisor, state => add_new_pair(edit state, [by_ann(event)])) != is_true
  expect breaks("goods is in its history", :supervisor, state => add_new_pair(edit state, []))
}

test "a pair can't be removed without an entry that has its reason, or be reworded" {
  rule = "goods is in its history"
  key = (saved_pair.first, saved_pair.second)
  expect breaks(rule, :supervisor, state => state.incompatibilities.remove(key))
  expect breaks(rule, :supervisor, state => {
    state.incompatibilities.put(key, Incompatibility { reason: "smells" })
  })

  reason: Words = each("burns", "smells")
  expect breaks("", :supervisor, state => {
    state.incompatibilities.remove(key)
    state.pair_history.put(1, by_ann(:removed(Pair { ..saved_pair, reason })))
  }) == (reason != "burns")
}

test "no entry in the table's history can be made up, changed or removed" {
  true_entry = by_ann(:added(new_pair))
  forgeries: List<List<PairEntry>> = [
    [PairEntry { ..true_entry, by: "sue" }],
    [PairEntry { ..true_entry, at: Moment.epoch() + 1s }],
    [true_entry, true_entry],
  ]
  for entries in forgeries {
    expect breaks("made up", :supervisor, state => add_new_pair(edit state, entries))
  }

  for event in [PairEvent.added(new_pair), :added(saved_pair), :removed(saved_pair)] {
    expect breaks("made up", :supervisor, state => state.pair_history.put(1, by_ann(event)))
  }

  expect breaks("never rewritten", :supervisor, state => state.pair_history.put(0, true_entry))
  expect breaks("never rewritten", :supervisor, state => state.pair_history.remove(0))
}

test "nobody can do another role's work" {
  expect breaks("only the administrator", :supervisor, state => {
    state.staff.put("bo", Employee { role: :agent, token_hash: "" })
  })

  expect breaks("table of goods", :agent, state => state.categories.put("MAIL", "letters"))
  expect breaks(
    "only a screener",
    :agent,
    state => edit_piece(edit state, 4, piece => piece.screening = :passed),
  )
  expect breaks("only an agent", :screener, state => place(edit state, 4, :delivered))
  expect breaks("closes a flight", :agent, state => close(edit state, "empty"))
  expect not breaks("", :supervisor, state => close(edit state, "empty"))
}

test "an agent reports a piece on the ground and finds it, and a supervisor reports it on arrival" {
  role = each(Role.all)
  moves: List<(Place, Place, Role)> = [
    (:warehouse("AMS"), :missing("AMS"), :agent),
    (:assigned("open"), :missing("AMS"), :agent),
    (:in_air("closed"), :missing("JFK"), :supervisor),
    (:missing("JFK"), :warehouse("AMS"), :agent),
  ]
  for (from, to, owner) in moves {
    var before = desk_state()
    place(edit before, 4, from)
    var after = copy before, tx = saved_state.fake_tx("ann", Moment.epoch(), role.code)
    place(edit after, 4, to)
    guard_roles(before, after, edit tx)
    expect (tx.broken_rule is none) == (role == owner)
  }
}

test "an agent changes a piece's screening only by ending its pass as it goes missing" {
  (was, now) = (each(Screening.all), each(Screening.all))
  to = each(Place.warehouse("AMS"), Place.assigned("empty"), Place.missing("AMS"))
  var before = desk_state()
  edit_piece(edit before, 4, piece => piece.screening = was)
  var after = copy before, tx = saved_state.fake_tx("ann", Moment.epoch(), roles.agent_code)
  edit_piece(edit after, 4, piece => piece = Piece { ..piece, screening: now, place: to })
  guard_roles(before, after, edit tx)
  expect (tx.broken_rule is none)
    == (was == now or (was, now, to) is (:passed, :unscreened, :missing(_)))
}

test "only a screener records a check, even one that leaves the result as it was" {
  role = each(Role.all)
  check = history.Check { result: :passed, method: "x-ray", note: none }
  tx = saved_state.fake_tx("ann", Moment.epoch())
  expect breaks(
    "records a check",
    role,
    state => add_entry(edit state.history, tx, (waybill_number, 1), :screened(check)),
  ) == (role is not :screener)
}

test "only a supervisor schedules a flight" {
  role = each(Role.all)
  expect breaks(
    "schedules a flight",
    role,
    state => state.flights.put("new", state.flight("empty")),
  ) == (role is not :supervisor)
}

fn withdraw(edit state: State, take cause: Cause) {
  state.withdrawals.put(("closed", 1), Withdrawal { at: Moment.epoch(), by: "ann", cause })
}

test "each cause for withdrawing a manifest belongs to one role" {
  role = each(Role.all)
  reason = manifest.Reason { reason: "late" }
  owners: List<(Cause, Role)> = [
    (:reopened(reason), :supervisor),
    (:new_incompatibility(manifest.NewPair { first: "ACID", second: "FOOD" }), :supervisor),
    (:offload(reason), :agent),
    (:missing(reason), :agent),
    (:failed_screening(manifest.FailedPiece { piece: PieceId.of((waybill_number, 1)) }), :screener),
  ]
  for (cause, owner) in owners {
    expect breaks("withdraws a manifest", role, state => withdraw(edit state, cause))
      == (role != owner)
  }
}

test "a screener can't put a new manifest in force, and an agent only after an offload" {
  (role, is_offload) = (each(Role.screener, Role.agent), each(false, true))
  expect breaks("a manifest", role, state => {
    if is_offload {
      withdraw(edit state, :offload(manifest.Reason { reason: "late" }))
    }

    tx = saved_state.fake_tx("ann", Moment.epoch())
    manifest.add_version(edit state.manifests, tx, "closed", 1, state.lines_aboard("closed"))
    _ = state.flights.update("closed", flight => flight.manifest_version = 2)
  }) == not (role is :agent and is_offload)
}
