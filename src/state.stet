// The stored data. rules.stet has the rules that every change to it has to pass, and valid.stet
// says what's then always true of it.
part effects, rules, valid

import error
import time
import server/saved_state { Tx }
import server/store
import ./cargo {
  Airport, Kilograms, Piece, PieceId, PieceKey, Place, Screening, Waybill, WaybillNumber,
}
import ./clearance { Aboard, Blockers }
import ./flight { Flight, Status }
import ./goods { Category, Incompatibilities, Pair }
import ./history { EntryKey, Event, History, add_entry, only_grew, only_recorded }
import ./manifest { Cause, Line, Manifests, Withdrawal, lists }
import ./pair_history { PairEvent, PairHistory }
import ./roles { Role }
import ./words { Words }

pub data Employee { role: Role, token_hash: Text }
pub data EmployeeIndexes { token_hash: store.Index<Text> }

pub EmployeeIndexes is store.Indexes<Text, Employee> {
  fn add_keys(edit self, _name: Text, employee: Employee) {
    @token_hash.add_unique(employee.token_hash)
  }
}

pub data PieceIndexes {
  warehouse: store.Index<Airport>,
  flight: store.Index<Text>,
  goods: store.Index<(Text, Category)>,  // by flight and category
  missing_at: store.Index<Airport>,
  // They share the key `true`, so they're listed by id and not by airport.
  missing: store.Index<Bool>,
}

pub PieceIndexes is store.Indexes<PieceKey, Piece> {
  fn add_keys(edit self, _key: PieceKey, piece: Piece) {
    if piece.place is :warehouse(airport) { @warehouse.add(airport) }
    if piece.place.flight() is some(flight) {
      @flight.add(flight)
      @goods.add((flight, piece.category))
    }

    if piece.place is :missing(airport) {
      @missing_at.add(airport)
      @missing.add(true)
    }
  }
}

pub data FlightIndexes {
  date: store.Index<time.Date>,
  status_and_date: store.Index<(Text, time.Date)>,
}

pub FlightIndexes is store.Indexes<Text, Flight> {
  fn add_keys(edit self, _id: Text, flight: Flight) {
    @date.add(flight.schedule.date)
    @status_and_date.add((flight.status.name, flight.schedule.date))
  }
}

pub data State {
  staff: store.Table<Text, Employee, store.InMemory, EmployeeIndexes> = store.Table(),  // by name
  categories: store.Table<Category, Words> = store.Table(),  // Each has its description.
  incompatibilities: Incompatibilities = store.Table(),
  pair_history: PairHistory = store.Table(),
  waybills: store.Table<WaybillNumber, Waybill> = store.Table(),
  pieces: store.Table<PieceKey, Piece, store.InMemory, PieceIndexes> = store.Table(),
  history: History = store.Table(),
  flights: store.Table<Text, Flight, store.InMemory, FlightIndexes> = store.Table(),
  loads: store.Table<Text, Kilograms> = store.Table(),  // each flight's running total
  manifests: Manifests = store.Table(),
  withdrawals: store.Table<(Text, Int), Withdrawal> = store.Table(),  // by their manifest's key
}

pub State is store.Tables

pub const database = saved_state.Database<State>.new()

pub fn State.flight(self, id: Str) -> Flight { error.found(@flights.get(id)) }

pub fn State.piece(self, key: PieceKey) -> Piece { error.found(@pieces.get(key)) }

// The stored pieces whose labels have this waybill's number.
pub spec fn State.own_pieces(self, number: WaybillNumber) -> [Piece] {
  @pieces.entries().filter(row => row.0.0 == number).map(row => row.1)
}

pub fn State.pieces_of(self, number: WaybillNumber) -> List<Piece> {
  claim result == @own_pieces(number)
  claim result.size == @pieces.count_in(:under(number))

  rows = @pieces.all().under(number).to_list()

  // Both lists are in the order of their keys, and have the same rows.
  spec own = @pieces.entries().filter(row => row.0.0 == number)
  prove every row in rows { own.has(row) }
  proof same_members_sorted(rows, own, (a, b) => a.0 < b.0)
  rows.map(row => row.1)
}

// The sum of the weights of the pieces on this flight.
pub spec fn State.grams_aboard(self, flight_id: Str) -> Int {
  @pieces.entries().sum(row => row.1.grams_on(flight_id))
}

// A flight has no running total until a piece is moved on or off it. Nor do those that were loaded
// before the totals were saved.
pub fn State.load(self, flight_id: Str) -> Kilograms {
  claim result.units == (@loads.row(flight_id)?.units else @grams_aboard(flight_id))

  if @loads.get(flight_id) is some(total) { return total }
  rows = @pieces.all_with_key(it => it.flight, flight_id).to_list()

  // Both lists are in the order of their keys, and have the same rows.
  spec own = @pieces.entries().filter(row => row.1.is_on(flight_id))
  prove rows.strictly_sorted((a, b) => a.0 < b.0)
  prove own.strictly_sorted((a, b) => a.0 < b.0)
  prove every row in rows { own.has(row) }
  prove every row in own { rows.has(row) }
  proof same_members_sorted(rows, own, (a, b) => a.0 < b.0)
  Kilograms.units(rows.sum(row => row.1.weight.units))
}

pub fn State.count_aboard(self, flight_id: Str) -> Int {
  spec own = @pieces.rows_with(it => it.flight, flight_id)
  claim every key: PieceKey { own.has(key) == @carries(flight_id, key) }
  claim result == min(own.size(), 1 << 50)  // That's as far as the store counts.

  @pieces.count_by(it => it.flight, flight_id)
}

pub fn State.keys_aboard(self, flight_id: Str) -> List<PieceKey> {
  claim every key: PieceKey { result.has(key) == @carries(flight_id, key) }

  @pieces.all_with_key(it => it.flight, flight_id).keys()
}

pub fn State.aboard(self, flight_id: Str) -> List<Aboard> {
  // It has the flight's pieces as they're stored, and no others.
  claim every one in result {
    @pieces.row(one.id.key()) == some(one.piece) and one.piece.is_on(flight_id)
  }

  claim every key: PieceKey {
    if @pieces.row(key) is some(piece) and piece.is_on(flight_id) {
      any one in result { one.id.key() == key and one.piece == piece }
    }
  }

  claim result.all_distinct(one => one.id)

  rows = @pieces.all_with_key(it => it.flight, flight_id).to_list()
  rows.map(((key, piece)) => Aboard { id: PieceId.of(key), piece })
}

pub fn State.lines_aboard(self, flight_id: Str) -> List<Line> {
  claim every line: Line { result.has(line) == @is_line_of(flight_id, line) }

  load = @aboard(flight_id)
  load.map(one => Line { id: one.id, weight_kg: one.piece.weight, category: one.piece.category })
}

// Every piece on the flight has passed screening, and no two of them are in the table.
pub spec fn State.may_fly(self, flight_id: Str) -> Bool {
  every key: PieceKey {
    if @pieces.row(key) is some(piece) and piece.is_on(flight_id) {
      piece.screening is :passed and every other_key: PieceKey {
        if @pieces.row(other_key) is some(other) and other.is_on(flight_id) {
          @incompatibilities.row((piece.category, other.category)) is none
        }
      }
    }
  }
}

pub fn State.blockers(self, flight_id: Str) -> Blockers {
  claim result.is_empty() == @may_fly(flight_id)

  clearance.find_blockers(@aboard(flight_id), @incompatibilities)
}

pub spec fn State.is_closed_with(self, flight_id: Str, first: Category, second: Category) -> Bool {
  @flights.row(flight_id)?.status is some(:closed)
    and @has_goods(flight_id, first)
    and @has_goods(flight_id, second)
}

spec fn State.has_goods(self, flight_id: Str, category: Category) -> Bool {
  any key: PieceKey {
    @carries(flight_id, key) and @pieces.row(key)?.category == some(category)
  }
}

fn State.finds_goods(self, flight_id: Text, category: Category) -> Bool {
  claim result == @has_goods(flight_id, category)

  @pieces.count_by(it => it.goods, (flight_id, category)) > 0
}

// It stops once it has found `most`. The other closed flights take no memory, which may be short.
pub fn State.closed_flights_with(
  self,
  first: Category,
  second: Category,
  most: Size? = none,
) -> List<Text> {
  claim every id in result { @is_closed_with(id, first, second) }
  claim most == some(result.size)
    or every id: Text { result.has(id) == @is_closed_with(id, first, second) }

  var found = List<Text>()
  for row in @flights.all_by(it => it.status_and_date).under(Status.closed.name) {
    invariant every other in found { @is_closed_with(other, first, second) }
    invariant every other: Text {
      if @is_closed_with(other, first, second) { found.has(other) or _rest.rows_left().has(other) }
    }

    if most == some(found.size) { break }
    id = row.key()
    if @finds_goods(id, first) and @finds_goods(id, second) { found.push(id) }
  }

  found
}

// Puts these pieces in a new place, and adds the event to each one's history.
pub fn State.move_pieces(edit self, tx: Tx, keys: [PieceKey], place: Place, event: Event) {
  claim identical(self, State { ..old self, pieces: @pieces, history: @history, loads: @loads })
  claim succeeds == every key in keys { (old @pieces).row(key) is not none }
  claim if succeeds { moved_just(old self, self, place, key => keys.has(key)) }
  claim if succeeds {
    every key: PieceKey {
      @history.count_in(:under(key)) >= (old @history).count_in(:under(key)) + Int(keys.has(key))
    }
  }

  claim only_grew(old @history, @history)
  claim only_recorded(old @history, @history, tx, event, key => keys.has(key))
  claim every number: WaybillNumber {
    @pieces.count_in(:under(number)) == (old @pieces).count_in(:under(number))
  }

  // The totals stay right, and only a flight that the pieces join can get heavier.
  claim if (old self).totals_are_right() { @totals_are_right() }
  claim every id: Text {
    place.flight() == some(id) or @grams_aboard(id) <= (old self).grams_aboard(id)
  }

  claim if place.flight() is some(id) and every key in keys { (old self).carries(id, key) } {
    @grams_aboard(id) == (old self).grams_aboard(id)
  }

  for done, key in keys {
    invariant only_recorded(old @history, @history, tx, event, other => keys.has(other))

    invariant if place.flight() is some(id)
        and every other in keys { (old self).carries(id, other) } {
      @grams_aboard(id) == (old self).grams_aboard(id)
    }

    invariant every number: WaybillNumber {
      @pieces.count_in(:under(number)) == (old @pieces).count_in(:under(number))
    }

    invariant every other: PieceKey {
      @history.count_in(:under(other))
        >= (old @history).count_in(:under(other)) + Int(keys[..done].has(other))
    }

    invariant every other: PieceKey {
      if keys[..done].has(other) {
        (old @pieces).row(other) is some(was) and @pieces.row(other) == some(was.moved_to(place))
      } else {
        @pieces.row(other) == (old @pieces).row(other)
      }
    }

    @move_piece(key, place)
    add_entry(edit @history, tx, key, event)
  }
}

fn State.move_piece(edit self, key: PieceKey, place: Place) {
  claim if (old self).totals_are_right() { @totals_are_right() }
  claim if succeeds {
    (old @pieces).row(key) is some(was) and every id: Text {
      @grams_aboard(id)
        == (old self).grams_aboard(id) - was.grams_on(id) + Piece { ..was, place }.grams_on(id)
    }
  }

  piece = @piece(key)
  (from, to) = (piece.place.flight(), place.flight())
  if from != to {
    if from is some(id) { @loads.put(id, @load(id) - piece.weight) }
    if to is some(id) { @loads.put(id, @load(id) + piece.weight) }
  }

  @pieces.put(key, piece.moved_to(place))
}

pub State is saved_state.Stored {
  // A token may be revoked while a request that used it is still running.
  fn check_caller(self, user: saved_state.AppUser, _now: Moment) {
    hash = user.key_hash else return
    if @staff.get(user.id)?.token_hash != some(hash) { fail error.new(401, code: "token_revoked") }
  }

  // These run after every change, whichever route made it, and nothing is saved if one fails.
  // Routes make their own refusals, so that only happens if one has a bug.
  fn rules(before: State, after: State, edit tx: Tx) {
    // A new table won't compile until it's listed here. Give it rules too.
    State {
      staff: _,
      categories: _,
      incompatibilities: _,
      pair_history: _,
      waybills: _,
      pieces: _,
      history: _,
      flights: _,
      loads: _,
      manifests: _,
      withdrawals: _,
    } = after

    kept_counts = tx.keeps_rule("a waybill keeps all of its pieces", counts_add_up(before, after))
    proved require kept_counts

    kept_categories =
      tx.keeps_rule("a piece's category is fixed", categories_are_fixed(before, after))
    proved require kept_categories

    kept_weights = tx.keeps_rule(
      "a weight changes only by a reweighing that records both weights",
      weights_change_by_reweighing(before, after),
    )
    proved require kept_weights

    kept_schedules = tx.keeps_rule(
      "a flight's schedule and weight limit are fixed",
      schedules_are_fixed(before, after),
    )
    proved require kept_schedules

    kept_limits = tx.keeps_rule(
      "no flight is loaded past its weight limit",
      loads_are_within_limits(before, after),
    )
    proved require kept_limits

    kept_reach = tx.keeps_rule(
      "a piece isn't passed in the air or while it's missing, or checked once it's delivered",
      checks_are_in_reach(before, after),
    )
    proved require kept_reach

    kept_failures = tx.keeps_rule(
      "only a pass with a note clears a failure",
      failures_need_a_note_to_clear(before, after),
    )
    proved require kept_failures

    kept_unpassed =
      tx.keeps_rule("a missing piece has no pass", missing_pieces_have_no_pass(before, after))
    proved require kept_unpassed

    kept_safe = tx.keeps_rule(
      "only screened and compatible goods are closed or flown",
      closes_safely(before, after),
    )
    proved require kept_safe

    tx.guard_rule("a manifest lists exactly what is aboard", manifests_list_the_load(before, after))

    tx.guard_rule(
      "what a manifest lists doesn't change under it",
      closed_loads_are_sealed(before, after),
    )

    tx.guard_rule("a new incompatibility applies to closed flights", new_pairs_apply(before, after))

    kept_manifests = tx.keeps_rule("a manifest stays on record", manifests_are_fixed(before, after))
    proved require kept_manifests

    kept_history = tx.keeps_rule("history is never rewritten", history_is_fixed(before, after))
    proved require kept_history

    kept_recorded =
      tx.keeps_rule("each change to a piece is in its history", changes_are_recorded(before, after))
    proved require kept_recorded

    kept_pairs = tx.keeps_rule(
      "each change to the table of goods is in its history",
      pair_changes_are_recorded(before, after),
    )
    proved require kept_pairs

    kept_entries = tx.keeps_rule(
      "no entry in the table's history is made up",
      pair_entries_are_true(before, after, tx),
    )
    proved require kept_entries

    guard_roles(before, after, edit tx)
    guard_authors(before, after, edit tx)

    kept_stages =
      tx.keeps_rule("a flight's stages come in order", stages_are_in_order(before, after))
    proved require kept_stages

    kept_together = tx.keeps_rule(
      "a flight departs and arrives with all of its pieces",
      flights_take_their_pieces(before, after),
    )
    proved require kept_together

    are_moves_possible = moves_are_possible(before, after)
    tx.guard_rule("a piece only makes a move that's possible", are_moves_possible)

    // Only the tests that break a rule on purpose skip this.
    if not tx.skips_proof {
      proved require if before.is_valid() { after.waybills_are_whole() }
      proved require if before.is_valid() { after.totals_are_right() }
      proved require if before.is_valid() { after.no_flight_is_overweight() }
      proved require if before.is_valid() { after.pieces_are_with_their_flights() }
      proved require if before.is_valid() { after.only_latest_is_in_force() }
      proved require if before.is_valid() { after.manifests_list_their_loads() }
      proved require if before.is_valid() { after.closed_flights_may_fly() }
      proved require if before.is_valid() { after.pair_history_has_no_gaps() }
      proved require if before.is_valid() { after.pair_history_leads_to_the_table() }

      // The lines above split this up, which makes its proof quicker. It also covers a part that's
      // added later.
      proved require if before.is_valid() { after.is_valid() }

      proved require if before.is_valid() { are_moves_possible }
      proved require if before.is_valid() { journeys_are_real(before, after) }
      proved require if before.is_valid() { alarms_are_heeded(before, after) }
      proved require if before.is_valid() { missing_pieces_are_grounded(before, after) }
      proved require if before.is_valid() { history_is_true(before, after, tx) }
    }
  }
}
