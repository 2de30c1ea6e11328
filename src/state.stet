// The stored data. This file has the tables and their indexes. Of its parts, queries reads them,
// moves changes where pieces are, and effects has terms for claims. rules has what every change has
// to pass, and valid says what's then always true.
part effects, moves, queries, rules, valid

import error
import time
import server/saved_state { Tx }
import server/store
import ./cargo {
  Airport, Kilograms, Piece, PieceId, PieceKey, Place, Screening, Waybill, WaybillNumber,
}
import ./clearance { Aboard, Blockers }
import ./flight { Flight, Status }
import ./goods { Category, Incompatibilities, Pair }
import ./history { EntryKey, Event, History, add_entry, only_grew, only_recorded }
import ./manifest { Cause, Line, Manifests, Withdrawal, lists }
import ./pair_history { PairEvent, PairHistory }
import ./roles { Role }
import ./words { Words }

pub data Employee { role: Role, token_hash: Text }
pub data EmployeeIndexes { token_hash: store.Index<Text> }

pub EmployeeIndexes is store.Indexes<Text, Employee> {
  fn add_keys(edit self, _name: Text, employee: Employee) {
    @token_hash.add_unique(employee.token_hash)
  }
}

pub data PieceIndexes {
  warehouse: store.Index<Airport>,
  flight: store.Index<Text>,
  goods: store.Index<(Text, Category)>,  // by flight and category
  missing_at: store.Index<Airport>,
  // They share the key `true`, so they're listed by id and not by airport.
  missing: store.Index<Bool>,
}

pub PieceIndexes is store.Indexes<PieceKey, Piece> {
  fn add_keys(edit self, _key: PieceKey, piece: Piece) {
    if piece.place is :warehouse(airport) { @warehouse.add(airport) }
    if piece.place.flight() is some(flight) {
      @flight.add(flight)
      @goods.add((flight, piece.category))
    }

    if piece.place is :missing(airport) {
      @missing_at.add(airport)
      @missing.add(true)
    }
  }
}

pub data FlightIndexes {
  date: store.Index<time.Date>,
  status_and_date: store.Index<(Text, time.Date)>,
}

pub FlightIndexes is store.Indexes<Text, Flight> {
  fn add_keys(edit self, _id: Text, flight: Flight) {
    @date.add(flight.schedule.date)
    @status_and_date.add((flight.status.name, flight.schedule.date))
  }
}

pub data State {
  staff: store.Table<Text, Employee, store.InMemory, EmployeeIndexes> = store.Table(),  // by name
  categories: store.Table<Category, Words> = store.Table(),  // Each has its description.
  incompatibilities: Incompatibilities = store.Table(),
  pair_history: PairHistory = store.Table(),
  waybills: store.Table<WaybillNumber, Waybill> = store.Table(),
  pieces: store.Table<PieceKey, Piece, store.InMemory, PieceIndexes> = store.Table(),
  history: History = store.Table(),
  flights: store.Table<Text, Flight, store.InMemory, FlightIndexes> = store.Table(),
  loads: store.Table<Text, Kilograms> = store.Table(),  // each flight's running total
  manifests: Manifests = store.Table(),
  withdrawals: store.Table<(Text, Int), Withdrawal> = store.Table(),  // by their manifest's key
}

pub State is store.Tables

pub const database = saved_state.Database<State>.new()

pub State is saved_state.Stored {
  // A token may be revoked while a request that used it is still running.
  fn check_caller(self, user: saved_state.AppUser, _now: Moment) {
    hash = user.key_hash else return
    if @staff.get(user.id)?.token_hash != some(hash) { fail error.new(401, code: "token_revoked") }
  }

  // These run after every change, whichever route made it, and nothing is saved if one fails.
  // Routes make their own refusals, so that only happens if one has a bug.
  fn rules(before: State, after: State, edit tx: Tx) {
    // A new table won't compile until it's listed here. Give it rules too.
    State {
      staff: _,
      categories: _,
      incompatibilities: _,
      pair_history: _,
      waybills: _,
      pieces: _,
      history: _,
      flights: _,
      loads: _,
      manifests: _,
      withdrawals: _,
    } = after

    kept_counts = tx.keeps_rule("a waybill keeps all of its pieces", counts_add_up(before, after))
    proved require kept_counts

    kept_categories =
      tx.keeps_rule("a piece's category is fixed", categories_are_fixed(before, after))
    proved require kept_categories

    kept_weights = tx.keeps_rule(
      "a weight changes only by a reweighing that records both weights",
      weights_change_by_reweighing(before, after),
    )
    proved require kept_weights

    kept_schedules = tx.keeps_rule(
      "a flight's schedule and weight limit are fixed",
      schedules_are_fixed(before, after),
    )
    proved require kept_schedules

    kept_limits = tx.keeps_rule(
      "no flight is loaded past its weight limit",
      loads_are_within_limits(before, after),
    )
    proved require kept_limits

    kept_reach = tx.keeps_rule(
      "a piece isn't passed in the air or while it's missing, or checked once it's delivered",
      checks_are_in_reach(before, after),
    )
    proved require kept_reach

    kept_failures = tx.keeps_rule(
      "only a pass with a note clears a failure",
      failures_need_a_note_to_clear(before, after),
    )
    proved require kept_failures

    kept_unpassed =
      tx.keeps_rule("a missing piece has no pass", missing_pieces_have_no_pass(before, after))
    proved require kept_unpassed

    kept_safe = tx.keeps_rule(
      "only screened and compatible goods are closed or flown",
      closes_safely(before, after),
    )
    proved require kept_safe

    tx.guard_rule("a manifest lists exactly what is aboard", manifests_list_the_load(before, after))

    tx.guard_rule(
      "what a manifest lists doesn't change under it",
      closed_loads_are_sealed(before, after),
    )

    tx.guard_rule("a new incompatibility applies to closed flights", new_pairs_apply(before, after))

    kept_manifests = tx.keeps_rule("a manifest stays on record", manifests_are_fixed(before, after))
    proved require kept_manifests

    kept_history = tx.keeps_rule("history is never rewritten", history_is_fixed(before, after))
    proved require kept_history

    kept_recorded =
      tx.keeps_rule("each change to a piece is in its history", changes_are_recorded(before, after))
    proved require kept_recorded

    kept_pairs = tx.keeps_rule(
      "each change to the table of goods is in its history",
      pair_changes_are_recorded(before, after),
    )
    proved require kept_pairs

    kept_entries = tx.keeps_rule(
      "no entry in the table's history is made up",
      pair_entries_are_true(before, after, tx),
    )
    proved require kept_entries

    guard_roles(before, after, edit tx)
    guard_authors(before, after, edit tx)

    kept_stages =
      tx.keeps_rule("a flight's stages come in order", stages_are_in_order(before, after))
    proved require kept_stages

    kept_together = tx.keeps_rule(
      "a flight departs and arrives with all of its pieces",
      flights_take_their_pieces(before, after),
    )
    proved require kept_together

    are_moves_possible = moves_are_possible(before, after)
    tx.guard_rule("a piece only makes a move that's possible", are_moves_possible)

    // Only the tests that break a rule on purpose skip this.
    if not tx.skips_proof {
      proved require if before.is_valid() { after.waybills_are_whole() }
      proved require if before.is_valid() { after.totals_are_right() }
      proved require if before.is_valid() { after.no_flight_is_overweight() }
      proved require if before.is_valid() { after.pieces_are_with_their_flights() }
      proved require if before.is_valid() { after.only_latest_is_in_force() }
      proved require if before.is_valid() { after.manifests_list_their_loads() }
      proved require if before.is_valid() { after.closed_flights_may_fly() }
      proved require if before.is_valid() { after.pair_history_has_no_gaps() }
      proved require if before.is_valid() { after.pair_history_leads_to_the_table() }

      // The lines above split this up, which makes its proof quicker. It also covers a part that's
      // added later.
      proved require if before.is_valid() { after.is_valid() }

      proved require if before.is_valid() { are_moves_possible }
      proved require if before.is_valid() { journeys_are_real(before, after) }
      proved require if before.is_valid() { alarms_are_heeded(before, after) }
      proved require if before.is_valid() { missing_pieces_are_grounded(before, after) }
      proved require if before.is_valid() { history_is_true(before, after, tx) }
    }
  }
}
