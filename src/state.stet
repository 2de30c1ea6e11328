// The stored data. This file has the tables and their indexes. Of its parts, queries reads them,
// moves changes where pieces are, and effects has terms for claims. rules has what every change has
// to pass, and valid says what's then always true.
part effects, moves, queries, rules, valid

import error
import time
import server/saved_state { Tx }
import server/store
import ./cargo {
  Airport, Kilograms, Piece, PieceId, PieceKey, Place, Screening, Waybill, WaybillNumber,
}
import ./clearance { Aboard, Blockers }
import ./flight { Flight, Status }
import ./goods { Category, Incompatibilities, Pair, PairEvent, PairHistory }
import ./history { EntryKey, Event, History, add_entry, only_grew, only_recorded }
import ./manifest { Cause, Line, Manifests, Withdrawal, lists }
import ./roles { Role }
import ./words { Words }

pub data Employee { role: Role, token_hash: Text }
pub data EmployeeIndexes { token_hash: store.Index<Text> }

pub EmployeeIndexes is store.Indexes<Text, Employee> {
  fn add_keys(edit self, _name: Text, employee: Employee) {
    @token_hash.add_unique(employee.token_hash)
  }
}

pub data PieceIndexes {
  warehouse: store.Index<Airport>,
  flight: store.Index<Text>,
  goods: store.Index<(Text, Category)>,  // by flight and category
  missing_at: store.Index<Airport>,
  // They share the key `true`, so they're listed by id and not by airport.
  missing: store.Index<Bool>,
}

pub PieceIndexes is store.Indexes<PieceKey, Piece> {
  fn add_keys(edit self, _key: PieceKey, piece: Piece) {
    if piece.place is :warehouse(airport) { @warehouse.add(airport) }
    if piece.place.flight() is some(flight) {
      @flight.add(flight)
      @goods.add((flight, piece.category))
    }

    if piece.place is :missing(airport) {
      @missing_at.add(airport)
      @missing.add(true)
    }
  }
}

pub data FlightIndexes {
  date: store.Index<time.Date>,
  status_and_date: store.Index<(Text, time.Date)>,
}

pub FlightIndexes is store.Indexes<Text, Flight> {
  fn add_keys(edit self, _id: Text, flight: Flight) {
    @date.add(flight.schedule.date)
    @status_and_date.add((flight.status.name, flight.schedule.date))
  }
}

pub data State {
  staff: store.Table<Text, Employee, store.InMemory, EmployeeIndexes> = store.Table(),  // by name
  categories: store.Table<Category, Words> = store.Table(),  // Each has its description.
  incompatibilities: Incompatibilities = store.Table(),
  pair_history: PairHistory = store.Table(),
  waybills: store.Table<WaybillNumber, Waybill> = store.Table(),
  pieces: store.Table<PieceKey, Piece, store.InMemory, PieceIndexes> = store.Table(),
  history: History = store.Table(),
  flights: store.Table<Text, Flight, store.InMemory, FlightIndexes> = store.Table(),
  loads: store.Table<Text, Kilograms> = store.Table(),  // each flight's running total
  manifests: Manifests = store.Table(),
  withdrawals: store.Table<(Text, Int), Withdrawal> = store.Table(),  // by their manifest's key
}

pub State is store.Tables

pub const database = saved_state.Database<State>.new()

pub State is saved_state.Stored {
  // A token may be revoked while a request that used it is still running.
  fn check_caller(self, user: saved_state.AppUser, _now: Moment) {
    hash = user.key_hash else return
    if @staff.get(user.id)?.token_hash != some(hash) { fail error.new(401, code: "token_revoked") }
  }

  // These run after every change, whichever route made it, and nothing is saved if one fails.
  // Routes make their own refusals, so that only happens if one has a bug.
  fn rules(before: State, after: State, edit tx: Tx) {
    // A new table won't compile until it's listed here. Give it rules too.
    State {
      staff: _,
      categories: _,
      incompatibilities: _,
      pair_history: _,
      waybills: _,
      pieces: _,
      history: _,
      flights: _,
      loads: _,
      manifests: _,
      withdrawals: _,
    } = after

    keep_counts_and_weights(before, after, edit tx)
    keep_checks(before, after, edit tx)
    keep_manifests(before, after, edit tx)
    keep_the_record(before, after, edit tx)
    guard_roles(before, after, edit tx)
    guard_authors(before, after, edit tx)
    keep_stages_and_moves(before, after, edit tx)

    prove_each_part(before, after, tx)
    prove_no_harm(before, after, tx)

    // This also covers a part that's added later. Keep it here: the lines above are proved for each
    // route only if this function has a `proved require` of its own.
    proved require if not tx.skips_proof and before.is_valid() { after.is_valid() }
  }
}
