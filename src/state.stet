// The stored data. rules.stet has the rules that every change to it has to pass.
part rules

import error
import time
import server/saved_state { Tx }
import server/store
import ./cargo {
  Airport, Kilograms, Piece, PieceId, PieceKey, PieceNumber, Place, Waybill, WaybillNumber,
}
import ./clearance { Aboard, Blockers }
import ./flight { Flight, Status }
import ./goods { Category, Incompatibilities }
import ./history { Entry, Event }
import ./manifest { Manifest, Withdrawal }
import ./roles { Role }
import ./words { Words }

pub data Employee { role: Role, token_hash: Text }
pub data EmployeeIndexes { token_hash: store.Index<Text> }

pub EmployeeIndexes is store.Indexes<Text, Employee> {
  fn add_keys(edit self, _name: Text, employee: Employee) {
    @token_hash.add_unique(employee.token_hash)
  }
}

pub data PieceIndexes {
  warehouse: store.Index<Airport>,
  flight: store.Index<Text>,
  goods: store.Index<(Text, Category)>,  // by flight and category
  grams: store.Index<Text>,  // The store keeps each flight's total, so it can't fall out of step.
}

pub PieceIndexes is store.Indexes<PieceKey, Piece> {
  fn add_keys(edit self, _key: PieceKey, piece: Piece) {
    if piece.place is :warehouse(airport) { @warehouse.add(airport) }
    if piece.place.flight() is some(flight) {
      @flight.add(flight)
      @goods.add((flight, piece.category))
      @grams.add_amount(flight, piece.weight.units)
    }
  }
}

pub data FlightIndexes {
  date: store.Index<time.Date>,
  status_and_date: store.Index<(Text, time.Date)>,
}

pub FlightIndexes is store.Indexes<Text, Flight> {
  fn add_keys(edit self, _id: Text, flight: Flight) {
    @date.add(flight.schedule.date)
    @status_and_date.add((flight.status.name, flight.schedule.date))
  }
}

pub data State {
  staff: store.Table<Text, Employee, store.InMemory, EmployeeIndexes> = store.Table(),  // by name
  categories: store.Table<Category, Words> = store.Table(),  // Each has its description.
  incompatibilities: Incompatibilities = store.Table(),
  waybills: store.Table<WaybillNumber, Waybill> = store.Table(),
  pieces: store.Table<PieceKey, Piece, store.InMemory, PieceIndexes> = store.Table(),
  history: store.Table<(WaybillNumber, PieceNumber, Int), Entry> = store.Table(),  // counted from 0
  flights: store.Table<Text, Flight, store.InMemory, FlightIndexes> = store.Table(),
  manifests: store.Table<(Text, Int), Manifest> = store.Table(),      // by flight and version
  withdrawals: store.Table<(Text, Int), Withdrawal> = store.Table(),  // by their manifest's key
}

pub State is store.Tables

pub const database = saved_state.Database<State>.new()

pub fn State.flight(self, id: Str) -> Flight { error.found(@flights.get(id)) }

pub fn State.piece(self, key: PieceKey) -> Piece { error.found(@pieces.get(key)) }

pub fn State.load(self, flight_id: Str) -> Kilograms {
  Kilograms.units(@pieces.sum_by(it => it.grams, flight_id))
}

pub fn State.count_aboard(self, flight_id: Str) -> Int {
  @pieces.count_by(it => it.flight, flight_id)
}

pub fn State.keys_aboard(self, flight_id: Str) -> List<PieceKey> {
  @pieces.all_with_key(it => it.flight, flight_id).keys()
}

pub fn State.aboard(self, flight_id: Str) -> List<Aboard> {
  rows = @pieces.all_with_key(it => it.flight, flight_id).to_list()
  rows.map(((key, piece)) => Aboard { id: PieceId.of(key), piece })
}

pub fn State.blockers(self, flight_id: Str) -> Blockers {
  clearance.find_blockers(@aboard(flight_id), @incompatibilities)
}

pub fn State.closed_flights_with(self, first: Category, second: Category) -> List<Text> {
  closed = @flights.all_by(it => it.status_and_date).under(Status.closed.name).keys()
  closed.filter(id => {
    @pieces.count_by(it => it.goods, (id, first)) > 0
      and @pieces.count_by(it => it.goods, (id, second)) > 0
  })
}

pub fn State.move_piece(edit self, tx: Tx, key: PieceKey, take place: Place, take event: Event) {
  @save_piece(tx, key, Piece { ..@piece(key), place }, event)
}

// Saves a piece as it now is, and adds what happened to its history.
pub fn State.save_piece(edit self, tx: Tx, key: PieceKey, take piece: Piece, take event: Event) {
  @pieces.put(key, piece)
  position = @history.count_under(key)
  @history.insert((key.0, key.1, position), Entry { at: tx.now, by: tx.user_id, event })
}

pub State is saved_state.Stored {
  // A token may be revoked while a request that used it is still running.
  fn check_caller(self, user: saved_state.AppUser, _now: Moment) {
    hash = user.key_hash else return
    if @staff.get(user.id)?.token_hash != some(hash) { fail error.new(401, code: "token_revoked") }
  }

  fn rules(before: State, after: State, edit tx: Tx) {
    // A new table won't compile until it's listed here. Give it rules too.
    State {
      staff: _,
      categories: _,
      incompatibilities: _,
      waybills: _,
      pieces: _,
      history: _,
      flights: _,
      manifests: _,
      withdrawals: _,
    } = after

    keep_counts(before, after, edit tx)
    keep_weight_limits(before, after, edit tx)
    keep_manifests_true(before, after, edit tx)
    keep_records(before, after, edit tx)
    keep_roles(before, after, edit tx)
  }
}
