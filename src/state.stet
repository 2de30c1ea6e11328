// The stored data, and the rules that every change to it has to pass.
import error
import time
import server/saved_state { Tx }
import server/store
import ./cargo {
  Airport, Kilograms, Piece, PieceId, PieceKey, PieceNumber, Place, Waybill, WaybillNumber,
}
import ./clearance { Aboard, Blockers }
import ./flight { Flight, Status }
import ./goods { Category, Incompatibilities }
import ./history { Entry, Event }
import ./manifest { Manifest, Withdrawal }
import ./roles { Role }
import ./words { Words }

pub data Employee { role: Role, token_hash: Text }
pub data EmployeeIndexes { token_hash: store.Index<Text> }

pub EmployeeIndexes is store.Indexes<Text, Employee> {
  fn add_keys(edit self, _name: Text, employee: Employee) {
    @token_hash.add_unique(employee.token_hash)
  }
}

pub data PieceIndexes {
  warehouse: store.Index<Airport>,
  flight: store.Index<Text>,
  goods: store.Index<(Text, Category)>,  // by flight and category
  grams: store.Index<Text>,  // The store keeps each flight's total, so it can't fall out of step.
}

pub PieceIndexes is store.Indexes<PieceKey, Piece> {
  fn add_keys(edit self, _key: PieceKey, piece: Piece) {
    if piece.place is :warehouse(airport) { @warehouse.add(airport) }
    if piece.place.flight() is some(flight) {
      @flight.add(flight)
      @goods.add((flight, piece.category))
      @grams.add_amount(flight, piece.weight.units)
    }
  }
}

pub data FlightIndexes {
  date: store.Index<time.Date>,
  status_and_date: store.Index<(Text, time.Date)>,
}

pub FlightIndexes is store.Indexes<Text, Flight> {
  fn add_keys(edit self, _id: Text, flight: Flight) {
    @date.add(flight.schedule.date)
    @status_and_date.add((flight.status.name, flight.schedule.date))
  }
}

pub data State {
  staff: store.Table<Text, Employee, store.InMemory, EmployeeIndexes> = store.Table(),  // by name
  categories: store.Table<Category, Words> = store.Table(),  // Each has its description.
  incompatibilities: Incompatibilities = store.Table(),
  waybills: store.Table<WaybillNumber, Waybill> = store.Table(),
  pieces: store.Table<PieceKey, Piece, store.InMemory, PieceIndexes> = store.Table(),
  history: store.Table<(WaybillNumber, PieceNumber, Int), Entry> = store.Table(),  // counted from 0
  flights: store.Table<Text, Flight, store.InMemory, FlightIndexes> = store.Table(),
  manifests: store.Table<(Text, Int), Manifest> = store.Table(),      // by flight and version
  withdrawals: store.Table<(Text, Int), Withdrawal> = store.Table(),  // by their manifest's key
}

pub State is store.Tables

pub const database = saved_state.Database<State>.new()

pub fn State.flight(self, id: Str) -> Flight { error.found(@flights.get(id)) }

pub fn State.piece(self, key: PieceKey) -> Piece { error.found(@pieces.get(key)) }

pub fn State.load(self, flight_id: Str) -> Kilograms {
  Kilograms.units(@pieces.sum_by(it => it.grams, flight_id))
}

pub fn State.count_aboard(self, flight_id: Str) -> Int {
  @pieces.count_by(it => it.flight, flight_id)
}

pub fn State.keys_aboard(self, flight_id: Str) -> List<PieceKey> {
  @pieces.all_with_key(it => it.flight, flight_id).keys()
}

pub fn State.aboard(self, flight_id: Str) -> List<Aboard> {
  rows = @pieces.all_with_key(it => it.flight, flight_id).to_list()
  rows.map(((key, piece)) => Aboard { id: PieceId.of(key), piece })
}

pub fn State.blockers(self, flight_id: Str) -> Blockers {
  clearance.find_blockers(@aboard(flight_id), @incompatibilities)
}

pub fn State.closed_flights_with(self, first: Category, second: Category) -> List<Text> {
  closed = @flights.all_by(it => it.status_and_date).under(Status.closed.name).keys()
  closed.filter(id => {
    @pieces.count_by(it => it.goods, (id, first)) > 0
      and @pieces.count_by(it => it.goods, (id, second)) > 0
  })
}

pub fn State.move_piece(edit self, tx: Tx, key: PieceKey, take place: Place, take event: Event) {
  @save_piece(tx, key, Piece { ..@piece(key), place }, event)
}

// Saves a piece as it now is, and adds what happened to its history.
pub fn State.save_piece(edit self, tx: Tx, key: PieceKey, take piece: Piece, take event: Event) {
  @pieces.put(key, piece)
  position = @history.count_under(key)
  @history.insert((key.0, key.1, position), Entry { at: tx.now, by: tx.user_id, event })
}

pub State is saved_state.Stored {
  // A token may be revoked while a request that used it is still running.
  fn check_caller(self, user: saved_state.AppUser, _now: Moment) {
    hash = user.key_hash else return
    if @staff.get(user.id)?.token_hash != some(hash) { fail error.new(401, code: "token_revoked") }
  }

  fn rules(before: State, after: State, edit tx: Tx) {
    // A new table won't compile until it's listed here.
    State {
      staff,
      categories,
      incompatibilities,
      waybills,
      pieces,
      history,
      flights,
      manifests,
      withdrawals,
    } = after

    by_admin = staff.all_changes(before.staff, (_, _, _) => tx.role == roles.admin_code)
    tx.guard_rule("only the administrator changes the staff", by_admin)

    same_goods = categories.all_changes(before.categories, (_, _, _) => false)
      and incompatibilities.all_changes(before.incompatibilities, (_, _, _) => false)
    tx.guard_rule(
      "only a supervisor changes the table of goods",
      same_goods or tx.role == roles.supervisor_code,
    )

    waybills_add_up = waybills.all_changes(before.waybills, (number, was, _) => {
      was is none and after.has_every_piece(number)
    })

    pieces_add_up = pieces.all_changes(before.pieces, ((number, _), was, now) => {
      now is not none and (was is not none or after.has_every_piece(number))
    })

    tx.guard_rule("a waybill keeps all of its pieces", waybills_add_up and pieces_add_up)

    is_recorded = pieces.all_changes(before.pieces, (key, _, _) => {
      history.count_under(key) > before.history.count_under(key)
    })

    tx.guard_rule("each change to a piece is in its history", is_recorded)
    tx.guard_rule("history is never rewritten", history.all_old_rows(before.history, _ => false))

    by_screener = pieces.all_changes(before.pieces, (_, was, now) => {
      now?.screening == some(was?.screening else :unscreened) or tx.role == roles.screener_code
    })

    tx.guard_rule("only a screener changes a piece's screening", by_screener)

    same_schedule = flights.all_changes(before.flights, (_, was, now) => {
      was is none or was?.schedule == now?.schedule
    })

    tx.guard_rule("a flight's schedule and weight limit are fixed", same_schedule)

    same_piece = pieces.all_changes(before.pieces, (_, was, now) => {
      was is none or (was?.weight == now?.weight and was?.category == now?.category)
    })

    tx.guard_rule("a piece's weight and category are fixed", same_piece)

    within_limit = pieces.all_new_values(
      before.pieces,
      piece => piece.place.flight(),
      flight_id => {
        id = flight_id else return true
        flights.get(id) is some(flight) and after.load(id) <= flight.schedule.capacity_kg
      },
    )
    tx.guard_rule("no flight is loaded past its weight limit", within_limit)

    closes_safely = flights.all_changes(before.flights, (id, _, now) => {
      now?.status is not some(:closed | :departed) or after.blockers(id).is_empty()
    })

    tx.guard_rule("only screened and compatible goods are closed or flown", closes_safely)

    lists_the_load = flights.all_changes(before.flights, (id, _, now) => {
      now?.status is not some(:closed | :departed) or after.manifest_matches(id)
    })

    tx.guard_rule("a manifest lists exactly what is aboard", lists_the_load)

    stays_on_record = manifests.all_old_rows(before.manifests, _ => false)
      and withdrawals.all_old_rows(before.withdrawals, _ => false)
    tx.guard_rule("a manifest stays on record", stays_on_record)

    // The rules about closing only look at a flight whose own row has changed. These two cover the
    // other ways to spoil its manifest.
    load_is_sealed = pieces.all_changes(before.pieces, (_, was, now) => {
      is_harmless = was?.place == now?.place and now?.screening == some(:passed)
      is_harmless or not (is_sealed(before, after, was) or is_sealed(before, after, now))
    })

    tx.guard_rule("what a manifest lists doesn't change under it", load_is_sealed)

    pairs_apply = incompatibilities.all_changes(
      before.incompatibilities,
      ((first, second), _, now) => {
        now is none or after.closed_flights_with(first, second).is_empty()
      },
    )
    tx.guard_rule("a new incompatibility applies to closed flights", pairs_apply)
  }
}

fn State.has_every_piece(self, number: WaybillNumber) -> Bool {
  @waybills.get(number) is some(waybill) and @pieces.count_under(number) == waybill.piece_count
}

fn State.manifest_matches(self, flight_id: Str) -> Bool {
  @flights.get(flight_id) is some(flight)
    and @manifests.get((flight_id, flight.manifest_version)) is some(latest)
    and latest.lines == manifest.lines_for(@aboard(flight_id))
}

// Whether the piece is on a flight that isn't open, and that the change leaves as it was.
fn is_sealed(before: State, after: State, piece: Piece?) -> Bool {
  id = piece?.place.flight() else return false
  after.flights.get(id)?.status != some(:open) and after.flights.get(id) == before.flights.get(id)
}
