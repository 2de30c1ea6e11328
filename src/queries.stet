// Reading the tables: a waybill's pieces, and what's aboard a flight and whether it may fly.
part of state

// These four fail with 404 if there's no such row.

pub fn State.expect_flight(self, id: Str) {
  if not @flights.has(id) { fail error.not_found() }
}

pub fn State.expect_waybill(self, number: WaybillNumber) {
  if not @waybills.has(number) { fail error.not_found() }
}

pub fn State.flight(self, id: Str) -> Flight { error.found(@flights.get(id)) }

pub fn State.piece(self, key: PieceKey) -> Piece { error.found(@pieces.get(key)) }

// The stored pieces whose labels have this waybill's number.
pub spec fn State.own_pieces(self, number: WaybillNumber) -> [Piece] {
  @pieces.entries().filter(row => row.0.0 == number).map(row => row.1)
}

pub fn State.pieces_of(self, number: WaybillNumber) -> List<Piece> {
  claim result == @own_pieces(number)
  claim result.size == @pieces.count_in(:under(number))

  rows = @pieces.all().under(number).to_list()

  // Both lists are in the order of their keys, and have the same rows.
  spec own = @pieces.entries().filter(row => row.0.0 == number)
  prove every row in rows { own.has(row) }
  proof same_members_sorted(rows, own, (a, b) => a.0 < b.0)
  rows.map(row => row.1)
}

// The sum of the weights of the pieces on this flight.
pub spec fn State.grams_aboard(self, flight_id: Str) -> Int {
  @pieces.entries().sum(row => row.1.grams_on(flight_id))
}

// A flight has no running total until a piece is moved on or off it. Nor do those that were loaded
// before the totals were saved.
pub fn State.load(self, flight_id: Str) -> Kilograms {
  claim result.units == (@loads.row(flight_id)?.units else @grams_aboard(flight_id))

  if @loads.get(flight_id) is some(total) { return total }
  rows = @pieces.all_with_key(it => it.flight, flight_id).to_list()

  // Both lists are in the order of their keys, and have the same rows.
  spec own = @pieces.entries().filter(row => row.1.is_on(flight_id))
  prove rows.strictly_sorted((a, b) => a.0 < b.0)
  prove own.strictly_sorted((a, b) => a.0 < b.0)
  prove every row in rows { own.has(row) }
  prove every row in own { rows.has(row) }
  proof same_members_sorted(rows, own, (a, b) => a.0 < b.0)
  Kilograms.units(rows.sum(row => row.1.weight.units))
}

pub fn State.count_aboard(self, flight_id: Str) -> Int {
  spec own = @pieces.rows_with(it => it.flight, flight_id)
  claim every key: PieceKey { own.has(key) == @carries(flight_id, key) }
  claim result == min(own.size(), 1 << 50)  // That's as far as the store counts.

  @pieces.count_by(it => it.flight, flight_id)
}

pub fn State.keys_aboard(self, flight_id: Str) -> List<PieceKey> {
  claim every key: PieceKey { result.has(key) == @carries(flight_id, key) }

  @pieces.all_with_key(it => it.flight, flight_id).keys()
}

pub fn State.aboard(self, flight_id: Str) -> List<Aboard> {
  // It has the flight's pieces as they're stored, and no others.
  claim every one in result {
    @pieces.row(one.id.key()) == some(one.piece) and one.piece.is_on(flight_id)
  }

  claim every key: PieceKey {
    if @pieces.row(key) is some(piece) and piece.is_on(flight_id) {
      any one in result { one.id.key() == key and one.piece == piece }
    }
  }

  claim result.all_distinct(one => one.id)

  rows = @pieces.all_with_key(it => it.flight, flight_id).to_list()
  rows.map(((key, piece)) => Aboard { id: PieceId.of(key), piece })
}

pub fn State.lines_aboard(self, flight_id: Str) -> List<Line> {
  claim every line: Line { result.has(line) == @is_line_of(flight_id, line) }

  load = @aboard(flight_id)
  load.map(one => Line { id: one.id, weight_kg: one.piece.weight, category: one.piece.category })
}

// Every piece on the flight has passed screening, and no two of them are in the table.
pub spec fn State.may_fly(self, flight_id: Str) -> Bool {
  every key: PieceKey {
    if @pieces.row(key) is some(piece) and piece.is_on(flight_id) {
      piece.screening is :passed and every other_key: PieceKey {
        if @pieces.row(other_key) is some(other) and other.is_on(flight_id) {
          @incompatibilities.row((piece.category, other.category)) is none
        }
      }
    }
  }
}

pub fn State.blockers(self, flight_id: Str) -> Blockers {
  claim result.is_empty() == @may_fly(flight_id)

  clearance.find_blockers(@aboard(flight_id), @incompatibilities)
}

pub spec fn State.is_closed_with(self, flight_id: Str, first: Category, second: Category) -> Bool {
  @flights.row(flight_id)?.status is some(:closed)
    and @has_goods(flight_id, first)
    and @has_goods(flight_id, second)
}

spec fn State.has_goods(self, flight_id: Str, category: Category) -> Bool {
  any key: PieceKey {
    @carries(flight_id, key) and @pieces.row(key)?.category == some(category)
  }
}

fn State.finds_goods(self, flight_id: Text, category: Category) -> Bool {
  claim result == @has_goods(flight_id, category)

  @pieces.count_by(it => it.goods, (flight_id, category)) > 0
}

// It stops once it has found `most`. The other closed flights take no memory, which may be short.
pub fn State.closed_flights_with(
  self,
  first: Category,
  second: Category,
  most: Size? = none,
) -> List<Text> {
  claim every id in result { @is_closed_with(id, first, second) }
  claim most == some(result.size)
    or every id: Text { result.has(id) == @is_closed_with(id, first, second) }

  var found = List<Text>()
  for row in @flights.all_by(it => it.status_and_date).under(Status.closed.name) {
    invariant every other in found { @is_closed_with(other, first, second) }
    invariant every other: Text {
      if @is_closed_with(other, first, second) { found.has(other) or _rest.rows_left().has(other) }
    }

    if most == some(found.size) { break }
    id = row.key()
    if @finds_goods(id, first) and @finds_goods(id, second) { found.push(id) }
  }

  found
}
