// Waybills, their pieces, and the places where a piece can be.
import error
import json { Json }
import ./goods { Category }
import ./words { Words }

// The most pieces on one waybill, on one flight or in one request. A change that moves this many
// is short enough not to hold up the desk.
pub const max_pieces = 5_000

pub type Kilograms = Decimal(3)
pub type Weight = Kilograms where 0 < it <= 1_000_000

pub type Airport = Text
  where it.size == 3 and it.bytes.all(c => c is 'A'..='Z'), "must be three capital letters"

pub fn expect_different_airports(origin: Airport, destination: Airport) {
  error.check(
    origin != destination,
    "the origin and the destination must differ",
    code: "same_airport",
  )
}

pub type WaybillNumber = Text where is_waybill_number(it), "must look like 074-12345675"

fn is_waybill_number(text: Str) -> Bool {
  text.size == 12 and text.get(3) == some('-') and text.bytes.count(c => c.is_digit()) == 11
}

pub type PieceNumber = Int where 1 <= it <= max_pieces

pub data Waybill is Json {
  shipper: Words,
  consignee: Words,
  description: Words,
  origin: Airport,
  destination: Airport,
  piece_count: PieceNumber,
}

// It's written as on a piece's label: 074-12345675-2 is that waybill's second piece.
pub data PieceId { waybill: WaybillNumber, number: PieceNumber }

// The store needs a tuple to find a waybill's pieces together.
pub type PieceKey = (WaybillNumber, PieceNumber)

pub fn PieceId.key(self) -> PieceKey { (@waybill, @number) }
pub fn PieceId.of(key: PieceKey) -> PieceId { PieceId { waybill: key.0, number: key.1 } }

pub PieceId is Shown {
  fn text(self) -> Text { "{@waybill}-{@number}" }
}

pub PieceId is FromText {
  misfit = "must look like 074-12345675-1"
  fn read(text: Str) -> PieceId? {
    (waybill, suffix) = text.cut_last('-')
    digits = try suffix
    if digits.starts_with("0") { return none }
    PieceId {
      waybill: try WaybillNumber.of(waybill),
      number: try PieceNumber.of(try digits.parse_digits(10)),
    }
  }
}

pub type Place =
  | warehouse(Airport)
  | assigned(flight: Text)
  | in_air(flight: Text)
  | delivered
  | missing(Airport)  // where it should have been

pub fn Place.flight(self) -> Text? {
  match self {
    :assigned(flight) | :in_air(flight) => flight
    :warehouse(_) | :delivered | :missing(_) => none
  }
}

// The result of a piece's latest security check, unless it has since lost its pass.
pub type Screening = unscreened | passed | failed

// `place` is the only record of where a piece is, so it can't be in two places, or in none.
pub data Piece { weight: Weight, category: Category, screening: Screening, place: Place }

// Nobody knows who has handled a missing piece, so it loses its pass. A failure stands.
pub fn Piece.moved_to(self, place: Place) -> Piece {
  claim result == Piece { ..self, place, screening: result.screening }
  claim (result.screening is :failed) == (@screening is :failed)
  claim (result.screening is :passed) == (@screening is :passed and place is not :missing(_))

  loses_pass = place is :missing(_) and @screening is :passed
  Piece { ..self, place, screening: if loses_pass { :unscreened } else { @screening } }
}

pub spec fn Piece.is_on(self, flight_id: Str) -> Bool {
  @place is :assigned(id) | :in_air(id) and id == flight_id
}

pub spec fn Piece.grams_on(self, flight_id: Str) -> Int {
  if @is_on(flight_id) { @weight.units } else { 0 }
}

// How many pieces are in each kind of place.
pub data Counts is Json { warehouse: Int, assigned: Int, in_air: Int, delivered: Int, missing: Int }

pub fn count_places(pieces: [Piece]) -> Counts {
  claim result.warehouse + result.assigned + result.in_air + result.delivered + result.missing
    == pieces.size

  Counts {
    warehouse: pieces.count(piece => piece.place is :warehouse(_)),
    assigned: pieces.count(piece => piece.place is :assigned(_)),
    in_air: pieces.count(piece => piece.place is :in_air(_)),
    delivered: pieces.count(piece => piece.place is :delivered),
    missing: pieces.count(piece => piece.place is :missing(_)),
  }
}

pub type Delivery = not_started | partial | complete

pub fn Waybill.delivery(self, counts: Counts) -> Delivery {
  if counts.delivered == 0 {
    :not_started
  } else if counts.delivered < @piece_count {
    :partial
  } else {
    :complete
  }
}
