// Accepting a shipment, and looking up its waybill.
import error
import format
import json { Json }
import server/http { Request, Response }
import server/saved_state { Tx }
import server/verbs { Verbs }
import ./access { Agent, AnyStaff }
import ./cargo {
  Airport, Counts, Delivery, Kilograms, Piece, PieceKey, PieceNumber, Waybill, WaybillNumber,
  Weight,
}
import ./goods { Category }
import ./history { Acceptance, Event, add_entry, only_grew, only_recorded }
import ./paging { Page, PageQuery }
import ./state { database, State }
import ./words { Words }

pub fn add_routes(edit router: http.Router<Text>) {
  router.read("GET /waybills", list)
  router.write("POST /waybills", accept)
  router.read("GET /waybills/:number", show)
}

data NewPiece is Json { weight_kg: Weight, category: Category }

data Shipment is Json {
  number: WaybillNumber,
  shipper: Words,
  consignee: Words,
  description: Words,
  origin: Airport,
  destination: Airport,
  piece_count: PieceNumber,
  pieces: List<NewPiece>,
}

data Summary is Json { number: WaybillNumber, waybill: format.Flat<Waybill> }

pub data WaybillView is Json {
  number: WaybillNumber,
  waybill: format.Flat<Waybill>,
  weight_kg: Kilograms,
  counts: Counts,
  delivery: Delivery,
}

pub fn view(state: State, number: WaybillNumber) -> WaybillView {
  spec own = state.own_pieces(number)
  claim succeeds == (state.waybills.row(number) is not none)
  claim if succeeds {
    result.counts.warehouse == own.count(piece => piece.place is :warehouse(_))
      and result.counts.assigned == own.count(piece => piece.place is :assigned(_))
      and result.counts.in_air == own.count(piece => piece.place is :in_air(_))
      and result.counts.delivered == own.count(piece => piece.place is :delivered)
      and result.counts.missing == own.count(piece => piece.place is :missing(_))
  }

  claim if succeeds {
    (result.delivery is :not_started) == every piece in own { piece.place is not :delivered }
  }

  claim if succeeds and state.is_valid() {
    counts = result.counts
    state.waybills.row(number) is some(stored)
      and counts.warehouse + counts.assigned + counts.in_air + counts.delivered + counts.missing
        == stored.piece_count
      and (result.delivery is :complete) == every piece in own { piece.place is :delivered }
  }

  waybill = error.found(state.waybills.get(number))
  pieces = state.pieces_of(number)
  counts = cargo.count_places(pieces)
  prove (counts.delivered == own.size) == every piece in own { piece.place is :delivered }
  prove if state.is_valid() { own.size == waybill.piece_count }
  WaybillView {
    number,
    waybill: format.Flat(waybill),
    weight_kg: pieces.sum(piece => piece.weight),
    counts,
    delivery: waybill.delivery(counts),
  }
}

fn list(_: AnyStaff, request: Request, query: PageQuery) -> Page<Summary> {
  database.read(request, state => {
    Page.of(state.waybills.all().page(query.from, query.limit, (number, waybill) => {
      Summary { number, waybill: format.Flat(waybill) }
    }))
  })
}

fn show(_: AnyStaff, request: Request, number: WaybillNumber) -> WaybillView {
  database.read(request, state => view(state, number))
}

fn accept(agent: Agent, request: Request, shipment: Shipment) -> Response {
  database.write(request, agent.caller, (state, tx) => {
    check_shipment(state, shipment)
    add_shipment(edit state, tx, shipment)
    http.json_of(201, view(state, shipment.number))
  })
}

fn check_shipment(state: State, shipment: Shipment) {
  error.check(
    shipment.pieces.size == shipment.piece_count,
    "the waybill has {shipment.piece_count} pieces, but {shipment.pieces.size} are listed",
    code: "count_mismatch",
  )

  cargo.expect_different_airports(shipment.origin, shipment.destination)
  if state.waybills.has(shipment.number) {
    fail error.conflict("that waybill has already been accepted", code: "waybill_exists")
  }

  if shipment.pieces.find_where(piece => not state.categories.has(piece.category)) is some(at) {
    fail error.conflict("piece {at + 1} has an unknown category", code: "unknown_category")
  }
}

fn add_shipment(edit state: State, tx: Tx, shipment: Shipment) {
  Shipment { number, shipper, consignee, description, origin, destination, piece_count, pieces } =
    shipment
  state.waybills.insert(number, Waybill {
    shipper,
    consignee,
    description,
    origin,
    destination,
    piece_count,
  })

  if state.pieces.count_under(number) > 0 { panic("pieces are only added with their waybill") }
  add_pieces(edit state, tx, number, origin, pieces)
}

fn add_pieces(
  edit state: State,
  tx: Tx,
  number: WaybillNumber,
  airport: Airport,
  pieces: [NewPiece],
) {
  claim identical(state, State { ..old state, pieces: state.pieces, history: state.history })
  claim every other: WaybillNumber {
    state.pieces.count_in(:under(other))
      == (old state).pieces.count_in(:under(other)) + if other == number { pieces.size } else { 0 }
  }

  // Each piece is stored as it was declared, and they're numbered from 1.
  claim every at, new in pieces {
    state.pieces.row((number, at + 1)) is some(piece)
      and piece.weight == new.weight_kg
      and piece.category == new.category
  }

  claim only_added(old state, state, tx, number, airport)
  claim every id: Text { state.grams_aboard(id) == (old state).grams_aboard(id) }

  for at, new in pieces {
    invariant only_added(old state, state, tx, number, airport)
    invariant every i, done in pieces[..at] {
      state.pieces.row((number, i + 1)) is some(piece)
        and piece.weight == done.weight_kg
        and piece.category == done.category
    }

    invariant every id: Text { state.grams_aboard(id) == (old state).grams_aboard(id) }
    invariant every other: WaybillNumber {
      state.pieces.count_in(:under(other))
        == (old state).pieces.count_in(:under(other)) + if other == number { at } else { 0 }
    }

    key: PieceKey = (number, at + 1)
    state.pieces.insert(key, Piece {
      weight: new.weight_kg,
      category: new.category,
      screening: :unscreened,
      place: :warehouse(airport),
    })

    add_entry(edit state.history, tx, key, :accepted(Acceptance { airport }))
  }
}

// The only differences are new pieces of this waybill, which are unscreened in this airport's
// warehouse, and the entries that say so.
spec fn only_added(
  before: State,
  after: State,
  tx: Tx,
  number: WaybillNumber,
  airport: Airport,
) -> Bool {
  accepted: Event = :accepted(Acceptance { airport })
  only_grew(before.history, after.history)
    and only_recorded(
      before.history,
      after.history,
      tx,
      accepted,
      key => after.pieces.row(key) != before.pieces.row(key),
    )
    and every key: PieceKey {
      added = after.history.count_in(:under(key)) - before.history.count_in(:under(key))
      added >= 0
        and (after.pieces.row(key) == before.pieces.row(key)
          or (before.pieces.row(key) is none
            and key.0 == number
            and added > 0
            and after.pieces.row(key)?.screening is some(:unscreened)
            and after.pieces.row(key)?.place == some(:warehouse(airport))))
    }
}
