// Looking up pieces and their histories.
import error
import json { Json }
import server/http { Request }
import server/verbs { Verbs }
import ./access { AnyStaff }
import ./cargo { Airport, Piece, PieceId, Screening, WaybillNumber, Weight }
import ./goods { Category }
import ./history { Entry }
import ./paging { Page, PageQuery }
import ./state { database }

pub fn add_routes(edit router: http.Router<Text>) {
  router.read("GET /pieces/:id", show)
  router.read("GET /pieces/:id/history", show_history)
  router.read("GET /waybills/:number/pieces", list_on_waybill)
  router.read("GET /warehouses/:airport/pieces", list_in_warehouse)
  router.read("GET /flights/:id/pieces", list_on_flight)
  router.read("GET /missing/pieces", list_missing)
}

pub data PieceView is Json {
  id: PieceId,
  weight_kg: Weight,
  category: Category,
  screening: Screening,
  place: PlaceView,
}

pub type PlaceView =
  | warehouse(AtAirport)
  | assigned(OnFlight)
  | in_air(OnFlight)
  | delivered
  | missing(AtAirport)

pub PlaceView is Json { tag = :member("type") }

pub data AtAirport { airport: Airport }
pub data OnFlight { flight: Text }

pub fn view(id: PieceId, piece: Piece) -> PieceView {
  place: PlaceView = match piece.place {
    :warehouse(airport) => :warehouse(AtAirport { airport })
    :assigned(flight) => :assigned(OnFlight { flight })
    :in_air(flight) => :in_air(OnFlight { flight })
    :delivered => :delivered
    :missing(airport) => :missing(AtAirport { airport })
  }

  PieceView {
    id,
    weight_kg: piece.weight,
    category: piece.category,
    screening: piece.screening,
    place,
  }
}

fn show(_: AnyStaff, request: Request, id: PieceId) -> PieceView {
  database.read(request, state => view(id, state.piece(id.key())))
}

fn show_history(_: AnyStaff, request: Request, id: PieceId, query: PageQuery) -> Page<Entry> {
  database.read(request, state => {
    if not state.pieces.has(id.key()) { fail error.not_found() }
    Page.of(state.history.all().under(id.key()).page(query.from, query.limit, (_, entry) => entry))
  })
}

fn list_on_waybill(
  _: AnyStaff,
  request: Request,
  number: WaybillNumber,
  query: PageQuery,
) -> Page<PieceView> {
  database.read(request, state => {
    state.expect_waybill(number)
    rows = state.pieces.all().under(number)
    Page.of(rows.page(query.from, query.limit, (key, piece) => view(PieceId.of(key), piece)))
  })
}

fn list_in_warehouse(
  _: AnyStaff,
  request: Request,
  airport: Airport,
  query: PageQuery,
) -> Page<PieceView> {
  database.read(request, state => {
    rows = state.pieces.all_with_key(it => it.warehouse, airport)
    Page.of(rows.page(query.from, query.limit, (key, piece) => view(PieceId.of(key), piece)))
  })
}

fn list_on_flight(_: AnyStaff, request: Request, id: Str, query: PageQuery) -> Page<PieceView> {
  database.read(request, state => {
    state.expect_flight(id)
    rows = state.pieces.all_with_key(it => it.flight, id)
    Page.of(rows.page(query.from, query.limit, (key, piece) => view(PieceId.of(key), piece)))
  })
}

data Filter is http.Query { airport: Airport? }

fn list_missing(
  _: AnyStaff,
  request: Request,
  filter: Filter,
  query: PageQuery,
) -> Page<PieceView> {
  database.read(request, state => {
    rows = match filter.airport {
      none => state.pieces.all_with_key(it => it.missing, true)
      some(airport) => state.pieces.all_with_key(it => it.missing_at, airport)
    }

    Page.of(rows.page(query.from, query.limit, (key, piece) => view(PieceId.of(key), piece)))
  })
}
