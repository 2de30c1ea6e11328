// Scheduling flights, and looking them up.
import error
import format
import json { Json }
import server/http { Request, Response }
import server/verbs { Verbs }
import ./access { AnyStaff, Supervisor }
import ./cargo { Kilograms }
import ./flight { Flight, Schedule, Status }
import ./paging { Page, PageQuery }
import ./state { database, State }

pub fn add_routes(edit router: http.Router<Text>) {
  router.read("GET /flights", list)
  router.write("POST /flights", add)
  router.read("GET /flights/:id", show)
}

pub data FlightView is Json {
  id: Text,
  schedule: format.Flat<Schedule>,
  status: Status,
  load_kg: Kilograms,
  piece_count: Int,
  manifest_version: Int,
}

pub fn flight_view(state: State, id: Str) -> FlightView {
  claim if succeeds and state.is_valid() { result.load_kg.units == state.grams_aboard(id) }

  flight = state.flight(id)
  FlightView {
    id,
    schedule: format.Flat(flight.schedule),
    status: flight.status,
    load_kg: state.load(id),
    piece_count: state.count_aboard(id),
    manifest_version: flight.manifest_version,
  }
}

data Filter is http.Query { status: Status? }

// Flights are listed by date.
fn list(_: AnyStaff, request: Request, filter: Filter, query: PageQuery) -> Page<FlightView> {
  database.read(request, state => {
    Page.of(match filter.status {
      none => state.flights
        .all_by(it => it.date)
        .page(query.from, query.limit, (id, _) => flight_view(state, id))
      some(status) => {
        rows = state.flights.all_by(it => it.status_and_date).under(status.name)
        rows.page(query.from, query.limit, (id, _) => flight_view(state, id))
      }
    })
  })
}

fn show(_: AnyStaff, request: Request, id: Str) -> FlightView {
  database.read(request, state => flight_view(state, id))
}

fn add(supervisor: Supervisor, request: Request, schedule: Schedule) -> Response {
  cargo.expect_different_airports(schedule.origin, schedule.destination)
  id = schedule.id()
  database.write(request, supervisor.caller, (state, _) => {
    if state.flights.has(id) {
      fail error.conflict("that flight already exists", code: "flight_exists")
    }

    state.flights.insert(id, Flight { schedule })
    http.json_of(201, flight_view(state, id))
  })
}
