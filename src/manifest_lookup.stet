// Looking up a flight's manifests, past and present.
import error
import format
import json { Json }
import server/http { Request }
import server/verbs { Verbs }
import ./access { AnyStaff }
import ./cargo { Kilograms }
import ./manifest { Line, Manifest, Withdrawal }
import ./paging { Page, PageQuery }
import ./state { database, State }

pub fn add_routes(edit router: http.Router<Text>) {
  router.read("GET /flights/:id/manifests", list)
  router.read("GET /flights/:id/manifests/:version", show)
}

data Summary {
  version: Int,
  at: Moment,
  by: Text,
  piece_count: Int,
  weight_kg: Kilograms,
  withdrawn: Withdrawal?,
}

Summary is Json { writes_null = true }

data ManifestView is Json { summary: format.Flat<Summary>, pieces: List<Line> }

fn summarize(state: State, flight_id: Str, version: Int, issued: Manifest) -> Summary {
  totals = issued.contents.totals()
  Summary {
    version,
    at: issued.at,
    by: issued.by,
    piece_count: totals.piece_count,
    weight_kg: totals.weight,
    withdrawn: state.withdrawals.get((flight_id, version)),
  }
}

fn list(_: AnyStaff, request: Request, id: Str, query: PageQuery) -> Page<Summary> {
  database.read(request, state => {
    state.expect_flight(id)
    rows = state.manifests.all().under(id)
    Page.of(
      rows.page(
        query.from,
        query.limit,
        ((_, version), issued) => summarize(state, id, version, issued),
      )
    )
  })
}

fn show(_: AnyStaff, request: Request, id: Str, version: Int) -> ManifestView {
  database.read(request, state => {
    issued = error.found(state.manifests.get((id, version)))
    ManifestView {
      summary: format.Flat(summarize(state, id, version, issued)),
      pieces: manifest.lines_of(state.manifests, id, version),
    }
  })
}
