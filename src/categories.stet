// The routes by which supervisors keep the categories of goods, and the pairs that can't fly
// together.
import error
import format
import json { Json }
import server/http { Request, Response }
import server/saved_state { Tx }
import server/verbs { Verbs }
import ./access { AnyStaff, Supervisor }
import ./bodies
import ./goods { Category, Incompatibility, Pair }
import ./no_room
import ./paging { Page, PageQuery }
import ./pair_history { PairEntry }
import ./reopening
import ./state { database, State }
import ./words { Words }

pub fn add_routes(edit router: http.Router<Text>) {
  router.read("GET /categories", list)
  router.write("POST /categories", add)
  router.read("GET /incompatibilities", list_pairs)
  router.read("GET /incompatibilities/history", show_history)
  router.write("POST /incompatibilities", post_pair)
  router.write("DELETE /incompatibilities/:first/:second", delete_pair)
}

data Entry is Json { code: Category, description: Words }
data AddedPair is Json { pair: format.Flat<Pair>, reopened_flights: List<Text> }

fn list(_: AnyStaff, request: Request, query: PageQuery) -> Page<Entry> {
  database.read(request, state => {
    rows = state.categories.all()
    Page.of(rows.page(query.from, query.limit, (code, description) => Entry { code, description }))
  })
}

fn add(supervisor: Supervisor, request: Request, entry: Entry) -> Response {
  database.write(request, supervisor.caller, (state, _) => {
    if state.categories.has(entry.code) {
      fail error.conflict("that category already exists", code: "category_exists")
    }

    if state.categories.size() >= goods.max_categories {
      fail error.conflict(
        "the limit is {goods.max_categories} categories",
        code: "too_many_categories",
      )
    }

    state.categories.insert(entry.code, entry.description)
    http.json_of(201, entry)
  })
}

fn list_pairs(_: AnyStaff, request: Request, query: PageQuery) -> Page<Pair> {
  database.read(request, state => {
    Page.of(state.incompatibilities.all().page(query.from, query.limit, ((first, second), row) => {
      Pair { first, second, reason: row.reason }
    }))
  })
}

fn show_history(_: AnyStaff, request: Request, query: PageQuery) -> Page<PairEntry> {
  database.read(request, state => {
    Page.of(state.pair_history.all().page(query.from, query.limit, (_, entry) => entry))
  })
}

fn post_pair(supervisor: Supervisor, request: Request, pair: Pair) -> Response {
  error.check(pair.first != pair.second, "name two different categories", code: "same_category")
  no_room.save_or_name_flights(request, pair, () => {
    database.write(request, supervisor.caller, (state, tx) => {
      tx.allow_when_full()
      reopened = add_pair(edit state, tx, pair)
      http.json_of(201, AddedPair { pair: format.Flat(pair), reopened_flights: reopened })
    })
  })
}

// Returns the ids of the flights that it reopens.
fn add_pair(edit state: State, tx: Tx, pair: Pair) -> List<Text> {
  spec named = (min(pair.first, pair.second), max(pair.first, pair.second))
  claim if succeeds {
    state.incompatibilities.row(named)?.reason == some(pair.reason)
      and state.incompatibilities.differs_only_at((old state).incompatibilities, named)
  }

  if not (state.categories.has(pair.first) and state.categories.has(pair.second)) {
    fail error.conflict("add both categories first", code: "unknown_category")
  }

  key = goods.pair_key(pair.first, pair.second)
  if state.incompatibilities.has(key) {
    fail error.conflict("that pair is already in the table", code: "pair_exists")
  }

  state.incompatibilities.insert(key, Incompatibility { reason: pair.reason })
  added = Pair { first: key.0, second: key.1, reason: pair.reason }
  pair_history.add_entry(edit state.pair_history, tx, :added(added))
  reopening.reopen_all_with(edit state, tx, key.0, key.1)
}

fn delete_pair(
  supervisor: Supervisor,
  request: Request,
  first: Category,
  second: Category,
  body: http.Body,
) -> Response {
  bodies.expect_empty(body)
  database.write(request, supervisor.caller, (state, tx) => {
    remove_pair(edit state, tx, first, second)
    http.empty(204)
  })
}

fn remove_pair(edit state: State, tx: Tx, first: Category, second: Category) {
  spec named = (min(first, second), max(first, second))
  claim succeeds == ((old state).incompatibilities.row(named) is not none)
  claim state.incompatibilities.row(named) is none
  claim state.incompatibilities.differs_only_at((old state).incompatibilities, named)

  key = goods.pair_key(first, second)
  row = error.found(state.incompatibilities.get(key))
  state.incompatibilities.remove(key)
  removed = Pair { first: key.0, second: key.1, reason: row.reason }
  pair_history.add_entry(edit state.pair_history, tx, :removed(removed))
}
