// The routes by which supervisors keep the categories of goods.
import error
import json { Json }
import server/http { Request, Response }
import server/verbs { Verbs }
import ./access { AnyStaff, Supervisor }
import ./goods { Category }
import ./paging { Page, PageQuery }
import ./state { database }
import ./words { Words }

pub fn add_routes(edit router: http.Router<Text>) {
  router.read("GET /categories", list)
  router.write("POST /categories", add)
}

data Entry is Json { code: Category, description: Words }

fn list(_: AnyStaff, request: Request, query: PageQuery) -> Page<Entry> {
  database.read(request, state => {
    rows = state.categories.all()
    Page.of(rows.page(query.from, query.limit, (code, description) => Entry { code, description }))
  })
}

fn add(supervisor: Supervisor, request: Request, entry: Entry) -> Response {
  database.write(request, supervisor.caller, (state, _) => {
    if state.categories.has(entry.code) {
      fail error.conflict("that category already exists", code: "category_exists")
    }

    if state.categories.size() >= goods.max_categories {
      fail error.conflict(
        "the limit is {goods.max_categories} categories",
        code: "too_many_categories",
      )
    }

    state.categories.insert(entry.code, entry.description)
    http.json_of(201, entry)
  })
}
