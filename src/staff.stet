// The administrator's routes, which issue and revoke the staff's tokens.
import codec
import error
import json { Json }
import server/auth
import server/http { Request, Response }
import server/verbs { Verbs }
import ./access { Admin }
import ./paging { Page, PageQuery }
import ./roles { Role }
import ./state { database, Employee }

pub fn add_routes(edit router: http.Router<Text>) {
  router.read("GET /staff", list)
  router.write("POST /staff", add)
  router.write("DELETE /staff/:name", remove)
}

const name_bytes = ascii_set_where(c => c is 'a'..='z' | '0'..='9' | '.' | '-' | '_')

// The administrator signs in as "ADMIN", so none of these can be mistaken for them.
type StaffName = Text
  where 1 <= it.size <= 64 and it.skip(0, name_bytes) == it.size and not it.starts_with("."),
    "must be 1 to 64 lower-case letters, digits, dots, dashes or underscores, with no dot first"

data Member is Json { name: StaffName, role: Role }

fn list(_: Admin, request: Request, query: PageQuery) -> Page<Member> {
  database.read(request, state => {
    Page.of(state.staff.all()
      .page(query.from, query.limit, (name, employee) => { Member { name, role: employee.role } }))
  })
}

fn add(admin: Admin, request: Request, member: Member) -> Response {
  token = auth.new_token()
  token_hash = codec.hex(token.hash)
  response = database.write(request, admin.caller, (state, _) => {
    if state.staff.has(member.name) {
      fail error.conflict("someone already has that name", code: "name_taken")
    }

    state.staff.insert(member.name, Employee { role: member.role, token_hash })
    http.json_of(201, member)
  })

  response.with_token("token", token)
}

fn remove(admin: Admin, request: Request, name: Str) -> Response {
  database.write(request, admin.caller, (state, tx) => {
    if not state.staff.has(name) { fail error.not_found() }
    tx.allow_when_full()
    state.staff.remove(name)

    // Whoever is given this name next mustn't be sent the replies that were stored for it.
    tx.withhold_stored_responses(name)
    http.empty(204)
  })
}
