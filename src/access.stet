// Who is calling. A handler's first parameter is one of these types, and says who may use it.
import codec
import error
import server/auth
import server/config
import server/http { SignedIn }
import server/verbs
import ./roles { Role, admin_code, agent_code, screener_code, supervisor_code }
import ./state { database }

pub fn sign_in(admin: config.Tokens, request: http.SignInRequest) -> auth.SignIn<Text> {
  if auth.verify_token(request.bearer(), admin) is some(proof) {
    return auth.by_proof(proof, admin_code)
  }

  auth.by_hash(request.bearer(), hash => {
    (name, employee) =
      database.state().staff.find(it => it.token_hash, codec.hex(hash)) else return :unknown
    :found(name, employee.role.code)
  })
}

// Someone whose role has this code.
pub check InRole<code> { pub readonly caller: SignedIn<Text> }

pub type Agent = InRole<agent_code>
pub type Screener = InRole<screener_code>
pub type Supervisor = InRole<supervisor_code>
pub type Admin = InRole<admin_code>

pub InRole<code> is verbs.Caller<Text> {
  checks = Role.all.filter(role => role.code != code).map(role => role.name)
  fn admit(take by: SignedIn<Text>, _given: (), edit _tx: verbs.NoDatabase) -> InRole<code> {
    if by.role != code { fail wrong_role("your role doesn't allow this") }
    InRole { caller: by }
  }
}

// All staff may read all cargo records.
pub check AnyStaff {}

pub AnyStaff is verbs.Caller<Text> {
  checks = ["staff"]
  may_write = false
  fn admit(take by: SignedIn<Text>, _given: (), edit _tx: verbs.NoDatabase) -> AnyStaff {
    if not Role.all.any(role => role.code == by.role) { fail wrong_role("only staff may see this") }
    AnyStaff {}
  }
}

fn wrong_role(take reason: error.Sentence) -> error.Error {
  error.forbidden(reason, code: "wrong_role")
}
