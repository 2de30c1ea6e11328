// Who is calling. A handler's first parameter is one of these types, and says who may use it.
import codec
import error
import server/auth
import server/config
import server/http { SignedIn }
import server/verbs
import ./roles
import ./state { database }

pub fn sign_in(admin: config.Tokens, request: http.SignInRequest) -> auth.SignIn<Text> {
  if auth.verify_token(request.bearer(), admin) is some(proof) {
    return auth.by_proof(proof, roles.admin_code)
  }

  auth.by_hash(request.bearer(), hash => {
    (name, employee) =
      database.state().staff.find(it => it.token_hash, codec.hex(hash)) else return :unknown
    :found(name, employee.role.code)
  })
}

pub check Admin { pub readonly caller: SignedIn<Text> }

pub Admin is verbs.Caller<Text> {
  checks = ["admin"]
  fn admit(take by: SignedIn<Text>, _given: (), edit _tx: verbs.NoDatabase) -> Admin {
    if by.role != roles.admin_code { fail wrong_role("only the administrator may do this") }
    Admin { caller: by }
  }
}

fn wrong_role(take reason: error.Sentence) -> error.Error {
  error.forbidden(reason, code: "wrong_role")
}
