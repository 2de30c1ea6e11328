import server/scenarios { anonymous, count_writes_containing, kill, start }
import ./desk { admin, hire, with_server }

with scenarios

test "only the administrator adds staff" {
  with_server(() => {
    body = `{"name":"bo","role":"agent"}`
    expect anonymous().post("/staff", body).status() == 401
    expect hire("sue", "supervisor").post("/staff", body).text_at("error") == "wrong_role"
    expect admin().post("/staff", body).status() == 201
    expect admin().post("/staff", body).text_at("error") == "name_taken"
  })
}

test "a bad name or role is refused" {
  with_server(() => {
    expect admin().post("/staff", `{"name":"ADMIN","role":"agent"}`).status() == 400
    expect admin().post("/staff", `{"name":"..","role":"agent"}`).status() == 400
    expect admin().post("/staff", `{"name":"bo","role":"admin"}`).status() == 400
  })
}

test "a token outlasts a crash, and only its hash is stored" {
  with_server(() => {
    token = admin().post("/staff", `{"name":"bo","role":"agent"}`).text_at("token")
    kill()
    start([])
    expect anonymous().with_header("authorization", "Bearer {token}").post("/staff", `{}`).status()
      == 403
    expect count_writes_containing(token) == 0
  })
}
