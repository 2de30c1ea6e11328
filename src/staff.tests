import tasks
import server/scenarios { anonymous, as_user, count_writes_containing, kill, start, wait }
import ./desk { admin, hire, with_server }
import ./replies { column, expect_refusal }
import ./sample { flight_a, p, with_loaded_flight }

with scenarios

test "only the administrator adds staff" {
  with_server(() => {
    body = `{"name":"bo","role":"agent"}`
    expect anonymous().post("/staff", body).status() == 401
    expect hire("sue", "supervisor").post("/staff", body).text_at("error") == "wrong_role"
    expect admin().post("/staff", body).status() == 201
    expect admin().post("/staff", body).text_at("error") == "name_taken"
  })
}

test "a bad name or role is refused" {
  with_server(() => {
    expect admin().post("/staff", `{"name":"ADMIN","role":"agent"}`).status() == 400
    expect admin().post("/staff", `{"name":"..","role":"agent"}`).status() == 400
    expect admin().post("/staff", `{"name":"bo","role":"admin"}`).status() == 400
  })
}

test "a token outlasts a crash, and only its hash is stored" {
  with_server(() => {
    token = admin().post("/staff", `{"name":"bo","role":"agent"}`).text_at("token")
    kill()
    start([])
    expect anonymous().with_header("authorization", "Bearer {token}").post("/staff", `{}`).status()
      == 403
    expect count_writes_containing(token) == 0
  })
}

test "a revoked token stops working, and its name can be given a new one" {
  with_server(() => {
    before = hire("bo", "agent")
    expect admin().delete("/staff/bo").status() == 204
    expect admin().delete("/staff/bo").status() == 404

    after = hire("bo", "screener")
    expect before.get("/staff").status() == 401
    expect after.get("/staff").status() == 403
  })
}

test "the staff are listed in pages" {
  with_server(() => {
    for name in ["cy", "ann", "bo"] { _ = hire(name, "agent") }
    first = admin().get("/staff?limit=2")
    expect first.json_at("items") == `[{"name":"ann","role":"agent"},{"name":"bo","role":"agent"}]`
    expect admin().get("/staff?from={first.text_at("next")}").body
      == `{"items":[{"name":"cy","role":"agent"}],"next":null}`
  })
}

test "a write saves nothing if its token is revoked while it's being sent" {
  with_server(() => {
    slow = hire("sue", "supervisor").with_slow_body(4s)
    (added, _) = tasks.all(
      () => desk.add_category(slow, "ACID"),
      () => {
        wait(1s)
        admin().delete("/staff/sue")
      },
    )

    // The server library turns this away before the handler starts, and asks for a retry.
    expect added.status() == 503
    expect desk.add_category(slow.with_slow_body(0s), "ACID").status() == 401
    expect hire("ann", "agent").get("/categories").int_at("items.size") == 0
  })
}

test "a revocation isn't refused for its body" {
  with_server(() => {
    sam = hire("sam", "screener")
    expect admin().call("DELETE", "/staff/sam", each(`{"reason":"Left"}`, "junk")).status() == 204
    expect sam.get("/categories").status() == 401
  })
}

test "a revocation's body can be up to 1 MiB, and the checks that its holder recorded stand" {
  with_loaded_flight(team => {
    expect admin().call("DELETE", "/staff/sam", "x".repeat(1_048_577)).status() == 413
    expect team.screener.get("/categories").status() == 200
    expect admin().call("DELETE", "/staff/sam", "x".repeat(1_048_576)).status() == 204
    expect team.screener.get("/categories").status() == 401

    expect team.agent.get("/pieces/{p}").text_at("screening") == "passed"
    expect column(team.agent.get("/pieces/{p}/history"), "by") == ["ann", "sam", "ann"]
    expect desk.close(team.supervisor, flight_a).status() == 200
  })
}

test "a hiring that's repeated under its key gets no token, and the first token still works" {
  with_server(() => {
    (sender, body) = (desk.keyed(admin(), "hire"), `{"name":"cy","role":"agent"}`)
    hired = sender.post("/staff", body)
    repeated = sender.post("/staff", body)
    expect_refusal(repeated, "already_done")
    expect not repeated.body.contains(`"token"`) and not repeated.contains(hired.text_at("token"))
    expect as_user("cy").with_login(hired).get("/categories").status() == 200
  })
}
