// What the scenario tests share. They run the real server on a simulated network, disk and clock.
import json
import server/scenarios { Reply, TestClient, as_user }
import ./main

const admin_token = "the-administrators-own-token"

pub fn with_server(scene: fn()) {
  scenarios.run(main.main, settings: ["ADMIN_TOKEN={admin_token}"], scene)
}

pub fn admin() -> TestClient {
  as_user("admin").with_header("authorization", "Bearer {admin_token}")
}

pub fn hire(name: Str, role: Str) -> TestClient {
  reply = admin().post("/staff", json.object().put("name", name).put("role", role).finish())
  expect reply.status() == 201
  as_user(name).with_login(reply)
}

pub fn add_category(client: TestClient, code: Str) -> Reply {
  client.post("/categories", json.object().put("code", code).put("description", "goods").finish())
}

pub fn forbid(client: TestClient, first: Str, second: Str) -> Reply {
  pair = json.object().put("first", first).put("second", second).put("reason", "unsafe together")
  client.post("/incompatibilities", pair.finish())
}
