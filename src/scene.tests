// What the scenes share. They run the real server on a simulated network, disk and clock.
import json
import server/scenarios { Reply, TestClient, as_user }
import ./main

const admin_token = "the-admin-token-of-these-tests"

pub fn with_server(scene: fn()) {
  scenarios.run(main.main, settings: ["ADMIN_TOKEN={admin_token}"], scene)
}

pub fn with_token(name: Str, token: Str) -> TestClient {
  as_user(name).with_header("authorization", "Bearer {token}")
}

pub fn the_admin() -> TestClient { with_token("admin", admin_token) }

pub fn new_site(name: Str) {
  expect the_admin().post("/sites", json.object().put("name", name).finish()).status() == 201
}

pub fn new_account(name: Str, role: Str, site: Str? = none) -> TestClient {
  body = json.object().put("name", name).put("role", role).put("site", site).finish()
  with_token(name, the_admin().post("/accounts", body).text_at("token"))
}

// The status and the code of a refusal, as in "409 name_taken".
pub fn refusal(reply: Reply) -> Text { "{reply.status()} {reply.text_at("error")}" }
