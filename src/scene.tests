// What the scenes share. They run the real server on a simulated network, disk and clock.
import server/scenarios { Reply, TestClient, as_user }
import ./main

const admin_token = "the-admin-token-of-these-tests"

pub fn with_server(scene: fn()) {
  scenarios.run(main.main, settings: ["ADMIN_TOKEN={admin_token}"], scene)
}

pub fn with_token(name: Str, token: Str) -> TestClient {
  as_user(name).with_header("authorization", "Bearer {token}")
}

pub fn the_admin() -> TestClient { with_token("admin", admin_token) }

// The status and the code of a refusal, as in "409 name_taken".
pub fn refusal(reply: Reply) -> Text { "{reply.status()} {reply.text_at("error")}" }
