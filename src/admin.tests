import server/scenarios { anonymous, kill, start }
import ./scene { refusal, the_admin, with_server, with_token }

with scenarios

test "a site is registered once, and outlasts a crash" {
  with_server(() => {
    expect the_admin().post("/sites", `{"name":"tucson"}`).status() == 201
    kill()
    start([])
    expect refusal(the_admin().post("/sites", `{"name":"tucson"}`)) == "409 name_taken"
  })
}

test "neither the summit nor another spelling can pass for a separate site" {
  with_server(() => {
    expect refusal(the_admin().post("/sites", `{"name":"summit"}`)) == "400 reserved_name"
    for body in [`{"name":"Tucson"}`, `{"name":"tucson "}`, `{"name":""}`] {
      expect the_admin().post("/sites", body).status() == 400
    }
  })
}

test "only the admin's token registers a site" {
  with_server(() => {
    for stranger in [anonymous(), with_token("guesser", "not-the-token-of-the-admin")] {
      expect stranger.post("/sites", `{"name":"tucson"}`).status() == 401
    }
  })
}
