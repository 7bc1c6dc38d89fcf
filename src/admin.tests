import server/scenarios { anonymous, checkpoint, count_writes_containing, kill, start }
import ./scene {
  confirm_all, hundred_bytes, new_account, new_site, receipt, refusal, the_admin, with_server,
  with_token, with_two_files,
}

with scenarios

test "a site is registered once, and outlasts a crash" {
  with_server(() => {
    expect the_admin().post("/sites", `{"name":"tucson"}`).status() == 201
    kill()
    start([])
    expect refusal(the_admin().post("/sites", `{"name":"tucson"}`)) == "409 name_taken"
  })
}

test "neither the summit nor another spelling can pass for a separate site" {
  with_server(() => {
    expect refusal(the_admin().post("/sites", `{"name":"summit"}`)) == "400 reserved_name"
    for body in [`{"name":"Tucson"}`, `{"name":"tucson "}`, `{"name":""}`] {
      expect the_admin().post("/sites", body).status() == 400
    }
  })
}

test "only the admin's token registers a site" {
  with_server(() => {
    for stranger in [anonymous(), with_token("guesser", "not-the-token-of-the-admin")] {
      expect stranger.post("/sites", `{"name":"tucson"}`).status() == 401
    }
  })
}

test "an account's token works until it's revoked, and its name is never reused" {
  with_server(() => {
    new_site("tucson")
    archive = new_account("noirlab", "archive", "tucson")
    expect archive.get("/sites").body == `{"sites":["tucson"]}`
    expect archive.post("/sites", `{"name":"my-basement"}`).status() == 403
    expect archive.post("/accounts", `{"name":"me","role":"operator"}`).status() == 403

    expect the_admin().delete("/accounts/noirlab").status() == 204
    expect archive.get("/sites").status() == 401
    expect the_admin().get("/accounts").json_at("accounts")
      == `[{"name":"noirlab","role":"archive","site":"tucson","revoked":true}]`
    expect refusal(the_admin().post("/accounts", `{"name":"noirlab","role":"operator"}`))
      == "409 name_taken"
    expect the_admin().delete("/accounts/nobody").status() == 404
  })
}

test "a revoked archive sends no more receipts, but its site's confirmations stand" {
  with_two_files(mountain => {
    for archive in [mountain.lyon, mountain.tucson] { confirm_all(archive, ["m"]) }
    expect the_admin().delete("/accounts/lyon").status() == 204
    expect mountain.lyon.post("/receipts", receipt("n", hundred_bytes)).status() == 401
    expect mountain.sites_of("m") == `["lyon","tucson"]`
    expect mountain.operator.post("/clearings", `{"files":["m","n"]}`).body
      == `{"cleared":["m"],"freed_bytes":100,"kept":["n"]}`
  })
}

test "a new account that's retried under its key is refused" {
  with_server(() => {
    admin = the_admin().with_header("idempotency-key", "add-guider")
    body = `{"name":"guider","role":"instrument"}`
    expect admin.post("/accounts", body).status() == 201
    expect refusal(admin.post("/accounts", body)) == "409 already_done"
  })
}

test "a token is shown once, and is never logged or saved, even for a retry" {
  with_server(() => {
    since = checkpoint()
    admin = the_admin().with_header("idempotency-key", "first-night")
    body = `{"name":"night-operator","role":"operator"}`
    token = admin.post("/accounts", body).text_at("token")
    expect not admin.post("/accounts", body).contains(token)

    operator = with_token("operator", token)
    expect operator.get("/tonight").status() == 200
    expect not operator.get("/accounts").contains(token)
    expect not the_admin().get("/accounts").contains(token)
    expect since.places_reached(token) == [] and count_writes_containing(token) == 0
    expect count_writes_containing("night-operator") > 0
  })
}

test "an archive has a registered site, and nobody else has one" {
  with_server(() => {
    new_site("tucson")
    for body, status in Map.of_pairs([
      (`{"name":"a","role":"archive"}`, 400),
      (`{"name":"a","role":"operator","site":"tucson"}`, 400),
      (`{"name":"a","role":"archive","site":"tuscon"}`, 422),
    ]) {
      expect the_admin().post("/accounts", body).status() == status
    }
  })
}
