import server/scenarios { move_clock }
import ./scene { Mountain, confirm, refusal, with_mountain }

with scenarios

fn first_copy_of(mountain: Mountain, name: Str) -> Text {
  mountain.operator.get("/files/{name}").text_at("site_copies.0.status")
}

test "a pickup counts as no site, lapses after six hours, and can still end in a receipt" {
  with_mountain(mountain => {
    mountain.expose("a", "starlight")
    expect mountain.tucson.post("/pickups", `{"files":["a"]}`).json_at("files")
      == `[{"name":"a","attempt":1}]`
    expect mountain.tucson.get("/files/a/content").body == "starlight"
    move_clock(6h - 1m)
    expect first_copy_of(mountain, "a") == "pulling" and mountain.sites_of("a") == "[]"
    move_clock(1m)
    expect first_copy_of(mountain, "a") == "lapsed"
    expect confirm(mountain.tucson, "a", "starlight") == "confirmed"
  })
}

test "a pickup after a bad copy gives the new attempt, and one after a good copy keeps it" {
  with_mountain(mountain => {
    mountain.expose("a", "starlight")
    _ = confirm(mountain.tucson, "a", "starl")
    expect mountain.tucson.post("/pickups", `{"files":["a"]}`).int_at("files.0.attempt") == 2
    expect confirm(mountain.tucson, "a", "starlight", attempt: 1) == "stale"
    expect confirm(mountain.tucson, "a", "starlight", attempt: 2) == "confirmed"

    _ = mountain.tucson.post("/pickups", `{"files":["a"]}`)
    expect first_copy_of(mountain, "a") == "confirmed"
  })
}

test "only a file that's still on the mountain can be picked up" {
  with_mountain(mountain => {
    mountain.expose_and_confirm("a", "starlight")
    _ = mountain.clear("a")
    expect refusal(mountain.serena.post("/pickups", `{"files":["a"]}`)) == "409 cleared"
    expect refusal(mountain.serena.post("/pickups", `{"files":["b"]}`)) == "422 unknown_file"
  })
}
