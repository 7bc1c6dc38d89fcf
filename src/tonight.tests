import server/scenarios
import ./scene { Mountain, check_disk, confirm, set_capacity, the_admin, with_mountain }

with scenarios

// Of 20 bytes, 4 are free, 7 are waiting for receipts, and 9 can be cleared.
fn with_full_mountain(scene: fn(Mountain)) {
  with_mountain(mountain => {
    set_capacity(20)
    mountain.expose("oldest", "1234567", "night=2027-01-01")
    mountain.expose_and_confirm("new", "1234", "night=2027-02-28")
    mountain.expose_and_confirm("old", "12345", "night=2027-02-01")
    scene(mountain)
  })
}

test "the plan clears the oldest safe files, and no more than tonight needs" {
  with_full_mountain(mountain => {
    for (need, files, short) in [
      (0, "[]", 0),
      (4, "[]", 0),
      (5, `["old"]`, 0),
      (9, `["old"]`, 0),
      (10, `["old","new"]`, 0),
      (13, `["old","new"]`, 0),
      (30, `["old","new"]`, 17),
    ] {
      reply = mountain.operator.get("/tonight?need_bytes={need}")
      expect reply.json_at("files") == files and reply.int_at("short_bytes") == short
    }

    expect mountain.operator.get("/tonight?need_bytes=-1").status() == 400
  })
}

test "with no need given, the plan has everything that can go, and following it makes the room" {
  with_full_mountain(mountain => {
    reply = mountain.operator.get("/tonight")
    expect reply.int_at("free_bytes") == 4 and reply.json_at("waiting") == `{"files":1,"bytes":7}`
    expect reply.json_at("clearable") == `{"files":2,"bytes":9}`
    expect reply.json_at("to_clear") == `{"files":2,"bytes":9}`

    cleared = mountain.operator.post("/clearings", "\{\"files\":{reply.json_at("files")}}")
    expect cleared.int_at("freed_bytes") == 9
    expect mountain.operator.get("/tonight").int_at("free_bytes") == 13
    mountain.expose("tonight", "x".repeat(13))
  })
}

test "the plan allows for a capacity that was lowered below what's in use" {
  with_full_mountain(mountain => {
    set_capacity(10)
    reply = mountain.operator.get("/tonight?need_bytes=0")
    expect reply.int_at("free_bytes") == -6 and reply.json_at("files") == `["old","new"]`
  })
}

test "the operator is told of cleared files that have since fallen short" {
  with_mountain(mountain => {
    mountain.expose_and_confirm("archived", "x")
    mountain.expose("on-disk", "x")
    mountain.new_disk("d1")
    _ = mountain.load("d1", ["on-disk"])
    mountain.drive("d1", "tucson")
    _ = check_disk(mountain.tucson, "d1", 1, "on-disk", "x")
    _ = confirm(mountain.lyon, "on-disk", "x")
    for name in ["archived", "on-disk"] { _ = mountain.clear(name) }
    expect mountain.operator.get("/tonight").int_at("at_risk_files") == 0

    _ = mountain.report("d1", "loss")
    expect mountain.operator.get("/tonight").int_at("at_risk_files") == 1
    _ = the_admin().patch("/policy", `{"required_sites":3}`)
    expect mountain.operator.get("/tonight").int_at("at_risk_files") == 2
  })
}
