import tasks
import server/scenarios
import ./scene { names_in, refusal, sha256_of, with_mountain }

with scenarios

test "a file's copy is wherever its disk is" {
  with_mountain(mountain => {
    mountain.expose("a", "starlight")
    mountain.new_disk("d1")
    expect mountain.load("d1", ["a", "a"]).int_at("used_bytes") == 9
    expect mountain.disk_status_of("a") == "at_summit"
    mountain.depart("d1", "tucson")
    expect mountain.disk_status_of("a") == "in_transit"
    _ = mountain.report("d1", "loss")
    expect mountain.disk_status_of("a") == "lost"
    mountain.arrive("d1", "lyon")
    expect mountain.operator.get("/files/a").json_at("disk_copies")
      == `[{"disk":"d1","status":"unchecked","at":"lyon"}]`
    expect mountain.sites_of("a") == "[]"

    manifest = mountain.lyon.get("/disks/d1/files")
    expect manifest.int_at("trip") == 2 and names_in(manifest) == ["a"]
    expect manifest.text_at("files.0.sha256") == sha256_of("starlight")
  })
}

test "a load is saved whole or not at all" {
  with_mountain(mountain => {
    mountain.expose("a", "starlight")
    mountain.expose("b", "xy")
    mountain.expose_and_confirm("gone", "x")
    _ = mountain.clear("gone")
    mountain.new_disk("d1", capacity_bytes: 10)

    expect refusal(mountain.load("d1", ["a", "b"])) == "409 disk_full"
    expect refusal(mountain.load("d1", ["a", "typo"])) == "422 unknown_file"
    reply = mountain.load("d1", ["a", "gone"])
    expect refusal(reply) == "409 cleared" and reply.text_at("file") == "gone"
    expect mountain.technician.get("/disks/d1").int_at("files") == 0
  })
}

test "a load that races the disk's departure is on the manifest only if it was accepted" {
  with_mountain(mountain => {
    mountain.expose("a", "starlight")
    mountain.new_disk("d1")
    (reply, _) = simulate(
      only: [],
      () => tasks.all(
        () => mountain.technician.post("/disks/d1/files", `{"trip":0,"files":["a"]}`),
        () => mountain.technician.post("/disks/d1/departure", `{"trip":0,"to":"lyon"}`),
      ),
    )

    loaded = mountain.lyon.get("/disks/d1/files").int_at("files.size")
    expect (reply.status(), loaded) is (200, 1) | (409, 0)
    expect refusal(mountain.load("d1", ["a"])) == "409 in_transit"
  })
}
