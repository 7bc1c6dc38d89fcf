import tasks
import server/scenarios { Reply, kill, start }
import ./scene {
  Mountain, bad_line, check_disk, confirm_all, good_line, hundred_bytes, names_in, refusal,
  report_loss, sha256_of, verdict, with_mountain, with_two_files,
}

with scenarios

test "a file's copy is wherever its disk is" {
  with_mountain(mountain => {
    mountain.expose("a", "starlight")
    mountain.new_disk("d1")
    expect mountain.load("d1", ["a", "a"]).int_at("used_bytes") == 9
    expect mountain.disk_status_of("a") == "at_summit"
    mountain.depart("d1", "tucson")
    expect mountain.disk_status_of("a") == "in_transit"
    _ = mountain.report("d1", "loss")
    expect mountain.disk_status_of("a") == "lost"
    mountain.arrive("d1", "lyon")
    expect mountain.operator.get("/files/a").json_at("disk_copies")
      == `[{"disk":"d1","status":"unchecked","at":"lyon"}]`
    expect mountain.sites_of("a") == "[]"

    manifest = mountain.lyon.get("/disks/d1/files")
    expect manifest.int_at("trip") == 2 and names_in(manifest) == ["a"]
    expect manifest.text_at("files.0.sha256") == sha256_of("starlight")
  })
}

test "a load is saved whole or not at all" {
  with_mountain(mountain => {
    mountain.expose("a", "starlight")
    mountain.expose("b", "xy")
    mountain.expose_and_confirm("gone", "x")
    _ = mountain.clear("gone")
    mountain.new_disk("d1", capacity_bytes: 10)

    expect refusal(mountain.load("d1", ["a", "b"])) == "409 disk_full"
    expect refusal(mountain.load("d1", ["a", "typo"])) == "422 unknown_file"
    reply = mountain.load("d1", ["a", "gone"])
    expect refusal(reply) == "409 cleared" and reply.text_at("file") == "gone"
    expect mountain.technician.get("/disks/d1").int_at("files") == 0
  })
}

test "a load, a removal and a booking are checked for their trip, and then for the summit" {
  with_two_files(mountain => {
    expect mountain.report("d1", "departure", [("to", "Lyon")]).status() == 400
    mountain.depart("d1", "tucson")
    for (route, field) in [
      ("files", `"files":["typo"]`),
      ("removals", `"files":["typo"]`),
      ("booking", `"to":"lion"`),
    ] {
      for trip, expected in ["409 wrong_trip", "409 in_transit"] {
        reply = mountain.technician.post("/disks/d1/{route}", "\{\"trip\":{trip},{field}}")
        expect refusal(reply) == expected
      }
    }
  })
}

test "a load that's retried under its key gets its first reply, and loads nothing" {
  with_two_files(mountain => {
    retrying = mountain.technician.with_header("idempotency-key", "load-m")
    (path, body) = ("/disks/d1/files", `{"trip":0,"files":["m"]}`)
    first = retrying.post(path, body)
    expect mountain.take_off("d1", ["m"]).status() == 200

    retry = retrying.post(path, body)
    expect retry.status() == 200 and retry.body == first.body and retry.int_at("files") == 1
    expect mountain.technician.get("/disks/d1").int_at("files") == 0
  })
}

test "a load that races the disk's departure is on the manifest only if it was accepted" {
  with_mountain(mountain => {
    mountain.expose("a", "starlight")
    mountain.new_disk("d1")
    (reply, _) = simulate(
      only: [],
      () => tasks.all(
        () => mountain.technician.post("/disks/d1/files", `{"trip":0,"files":["a"]}`),
        () => mountain.technician.post("/disks/d1/departure", `{"trip":0,"to":"lyon"}`),
      ),
    )

    loaded = mountain.lyon.get("/disks/d1/files").int_at("files.size")
    expect (reply.status(), loaded) is (200, 1) | (409, 0)
    expect refusal(mountain.load("d1", ["a"])) == "409 in_transit"
  })
}

// The files "a" to "d" are held, and the first three fill d1, which is at the summit.
fn with_full_disk(play: fn(Mountain)) {
  scene.with_two_sites(mountain => {
    for name in ["a", "b", "c", "d"] { mountain.expose(name, hundred_bytes) }
    mountain.new_disk("d1", capacity_bytes: 300)
    expect mountain.load("d1", ["a", "b", "c"]).status() == 200
    play(mountain)
  })
}

fn on_d1(mountain: Mountain) -> List<Text> { names_in(mountain.operator.get("/disks/d1/files")) }

fn files_and_bytes(shown: Reply) -> (Int, Int) {
  (shown.int_at("files"), shown.int_at("used_bytes"))
}

fn archive_and_clear(mountain: Mountain, name: Text) {
  for archive in [mountain.lyon, mountain.tucson] { confirm_all(archive, [name]) }
  expect mountain.clear(name).int_at("freed_bytes") == 100
}

// Tucson reports a mismatch for the file, and d1 comes home on trip 2.
fn bring_back_damaged(mountain: Mountain, name: Str) {
  mountain.drive("d1", "tucson")
  expect bad_line(mountain.tucson, 1, name) == "mismatch"
  mountain.drive("d1", "summit")
}

test "a file that's taken off leaves the disk for good, and its room can be used again" {
  with_full_disk(mountain => {
    expect mountain.queue("disk=d1").is_empty()
    reply = mountain.take_off("d1", ["b"])
    expect reply.int_at("trip") == 0 and files_and_bytes(reply) == (2, 200)

    kill()
    start([])
    expect mountain.operator.get("/disks/d1").body == reply.body and on_d1(mountain) == ["a", "c"]
    expect mountain.operator.get("/disks/d1/history").json_at("events") == "[]"
    expect mountain.operator.get("/files/b").json_at("disk_copies")
      == `[{"disk":"d1","status":"wiped"}]`
    expect mountain.queue("disk=d1") == ["b"]
    expect mountain.load("d1", ["d"]).status() == 200
  })
}

test "a removal passes over what isn't on the disk, and the file may be loaded again" {
  with_full_disk(mountain => {
    for _ in 0..2 {
      expect mountain.take_off("d1", ["b", "b", "d"]).status() == 200
      expect on_d1(mountain) == ["a", "c"]
    }

    expect mountain.operator.get("/files/d").json_at("disk_copies") == "[]"
    expect files_and_bytes(mountain.load("d1", ["b"])) == (3, 300)
    expect mountain.disk_status_of("b") == "at_summit"
  })
}

test "a removal is refused as a load is, and then changes nothing" {
  with_full_disk(mountain => {
    (technician, path) = (mountain.technician, "/disks/d1/removals")
    body = `{"trip":0,"files":["a"]}`
    for client in [mountain.operator, mountain.tucson] {
      expect client.post(path, body).status() == 403
    }

    expect technician.post("/disks/d9/removals", body).status() == 404
    expect refusal(technician.post(path, `{"trip":1,"files":["a"]}`)) == "409 wrong_trip"
    reply = mountain.take_off("d1", ["a", "typo"])
    expect refusal(reply) == "422 unknown_file" and reply.text_at("file") == "typo"
    too_many = List.filled(1001, "a")
    expect refusal(mountain.take_off("d1", too_many)) == refusal(mountain.load("d1", too_many))

    mountain.depart("d1", "tucson")
    expect refusal(mountain.take_off("d1", ["a"])) == "409 in_transit"
    mountain.arrive("d1", "tucson")
    expect refusal(mountain.take_off("d1", ["a"])) == "409 at_site"
    _ = mountain.report("d1", "loss")
    expect refusal(mountain.take_off("d1", ["a"])) == "409 lost"
    expect on_d1(mountain) == ["a", "b", "c"]
  })
}

test "a file that's taken off a booked disk is expected nowhere, and the booking stays" {
  with_full_disk(mountain => {
    booked = mountain.report("d1", "booking", [("to", "tucson")])
    expect mountain.queue("to=tucson") == ["d", "a", "b", "c"]
    reply = mountain.take_off("d1", ["b"])
    queue = mountain.tucson.get("/queue?to=tucson")
    expect names_in(queue) == ["b", "d", "a", "c"]
    expect queue.json_at("files.0.expected_sites") == "[]" and queue.int_at("files.0.lacking") == 2
    expect mountain.operator.get("/disks/d1").body == reply.body
    for field in ["booked_for", "booked_until"] {
      expect reply.text_at(field) == booked.text_at(field)
    }
  })
}

test "a copy that was taken off can't be confirmed, but the file's copy on another disk can" {
  with_full_disk(mountain => {
    mountain.new_disk("d2")
    _ = mountain.load("d2", ["b"])
    _ = mountain.take_off("d1", ["b"])
    for label in ["d1", "d2"] { mountain.drive(label, "tucson") }
    expect good_line(mountain.tucson, 1, "a") == "confirmed"
    expect good_line(mountain.tucson, 1, "b") == "not_on_disk"
    expect mountain.sites_of("b") == "[]"
    expect verdict(check_disk(mountain.tucson, "d2", 1, "b", hundred_bytes)) == "confirmed"
  })
}

test "a cleared file that has its sites may be taken off" {
  with_full_disk(mountain => {
    archive_and_clear(mountain, "a")
    expect mountain.take_off("d1", ["a"]).status() == 200 and on_d1(mountain) == ["b", "c"]
    expect mountain.status_of("a") == "cleared" and mountain.sites_of("a") == `["lyon","tucson"]`
  })
}

test "a damaged copy may be taken off" {
  with_full_disk(mountain => {
    bring_back_damaged(mountain, "c")
    reply = mountain.take_off("d1", ["c"])
    expect reply.int_at("trip") == 2 and files_and_bytes(reply) == (2, 200)
    expect mountain.status_of("c") == "waiting" and mountain.disk_status_of("c") == "wiped"
  })
}

test "a removal is refused whole while a cleared file needs one of its copies" {
  with_full_disk(mountain => {
    archive_and_clear(mountain, "b")
    report_loss(mountain.operator, "b", site: "lyon")
    reply = mountain.take_off("d1", ["a", "b"])
    expect refusal(reply) == "409 still_needed" and reply.text_at("file") == "b"
    expect refusal(mountain.take_off("d1", ["b", "typo"])) == "422 unknown_file"
    expect on_d1(mountain) == ["a", "b", "c"]

    expect mountain.take_off("d1", ["a"]).status() == 200
    expect scene.confirm(mountain.lyon, "b", hundred_bytes, attempt: 2) == "confirmed"
    expect mountain.take_off("d1", ["b"]).status() == 200 and on_d1(mountain) == ["c"]
  })
}

test "a cleared file's damaged copy has to stay only if no site has the file" {
  with_full_disk(mountain => {
    bring_back_damaged(mountain, "c")
    archive_and_clear(mountain, "c")
    report_loss(mountain.operator, "c", site: "lyon")
    if each(true, false) {
      report_loss(mountain.operator, "c", site: "tucson")
      expect refusal(mountain.take_off("d1", ["c"])) == "409 still_needed"
    } else {
      expect mountain.take_off("d1", ["c"]).int_at("files") == 2
    }
  })
}

test "a file at risk is passed over too, if it has no copy on the disk" {
  with_full_disk(mountain => {
    _ = mountain.take_off("d1", ["a"])
    _ = mountain.report("d1", "wipe")
    name = each("a", "b", "d")  // taken off, wiped, and never loaded
    archive_and_clear(mountain, name)
    report_loss(mountain.operator, name, site: "lyon")
    expect mountain.take_off("d1", [name]).status() == 200
  })
}

test "a removal that's retried under its key doesn't release a copy that has since become needed" {
  with_full_disk(mountain => {
    retrying = mountain.technician.with_header("idempotency-key", "remove-a")
    (path, body) = ("/disks/d1/removals", `{"trip":0,"files":["a"]}`)
    expect retrying.post(path, body).status() == 200

    _ = mountain.load("d1", ["a"])
    archive_and_clear(mountain, "a")
    report_loss(mountain.operator, "a", site: "lyon")
    expect refusal(retrying.post(path, body)) == "409 still_needed"
  })
}

test "a removal that races the disk's departure takes the file off only if it was accepted" {
  with_full_disk(mountain => {
    (reply, _) = simulate(
      only: [],
      () => tasks.all(
        () => mountain.technician.post("/disks/d1/removals", `{"trip":0,"files":["a"]}`),
        () => mountain.technician.post("/disks/d1/departure", `{"trip":0,"to":"lyon"}`),
      ),
    )

    expect (reply.status(), on_d1(mountain).has("a")) is (200, false) | (409, true)
  })
}
