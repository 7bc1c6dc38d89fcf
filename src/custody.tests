// Which copies count after a mishap with a disk, and which stop a wipe.
import json
import tasks
import server/scenarios { Reply, TestClient, kill, start }
import ./scene {
  Mountain, bad_line, check_disk, confirm, good_line, hundred_bytes, names_in, naming, refusal,
  report_loss, with_file_on_disk, with_mountain,
}

with scenarios

fn confirm_at_lyon_and_clear(mountain: Mountain) {
  expect confirm(mountain.lyon, "m", hundred_bytes) == "confirmed"
  expect mountain.clear("m").json_at("cleared") == `["m"]`
}

fn is_needed(mountain: Mountain) -> Bool {
  mountain.operator.get("/disks/d1/files").json_at("files.0.needed") == "true"
}

test "a last copy that's misread stops a wipe, and a later trip can confirm it" {
  with_file_on_disk(:checked, mountain => {
    confirm_at_lyon_and_clear(mountain)
    report_loss(mountain.lyon, "m")
    expect bad_line(mountain.tucson, 1) == "mismatch"
    expect good_line(mountain.tucson, 1) == "damaged"
    expect is_needed(mountain)
    expect refusal(mountain.report("d1", "wipe")) == "409 still_needed"

    mountain.drive("d1", "lyon")
    expect mountain.trip_of("d1") == 2 and mountain.disk_status_of("m") == "damaged"
    expect good_line(mountain.lyon, 2) == "confirmed"
    expect mountain.status_of("m") == "at_risk" and mountain.sites_of("m") == `["lyon"]`
    expect refusal(mountain.report("d1", "wipe")) == "409 still_needed"
  })
}

test "a damaged copy isn't needed while a site has the file" {
  with_file_on_disk(:checked, mountain => {
    confirm_at_lyon_and_clear(mountain)
    expect bad_line(mountain.tucson, 1) == "mismatch"
    expect mountain.status_of("m") == "at_risk" and not is_needed(mountain)
    expect mountain.report("d1", "wipe").status() == 200
  })
}

test "a mismatch outweighs the good lines of its own trip, each time that there is one" {
  with_file_on_disk(:checked, mountain => {
    for trip in 1..=2 {
      expect good_line(mountain.tucson, trip) == "confirmed"
      expect bad_line(mountain.tucson, trip) == "mismatch"
      expect good_line(mountain.tucson, trip) == "damaged" and mountain.sites_of("m") == "[]"
      mountain.drive("d1", "tucson")
    }
  })
}

fn report_arrival(reporter: TestClient, at: Str, trip: Int) -> Reply {
  reporter.post("/disks/d1/arrival", json.object().put("trip", trip).put("at", at).finish())
}

// Where a reply says that the disk is, as in "at_site lyon 2".
fn whereabouts(reply: Reply) -> Text {
  "{reply.text_at("status")} {reply.text_at("at")} {reply.int_at("trip")}"
}

test "a disk that turns up at another site stops counting for the one that it left" {
  with_file_on_disk(:checked, mountain => {
    arrival = report_arrival(mountain.lyon, "lyon", 1)
    expect arrival.status() == 200 and whereabouts(arrival) == "at_site lyon 2"
    expect mountain.disk_status_of("m") == "unchecked" and mountain.sites_of("m") == "[]"

    history = mountain.operator.get("/disks/d1/history")
    expect history.int_at("events.size") == 4
    for i, event in ["arrival", "departure"] {
      expect ["event", "place", "by"].map(field => history.text_at("events.{i}.{field}"))
        == [event, "lyon", "lyon"]
      expect history.int_at("events.{i}.trip") == 2
    }

    expect confirm(mountain.lyon, "m", hundred_bytes) == "confirmed"
    expect mountain.clear("m").json_at("kept") == `["m"]`
    expect refusal(check_disk(mountain.tucson, "d1", 1, "m", hundred_bytes)) == "409 wrong_trip"
    expect refusal(report_arrival(mountain.lyon, "lyon", 1)) == "409 wrong_trip"
    expect refusal(report_arrival(mountain.lyon, "lyon", 2)) == "409 at_site"
  })
}

test "a disk may turn up at the summit or from it, by a technician's word or its new site's" {
  with_file_on_disk(:checked, mountain => {
    expect report_arrival(mountain.serena, each("lyon", "summit"), 1).status() == 403
    expect refusal(report_arrival(mountain.technician, "lion", 1)) == "422 unknown_site"
    expect mountain.sites_of("m") == `["tucson"]`

    expect whereabouts(report_arrival(mountain.technician, "summit", 1)) == "at_summit summit 2"
    expect mountain.sites_of("m") == "[]"
    expect refusal(report_arrival(mountain.technician, "summit", 2)) == "409 at_summit"

    expect whereabouts(report_arrival(mountain.tucson, "tucson", 2)) == "at_site tucson 3"
    expect mountain.disk_status_of("m") == "unchecked"
  })
}

test "a receipt that races the disk's arrival elsewhere leaves no site counting" {
  with_file_on_disk(:checked, mountain => {
    (_, arrival) = simulate(
      only: [],
      () => tasks.all(
        () => check_disk(mountain.tucson, "d1", 1, "m", hundred_bytes),
        () => report_arrival(mountain.lyon, "lyon", 1),
      ),
    )

    expect arrival.status() == 200 and mountain.sites_of("m") == "[]"
  })
}

test "a site that has lost a file doesn't count by a disk on its shelf" {
  with_file_on_disk(:checked, mountain => {
    expect confirm(mountain.lyon, "m", hundred_bytes) == "confirmed"
    expect mountain.operator.post("/sites/tucson/losses", naming("m")).json_at("files")
      == `[{"name":"m","verdict":"withdrawn","attempt":2}]`
    expect mountain.status_of("m") == "waiting" and mountain.sites_of("m") == `["lyon"]`
    expect mountain.disk_status_of("m") == "withdrawn"
    queue = mountain.tucson.get("/queue?to=tucson")
    expect names_in(queue) == ["m"] and queue.json_at("files.0.expected_sites") == "[]"

    kill()
    start([])
    expect good_line(mountain.tucson, 1) == "stale"
    expect mountain.clear("m").json_at("kept") == `["m"]`

    expect confirm(mountain.tucson, "m", hundred_bytes, attempt: 2) == "confirmed"
    expect mountain.status_of("m") == "clearable"
    expect good_line(mountain.tucson, 1) == "stale" and mountain.disk_status_of("m") == "withdrawn"
  })
}

test "a withdrawn copy stops a wipe, and can be checked on a later trip" {
  with_file_on_disk(:checked, mountain => {
    confirm_at_lyon_and_clear(mountain)
    report_loss(mountain.tucson, "m")
    expect mountain.status_of("m") == "at_risk" and is_needed(mountain)
    expect refusal(mountain.report("d1", "wipe")) == "409 still_needed"

    mountain.drive("d1", "serena")
    expect mountain.trip_of("d1") == 2 and mountain.disk_status_of("m") == "withdrawn"
    expect good_line(mountain.serena, 2) == "confirmed"
    expect mountain.status_of("m") == "cleared" and mountain.sites_of("m") == `["lyon","serena"]`
  })
}

test "a mismatch for a site's own storage leaves its disks alone" {
  with_file_on_disk(:checked, mountain => {
    expect confirm(mountain.tucson, "m", "misread") == "mismatch"
    expect mountain.disk_status_of("m") == "confirmed" and mountain.sites_of("m") == `["tucson"]`
  })
}

test "a loss withdraws the file on every disk at the site or on its way, and no other copy" {
  with_mountain(mountain => {
    for name in ["m", "n"] { mountain.expose(name, hundred_bytes) }
    for label in ["d1", "d2", "d3", "d4"] {
      mountain.new_disk(label, capacity_bytes: 200)
      expect mountain.load(label, ["m", "n"]).status() == 200
    }

    for (label, archive) in [("d1", mountain.tucson), ("d3", mountain.lyon)] {
      mountain.drive(label, archive.name)
      for name in ["m", "n"] { _ = check_disk(archive, label, 1, name, hundred_bytes) }
    }

    mountain.drive("d2", "tucson")
    mountain.depart("d4", "tucson")
    report_loss(mountain.tucson, "m")
    mountain.arrive("d4", "tucson")

    for (name, statuses) in [
      ("m", "withdrawn withdrawn confirmed withdrawn"),
      ("n", "confirmed unchecked confirmed unchecked"),
    ] {
      file = mountain.operator.get("/files/{name}")
      expect List.filled_by(4, i => file.text_at("disk_copies.{i}.status")).join(" ") == statuses
    }
  })
}

test "a mismatch for a withdrawn copy is believed, before or after the loss" {
  with_file_on_disk(:checked, mountain => {
    if each(true, false) { report_loss(mountain.tucson, "m") }
    expect bad_line(mountain.tucson, 1) == "mismatch"
    if each(true, false) { report_loss(mountain.tucson, "m") }
    expect mountain.disk_status_of("m") == "damaged" and good_line(mountain.tucson, 1) == "damaged"
  })
}

test "a loss also covers a copy that was damaged on an earlier trip" {
  with_file_on_disk(:checked, mountain => {
    _ = bad_line(mountain.tucson, 1)
    mountain.drive("d1", "lyon")
    report_loss(mountain.lyon, "m")
    expect good_line(mountain.lyon, 2) == "stale"
    expect mountain.disk_status_of("m") == "damaged" and mountain.sites_of("m") == "[]"

    mountain.drive("d1", "lyon")
    expect good_line(mountain.lyon, 3) == "confirmed"
  })
}

test "a disk's receipt that races a loss leaves the site off the file" {
  with_file_on_disk(:checked, mountain => {
    _ = simulate(
      only: [],
      () => tasks.all(
        () => good_line(mountain.tucson, 1),
        () => report_loss(mountain.operator, "m", site: "tucson"),
      ),
    )

    expect mountain.sites_of("m") == "[]"
  })
}

test "the operator may report a disk lost, but may not move or wipe it" {
  with_file_on_disk(:checked, mountain => {
    operator = mountain.operator
    expect operator.post("/disks/d1/departure", `{"trip":1,"to":"lyon"}`).status() == 403
    expect report_arrival(operator, "lyon", 1).status() == 403
    expect operator.post("/disks/d1/wipe", `{"trip":1}`).status() == 403
    expect refusal(operator.post("/disks/d1/loss", `{"trip":0}`)) == "409 wrong_trip"

    reply = operator.post("/disks/d1/loss", `{"trip":1}`)
    expect reply.status() == 200 and reply.text_at("status") == "lost" and reply.int_at("trip") == 2
    expect mountain.sites_of("m") == "[]"
    expect refusal(operator.post("/disks/d1/loss", `{"trip":2}`)) == "409 lost"
  })
}

test "the operator may report a disk lost wherever it is" {
  with_file_on_disk(:checked, mountain => {
    place = each("summit", "lyon")
    mountain.depart("d1", place)
    if each(true, false) { mountain.arrive("d1", place) }
    expect mountain.operator.post("/disks/d1/loss", `{"trip":2}`).text_at("status") == "lost"
  })
}
