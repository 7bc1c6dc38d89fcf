// What a site's loss of a file does to its copies on disks, at that site or on their way.
import tasks
import server/scenarios { TestClient, kill, start }
import ./scene {
  Mountain, bad_line, check_disk, confirm, good_line, hundred_bytes, names_in, naming, refusal,
  report_loss, set_capacity, with_disk_on_the_road, with_file_on_disk, with_mountain,
  with_two_files,
}

with scenarios

test "a site that has lost a file doesn't count by a disk on its shelf" {
  with_file_on_disk(:checked, mountain => {
    expect confirm(mountain.lyon, "m", hundred_bytes) == "confirmed"
    expect mountain.operator.post("/sites/tucson/losses", naming("m")).json_at("files")
      == `[{"name":"m","verdict":"withdrawn","attempt":2}]`
    expect mountain.status_of("m") == "waiting" and mountain.sites_of("m") == `["lyon"]`
    expect mountain.disk_status_of("m") == "withdrawn"
    queue = mountain.tucson.get("/queue?to=tucson")
    expect names_in(queue) == ["m"] and queue.json_at("files.0.expected_sites") == "[]"

    kill()
    start([])
    expect good_line(mountain.tucson, 1) == "stale"
    expect mountain.clear("m").json_at("kept") == `["m"]`

    expect confirm(mountain.tucson, "m", hundred_bytes, attempt: 2) == "confirmed"
    expect mountain.status_of("m") == "clearable"
    expect good_line(mountain.tucson, 1) == "stale" and mountain.disk_status_of("m") == "withdrawn"
  })
}

test "a withdrawn copy stops a wipe, and can be checked on a later trip" {
  with_file_on_disk(:clearable, mountain => {
    expect mountain.clear("m").json_at("cleared") == `["m"]`
    report_loss(mountain.tucson, "m")
    expect mountain.status_of("m") == "at_risk" and mountain.needs_copy_on("d1")
    expect refusal(mountain.report("d1", "wipe")) == "409 still_needed"

    mountain.drive("d1", "serena")
    expect mountain.trip_of("d1") == 2 and mountain.disk_status_of("m") == "withdrawn"
    expect good_line(mountain.serena, 2) == "confirmed"
    expect mountain.status_of("m") == "cleared" and mountain.sites_of("m") == `["lyon","serena"]`
  })
}

test "a loss withdraws the file on every disk at the site or on its way, and no other copy" {
  with_mountain(mountain => {
    for name in ["m", "n"] { mountain.expose(name, hundred_bytes) }
    for label in ["d1", "d2", "d3", "d4"] {
      mountain.new_disk(label, capacity_bytes: 200)
      expect mountain.load(label, ["m", "n"]).status() == 200
    }

    for (label, archive) in [("d1", mountain.tucson), ("d3", mountain.lyon)] {
      mountain.drive(label, archive.name)
      for name in ["m", "n"] { _ = check_disk(archive, label, 1, name, hundred_bytes) }
    }

    mountain.drive("d2", "tucson")
    mountain.depart("d4", "tucson")
    report_loss(mountain.tucson, "m")
    mountain.arrive("d4", "tucson")

    for (name, statuses) in [
      ("m", "withdrawn withdrawn confirmed withdrawn"),
      ("n", "confirmed unchecked confirmed unchecked"),
    ] {
      file = mountain.operator.get("/files/{name}")
      expect List.filled_by(4, i => file.text_at("disk_copies.{i}.status")).join(" ") == statuses
    }
  })
}

test "a mismatch for a withdrawn copy is believed, before or after the loss" {
  with_file_on_disk(:checked, mountain => {
    if each(true, false) { report_loss(mountain.tucson, "m") }
    expect bad_line(mountain.tucson, 1) == "mismatch"
    if each(true, false) { report_loss(mountain.tucson, "m") }
    expect mountain.disk_status_of("m") == "damaged" and good_line(mountain.tucson, 1) == "damaged"
  })
}

test "a loss also covers a copy that was damaged on an earlier trip" {
  with_file_on_disk(:checked, mountain => {
    _ = bad_line(mountain.tucson, 1)
    mountain.drive("d1", "lyon")
    report_loss(mountain.lyon, "m")
    expect good_line(mountain.lyon, 2) == "stale"
    expect mountain.disk_status_of("m") == "damaged" and mountain.sites_of("m") == "[]"

    mountain.drive("d1", "lyon")
    expect good_line(mountain.lyon, 3) == "confirmed"
  })
}

test "a disk's receipt that races a loss leaves the site off the file" {
  with_file_on_disk(:checked, mountain => {
    _ = simulate(
      only: [],
      () => tasks.all(
        () => good_line(mountain.tucson, 1),
        () => report_loss(mountain.operator, "m", site: "tucson"),
      ),
    )

    expect mountain.sites_of("m") == "[]"
  })
}

test "a receipt that was refused before a loss is stale once its disk has arrived" {
  with_disk_on_the_road(mountain => {
    tucson = mountain.tucson
    expect refusal(check_disk(tucson, "d1", 1, "m", hundred_bytes)) == "409 in_transit"
    report_loss(tucson, "m")
    expect mountain.disk_status_of("m") == "in_transit"
    queue = tucson.get("/queue?to=tucson")
    expect names_in(queue) == ["m", "n"] and queue.int_at("files.0.lacking") == 1
    expect queue.json_at("files.0.expected_sites") == "[]"
    expect queue.json_at("files.1.expected_sites") == `["tucson"]`

    kill()
    start([])
    mountain.arrive("d1", "tucson")
    expect mountain.disk_status_of("m") == "withdrawn"
    expect good_line(tucson, 1) == "stale" and good_line(tucson, 1, "n") == "confirmed"
    clearing = mountain.operator.post("/clearings", `{"files":["m","n"]}`)
    expect clearing.json_at("kept") == `["m"]` and clearing.json_at("cleared") == `["n"]`
    expect confirm(tucson, "m", hundred_bytes, attempt: 2) == "confirmed"
  })
}

test "a loss doesn't touch a travelling copy at any other site" {
  with_disk_on_the_road(mountain => {
    report_loss(mountain.lyon, "m")
    expect mountain.lyon.get("/queue").json_at("files.0.expected_sites") == `["tucson"]`
    mountain.arrive("d1", "tucson")
    expect good_line(mountain.tucson, 1) == "confirmed"
  })
}

test "a loss covers a disk that was bound elsewhere, but only on that trip" {
  with_disk_on_the_road(mountain => {
    report_loss(mountain.lyon, "m")
    mountain.arrive("d1", "lyon")
    expect good_line(mountain.lyon, 1) == "stale"
    mountain.drive("d1", "summit")
    expect mountain.trip_of("d1") == 2 and mountain.disk_status_of("m") == "at_summit"
    mountain.drive("d1", "lyon")
    expect good_line(mountain.lyon, 3) == "confirmed"
  })
}

test "a loss covers a lost disk that turns up at the site" {
  with_disk_on_the_road(mountain => {
    expect mountain.report("d1", "loss").int_at("trip") == 2
    report_loss(mountain.tucson, "m")
    mountain.arrive("d1", "tucson")
    expect good_line(mountain.tucson, 2) == "stale"
    expect good_line(mountain.tucson, 2, "n") == "confirmed"
  })
}

// Tucson confirmed n on d1 and reported m lost. d1 is home on trip 2, and booked for Tucson again.
fn with_lost_copy_at_home(scene: fn(Mountain)) {
  with_disk_on_the_road(mountain => {
    set_capacity(200)
    mountain.set_goal(200)
    mountain.arrive("d1", "tucson")
    expect good_line(mountain.tucson, 1, "n") == "confirmed"
    report_loss(mountain.tucson, "m")
    mountain.drive("d1", "summit")
    mountain.book("d1", "tucson")
    scene(mountain)
  })
}

test "a copy that was reported lost isn't counted on until it's loaded again" {
  with_lost_copy_at_home(mountain => {
    technician = mountain.technician
    expect mountain.disk_status_of("m") == "withdrawn"
    expect technician.get("/disks/d1").int_at("used_bytes") == 200
    expect mountain.queue("disk=d1") == ["m"]
    goal = technician.get("/goal")
    expect goal.int_at("short_bytes") == 200 and names_in(goal) == ["m"]
    expect goal.json_at("coming") == `{"files":1,"bytes":100}`

    expect mountain.load("d1", ["m"]).status() == 200
    expect mountain.disk_status_of("m") == "at_summit"
    expect technician.get("/goal").int_at("coming.files") == 2
    expect mountain.queue("disk=d1").is_empty()
  })
}

test "a copy that was reported lost travels as withdrawn, until a later trip confirms it" {
  with_lost_copy_at_home(mountain => {
    mountain.depart("d1", "tucson")
    expect mountain.disk_status_of("m") == "withdrawn"
    queue = mountain.tucson.get("/queue")
    expect names_in(queue) == ["m", "n"] and queue.json_at("files.0.expected_sites") == "[]"

    mountain.arrive("d1", "tucson")
    expect good_line(mountain.tucson, 3) == "confirmed"
    mountain.depart("d1", "summit")
    expect mountain.disk_status_of("m") == "in_transit"
  })
}

test "a withdrawn copy that has come home stops a wipe and a removal while its file needs it" {
  with_disk_on_the_road(mountain => {
    mountain.arrive("d1", "tucson")
    expect good_line(mountain.tucson, 1) == "confirmed"
    expect mountain.clear("m").json_at("cleared") == `["m"]`
    report_loss(mountain.tucson, "m")
    mountain.drive("d1", "summit")
    expect mountain.disk_status_of("m") == "withdrawn"
    expect refusal(mountain.report("d1", "wipe")) == "409 still_needed"
    expect refusal(mountain.take_off("d1", ["m"])) == "409 still_needed"

    expect confirm(mountain.tucson, "m", hundred_bytes, attempt: 2) == "confirmed"
    expect mountain.take_off("d1", ["m"]).status() == 200
      and mountain.disk_status_of("m") == "wiped"
  })
}

test "a second loss, while a withdrawn copy is on its way back, makes that trip's line stale" {
  with_lost_copy_at_home(mountain => {
    mountain.depart("d1", "tucson")
    report_loss(mountain.tucson, "m")
    mountain.arrive("d1", "tucson")
    expect good_line(mountain.tucson, 3) == "stale"
    mountain.drive("d1", "summit")
    expect mountain.disk_status_of("m") == "withdrawn"
  })
}

type Stop = summit | tucson | lyon
type Report = departure(Stop) | arrival(Stop) | disappearance | loss_at_lyon

// A report that doesn't fit where the disk is gets refused, and changes nothing.
fn Report.send(self, mountain: Mountain) {
  match self {
    :departure(stop) => _ = mountain.report("d1", "departure", [("to", stop.name)])
    :arrival(stop) => _ = mountain.report("d1", "arrival", [("at", stop.name)])
    :disappearance => _ = mountain.report("d1", "loss")
    :loss_at_lyon => report_loss(mountain.lyon, "m")
  }
}

fn every_report() -> List<Report> {
  moves = Stop.all.flat_map(stop => [Report.departure(stop), Report.arrival(stop)])
  moves + [Report.disappearance, Report.loss_at_lyon]
}

test "wherever a disk goes, no receipt from before a loss makes the site count again" {
  set_time_limit(120s)
  (before, after) = (each(every_report()), each(every_report()))
  with_disk_on_the_road(mountain => {
    if before is :departure(_) { mountain.arrive("d1", "tucson") }
    before.send(mountain)
    last_trip = mountain.trip_of("d1")
    _ = check_disk(mountain.tucson, "d1", last_trip, "m", hundred_bytes)
    report_loss(mountain.tucson, "m")

    for report in [after, :arrival(:tucson)] {
      report.send(mountain)
      for trip in 0..=last_trip {
        _ = check_disk(mountain.tucson, "d1", trip, "m", hundred_bytes)
      }

      _ = confirm(mountain.tucson, "m", hundred_bytes)
      expect not mountain.sites_of("m").contains("tucson")
    }
  })
}

test "each site's loss covers a travelling copy, whichever came last" {
  with_disk_on_the_road(mountain => {
    for archive in [mountain.tucson, mountain.lyon] { report_loss(archive, "m") }
    archive = each(mountain.tucson, mountain.lyon)
    mountain.arrive("d1", archive.name)
    expect good_line(archive, 1) == "stale"
  })
}

test "a copy that was on its way home during a loss may be booked for that site" {
  with_disk_on_the_road(mountain => {
    report_loss(mountain.tucson, "m")
    mountain.arrive("d1", "summit")
    mountain.book("d1", "tucson")
    expect mountain.disk_status_of("m") == "at_summit"
    expect mountain.lyon.get("/goal").int_at("coming.files") == 2
  })
}

test "a late arrival of a disk that has come home begins a trip that the loss doesn't cover" {
  with_two_files(mountain => {
    tucson = mountain.tucson
    expect mountain.load("d1", ["m"]).status() == 200
    mountain.depart("d1", "tucson")
    report_loss(tucson, "m")
    mountain.arrive("d1", "summit")
    expect mountain.load("d1", ["n"]).int_at("trip") == 1

    late = tucson.post("/disks/d1/arrival", `{"trip":1,"at":"tucson"}`)
    expect late.status() == 200 and late.text_at("at") == "tucson" and late.int_at("trip") == 2
    for name in ["m", "n"] { expect mountain.disk_status_of(name) == "unchecked" }
    expect refusal(check_disk(tucson, "d1", 1, "m", hundred_bytes)) == "409 wrong_trip"
  })
}

test "a loss that races the disk's arrival and its receipt leaves the site off the file" {
  with_disk_on_the_road(mountain => {
    _ = simulate(
      only: [],
      () => tasks.all(
        () => mountain.arrive("d1", "tucson"),
        () => check_disk(mountain.tucson, "d1", 1, "m", hundred_bytes),
        () => report_loss(mountain.tucson, "m"),
      ),
    )

    expect good_line(mountain.tucson, 1) == "stale" and mountain.sites_of("m") == `["lyon"]`
  })
}
