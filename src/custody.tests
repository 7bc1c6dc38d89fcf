// Which copies count after a mishap with a disk, and which stop a wipe.
import json
import tasks
import server/scenarios { Reply, TestClient }
import ./scene { Mountain, check_disk, confirm, refusal, verdict, with_mountain }

with scenarios

// m31 is held, and Tucson has checked it on d1, which is there on trip 1.
fn with_checked_disk(scene: fn(Mountain)) {
  with_mountain(mountain => {
    mountain.expose("m31", "starlight")
    mountain.new_disk("d1")
    _ = mountain.load("d1", ["m31"])
    mountain.drive("d1", "tucson")
    expect good_line(mountain.tucson, 1) == "confirmed"
    scene(mountain)
  })
}

// These send a site's word on m31's copy on d1, and return the verdict.
fn good_line(archive: TestClient, trip: Int) -> Text {
  verdict(check_disk(archive, "d1", trip, "m31", "starlight"))
}

fn bad_line(archive: TestClient, trip: Int) -> Text {
  verdict(check_disk(archive, "d1", trip, "m31", "starblight"))
}

fn report_loss(reporter: TestClient, site: Str) -> Reply {
  reporter.post("/sites/{site}/losses", `{"files":["m31"]}`)
}

fn confirm_at_lyon_and_clear(mountain: Mountain) {
  expect confirm(mountain.lyon, "m31", "starlight") == "confirmed"
  expect mountain.clear("m31").json_at("cleared") == `["m31"]`
}

fn is_needed(mountain: Mountain) -> Bool {
  mountain.operator.get("/disks/d1/files").json_at("files.0.needed") == "true"
}

test "a last copy that's misread stops a wipe, and a later trip can confirm it" {
  with_checked_disk(mountain => {
    confirm_at_lyon_and_clear(mountain)
    expect verdict(report_loss(mountain.lyon, "lyon")) == "withdrawn"
    expect bad_line(mountain.tucson, 1) == "mismatch"
    expect good_line(mountain.tucson, 1) == "damaged"
    expect is_needed(mountain)
    expect refusal(mountain.report("d1", "wipe")) == "409 still_needed"

    mountain.drive("d1", "lyon")
    expect mountain.trip_of("d1") == 2 and mountain.disk_status_of("m31") == "damaged"
    expect good_line(mountain.lyon, 2) == "confirmed"
    expect mountain.status_of("m31") == "at_risk" and mountain.sites_of("m31") == `["lyon"]`
    expect refusal(mountain.report("d1", "wipe")) == "409 still_needed"
  })
}

test "a damaged copy isn't needed while a site has the file" {
  with_checked_disk(mountain => {
    confirm_at_lyon_and_clear(mountain)
    expect bad_line(mountain.tucson, 1) == "mismatch"
    expect mountain.status_of("m31") == "at_risk" and not is_needed(mountain)
    expect mountain.report("d1", "wipe").status() == 200
  })
}

test "a mismatch outweighs the good lines of its own trip, each time that there is one" {
  with_checked_disk(mountain => {
    for trip in 1..=2 {
      expect good_line(mountain.tucson, trip) == "confirmed"
      expect bad_line(mountain.tucson, trip) == "mismatch"
      expect good_line(mountain.tucson, trip) == "damaged" and mountain.sites_of("m31") == "[]"
      mountain.drive("d1", "tucson")
    }
  })
}

fn report_arrival(reporter: TestClient, at: Str, trip: Int) -> Reply {
  reporter.post("/disks/d1/arrival", json.object().put("trip", trip).put("at", at).finish())
}

// Where a reply says that the disk is, as in "at_site lyon 2".
fn whereabouts(reply: Reply) -> Text {
  "{reply.text_at("status")} {reply.text_at("at")} {reply.int_at("trip")}"
}

test "a disk that turns up at another site stops counting for the one that it left" {
  with_checked_disk(mountain => {
    arrival = report_arrival(mountain.lyon, "lyon", 1)
    expect arrival.status() == 200 and whereabouts(arrival) == "at_site lyon 2"
    expect mountain.disk_status_of("m31") == "unchecked" and mountain.sites_of("m31") == "[]"

    history = mountain.operator.get("/disks/d1/history")
    expect history.int_at("events.size") == 4
    for i, event in ["arrival", "departure"] {
      expect ["event", "place", "by"].map(field => history.text_at("events.{i}.{field}"))
        == [event, "lyon", "lyon"]
      expect history.int_at("events.{i}.trip") == 2
    }

    expect confirm(mountain.lyon, "m31", "starlight") == "confirmed"
    expect mountain.clear("m31").json_at("kept") == `["m31"]`
    expect refusal(check_disk(mountain.tucson, "d1", 1, "m31", "starlight")) == "409 wrong_trip"
    expect refusal(report_arrival(mountain.lyon, "lyon", 1)) == "409 wrong_trip"
    expect refusal(report_arrival(mountain.lyon, "lyon", 2)) == "409 at_site"
  })
}

test "a disk may turn up at the summit or from it, by a technician's word or its new site's" {
  with_checked_disk(mountain => {
    expect report_arrival(mountain.serena, each("lyon", "summit"), 1).status() == 403
    expect refusal(report_arrival(mountain.technician, "lion", 1)) == "422 unknown_site"
    expect mountain.sites_of("m31") == `["tucson"]`

    expect whereabouts(report_arrival(mountain.technician, "summit", 1)) == "at_summit summit 2"
    expect mountain.sites_of("m31") == "[]"
    expect refusal(report_arrival(mountain.technician, "summit", 2)) == "409 at_summit"

    expect whereabouts(report_arrival(mountain.tucson, "tucson", 2)) == "at_site tucson 3"
    expect mountain.disk_status_of("m31") == "unchecked"
  })
}

test "a receipt that races the disk's arrival elsewhere leaves no site counting" {
  with_checked_disk(mountain => {
    (_, arrival) = simulate(
      only: [],
      () => tasks.all(
        () => check_disk(mountain.tucson, "d1", 1, "m31", "starlight"),
        () => report_arrival(mountain.lyon, "lyon", 1),
      ),
    )

    expect arrival.status() == 200 and mountain.sites_of("m31") == "[]"
  })
}
