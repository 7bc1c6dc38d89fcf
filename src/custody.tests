// Which copies count after a mishap with a disk, and which stop a wipe.
import server/scenarios { Reply, TestClient }
import ./scene { Mountain, check_disk, confirm, refusal, verdict, with_mountain }

with scenarios

// m31 is held, and Tucson has checked it on d1, which is there on trip 1.
fn with_checked_disk(scene: fn(Mountain)) {
  with_mountain(mountain => {
    mountain.expose("m31", "starlight")
    mountain.new_disk("d1")
    _ = mountain.load("d1", ["m31"])
    mountain.drive("d1", "tucson")
    expect good_line(mountain.tucson, 1) == "confirmed"
    scene(mountain)
  })
}

// These send a site's word on m31's copy on d1, and return the verdict.
fn good_line(archive: TestClient, trip: Int) -> Text {
  verdict(check_disk(archive, "d1", trip, "m31", "starlight"))
}

fn bad_line(archive: TestClient, trip: Int) -> Text {
  verdict(check_disk(archive, "d1", trip, "m31", "starblight"))
}

fn report_loss(reporter: TestClient, site: Str) -> Reply {
  reporter.post("/sites/{site}/losses", `{"files":["m31"]}`)
}

fn confirm_at_lyon_and_clear(mountain: Mountain) {
  expect confirm(mountain.lyon, "m31", "starlight") == "confirmed"
  expect mountain.clear("m31").json_at("cleared") == `["m31"]`
}

fn is_needed(mountain: Mountain) -> Bool {
  mountain.operator.get("/disks/d1/files").json_at("files.0.needed") == "true"
}

test "a last copy that's misread stops a wipe, and a later trip can confirm it" {
  with_checked_disk(mountain => {
    confirm_at_lyon_and_clear(mountain)
    expect verdict(report_loss(mountain.lyon, "lyon")) == "withdrawn"
    expect bad_line(mountain.tucson, 1) == "mismatch"
    expect good_line(mountain.tucson, 1) == "damaged"
    expect is_needed(mountain)
    expect refusal(mountain.report("d1", "wipe")) == "409 still_needed"

    mountain.drive("d1", "lyon")
    expect mountain.trip_of("d1") == 2 and mountain.disk_status_of("m31") == "damaged"
    expect good_line(mountain.lyon, 2) == "confirmed"
    expect mountain.status_of("m31") == "at_risk" and mountain.sites_of("m31") == `["lyon"]`
    expect refusal(mountain.report("d1", "wipe")) == "409 still_needed"
  })
}

test "a damaged copy isn't needed while a site has the file" {
  with_checked_disk(mountain => {
    confirm_at_lyon_and_clear(mountain)
    expect bad_line(mountain.tucson, 1) == "mismatch"
    expect mountain.status_of("m31") == "at_risk" and not is_needed(mountain)
    expect mountain.report("d1", "wipe").status() == 200
  })
}

test "a mismatch outweighs the good lines of its own trip, each time that there is one" {
  with_checked_disk(mountain => {
    for trip in 1..=2 {
      expect good_line(mountain.tucson, trip) == "confirmed"
      expect bad_line(mountain.tucson, trip) == "mismatch"
      expect good_line(mountain.tucson, trip) == "damaged" and mountain.sites_of("m31") == "[]"
      mountain.drive("d1", "tucson")
    }
  })
}
