// Which copies count once a disk is misread, turns up elsewhere or goes missing, and which stop a
// wipe. A site's loss of a file is in losses.tests.
import json
import tasks
import server/scenarios { Reply, TestClient, kill, start }
import ./scene {
  bad_line, check_disk, confirm, good_line, hundred_bytes, refusal, report_loss, with_file_on_disk,
}

with scenarios

test "a last copy that's misread stops a wipe, and a later trip can confirm it" {
  with_file_on_disk(:clearable, mountain => {
    expect mountain.clear("m").json_at("cleared") == `["m"]`
    report_loss(mountain.lyon, "m")
    expect bad_line(mountain.tucson, 1) == "mismatch"
    expect good_line(mountain.tucson, 1) == "damaged"
    expect mountain.needs_copy_on("d1")
    expect refusal(mountain.report("d1", "wipe")) == "409 still_needed"

    mountain.drive("d1", "lyon")
    expect mountain.trip_of("d1") == 2 and mountain.disk_status_of("m") == "damaged"
    expect good_line(mountain.lyon, 2) == "confirmed"
    expect mountain.status_of("m") == "at_risk" and mountain.sites_of("m") == `["lyon"]`
    expect refusal(mountain.report("d1", "wipe")) == "409 still_needed"
  })
}

test "a damaged copy isn't needed while a site has the file" {
  with_file_on_disk(:clearable, mountain => {
    expect mountain.clear("m").json_at("cleared") == `["m"]`
    expect bad_line(mountain.tucson, 1) == "mismatch"
    expect mountain.status_of("m") == "at_risk" and not mountain.needs_copy_on("d1")
    expect mountain.report("d1", "wipe").status() == 200
  })
}

test "a mismatch outweighs the good lines of its own trip, each time that there is one" {
  with_file_on_disk(:checked, mountain => {
    for trip in 1..=2 {
      expect good_line(mountain.tucson, trip) == "confirmed"
      expect bad_line(mountain.tucson, trip) == "mismatch"
      expect good_line(mountain.tucson, trip) == "damaged" and mountain.sites_of("m") == "[]"
      mountain.drive("d1", "tucson")
    }
  })
}

test "a mismatch for a site's own storage leaves its disks alone" {
  with_file_on_disk(:checked, mountain => {
    expect confirm(mountain.tucson, "m", "misread") == "mismatch"
    expect mountain.disk_status_of("m") == "confirmed" and mountain.sites_of("m") == `["tucson"]`
  })
}

fn report_arrival(reporter: TestClient, at: Str, trip: Int) -> Reply {
  reporter.post("/disks/d1/arrival", json.object().put("trip", trip).put("at", at).finish())
}

// Where a reply says that the disk is, as in "at_site lyon 2".
fn whereabouts(reply: Reply) -> Text {
  "{reply.text_at("status")} {reply.text_at("at")} {reply.int_at("trip")}"
}

test "a disk that turns up at another site stops counting for the one that it left" {
  with_file_on_disk(:checked, mountain => {
    arrival = report_arrival(mountain.lyon, "lyon", 1)
    expect arrival.status() == 200 and whereabouts(arrival) == "at_site lyon 2"
    expect mountain.disk_status_of("m") == "unchecked" and mountain.sites_of("m") == "[]"

    history = mountain.operator.get("/disks/d1/history")
    expect history.int_at("events.size") == 4
    for i, event in ["arrival", "departure"] {
      expect ["event", "place", "by"].map(field => history.text_at("events.{i}.{field}"))
        == [event, "lyon", "lyon"]
      expect history.int_at("events.{i}.trip") == 2
    }

    expect confirm(mountain.lyon, "m", hundred_bytes) == "confirmed"
    expect mountain.clear("m").json_at("kept") == `["m"]`
    expect refusal(check_disk(mountain.tucson, "d1", 1, "m", hundred_bytes)) == "409 wrong_trip"
    expect refusal(report_arrival(mountain.lyon, "lyon", 1)) == "409 wrong_trip"
    expect refusal(report_arrival(mountain.lyon, "lyon", 2)) == "409 at_site"
  })
}

test "a disk may turn up at the summit or from it, by a technician's word or its new site's" {
  with_file_on_disk(:checked, mountain => {
    expect report_arrival(mountain.serena, each("lyon", "summit"), 1).status() == 403
    expect refusal(report_arrival(mountain.technician, "lion", 1)) == "422 unknown_site"
    expect mountain.sites_of("m") == `["tucson"]`

    expect whereabouts(report_arrival(mountain.technician, "summit", 1)) == "at_summit summit 2"
    expect mountain.sites_of("m") == "[]"
    expect refusal(report_arrival(mountain.technician, "summit", 2)) == "409 at_summit"

    expect whereabouts(report_arrival(mountain.tucson, "tucson", 2)) == "at_site tucson 3"
    expect mountain.disk_status_of("m") == "unchecked"
  })
}

test "a receipt that races the disk's arrival elsewhere leaves no site counting" {
  with_file_on_disk(:checked, mountain => {
    (_, arrival) = simulate(
      only: [],
      () => tasks.all(
        () => check_disk(mountain.tucson, "d1", 1, "m", hundred_bytes),
        () => report_arrival(mountain.lyon, "lyon", 1),
      ),
    )

    expect arrival.status() == 200 and mountain.sites_of("m") == "[]"
  })
}

test "the operator may report a disk lost, but may not move or wipe it" {
  with_file_on_disk(:checked, mountain => {
    operator = mountain.operator
    expect operator.post("/disks/d1/departure", `{"trip":1,"to":"lyon"}`).status() == 403
    expect report_arrival(operator, "lyon", 1).status() == 403
    expect operator.post("/disks/d1/wipe", `{"trip":1}`).status() == 403
    expect refusal(operator.post("/disks/d1/loss", `{"trip":0}`)) == "409 wrong_trip"

    reply = operator.post("/disks/d1/loss", `{"trip":1}`)
    expect reply.status() == 200 and reply.text_at("status") == "lost" and reply.int_at("trip") == 2
    expect mountain.sites_of("m") == "[]"
    expect refusal(operator.post("/disks/d1/loss", `{"trip":2}`)) == "409 lost"
  })
}

test "the operator may report a disk lost wherever it is" {
  with_file_on_disk(:checked, mountain => {
    place = each("summit", "lyon")
    mountain.depart("d1", place)
    if each(true, false) { mountain.arrive("d1", place) }
    expect mountain.operator.post("/disks/d1/loss", `{"trip":2}`).text_at("status") == "lost"
  })
}
