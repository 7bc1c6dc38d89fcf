import tasks
import server/scenarios { TestClient }
import ./scene {
  bad_line, check_disk, confirm, good_line, hundred_bytes, refusal, with_file_on_disk,
  with_mountain, with_two_files,
}

with scenarios

test "a disk is followed down the mountain, lost, and found somewhere else" {
  with_mountain(mountain => {
    mountain.new_disk("d1")
    technician = mountain.technician
    expect technician.post("/disks/d1/departure", `{"trip":0,"to":"tucson"}`).body
      == `{"label":"d1","status":"in_transit","to":"tucson","trip":1,"capacity_bytes":100,"used_bytes":0,"files":0}`
    expect technician.post("/disks/d1/loss", `{"trip":1}`).text_at("status") == "lost"
    expect mountain.lyon.post("/disks/d1/arrival", `{"trip":2,"at":"lyon"}`).status() == 200
    expect mountain.operator.get("/disks").json_at("disks")
      == `[{"label":"d1","status":"at_site","at":"lyon","trip":2,"capacity_bytes":100,"used_bytes":0,"files":0}]`

    history = mountain.operator.get("/disks/d1/history")
    expect List.filled_by(history.int_at("events.size"), i => history.text_at("events.{i}.event"))
      == ["arrival", "loss", "departure"]
    expect history.text_at("events.0.by") == "lyon"
      and history.text_at("events.2.place") == "tucson"
  })
}

// Follows a list's `next` with `limit=1`, and returns a field of each page's item.
fn read_pages(client: TestClient, path: Str, list: Str, field: Str) -> List<Text> {
  var found = List<Text>(), from = ""
  loop {
    page = client.get("{path}?limit=1&from={from}")
    expect page.int_at("{list}.size") == 1
    found.push(page.text_at("{list}.0.{field}"))
    if not page.body.contains(`"next"`) { return found }
    from = page.text_at("next")
  }
}

test "the disks, a manifest and a history can each be read a page at a time" {
  with_two_files(mountain => {
    mountain.new_disk("d2")
    expect mountain.load("d1", ["m", "n"]).status() == 200
    mountain.drive("d1", "tucson")
    operator = mountain.operator
    expect read_pages(operator, "/disks", "disks", "label") == ["d1", "d2"]
    expect read_pages(operator, "/disks/d1/files", "files", "name") == ["m", "n"]
    expect read_pages(operator, "/disks/d1/history", "events", "event") == ["arrival", "departure"]
  })
}

test "a late report from an earlier trip doesn't move a disk" {
  with_mountain(mountain => {
    mountain.new_disk("d1")
    mountain.drive("d1", "tucson")
    mountain.depart("d1", "lyon")
    late = mountain.tucson.post("/disks/d1/arrival", `{"trip":1,"at":"tucson"}`)
    expect refusal(late) == "409 wrong_trip"
    expect mountain.operator.get("/disks/d1").text_at("to") == "lyon"
  })
}

test "a report that can't be true is refused" {
  with_mountain(mountain => {
    mountain.new_disk("d1")
    technician = mountain.technician
    expect refusal(technician.post("/disks", `{"label":"d1","capacity_bytes":1}`))
      == "409 name_taken"
    expect refusal(technician.post("/disks/d1/arrival", `{"trip":0,"at":"summit"}`))
      == "409 at_summit"
    expect refusal(technician.post("/disks/d1/departure", `{"trip":0,"to":"lion"}`))
      == "422 unknown_site"
    expect technician.post("/disks/d2/loss", `{"trip":0}`).status() == 404

    mountain.depart("d1", "lyon")
    expect refusal(technician.post("/disks/d1/departure", `{"trip":1,"to":"tucson"}`))
      == "409 in_transit"
  })
}

test "an archive reports only on disks at its own site, or on their way there" {
  with_mountain(mountain => {
    mountain.new_disk("d1")
    expect mountain.lyon.post("/disks/d1/departure", `{"trip":0,"to":"lyon"}`).status() == 403
    mountain.depart("d1", "tucson")
    expect mountain.lyon.post("/disks/d1/arrival", `{"trip":1,"at":"tucson"}`).status() == 403
    expect mountain.lyon.post("/disks/d1/loss", `{"trip":1}`).status() == 403
    expect mountain.tucson.post("/disks/d1/arrival", `{"trip":1,"at":"tucson"}`).status() == 200
    expect mountain.tucson.post("/disks/d1/departure", `{"trip":1,"to":"summit"}`).status() == 200
  })
}

test "when two sites report the same disk's arrival, it's at just one" {
  with_mountain(mountain => {
    mountain.new_disk("d1")
    mountain.depart("d1", "tucson")
    (tucson, lyon) = simulate(
      only: [],
      () => tasks.all(
        () => mountain.tucson.post("/disks/d1/arrival", `{"trip":1,"at":"tucson"}`).int_at("trip"),
        () => mountain.lyon.post("/disks/d1/arrival", `{"trip":1,"at":"lyon"}`).int_at("trip"),
      ),
    )

    // The later report is believed, and begins the next trip.
    expect (tucson, lyon) is (1, 2) | (2, 1)
    expect mountain.operator.get("/disks/d1").text_at("at")
      == if lyon == 2 { "lyon" } else { "tucson" }
  })
}

test "a late receipt doesn't vouch for a reused disk, even with the same file at the same site" {
  with_file_on_disk(:clearable, mountain => {
    expect mountain.report("d1", "wipe").int_at("used_bytes") == 0
    expect mountain.disk_status_of("m") == "wiped" and mountain.status_of("m") == "waiting"
    expect good_line(mountain.tucson, 2) == "not_on_disk"

    mountain.drive("d1", "summit")
    _ = mountain.load("d1", ["m"])
    mountain.drive("d1", "tucson")
    expect refusal(check_disk(mountain.tucson, "d1", 1, "m", hundred_bytes)) == "409 wrong_trip"
    expect mountain.disk_status_of("m") == "unchecked" and mountain.status_of("m") == "waiting"
  })
}

test "a disk isn't wiped, wherever it goes, until its cleared files are safe without it" {
  with_file_on_disk(:clearable, mountain => {
    _ = mountain.clear("m")
    expect refusal(mountain.report("d1", "wipe")) == "409 still_needed"
    expect mountain.tucson.get("/disks/d1/files").json_at("files.0.needed") == "true"

    mountain.depart("d1", "summit")
    expect mountain.status_of("m") == "at_risk"
    expect refusal(mountain.report("d1", "wipe")) == "409 in_transit"
    mountain.arrive("d1", "summit")
    expect refusal(mountain.report("d1", "wipe")) == "409 still_needed"

    _ = confirm(mountain.tucson, "m", hundred_bytes)
    expect mountain.tucson.get("/disks/d1/files").json_at("files.0.needed") == "false"
    expect mountain.report("d1", "wipe").status() == 200
    expect mountain.status_of("m") == "cleared"
  })
}

test "a damaged copy doesn't keep a disk from being wiped, if a site has the file" {
  with_file_on_disk(:clearable, mountain => {
    _ = mountain.clear("m")
    expect bad_line(mountain.tucson, 1) == "mismatch"
    expect mountain.report("d1", "wipe").status() == 200 and mountain.status_of("m") == "at_risk"
  })
}

test "a wipe that's delivered twice doesn't erase the next load" {
  with_mountain(mountain => {
    mountain.expose("a", "starlight")
    mountain.new_disk("d1")
    expect mountain.technician.post("/disks/d1/wipe", `{"trip":0}`).status() == 200
    _ = mountain.load("d1", ["a"])
    expect refusal(mountain.technician.post("/disks/d1/wipe", `{"trip":0}`)) == "409 wrong_trip"
    expect mountain.disk_status_of("a") == "at_summit"
  })
}

test "when a wipe and a clearing each rely on the other's copy, just one goes ahead" {
  with_file_on_disk(:clearable, mountain => {
    (wiping, clearing) = simulate(
      only: [],
      () => tasks.all(
        () => mountain.tucson.post("/disks/d1/wipe", `{"trip":1}`),
        () => mountain.clear("m"),
      ),
    )

    expect (wiping.status(), clearing.int_at("cleared.size")) is (200, 0) | (409, 1)
  })
}

test "a wipe that's retried under its key doesn't release a disk that has since become needed" {
  with_mountain(mountain => {
    mountain.new_disk("d1")
    retrying = mountain.technician.with_header("idempotency-key", "wipe-d1")
    expect retrying.post("/disks/d1/wipe", `{"trip":0}`).status() == 200

    mountain.expose("a", "starlight")
    _ = mountain.load("d1", ["a"])
    mountain.drive("d1", "tucson")
    _ = check_disk(mountain.tucson, "d1", 2, "a", "starlight")
    _ = confirm(mountain.lyon, "a", "starlight")
    _ = mountain.clear("a")
    expect refusal(mountain.report("d1", "wipe")) == "409 still_needed"

    retry = retrying.post("/disks/d1/wipe", `{"trip":0}`)
    expect retry.status() == 409 and retry.text_at("error") == "wrong_trip"
  })
}
