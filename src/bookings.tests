import tasks
import time
import server/scenarios { kill, move_clock, start }
import ./scene { Mountain, check_disk, names_in, refusal, with_backlog }

with scenarios

fn booked_for(mountain: Mountain) -> Text? {
  shown = mountain.operator.get("/disks/d1")
  expect mountain.operator.get("/disks").json_at("disks.0") == shown.body
  if shown.body.contains("booked_") { shown.text_at("booked_for") } else { none }
}

// The sites where a waiting file is expected, as JSON.
fn expected_sites(mountain: Mountain, name: Str) -> Text {
  reply = mountain.technician.get("/queue")
  reply.json_at("files.{names_in(reply).find(name) else panic("it's waiting")}.expected_sites")
}

test "a booking lasts 24 hours from when it was last made, and isn't in the disk's history" {
  with_backlog(mountain => {
    mountain.book("d1", "lyon")
    move_clock(20h)
    reply = mountain.report("d1", "booking", [("to", "tucson")])
    until = time.parse(reply.text_at("booked_until")) else panic("it's a time")
    expect 24h - 1s < until - Clock.now() <= 24h

    kill()
    start([])
    expect mountain.operator.get("/disks/d1").body == reply.body
    move_clock(24h - 1m)
    expect booked_for(mountain) == "tucson"
    move_clock(1m)
    expect booked_for(mountain) is none
    expect mountain.operator.get("/disks/d1/history").json_at("events") == "[]"
  })
}

test "a trip alone cancels the booking, if there is one" {
  with_backlog(mountain => {
    if each(true, false) { mountain.book("d1", "tucson") }
    expect mountain.report("d1", "booking").status() == 200 and booked_for(mountain) is none
  })
}

test "whatever ends a disk's trip ends its booking, and coming home doesn't bring it back" {
  with_backlog(mountain => {
    mountain.book("d1", "tucson")
    match each("departure", "arrival", "loss", "wipe") {
      "departure" => mountain.depart("d1", each("tucson", "lyon", "summit"))
      "arrival" => mountain.arrive("d1", "lyon")
      event => expect mountain.report("d1", event).status() == 200
    }

    expect booked_for(mountain) is none
    _ = mountain.report("d1", "arrival", [("at", "summit")])
    expect booked_for(mountain) is none
  })
}

test "a booking that races a wipe never lands on the next trip" {
  with_backlog(mountain => {
    (booking_delay, wipe_delay) = each((0ms, 0ms), (1ms, 0ms), (0ms, 1ms))
    (_, wipe) = tasks.all(
      () => {
        scenarios.wait(booking_delay)
        mountain.technician.post("/disks/d1/booking", `{"trip":0,"to":"tucson"}`)
      },
      () => {
        scenarios.wait(wipe_delay)
        mountain.technician.post("/disks/d1/wipe", `{"trip":0}`)
      },
    )

    expect wipe.int_at("trip") == 1 and booked_for(mountain) is none
  })
}

test "a booking needs a technician, the current trip, a disk at the summit and a site" {
  with_backlog(mountain => {
    (technician, path) = (mountain.technician, "/disks/d1/booking")
    _ = mountain.report("d1", "wipe")
    mountain.book("d1", "tucson")
    expect mountain.operator.post(path, `{"trip":1,"to":"lyon"}`).status() == 403
    expect technician.post("/disks/d9/booking", `{"trip":1,"to":"lyon"}`).status() == 404
    for body in [`{"trip":0,"to":"lyon"}`, `{"trip":0}`] {
      expect refusal(technician.post(path, body)) == "409 wrong_trip"
    }

    for to in ["summit", "lion", "Lyon", "", "x".repeat(100_000)] {
      expect refusal(mountain.report("d1", "booking", [("to", to)])) == "422 unknown_site"
    }

    expect booked_for(mountain) == "tucson"
    mountain.depart("d1", "lyon")
    for body in [`{"trip":2,"to":"lyon"}`, `{"trip":2}`] {
      expect refusal(technician.post(path, body)) == "409 in_transit"
    }

    mountain.arrive("d1", "lyon")
    expect refusal(technician.post(path, `{"trip":2,"to":"lyon"}`)) == "409 at_site"
  })
}

test "bookings stop two disks from being filled with the same files" {
  with_backlog(mountain => {
    _ = mountain.load("d1", ["a", "b"])
    expect mountain.queue("to=tucson&disk=d2") == ["a", "b"]
    mountain.book("d1", "tucson")
    expect mountain.queue("to=tucson&disk=d2") == ["c", "d"]
    for_tucson = mountain.tucson.get("/queue?to=tucson")
    expect names_in(for_tucson) == ["c", "d", "e", "a", "b"]
    for i in [3, 4] {
      expect for_tucson.json_at("files.{i}.is_covered") == "true"
      expect for_tucson.json_at("files.{i}.expected_sites") == `["tucson"]`
    }

    mountain.book("d2", "lyon")
    expect mountain.queue("disk=d2") == ["c", "a"]
    expect mountain.queue("to=tucson&disk=d2") == ["c", "d"]
    mountain.set_goal(200)
    expect mountain.queue("disk=d2") == ["a", "b"]
  })
}

test "a booked disk's files are coming but not safe, until the booking lapses or is cancelled" {
  with_backlog(mountain => {
    mountain.set_goal(200)
    for is_cancelled in [false, true] {
      mountain.book("d1", "tucson")
      if not is_cancelled { _ = mountain.load("d1", ["d", "e"]) }
      kill()
      start([])
      booked = mountain.operator.get("/goal")
      expect booked.int_at("coming.files") == 2 and booked.int_at("to_send.files") == 0
      expect booked.int_at("short_bytes") == 200
      clearing = mountain.operator.post("/clearings", `{"files":["d","e"]}`)
      expect clearing.json_at("kept") == `["d","e"]`

      if is_cancelled { _ = mountain.report("d1", "booking") } else { move_clock(24h) }
      unbooked = mountain.operator.get("/goal")
      expect booked_for(mountain) is none
      expect unbooked.int_at("coming.files") == 0 and names_in(unbooked) == ["d", "e"]
    }
  })
}

test "a booking from an earlier trip makes no file expected" {
  with_backlog(mountain => {
    mountain.book("d1", "tucson")
    _ = mountain.report("d1", "wipe")
    expect mountain.load("d1", ["a"]).int_at("trip") == 1
    expect booked_for(mountain) is none and expected_sites(mountain, "a") == "[]"

    mountain.book("d1", "tucson")
    mountain.depart("d1", "lyon")
    expect booked_for(mountain) is none and expected_sites(mountain, "a") == `["lyon"]`
  })
}

test "a booking doesn't cover a copy that's damaged or wiped, until it's loaded again" {
  with_backlog(mountain => {
    _ = mountain.load("d1", ["a"])
    _ = mountain.report("d1", "wipe")
    _ = mountain.load("d1", ["b", "c"])
    mountain.drive("d1", "lyon")
    _ = check_disk(mountain.lyon, "d1", 2, "b", "misread")
    mountain.drive("d1", "summit")
    mountain.book("d1", "tucson")
    expect ["a", "b", "c"].map(name => expected_sites(mountain, name)) == ["[]", "[]", `["tucson"]`]

    _ = mountain.load("d1", ["b"])
    expect expected_sites(mountain, "b") == `["tucson"]`
  })
}
