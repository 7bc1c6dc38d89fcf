import server/scenarios { move_clock }
import ./disk { Disk }
import ./exposure { fake_exposure }
import ./scene {
  check_disk, confirm, confirm_all, hundred_bytes, names_in, refusal, with_backlog, with_mountain,
}

with scenarios

test "the fewest copies go first, then the most urgent, then the oldest" {
  with_mountain(mountain => {
    mountain.expose_and_confirm("a-safe", "x", "night=2027-01-01&priority=9")
    mountain.expose("b-one-copy", "x", "night=2027-01-01&priority=9")
    _ = confirm(mountain.lyon, "b-one-copy", "x")
    mountain.expose("d-early", "x")
    move_clock(1s)
    mountain.expose("c-late", "x")
    mountain.expose("e-old-night", "x", "night=2027-02-01")
    mountain.expose("f-urgent", "x", "night=9999-12-31&priority=1")

    expect mountain.queue() == ["f-urgent", "e-old-night", "d-early", "c-late", "b-one-copy"]
    expect mountain.queue("to=lyon") == ["f-urgent", "e-old-night", "d-early", "c-late"]
    expect mountain.queue("limit=1") == ["f-urgent"]
    expect mountain.operator.get("/queue?limit=1").int_at("total") == 5
  })
}

test "a file that's being pulled goes to the back, and comes forward when the pickup lapses" {
  with_mountain(mountain => {
    for name in ["a", "b"] { mountain.expose(name, "x") }
    _ = confirm(mountain.lyon, "b", "x")
    _ = mountain.tucson.post("/pickups", `{"files":["a"]}`)
    expect mountain.queue("to=tucson") == ["b", "a"]
    expect mountain.queue("to=serena") == ["a", "b"]
    move_clock(6h)
    expect mountain.queue("to=tucson") == ["a", "b"]
  })
}

test "a file on the road goes to the back, and comes forward when its copy is lost or fails" {
  with_mountain(mountain => {
    for name in ["a", "b"] { mountain.expose(name, "x") }
    mountain.new_disk("d1")
    _ = mountain.load("d1", ["a"])
    expect mountain.queue() == ["a", "b"]
    mountain.depart("d1", "tucson")
    expect mountain.queue() == ["b", "a"]
    expect mountain.operator.get("/queue").json_at("files.1.expected_sites") == `["tucson"]`

    if each(true, false) {
      _ = mountain.report("d1", "loss")
    } else {
      mountain.arrive("d1", "tucson")
      expect mountain.queue() == ["b", "a"]
      _ = check_disk(mountain.tucson, "d1", 1, "a", "y")
    }

    expect mountain.queue() == ["a", "b"]
  })
}

test "while we're short, the files that lack the fewest sites go first" {
  with_backlog(mountain => {
    expect mountain.queue("to=tucson") == ["a", "b", "c", "d", "e"]
    mountain.set_goal(250)
    expect mountain.queue("to=tucson") == ["d", "e", "a", "b", "c"]
    expect mountain.queue("to=lyon") == ["a", "b", "c"]

    scene.set_capacity(749)
    expect mountain.queue("limit=1") == ["d"]
    scene.set_capacity(750)
    expect mountain.queue("limit=1") == ["a"]

    mountain.set_goal(0)
    scene.set_capacity(300)
    expect mountain.queue("to=tucson") == ["a", "b", "c", "d", "e"]
  })
}

test "priority 9 goes ahead of the goal, until a site confirms the file or it's covered" {
  with_backlog(mountain => {
    scene.set_capacity(700)
    mountain.expose("f", hundred_bytes, "night=2027-02-28&priority=8")
    mountain.expose("g", hundred_bytes, "night=2027-02-28&priority=9")
    mountain.set_goal(200)
    expect mountain.queue("to=tucson") == ["g", "d", "e", "f", "a", "b", "c"]
    to_send = mountain.operator.get("/goal")
    expect names_in(to_send) == ["g", "d"] and to_send.int_at("transfer_bytes") == 300

    // Now "d" lacks one site, and "g" two.
    scene.require_sites(3)
    _ = mountain.tucson.post("/pickups", `{"files":["d","g"]}`)
    expect mountain.queue("limit=3") == ["g", "d", "e"]
    expect mountain.queue("to=tucson") == ["e", "f", "a", "b", "c", "g", "d"]
    confirm_all(mountain.tucson, ["g"])
    expect mountain.queue("limit=3") == ["d", "g", "e"]
  })
}

test "covered files go by their copies even while we're short, however urgent they are" {
  with_mountain(mountain => {
    mountain.expose("urgent", "x", "night=2027-02-28&priority=9")
    for name in ["two", "one", "uncovered"] { mountain.expose(name, "x") }
    _ = mountain.tucson.post("/pickups", `{"files":["urgent","two","one"]}`)
    _ = mountain.lyon.post("/pickups", `{"files":["urgent","two"]}`)
    _ = mountain.serena.post("/pickups", `{"files":["urgent"]}`)
    mountain.set_goal(1 << 50)
    expect mountain.queue("to=tucson") == ["uncovered", "one", "two", "urgent"]
  })
}

test "an entry lacks the required sites, less those that are confirmed or expected" {
  with_mountain(mountain => {
    mountain.expose("a", "x")
    _ = confirm(mountain.lyon, "a", "x")
    for archive in [mountain.lyon, mountain.tucson, mountain.serena] {
      _ = archive.post("/pickups", `{"files":["a"]}`)
    }

    for (required, lacking) in [(2, 0), (3, 0), (4, 1), (Int.max_value(), Int.max_value() - 3)] {
      scene.require_sites(required)
      expect mountain.operator.get("/queue?to=tucson").int_at("files.0.lacking") == lacking
    }
  })
}

test "the queue for a disk fits the room that's left, and leaves out what's already on it" {
  with_mountain(mountain => {
    for (name, contents) in [("a", "1234"), ("b", "1234567"), ("c", "123456"), ("d", "1")] {
      mountain.expose(name, contents)
    }

    mountain.new_disk("d1", capacity_bytes: 10)
    expect mountain.queue("disk=d1") == ["a", "c"]
    _ = mountain.load("d1", ["a"])
    expect mountain.queue("disk=d1") == ["c"]
    expect mountain.queue("disk=d1&max_bytes=5") == ["d"]
    _ = mountain.report("d1", "wipe")
    expect mountain.queue("disk=d1") == ["a", "c"]
  })
}

test "an empty mountain has an empty queue, and a misspelled site or disk is refused" {
  with_mountain(mountain => {
    expect mountain.operator.get("/queue").body == `{"files":[],"total":0}`
    expect refusal(mountain.operator.get("/queue?to=lion")) == "422 unknown_site"
    expect refusal(mountain.operator.get("/queue?disk=d9")) == "422 unknown_disk"
  })
}

test "the queue for a disk stops at the most files that a disk may carry" {
  set_time_limit(120s)
  var state = State {}
  state.disks.insert("d1", Disk { capacity_bytes: 1 << 40 })
  waiting = fake_exposure()
  for name in ["a", "b", "c"] { state.files.insert(name, waiting) }

  var loaded = copy waiting
  loaded.load_onto("d1", 1)
  for i in 0..99_998 { state.files.insert("loaded-{i}", loaded) }

  for places in reverse 0..=2 {
    offered = queue_for(state, Journey { disk: "d1" }, 1 << 30, false, Moment.epoch())
    expect offered.files.size == places
    state.files.insert("extra-{places}", loaded)
  }
}
