import server/scenarios { kill, move_clock, start }
import ./exposure { fake_exposure }
import ./scene {
  Mountain, confirm_all, hundred_bytes, names_in, report_loss, set_capacity, the_admin,
  with_backlog,
}
import ./state { Policy, Site }

with scenarios

fn short_bytes(mountain: Mountain) -> Int { mountain.camera.get("/goal").int_at("short_bytes") }

test "only the operator sets the goal, and it stands until it's changed" {
  with_backlog(mountain => {
    expect mountain.camera.get("/goal").body
      == `{"need_bytes":0,"short_bytes":0,"coming":{"files":0,"bytes":0},`
        + `"to_send":{"files":0,"bytes":0},"files":[],"transfer_bytes":0,"unmet_bytes":0}`
    for client in [mountain.technician, the_admin()] {
      expect client.put("/goal", `{"need_bytes":250}`).status() == 403
    }

    expect mountain.operator.put("/goal", `{"need_bytes":250}`).body == `{"need_bytes":250}`
    for body in [`{"need_bytes":-1}`, `{"need_bytes":null}`, `{}`] {
      expect mountain.operator.put("/goal", body).status() == 400
    }

    kill()
    start([])
    expect mountain.camera.get("/goal").int_at("need_bytes") == 250 and short_bytes(mountain) == 250
  })
}

test "safe files make us less short, though nothing is cleared and tonight's plan is as it was" {
  with_backlog(mountain => {
    confirm_all(mountain.tucson, ["d", "e"])
    plan = mountain.operator.get("/tonight").body
    for (need, short) in [(1, 0), (200, 0), (201, 1), (1 << 56, (1 << 56) - 200)] {
      mountain.set_goal(need)
      expect short_bytes(mountain) == short and mountain.operator.get("/tonight").body == plan
    }
  })
}

test "a mountain that's over full is short only if there's a goal" {
  with_backlog(mountain => {
    set_capacity(300)
    expect short_bytes(mountain) == 0
    mountain.set_goal(1)
    expect short_bytes(mountain) == 201
  })
}

test "what to send is the front of the queue, as far as the first file that meets the goal" {
  with_backlog(mountain => {
    mountain.set_goal(250)
    kill()
    start([])
    reply = mountain.camera.get("/goal")
    expect reply.json_at("coming") == `{"files":0,"bytes":0}`
    expect reply.json_at("to_send") == `{"files":3,"bytes":300}`
    expect reply.int_at("transfer_bytes") == 400 and reply.int_at("unmet_bytes") == 0
    expect names_in(reply) == ["d", "e", "a"]
    expect List.filled_by(3, i => reply.int_at("files.{i}.lacking")) == [1, 1, 2]
    expect reply.json_at("files") == mountain.camera.get("/queue?limit=3").json_at("files")
    expect mountain.queue("to=tucson") == ["d", "e", "a", "b", "c"]
  })
}

test "a file that's coming needn't be sent, but only a receipt makes us less short" {
  with_backlog(mountain => {
    mountain.set_goal(200)
    _ = mountain.tucson.post("/pickups", `{"files":["d","e"]}`)
    _ = mountain.lyon.post("/pickups", `{"files":["c"]}`)
    reply = mountain.camera.get("/goal")
    expect short_bytes(mountain) == 200 and reply.json_at("coming") == `{"files":2,"bytes":200}`
    expect reply.json_at("to_send") == `{"files":0,"bytes":0}`
    expect mountain.queue("to=tucson") == ["c", "a", "b", "d", "e"]

    confirm_all(mountain.tucson, ["d", "e"])
    expect short_bytes(mountain) == 0 and mountain.queue("to=tucson") == ["a", "b", "c"]

    report_loss(mountain.lyon, "e")
    expect short_bytes(mountain) == 100 and names_in(mountain.camera.get("/goal")) == ["c"]
    expect mountain.queue("to=tucson") == ["c", "a", "b"]
    expect mountain.queue("to=lyon") == ["e", "a", "b", "c"]
  })
}

test "a goal is unmet if too few bytes are waiting, or too few sites are registered" {
  with_backlog(mountain => {
    mountain.set_goal(700)
    reply = mountain.camera.get("/goal")
    expect reply.json_at("to_send") == `{"files":5,"bytes":500}`
    expect reply.int_at("transfer_bytes") == 800 and reply.int_at("unmet_bytes") == 200

    for required in [3, Int.max_value()] {
      scene.require_sites(required)
      hopeless = mountain.camera.get("/goal")
      expect hopeless.json_at("to_send") == `{"files":0,"bytes":0}`
      expect hopeless.int_at("transfer_bytes") == 0 and hopeless.int_at("unmet_bytes") == 700
    }
  })
}

test "only the first batch to send is listed, but the figures cover it all" {
  var state = State { goal_bytes: 1200, policy: Policy { capacity_bytes: 1500 } }
  for site in ["lyon", "tucson"] {
    state.sites.insert(site, Site { registered_at: Moment.epoch() })
  }

  file = fake_exposure()
  for i in reverse 0..1500 { state.files.insert(i.zero_pad(4), file) }

  shown = progress(state, RealDisk.unknown(), Moment.epoch())
  expect shown.to_send == Tally { files: 1200, bytes: 1200 } and shown.transfer_bytes == 2400
  expect shown.files.map(listed => listed.name) == List.filled_by(1000, i => i.zero_pad(4))
}

test "in a week on a slow link, a goal makes a file safe for every two transfers" {
  set_time_limit(120s)
  (need, expected_safe, expected_refused) = each((10_000, 280, 60), (0, 80, 220))
  scene.with_two_sites(mountain => {
    set_capacity(40_000)
    mountain.set_goal(need)
    var cleared = 0, refused = 0
    for night in 1..=7 {
      planned = mountain.operator.get("/tonight?need_bytes=10000").json_at("files")
      clearing = mountain.operator.post("/clearings", "\{\"files\":{planned}}")
      cleared += clearing.int_at("cleared.size")
      for i in 0..100 {
        reply = mountain.upload("{night}-{i.zero_pad(2)}", hundred_bytes, "night=2027-03-0{night}")
        if reply.status() == 507 { refused += 1 } else { expect reply.status() == 201 }
      }

      for archive in [mountain.lyon, mountain.tucson] {
        confirm_all(archive, mountain.queue("to={archive.name}&limit=40"))
      }

      move_clock(24h)
    }

    safe = cleared + mountain.operator.get("/tonight").int_at("clearable.files")
    expect safe == expected_safe and refused == expected_refused
  })
}
