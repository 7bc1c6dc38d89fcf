import server/scenarios { kill, move_clock, start }
import ./scene {
  Mountain, confirm_all, hundred_bytes, names_in, set_capacity, the_admin, with_backlog,
}

with scenarios

fn short_bytes(mountain: Mountain) -> Int { mountain.camera.get("/goal").int_at("short_bytes") }

test "only the operator sets the goal, and it stands until it's changed" {
  with_backlog(mountain => {
    expect mountain.camera.get("/goal").body == `{"need_bytes":0,"short_bytes":0}`
    for client in [mountain.technician, the_admin()] {
      expect client.put("/goal", `{"need_bytes":250}`).status() == 403
    }

    expect mountain.operator.put("/goal", `{"need_bytes":250}`).body == `{"need_bytes":250}`
    for body in [`{"need_bytes":-1}`, `{"need_bytes":null}`, `{}`] {
      expect mountain.operator.put("/goal", body).status() == 400
    }

    kill()
    start([])
    expect mountain.camera.get("/goal").int_at("need_bytes") == 250 and short_bytes(mountain) == 250
  })
}

test "safe files make us less short, though nothing is cleared and tonight's plan is as it was" {
  with_backlog(mountain => {
    confirm_all(mountain.tucson, ["d", "e"])
    plan = mountain.operator.get("/tonight").body
    for (need, short) in [(1, 0), (200, 0), (201, 1), (1 << 56, (1 << 56) - 200)] {
      mountain.set_goal(need)
      expect short_bytes(mountain) == short and mountain.operator.get("/tonight").body == plan
    }
  })
}

test "a mountain that's over full is short only if there's a goal" {
  with_backlog(mountain => {
    set_capacity(300)
    expect short_bytes(mountain) == 0
    mountain.set_goal(1)
    expect short_bytes(mountain) == 201
  })
}

test "in a week on a slow link, a goal makes a file safe for every two transfers" {
  set_time_limit(120s)
  (need, expected_safe, expected_refused) = each((10_000, 280, 60), (0, 80, 220))
  scene.with_two_sites(mountain => {
    set_capacity(40_000)
    mountain.set_goal(need)
    var cleared = 0, refused = 0
    for night in 1..=7 {
      planned = mountain.operator.get("/tonight?need_bytes=10000").json_at("files")
      clearing = mountain.operator.post("/clearings", "\{\"files\":{planned}}")
      cleared += clearing.int_at("cleared.size")
      for i in 0..100 {
        reply = mountain.upload("{night}-{i.zero_pad(2)}", hundred_bytes, "night=2027-03-0{night}")
        if reply.status() == 507 { refused += 1 } else { expect reply.status() == 201 }
      }

      for archive in [mountain.lyon, mountain.tucson] {
        confirm_all(archive, names_in(archive.get("/queue?to={archive.name}&limit=40")))
      }

      move_clock(24h)
    }

    safe = cleared + mountain.operator.get("/tonight").int_at("clearable.files")
    expect safe == expected_safe and refused == expected_refused
  })
}
