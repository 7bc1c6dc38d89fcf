import server/scenarios { kill, start }
import ./scene { Mountain, confirm_all, set_capacity, the_admin, with_backlog }

with scenarios

fn short_bytes(mountain: Mountain) -> Int { mountain.camera.get("/goal").int_at("short_bytes") }

test "only the operator sets the goal, and it stands until it's changed" {
  with_backlog(mountain => {
    expect mountain.camera.get("/goal").body == `{"need_bytes":0,"short_bytes":0}`
    for client in [mountain.technician, the_admin()] {
      expect client.put("/goal", `{"need_bytes":250}`).status() == 403
    }

    expect mountain.operator.put("/goal", `{"need_bytes":250}`).body == `{"need_bytes":250}`
    for body in [`{"need_bytes":-1}`, `{"need_bytes":null}`, `{}`] {
      expect mountain.operator.put("/goal", body).status() == 400
    }

    kill()
    start([])
    expect mountain.camera.get("/goal").int_at("need_bytes") == 250 and short_bytes(mountain) == 250
  })
}

test "safe files make us less short, though nothing is cleared and tonight's plan is as it was" {
  with_backlog(mountain => {
    confirm_all(mountain.tucson, ["d", "e"])
    plan = mountain.operator.get("/tonight").body
    for (need, short) in [(1, 0), (200, 0), (201, 1), (1 << 56, (1 << 56) - 200)] {
      mountain.set_goal(need)
      expect short_bytes(mountain) == short and mountain.operator.get("/tonight").body == plan
    }
  })
}

test "a mountain that's over full is short only if there's a goal" {
  with_backlog(mountain => {
    set_capacity(300)
    expect short_bytes(mountain) == 0
    mountain.set_goal(1)
    expect short_bytes(mountain) == 201
  })
}
