import tasks
import server/access_test { Customer }
import server/request_search
import server/scenarios { anonymous }
import ./scene { check_disk, confirm, sha256_of, the_admin, with_mountain }

with scenarios

test "each route admits just its own roles" {
  with_mountain(mountain => {
    everyone = "admin camera technician operator tucson"
    for (method, path, admitted) in [
      ("POST", "/sites", "admin"),
      ("GET", "/sites", everyone),
      ("POST", "/accounts", "admin"),
      ("GET", "/accounts", "admin"),
      ("DELETE", "/accounts/nobody", "admin"),
      ("PATCH", "/policy", "admin"),
      ("GET", "/policy", everyone),
      ("PUT", "/files/a?night=2027-02-28&sha256={sha256_of("x")}", "camera"),
      ("GET", "/files", everyone),
      ("GET", "/files/a", everyone),
      ("GET", "/files/a/content", "technician tucson"),
      ("GET", "/queue", everyone),
      ("POST", "/pickups", "tucson"),
      ("POST", "/receipts", "tucson"),
      ("POST", "/sites/tucson/losses", "operator tucson"),
      ("POST", "/disks", "technician"),
      ("GET", "/disks", everyone),
      ("GET", "/disks/d1", everyone),
      ("GET", "/disks/d1/history", everyone),
      ("GET", "/disks/d1/files", everyone),
      ("POST", "/disks/d1/files", "technician"),
      ("POST", "/disks/d1/removals", "technician"),
      ("POST", "/disks/d1/booking", "technician"),
      ("POST", "/disks/d1/departure", "technician tucson"),
      ("POST", "/disks/d1/arrival", "technician tucson"),
      ("POST", "/disks/d1/loss", "technician operator tucson"),
      ("POST", "/disks/d1/wipe", "technician tucson"),
      ("POST", "/disks/d1/receipts", "tucson"),
      ("GET", "/tonight", everyone),
      ("PUT", "/goal", "operator"),
      ("GET", "/goal", everyone),
      ("POST", "/clearings", "operator"),
    ] {
      body = if method == "GET" { "" } else { `{"files":[]}` }
      expect anonymous().call(method, path, body).status() == 401
      for client in [
        the_admin(),
        mountain.camera,
        mountain.technician,
        mountain.operator,
        mountain.tucson,
      ] {
        is_refused = client.call(method, path, body).status() == 403
        expect is_refused != admitted.split(' ').has(client.name)
      }
    }
  })
}

test "a token that's revoked during an upload saves nothing" {
  with_mountain(mountain => {
    slow = scene.Mountain { ..mountain, camera: mountain.camera.with_slow_body(10s) }
    (upload, _) = tasks.all(
      () => slow.upload("a", "starlight"),
      () => {
        scenarios.wait(5s)
        the_admin().delete("/accounts/camera")
      },
    )

    expect upload.status() == 401 and mountain.operator.get("/files/a").status() == 404
  })
}

// The search replays these requests as other people, in other orders and with other values. A trip
// can be reported only once, so this leaves a disk at each stage, and a file at each, to act on.
fn set_up(name: Str) -> Customer {
  mountain = scene.new_mountain("-{name}")
  (gone, safe, waiting) = ("gone-{name}", "safe-{name}", "waiting-{name}")
  (home, road, shelf) = ("home-{name}", "road-{name}", "shelf-{name}")
  for file in [gone, safe, waiting] { mountain.expose(file, "x") }
  for label in [home, road, shelf] { mountain.new_disk(label, capacity_bytes: 3) }
  for path in ["/sites/lyon-{name}/losses", "/pickups"] {
    _ = mountain.lyon.post(path, "\{\"files\":[\"{waiting}\"]}")
  }

  for file in [gone, safe] { _ = confirm(mountain.lyon, file, "x") }
  _ = mountain.load(shelf, [gone, safe, waiting])
  _ = mountain.report(home, "wipe")
  _ = mountain.load(home, [gone, safe, waiting])
  _ = mountain.take_off(home, [safe])
  mountain.book(home, "tucson-{name}")
  mountain.depart(road, "tucson-{name}")
  mountain.drive(shelf, "tucson-{name}")
  for file in [gone, safe] { _ = check_disk(mountain.tucson, shelf, 1, file, "x") }
  _ = mountain.clear(gone)
  mountain.set_goal(1 << 50)
  Customer {
    people: [
      the_admin(),
      mountain.camera,
      mountain.technician,
      mountain.operator,
      mountain.tucson,
      mountain.lyon,
    ],
  }
}

test "no sequence of requests breaks a rule or panics" (seed: request_search.Seed) {
  set_time_limit(5m)
  request_search.run(scene.with_server, seed, set_up, requests: 250)
}
