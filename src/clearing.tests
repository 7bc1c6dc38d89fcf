import tasks
import server/scenarios { becomes_true, count_files_containing, set_disk_fault, wait }
import ./scene { confirm, refusal, the_admin, with_mountain }

with scenarios

test "a file is cleared once two sites have confirmed it, and its bytes are then deleted" {
  with_mountain(mountain => {
    mountain.expose("a", "starlight")
    for archive in [mountain.tucson, mountain.lyon] {
      expect mountain.clear("a").body == `{"cleared":[],"freed_bytes":0,"kept":["a"]}`
      expect confirm(archive, "a", "starlight") == "confirmed"
    }

    expect count_files_containing("starlight") == 1
    expect mountain.clear("a").body == `{"cleared":["a"],"freed_bytes":9,"kept":[]}`
    expect becomes_true(1m, () => count_files_containing("starlight") == 0)
    expect refusal(mountain.tucson.get("/files/a/content")) == "410 cleared"
    expect mountain.status_of("a") == "cleared" and mountain.sites_of("a") == `["lyon","tucson"]`
    expect mountain.clear("a").body == `{"cleared":["a"],"freed_bytes":0,"kept":[]}`
  })
}

test "a file that isn't safe doesn't stop the others, but a name that's unknown does" {
  with_mountain(mountain => {
    mountain.expose("unsafe", "x")
    mountain.expose_and_confirm("a", "starlight")
    reply = mountain.operator.post("/clearings", `{"files":["a","typo"]}`)
    expect refusal(reply) == "422 unknown_file" and reply.contains("typo")
    expect mountain.status_of("a") == "clearable"

    expect mountain.operator.post("/clearings", `{"files":["unsafe","a","a"]}`).body
      == `{"cleared":["a","a"],"freed_bytes":9,"kept":["unsafe"]}`
  })
}

test "the required number applies to files that are already here" {
  with_mountain(mountain => {
    mountain.expose_and_confirm("a", "starlight")
    expect the_admin().patch("/policy", `{"required_sites":0}`).status() == 400
    expect mountain.operator.patch("/policy", `{"required_sites":1}`).status() == 403
    expect the_admin().patch("/policy", `{"required_sites":3}`).status() == 200
    expect mountain.operator.get("/policy").int_at("required_sites") == 3
    expect mountain.clear("a").int_at("kept.size") == 1

    expect confirm(mountain.serena, "a", "starlight") == "confirmed"
    expect mountain.clear("a").int_at("cleared.size") == 1
  })
}

test "a cleared file that's sent again is held again only if it's short of copies" {
  with_mountain(mountain => {
    mountain.expose_and_confirm("a", "starlight")
    _ = mountain.clear("a")
    expect mountain.upload("a", "starlight").text_at("status") == "cleared"

    expect confirm(mountain.lyon, "a", "starblight") == "mismatch"
    expect mountain.status_of("a") == "at_risk"
    expect mountain.upload("a", "starlight").text_at("status") == "waiting"
    expect mountain.lyon.get("/files/a/content").body == "starlight"
  })
}

test "when a clearing meets a report of loss, the file is either kept or said to be at risk" {
  with_mountain(mountain => {
    mountain.expose_and_confirm("a", "starlight")
    (reply, _) = simulate(
      only: [],
      () => tasks.all(
        () => mountain.clear("a"),
        () => mountain.lyon.post("/sites/lyon/losses", `{"files":["a"]}`),
      ),
    )

    was_kept = reply.int_at("kept.size") == 1
    expect mountain.status_of("a") == if was_kept { "waiting" } else { "at_risk" }
    expect mountain.lyon.get("/files/a/content").status() == if was_kept { 200 } else { 410 }
  })
}

test "whatever fails, a file has either its bytes or its receipts" {
  with_mountain(mountain => {
    mountain.expose("a", "starlight")
    _ = confirm(mountain.tucson, "a", "starlight")
    simulate(() => {
      _ = mountain.lyon.post("/receipts", scene.receipt("a", "starlight"))
      _ = mountain.clear("a")
    })

    if mountain.status_of("a") == "cleared" {
      expect mountain.sites_of("a") == `["lyon","tucson"]`
    } else {
      expect mountain.tucson.get("/files/a/content").body == "starlight"
    }
  })
}

test "a clearing that can't be saved deletes nothing" {
  with_mountain(mountain => {
    mountain.expose_and_confirm("a", "starlight")
    set_disk_fault(:full)
    expect mountain.clear("a").status() == 507
    wait(1m)
    expect mountain.serena.get("/files/a/content").body == "starlight"

    set_disk_fault(:ok)
    wait(1m)
    expect mountain.clear("a").int_at("freed_bytes") == 9
  })
}
