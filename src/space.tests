// The policy's capacity is 1 TB throughout, so it's the real disk that runs out.
import json
import tasks
import server/scenarios { becomes_true, count_files_containing, main_host, power_loss, start }
import ./names { max_batch }
import ./scene { Mountain, check_disk, confirm, refusal, sha256_of, verdict, with_mountain }

with scenarios

fn leave_free(bytes: Int) { main_host().edit_disk(disk => disk.free_bytes = bytes) }

// Shrinks the free space until it won't take even a one-byte file.
fn fill_until_refused(mountain: Mountain) {
  var free = 200 << 20
  while mountain.upload("filler-{free}", "x").status() == 201 {
    free -= free / 8
    leave_free(free)
  }
}

test "when uploads have filled the disk, the largest batches of receipts and clearings still fit" {
  set_time_limit(3m)
  with_mountain(mountain => {
    batch = List.filled_by(max_batch, i => i.zero_pad(200))
    for name in batch { mountain.expose(name, "x") }
    mountain.new_disk("d1", capacity_bytes: max_batch)
    fill_until_refused(mountain)

    named = json.object().put("files", batch).finish()
    fingerprint = "\"size\":1,\"sha256\":\"{sha256_of("x")}\""
    lines = batch.map(name => "\{\"name\":\"{name}\",{fingerprint}}").join(",")
    for archive in [mountain.lyon, mountain.serena] {
      expect archive.post("/pickups", named).status() == 200
    }

    expect mountain.lyon.post("/receipts", "\{\"files\":[{lines}]}").status() == 200
    expect mountain.load("d1", batch).status() == 200
    expect mountain.take_off("d1", batch).int_at("files") == 0
    expect mountain.load("d1", batch).status() == 200
    mountain.drive("d1", "tucson")
    checks = "\{\"trip\":1,\"files\":[{lines}]}"
    expect mountain.tucson.post("/disks/d1/receipts", checks).status() == 200
    expect mountain.operator.post("/clearings", named).int_at("freed_bytes") == max_batch
  })
}

test "with no byte free, one file can still be picked up, driven down, confirmed and cleared" {
  with_mountain(mountain => {
    mountain.expose("a", "starlight")
    mountain.new_disk("d1")

    // Each step finds the disk full again, whatever the last one gave back.
    leave_free(0)
    expect refusal(mountain.upload("b", "x")) == "507 disk_nearly_full"
    expect mountain.technician.post("/disks", `{"label":"d2","capacity_bytes":1}`).status() == 507
    expect mountain.lyon.post("/pickups", `{"files":["a"]}`).status() == 200
    expect mountain.lyon.get("/files/a/content").body == "starlight"
    leave_free(0)
    expect mountain.lyon.post("/sites/lyon/losses", `{"files":["a"]}`).status() == 200
    leave_free(0)
    expect confirm(mountain.lyon, "a", "starlight", attempt: 2) == "confirmed"
    leave_free(0)
    mountain.book("d1", "tucson")
    leave_free(0)
    expect mountain.load("d1", ["a"]).status() == 200
    leave_free(0)
    mountain.drive("d1", "tucson")
    leave_free(0)
    expect verdict(check_disk(mountain.tucson, "d1", 1, "a", "starlight")) == "confirmed"
    leave_free(0)
    expect mountain.clear("a").int_at("freed_bytes") == 9
    expect becomes_true(1m, () => count_files_containing("starlight") == 0)

    power_loss()
    start([])
    expect mountain.status_of("a") == "cleared" and mountain.sites_of("a") == `["lyon","tucson"]`
  })
}

test "with no byte free, a file can be taken off a disk, and that outlasts a power cut" {
  with_mountain(mountain => {
    mountain.expose("a", "starlight")
    mountain.new_disk("d1")
    _ = mountain.load("d1", ["a"])
    leave_free(0)
    expect mountain.take_off("d1", ["a"]).status() == 200

    power_loss()
    start([])
    expect mountain.disk_status_of("a") == "wiped"
  })
}

test "two uploads at once can't share the disk's last room, and a clearing gives it back" {
  with_mountain(mountain => {
    contents = "x".repeat(200_000)
    leave_free(headroom(State {}) + 300_000)
    slow = Mountain { ..mountain, camera: mountain.camera.with_slow_body(10s) }
    statuses = tasks.map_index(2, i => slow.upload("f{i}", contents).status())
    expect statuses.sorted() == [201, 507]

    kept = "f{statuses.find(201) else panic("one was accepted")}"
    expect refusal(mountain.upload("next", contents)) == "507 disk_nearly_full"
    expect mountain.upload(kept, contents).status() == 200
    for archive in [mountain.tucson, mountain.lyon] { _ = confirm(archive, kept, contents) }
    _ = mountain.clear(kept)
    scenarios.wait(1m)
    mountain.expose("next", contents)
  })
}

test "tonight's plan makes room on the real disk, when that's fuller than the capacity" {
  with_mountain(mountain => {
    mountain.expose_and_confirm("a", "x".repeat(200_000))
    leave_free(headroom(State {}))
    expect refusal(mountain.upload("b", "x".repeat(1000))) == "507 disk_nearly_full"
    expect mountain.operator.get("/tonight?need_bytes=1000").json_at("files") == `["a"]`
  })
}

test "a goal can be set with no byte free, and goes by the real disk as tonight's plan does" {
  with_mountain(mountain => {
    mountain.expose_and_confirm("a", "starlight")
    leave_free(0)
    mountain.set_goal(1000)
    leave_free(0)
    short = mountain.operator.get("/tonight?need_bytes=1000").int_at("short_bytes")
    expect short > 1000 and mountain.operator.get("/goal").int_at("short_bytes") == short

    power_loss()
    start([])
    expect mountain.operator.get("/goal").int_at("need_bytes") == 1000
  })
}

test "the queue works toward a goal that the real disk can't meet, and outlasts a failure to ask" {
  scene.with_backlog(mountain => {
    scene.set_capacity(1_000_000_000_000)
    mountain.set_goal(200)
    leave_free(0)
    expect mountain.queue() == ["d", "e", "a", "b", "c"]

    FileInfo.disk_space.answer_next(:failed(:denied))
    expect mountain.queue() == ["a", "b", "c", "d", "e"]
  })
}

// Sizes go by this step, with half a step to spare on the disk for the store's own writes.
const step = 100_000

test "once the plan is followed, a night fits just if the plan said so" {
  set_time_limit(120s)
  (under_capacity, on_disk, need) = (each(0, 1, 3), each(0, 1, 3), each(1, 2, 3))
  with_mountain(mountain => {
    mountain.expose("waiting", "x".repeat(step))
    for name in ["a", "b"] { mountain.expose_and_confirm(name, "x".repeat(step)) }
    scene.set_capacity((3 + under_capacity) * step)
    leave_free(headroom(State {}) + 3 * (12 << 10) + on_disk * step + step / 2)

    plan = mountain.operator.get("/tonight?need_bytes={need * step}")
    lacking = need - min(under_capacity, on_disk)
    expect plan.int_at("files.size") == lacking.clamp(0, 2)

    _ = mountain.operator.post("/clearings", "\{\"files\":{plan.json_at("files")}}")
    scenarios.wait(1m)
    status = mountain.upload("tonight", "x".repeat(need * step)).status()
    expect status == if plan.int_at("short_bytes") == 0 { 201 } else { 507 }
  })
}
