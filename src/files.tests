import tasks
import server/scenarios { becomes_true, count_files_containing, kill, main_host, power_loss, start }
import ./scene {
  Mountain, confirm, hundred_bytes, names_in, new_account, refusal, sha256_of, with_mountain,
  with_two_files,
}

with scenarios

test "an accepted exposure outlasts a power cut, and comes back as it was sent" {
  with_mountain(mountain => {
    expect mountain.upload("m31.fits", "starlight").status() == 201
    power_loss()
    start([])

    file = mountain.operator.get("/files/m31.fits")
    expect file.int_at("size") == 9 and file.text_at("sha256") == sha256_of("starlight")
    expect file.text_at("night") == "2027-02-28" and file.text_at("instrument") == "camera"
    expect mountain.tucson.get("/files/m31.fits/content").body == "starlight"
    expect mountain.technician.get("/files/m31.fits/content").body == "starlight"
    expect mountain.tucson.get("/files/m32.fits/content").status() == 404
  })
}

test "a download that was cut off can be resumed" {
  with_mountain(mountain => {
    mountain.expose("a", "starlight")
    etag = mountain.tucson.get("/files/a/content").header("etag")
    resuming = mountain.tucson.with_header("range", "bytes=4-").with_header("if-range", etag)
    rest = resuming.get("/files/a/content")
    expect rest.status() == 206 and rest.body == "light"
  })
}

test "a range that comes with no If-Range gets the whole file" {
  with_two_files(mountain => {
    reply = mountain.lyon.with_header("range", "bytes=40-").get("/files/m/content")
    expect reply.status() == 200 and reply.body == hundred_bytes
  })
}

test "an upload that was damaged on its way isn't kept" {
  with_mountain(mountain => {
    path = "/files/a?night=2027-02-28&sha256={sha256_of("starlight")}"
    expect refusal(mountain.camera.call_with_bytes("PUT", path, "starl")) == "422 checksum_mismatch"
    expect mountain.operator.get("/files/a").status() == 404
  })
}

test "a file may be sent again, but other contents can't take its name" {
  with_mountain(mountain => {
    mountain.expose("a", "starlight")
    expect mountain.upload("a", "starlight").status() == 200
    expect refusal(mountain.upload("a", "moonlight")) == "409 name_taken"
    expect mountain.tucson.get("/files/a/content").body == "starlight"
  })
}

test "a file that another instrument sends again keeps its night, priority and instrument" {
  with_two_files(mountain => {
    guider = Mountain { ..mountain, camera: new_account("guider", "instrument") }
    expect guider.upload("m", hundred_bytes, "night=2027-01-07&priority=9").status() == 200
    file = mountain.operator.get("/files/m")
    expect file.text_at("night") == "2027-01-06" and file.int_at("priority") == 0
    expect file.text_at("instrument") == "camera"
  })
}

test "when two uploads want one name, the one that's accepted is the one that's kept" {
  with_mountain(mountain => {
    statuses =
      simulate(only: [], () => tasks.map_index(2, i => mountain.upload("a", "{i}").status()))
    expect statuses.has(409)
    expect mountain.tucson.get("/files/a/content").body.to_int() == statuses.find(201)
  })
}

test "whatever fails, an upload that was acknowledged is kept, and a retry works" {
  set_time_limit(120s)
  with_mountain(mountain => {
    reply = simulate(() => mountain.upload("a", "starlight"))
    if reply.end is :status(201) {
      expect mountain.tucson.get("/files/a/content").body == "starlight"
    }

    was_kept = mountain.operator.get("/files/a").status() == 200
    expect mountain.upload("a", "starlight").status() == if was_kept { 200 } else { 201 }
    expect mountain.tucson.get("/files/a/content").body == "starlight"
  })
}

test "a file's name is safe to use on an archive's disk" {
  with_mountain(mountain => {
    expect mountain.upload("VIRCAM.2027-02-28T03:14:15.926_b+c.fits", "x").status() == 201
    for name in [".bashrc", "-rf", "a%20b", "a".repeat(201)] {
      expect mountain.upload(name, "x").status() == 404
    }
  })
}

test "a full mountain refuses new files until something is cleared" {
  with_mountain(mountain => {
    scene.set_capacity(10)
    mountain.expose_and_confirm("a", "starlight")
    expect refusal(mountain.upload("b", "xy")) == "507 no_room"
    mountain.expose("c", "x")
    expect mountain.upload("a", "starlight").status() == 200

    _ = mountain.clear("a")
    mountain.expose("b", "xy")

    // Holding a cleared file again takes room too.
    _ = confirm(mountain.lyon, "a", "starblight")
    expect refusal(mountain.upload("a", "starlight")) == "507 no_room"
  })
}

test "when two uploads want the last room, only one gets it" {
  with_mountain(mountain => {
    scene.set_capacity(10)
    replies =
      simulate(only: [], () => tasks.map_index(2, i => mountain.upload("f{i}", "starlight")))
    expect replies.map(reply => Int(reply.status())).sorted() == [201, 507]
  })
}

test "files are listed by night and by status, a page at a time" {
  with_mountain(mountain => {
    mountain.expose("a", "x", "night=2027-02-27")
    for name in ["b", "c", "d"] { mountain.expose_and_confirm(name, "x") }
    for name in ["c", "d"] { _ = mountain.clear(name) }
    _ = confirm(mountain.lyon, "d", "y")

    for (query, name) in [
      ("status=waiting", "a"),
      ("status=clearable", "b"),
      ("status=cleared", "c"),
      ("status=at_risk", "d"),
      ("night=2027-02-27", "a"),
      ("night=2027-02-28&status=cleared", "c"),
    ] {
      expect names_in(mountain.operator.get("/files?{query}")) == [name]
    }

    first = mountain.operator.get("/files?limit=3")
    expect names_in(first) == ["a", "b", "c"]
    expect names_in(mountain.operator.get("/files?from={first.text_at("next")}")) == ["d"]
  })
}

test "a file at risk that loses its last copy between two pages is still listed" {
  with_mountain(mountain => {
    for name in ["a", "b", "c"] {
      mountain.expose_and_confirm(name, "x")
      _ = mountain.clear(name)
      _ = confirm(mountain.lyon, name, "y")
    }

    first = mountain.operator.get("/files?status=at_risk&limit=1")
    _ = confirm(mountain.tucson, "c", "y")
    rest = mountain.operator.get("/files?status=at_risk&from={first.text_at("next")}")
    expect names_in(first) + names_in(rest) == ["a", "b", "c"]
  })
}

test "the files at risk are counted and listed, however many sites are required" {
  with_mountain(mountain => {
    // The file "f3" is cleared with copies at three sites, and so on.
    archives = List.filled_by(6, i => scene.new_archive("site-{i}"))
    scene.require_sites(1)
    for copies in 1..=6 {
      mountain.expose("f{copies}", "x")
      for archive in archives[..copies] { _ = confirm(archive, "f{copies}", "x") }
      _ = mountain.clear("f{copies}")
    }

    mountain.expose("held", "x")
    for required in [1, 2, 3, 4, 5, 6, 7, Int.max_value()] {
      scene.require_sites(required)
      short = List.filled_by(min(required - 1, 6), i => "f{i + 1}")
      expect names_in(mountain.operator.get("/files?status=at_risk")) == short
      expect mountain.operator.get("/tonight").int_at("at_risk_files") == short.size
    }
  })
}

test "sending a file again mends the mountain's copy, if that has been damaged" {
  with_mountain(mountain => {
    mountain.expose("a", "starlight")
    damage = each(0..3)
    main_host().edit_disk(disk => {
      [path] = disk.files.keys()
          .filter(it => it.contains("blobs/") and not it.contains("/-")) else {
        panic("one file is held")
      }

      match damage {
        0 => disk.files[path][0] = 'X'
        1 => disk.files[path].truncate(4)
        else => _ = disk.files.swap_remove(path)
      }
    })

    expect mountain.tucson.get("/files/a/content").status() == 503
    expect mountain.upload("a", "starlight").status() == 200
    expect mountain.tucson.get("/files/a/content").body == "starlight"
  })
}

test "whatever fails, a file that's sent again is still held, and just once" {
  set_time_limit(120s)
  with_mountain(mountain => {
    mountain.expose("a", "starlight")
    _ = simulate(() => mountain.upload("a", "starlight"))
    expect mountain.tucson.get("/files/a/content").body == "starlight"

    // An upload that panics leaves its bytes until the next start.
    kill()
    start([])
    expect becomes_true(1m, () => count_files_containing("starlight") == 1)
    expect mountain.tucson.get("/files/a/content").body == "starlight"
  })
}

test "a download that's resumed after its file was sent again starts over" {
  with_mountain(mountain => {
    mountain.expose("a", "starlight")
    etag = mountain.tucson.get("/files/a/content").header("etag")
    expect mountain.upload("a", "starlight").status() == 200
    resuming = mountain.tucson.with_header("range", "bytes=4-").with_header("if-range", etag)
    again = resuming.get("/files/a/content")
    expect again.status() == 200 and again.body == "starlight"
  })
}

test "a file at risk is held again even if it's sent under its first key" {
  with_mountain(mountain => {
    keyed = Mountain { ..mountain, camera: mountain.camera.with_header("idempotency-key", "put-a") }
    keyed.expose_and_confirm("a", "starlight")
    _ = mountain.clear("a")
    _ = confirm(mountain.lyon, "a", "starblight")

    reply = keyed.upload("a", "starlight")
    expect mountain.status_of("a") == "waiting" and reply.status() == 200
    expect mountain.lyon.get("/files/a/content").body == "starlight"
  })
}

// Has the instrument send a file that's on record again, for a test that has no server.
pub fn send_again(edit state: State, instrument: Str, name: Str, contents: Str) {
  upload = Upload { night: Date { year: 2027, month: 2, day: 28 }, sha256: sha256_of(contents) }
  tx = saved_state.fake_tx(instrument, Moment.epoch())
  bytes = attachments.fake_file(contents)
  expect accept(edit state, tx, name, upload, bytes, RealDisk.unknown()).status == 200
}
