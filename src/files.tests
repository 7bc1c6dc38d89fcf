import tasks
import server/scenarios { power_loss, start }
import ./scene { refusal, sha256_of, with_mountain }

with scenarios

test "an accepted exposure outlasts a power cut, and comes back as it was sent" {
  with_mountain(mountain => {
    expect mountain.upload("m31.fits", "starlight").status() == 201
    power_loss()
    start([])

    file = mountain.operator.get("/files/m31.fits")
    expect file.int_at("size") == 9 and file.text_at("sha256") == sha256_of("starlight")
    expect file.text_at("night") == "2027-02-28" and file.text_at("instrument") == "camera"
    expect mountain.tucson.get("/files/m31.fits/content").body == "starlight"
    expect mountain.technician.get("/files/m31.fits/content").body == "starlight"
    expect mountain.tucson.get("/files/m32.fits/content").status() == 404
  })
}

test "a download that was cut off can be resumed" {
  with_mountain(mountain => {
    mountain.expose("a", "starlight")
    etag = mountain.tucson.get("/files/a/content").header("etag")
    resuming = mountain.tucson.with_header("range", "bytes=4-").with_header("if-range", etag)
    rest = resuming.get("/files/a/content")
    expect rest.status() == 206 and rest.body == "light"
  })
}

test "an upload that was damaged on its way isn't kept" {
  with_mountain(mountain => {
    path = "/files/a?night=2027-02-28&sha256={sha256_of("starlight")}"
    expect refusal(mountain.camera.call_with_bytes("PUT", path, "starl")) == "422 checksum_mismatch"
    expect mountain.operator.get("/files/a").status() == 404
  })
}

test "a file may be sent again, but other contents can't take its name" {
  with_mountain(mountain => {
    mountain.expose("a", "starlight")
    expect mountain.upload("a", "starlight").status() == 200
    expect refusal(mountain.upload("a", "moonlight")) == "409 name_taken"
    expect mountain.tucson.get("/files/a/content").body == "starlight"
  })
}

test "when two uploads want one name, the one that's accepted is the one that's kept" {
  with_mountain(mountain => {
    statuses =
      simulate(only: [], () => tasks.map_index(2, i => mountain.upload("a", "{i}").status()))
    expect statuses.has(409)
    expect mountain.tucson.get("/files/a/content").body.to_int() == statuses.find(201)
  })
}

test "whatever fails, an upload that was acknowledged is kept, and a retry works" {
  with_mountain(mountain => {
    reply = simulate(() => mountain.upload("a", "starlight"))
    if reply.end is :status(201) {
      expect mountain.tucson.get("/files/a/content").body == "starlight"
    }

    was_kept = mountain.operator.get("/files/a").status() == 200
    expect mountain.upload("a", "starlight").status() == if was_kept { 200 } else { 201 }
    expect mountain.tucson.get("/files/a/content").body == "starlight"
  })
}

test "a file's name is safe to use on an archive's disk" {
  with_mountain(mountain => {
    expect mountain.upload("VIRCAM.2027-02-28T03:14:15.926_b+c.fits", "x").status() == 201
    for name in [".bashrc", "-rf", "a%20b", "a".repeat(201)] {
      expect mountain.upload(name, "x").status() == 404
    }
  })
}
