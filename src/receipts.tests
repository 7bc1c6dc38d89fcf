import server/scenarios { Reply }
import ./disk { Place }
import ./disk_copy { DiskCopy }
import ./exposure { fake_exposure, forge_disk_copy }
import ./scene {
  Mountain, bad_line, check_disk, confirm, confirm_all, good_line, hundred_bytes, new_account,
  receipt, refusal, report_loss, sha256_of, verdict, with_disk_on_the_road, with_file_on_disk,
  with_mountain, with_two_files,
}

with scenarios

test "a site counts once, however many receipts and accounts it has" {
  with_mountain(mountain => {
    mountain.expose("a", "starlight")
    for archive in [mountain.tucson, mountain.tucson, new_account("tape", "archive", "tucson")] {
      expect archive.post("/receipts", receipt("a", "starlight")).body
        == `{"files":[{"name":"a","verdict":"confirmed","attempt":1}]}`
    }

    expect mountain.sites_of("a") == `["tucson"]`
    expect confirm(mountain.lyon, "a", "starlight") == "confirmed"
    expect mountain.sites_of("a") == `["lyon","tucson"]`
  })
}

test "a receipt needs both the size and the checksum, and each line is judged by itself" {
  with_mountain(mountain => {
    for name in ["a", "b", "c"] { mountain.expose(name, "starlight") }
    (right, wrong) = (sha256_of("starlight"), sha256_of("moonlight"))
    lines = [
      Receipt { name: "a", size: 8, sha256: right },
      Receipt { name: "b", size: 9, sha256: wrong },
      Receipt { name: "z", size: 9, sha256: right },
      Receipt { name: "c", size: 9, sha256: right },
    ]

    reply = mountain.tucson.post("/receipts", json.encode(Receipts { files: lines }))
    expect List.filled_by(4, i => reply.text_at("files.{i}.verdict"))
      == ["mismatch", "mismatch", "unknown_file", "confirmed"]
    expect ["a", "b", "c"].map(name => mountain.sites_of(name)) == ["[]", "[]", `["tucson"]`]
  })
}

test "once a copy is reported bad or gone, a delayed receipt doesn't bring it back" {
  with_mountain(mountain => {
    mountain.expose("a", "starlight")
    expect confirm(mountain.tucson, "a", "starlight") == "confirmed"

    reply = match each(0..3) {
      0 => mountain.tucson.post("/receipts", receipt("a", "starblight"))
      1 => mountain.tucson.post("/sites/tucson/losses", `{"files":["a"]}`)
      else => mountain.operator.post("/sites/tucson/losses", `{"files":["a"]}`)
    }

    expect reply.int_at("files.0.attempt") == 2 and mountain.sites_of("a") == "[]"
    expect confirm(mountain.tucson, "a", "starlight") == "stale"
    expect mountain.sites_of("a") == "[]"

    expect confirm(mountain.tucson, "a", "starlight", attempt: 2) == "confirmed"
    expect mountain.sites_of("a") == `["tucson"]`

    // Bad news is believed whichever attempt it quotes.
    expect confirm(mountain.tucson, "a", "starblight", attempt: 1) == "mismatch"
    expect mountain.sites_of("a") == "[]"
  })
}

test "a file shows which kind of bad news ended each site's attempt" {
  with_two_files(mountain => {
    expect confirm(mountain.lyon, "m", "misread") == "mismatch"
    report_loss(mountain.tucson, "m")
    file = mountain.operator.get("/files/m")
    for i, (site, status) in [("lyon", "mismatched"), ("tucson", "lost")] {
      expect file.text_at("site_copies.{i}.site") == site
      expect file.text_at("site_copies.{i}.status") == status
      expect file.int_at("site_copies.{i}.attempt") == 2
    }
  })
}

test "a site can't speak for another" {
  with_mountain(mountain => {
    expect mountain.lyon.post("/sites/tucson/losses", `{"files":["a"]}`).status() == 403
    expect mountain.operator.post("/sites/tuscon/losses", `{"files":["a"]}`).status() == 404
    expect mountain.operator.post("/receipts", receipt("a", "starlight")).status() == 403
  })
}

test "a disk counts only once it has arrived, and its site has checked it" {
  with_file_on_disk(:loaded, mountain => {
    expect refusal(check_disk(mountain.tucson, "d1", 0, "m", hundred_bytes)) == "409 at_summit"
    mountain.depart("d1", "tucson")
    expect refusal(check_disk(mountain.tucson, "d1", 1, "m", hundred_bytes)) == "409 in_transit"
    mountain.arrive("d1", "tucson")
    expect refusal(check_disk(mountain.lyon, "d1", 1, "m", hundred_bytes)) == "403 other_site"
    expect mountain.sites_of("m") == "[]"

    expect good_line(mountain.tucson, 1) == "confirmed"
    expect mountain.sites_of("m") == `["tucson"]` and mountain.disk_status_of("m") == "confirmed"

    // A disk and an archive under one roof are one site.
    _ = confirm(mountain.tucson, "m", hundred_bytes)
    expect mountain.status_of("m") == "waiting"
    _ = confirm(mountain.lyon, "m", hundred_bytes)
    expect mountain.status_of("m") == "clearable"
  })
}

test "one disk can't count for two sites by visiting both" {
  with_file_on_disk(:checked, mountain => {
    mountain.drive("d1", "lyon")
    expect good_line(mountain.lyon, 2) == "confirmed"
    expect mountain.sites_of("m") == `["lyon"]` and mountain.clear("m").int_at("kept.size") == 1
  })
}

test "a disk that leaves or is lost stops counting, and its old receipt is no good on its return" {
  with_file_on_disk(:clearable, mountain => {
    if each(true, false) {
      mountain.depart("d1", "serena")
    } else {
      _ = mountain.report("d1", "loss")
    }

    expect mountain.clear("m").int_at("kept.size") == 1

    mountain.arrive("d1", "tucson")
    expect refusal(check_disk(mountain.tucson, "d1", 1, "m", hundred_bytes)) == "409 wrong_trip"
    expect mountain.sites_of("m") == `["lyon"]`
    expect good_line(mountain.tucson, 2) == "confirmed"
    expect mountain.clear("m").int_at("cleared.size") == 1
  })
}

test "a disk's receipt can't vouch for a file that wasn't loaded, or one that failed its check" {
  with_file_on_disk(:loaded, mountain => {
    mountain.expose("b", "moonlight")
    mountain.drive("d1", "tucson")
    expect verdict(check_disk(mountain.tucson, "d1", 1, "b", "moonlight")) == "not_on_disk"
    expect verdict(check_disk(mountain.tucson, "d1", 1, "z", "moonlight")) == "unknown_file"
    expect bad_line(mountain.tucson, 1) == "mismatch"
    expect good_line(mountain.tucson, 1) == "damaged"
    expect mountain.sites_of("m") == "[]" and mountain.sites_of("b") == "[]"

    // Loading it again writes a new copy.
    mountain.drive("d1", "summit")
    _ = mountain.load("d1", ["m"])
    mountain.drive("d1", "tucson")
    expect good_line(mountain.tucson, 3) == "confirmed"
  })
}

test "a failure that was saved without its trip stands until the disk has moved" {
  var file = fake_exposure()
  forge_disk_copy(edit file, "d1", DiskCopy { load: 1, check: :failed })
  found = copy file.fingerprint
  shelved = Disk { capacity_bytes: 1, place: :at(:site("lyon")), trip: 3 }
  expect file.take_disk_receipt("d1", shelved, "lyon", found) == :damaged

  travelling = Disk { ..shelved, place: each<Place>(:bound_for(:site("lyon")), :missing) }
  away =
    each<Disk?>(travelling, shelved.after(:departure(:site("lyon"))), shelved.after(:disappearance))
  arrived = away?.after(:arrival(:site("lyon"))) else panic("a disk that's away may arrive")
  expect file.take_disk_receipt("d1", arrived, "lyon", found) == :confirmed
}

// A line is written by hand here, since it may be one that a `Receipt` can't hold.
fn line_for(name: Str, sha256: Str) -> Text {
  json.object().put("name", name).put("size", 100).put("sha256", sha256).finish()
}

// Sends Tucson's lines for d1 on trip 1, or for its own storage.
fn send_lines(mountain: Mountain, is_for_disk: Bool, lines: [Text]) -> Reply {
  if is_for_disk {
    return mountain.tucson.post("/disks/d1/receipts", "\{\"trip\":1,\"files\":[{lines.join(",")}]}")
  }

  mountain.tucson.post("/receipts", "\{\"files\":[{lines.join(",")}]}")
}

fn verdicts(reply: Reply) -> List<Text> {
  List.filled_by(reply.int_at("files.size"), i => reply.text_at("files.{i}.verdict"))
}

// d1 has reached Tucson, which has confirmed m on it or in its own storage.
fn with_clearable_file(is_for_disk: Bool, scene: fn(Mountain)) {
  with_disk_on_the_road(mountain => {
    mountain.arrive("d1", "tucson")
    reply = send_lines(mountain, is_for_disk, [line_for("m", sha256_of(hundred_bytes))])
    expect verdict(reply) == "confirmed"
    scene(mountain)
  })
}

test "a stray name or a checksum in capitals doesn't cost a site its mismatch" {
  is_for_disk = each(true, false)
  with_clearable_file(is_for_disk, mountain => {
    (right, mismatch) = (sha256_of(hundred_bytes), line_for("m", sha256_of("other")))
    expect send_lines(mountain, is_for_disk, [mismatch, line_for("n", right[..63])]).status() == 400
    expect mountain.status_of("m") == "clearable"

    lines = [mismatch, line_for(".DS_Store", right), line_for("n", right.upper_ascii())]
    reply = send_lines(mountain, is_for_disk, lines)
    expect reply.status() == 200 and verdicts(reply) == ["mismatch", "unknown_file", "confirmed"]
    expect mountain.status_of("m") == "waiting"
  })
}

test "a stray name doesn't cost a site its loss" {
  with_clearable_file(true, mountain => {
    reply = mountain.lyon.post("/sites/lyon/losses", `{"files":[".DS_Store","n"]}`)
    expect reply.status() == 200 and verdicts(reply) == ["unknown_file", "withdrawn"]
    expect mountain.sites_of("n") == "[]"
  })
}

type Report = receipt | disk_receipt | loss

test "whatever else a report names, and however it spells a checksum, its bad news counts" (
  drawn: [Text; 8],
  capitals: [Bool; 64],
) {
  set_time_limit(120s)
  report = each(Report.all)
  odd: List<Text> = ["", "M", "m ", "../m", "-rf", "m\u{0}", "\"é\"", "m".repeat(5000)]
  strays = (odd + drawn[..]).filter(name => name != "m" and name != "n")
  var right = ""
  for i, digit in sha256_of(hundred_bytes).bytes {
    right.add(if capitals[i] { "{Char(digit)}".upper_ascii() } else { "{Char(digit)}" })
  }

  with_clearable_file(report != :receipt, mountain => {
    reply = if report == :loss {
      body = json.object().put("files", strays + ["m"]).finish()
      mountain.tucson.post("/sites/tucson/losses", body)
    } else {
      lines = strays.map(name => line_for(name, right)) + [line_for("m", "F".repeat(64))]
      send_lines(mountain, report == :disk_receipt, lines + [line_for("n", right)])
    }

    rest: List<Text> = if report == :loss { ["withdrawn"] } else { ["mismatch", "confirmed"] }
    expect reply.status() == 200 and scene.names_in(reply).first_items(strays.size) == strays[..]
    expect verdicts(reply) == List<Text>.filled(strays.size, "unknown_file") + rest
    expect mountain.status_of("m") == "waiting"
  })
}

test "anything else that's malformed refuses the whole report" {
  is_for_disk = each(true, false)
  with_clearable_file(is_for_disk, mountain => {
    right = sha256_of(hundred_bytes)
    for malformed in [
      line_for("n", "{right}0"),
      line_for("n", "G".repeat(64)),
      line_for(".DS_Store", ""),
      line_for("n", right).replace("100", "-1"),
      line_for("n", right).replace(`"n"`, "7"),
      line_for("n", right).replace(`"n"`, "null"),
    ] {
      lines = [line_for("m", sha256_of("other")), malformed]
      expect send_lines(mountain, is_for_disk, lines).status() == 400
    }

    for files in [`["m",7]`, json.encode(List<Text>.filled(1001, "m"))] {
      expect mountain.tucson.post("/sites/tucson/losses", "\{\"files\":{files}}").status() == 400
    }

    expect mountain.status_of("m") == "clearable"
  })
}

test "a name that isn't valid Unicode refuses the whole loss" {
  with_two_files(mountain => {
    confirm_all(mountain.lyon, ["m"])
    expect mountain.lyon.post("/sites/lyon/losses", `{"files":["m","\ud800"]}`).status() == 400
    expect mountain.sites_of("m") == `["lyon"]`
  })
}
