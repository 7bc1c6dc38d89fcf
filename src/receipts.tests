import server/scenarios
import ./scene { confirm, new_account, receipt, sha256_of, with_mountain }

with scenarios

test "a site counts once, however many receipts and accounts it has" {
  with_mountain(mountain => {
    mountain.expose("a", "starlight")
    for archive in [mountain.tucson, mountain.tucson, new_account("tape", "archive", "tucson")] {
      expect archive.post("/receipts", receipt("a", "starlight")).body
        == `{"files":[{"name":"a","verdict":"confirmed","attempt":1}]}`
    }

    expect mountain.sites_of("a") == `["tucson"]`
    expect confirm(mountain.lyon, "a", "starlight") == "confirmed"
    expect mountain.sites_of("a") == `["lyon","tucson"]`
  })
}

test "a receipt needs both the size and the checksum, and each line is judged by itself" {
  with_mountain(mountain => {
    for name in ["a", "b", "c"] { mountain.expose(name, "starlight") }
    (right, wrong) = (sha256_of("starlight"), sha256_of("moonlight"))
    lines = [
      Receipt { name: "a", size: 8, sha256: right },
      Receipt { name: "b", size: 9, sha256: wrong },
      Receipt { name: "z", size: 9, sha256: right },
      Receipt { name: "c", size: 9, sha256: right },
    ]

    reply = mountain.tucson.post("/receipts", json.encode(Receipts { files: lines }))
    expect List.filled_by(4, i => reply.text_at("files.{i}.verdict"))
      == ["mismatch", "mismatch", "unknown_file", "confirmed"]
    expect ["a", "b", "c"].map(name => mountain.sites_of(name)) == ["[]", "[]", `["tucson"]`]
  })
}

test "once a copy is reported bad or gone, a delayed receipt doesn't bring it back" {
  with_mountain(mountain => {
    mountain.expose("a", "starlight")
    expect confirm(mountain.tucson, "a", "starlight") == "confirmed"

    reply = match each(0..3) {
      0 => mountain.tucson.post("/receipts", receipt("a", "starblight"))
      1 => mountain.tucson.post("/sites/tucson/losses", `{"files":["a"]}`)
      else => mountain.operator.post("/sites/tucson/losses", `{"files":["a"]}`)
    }

    expect reply.int_at("files.0.attempt") == 2 and mountain.sites_of("a") == "[]"
    expect confirm(mountain.tucson, "a", "starlight") == "stale"
    expect mountain.sites_of("a") == "[]"

    expect confirm(mountain.tucson, "a", "starlight", attempt: 2) == "confirmed"
    expect mountain.sites_of("a") == `["tucson"]`

    // Bad news is believed whichever attempt it quotes.
    expect confirm(mountain.tucson, "a", "starblight", attempt: 1) == "mismatch"
    expect mountain.sites_of("a") == "[]"
  })
}

test "a site can't speak for another" {
  with_mountain(mountain => {
    expect mountain.lyon.post("/sites/tucson/losses", `{"files":["a"]}`).status() == 403
    expect mountain.operator.post("/sites/tuscon/losses", `{"files":["a"]}`).status() == 404
    expect mountain.operator.post("/receipts", receipt("a", "starlight")).status() == 403
  })
}
