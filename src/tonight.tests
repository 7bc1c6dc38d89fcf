import server/scenarios
import ./exposure { fake_exposure }
import ./files { send_again }
import ./scene { Mountain, check_disk, confirm, set_capacity, the_admin, with_mountain }
import ./state { Policy }

with scenarios

// Of 20 bytes, 4 are free, 7 are waiting for receipts, and 9 can be cleared.
fn with_full_mountain(scene: fn(Mountain)) {
  with_mountain(mountain => {
    set_capacity(20)
    mountain.expose("oldest", "1234567", "night=2027-01-01")
    mountain.expose_and_confirm("new", "1234", "night=2027-02-28")
    mountain.expose_and_confirm("old", "12345", "night=2027-02-01")
    scene(mountain)
  })
}

test "the plan clears the oldest safe files, and no more than tonight needs" {
  with_full_mountain(mountain => {
    for (need, files, short) in [
      (0, "[]", 0),
      (4, "[]", 0),
      (5, `["old"]`, 0),
      (9, `["old"]`, 0),
      (10, `["old","new"]`, 0),
      (13, `["old","new"]`, 0),
      (30, `["old","new"]`, 17),
    ] {
      reply = mountain.operator.get("/tonight?need_bytes={need}")
      expect reply.json_at("files") == files and reply.int_at("short_bytes") == short
    }

    expect mountain.operator.get("/tonight?need_bytes=-1").status() == 400
  })
}

test "with no need given, the plan has everything that can go, and following it makes the room" {
  with_full_mountain(mountain => {
    reply = mountain.operator.get("/tonight")
    expect reply.int_at("free_bytes") == 4 and reply.json_at("waiting") == `{"files":1,"bytes":7}`
    expect reply.json_at("clearable") == `{"files":2,"bytes":9}`
    expect reply.json_at("to_clear") == `{"files":2,"bytes":9}`

    cleared = mountain.operator.post("/clearings", "\{\"files\":{reply.json_at("files")}}")
    expect cleared.int_at("freed_bytes") == 9
    expect mountain.operator.get("/tonight").int_at("free_bytes") == 13
    mountain.expose("tonight", "x".repeat(13))
  })
}

test "the plan allows for a capacity that was lowered below what's in use" {
  with_full_mountain(mountain => {
    set_capacity(10)
    reply = mountain.operator.get("/tonight?need_bytes=0")
    expect reply.int_at("free_bytes") == -6 and reply.json_at("files") == `["old","new"]`
  })
}

test "the operator is told of cleared files that have since fallen short" {
  with_mountain(mountain => {
    mountain.expose_and_confirm("archived", "x")
    mountain.expose("on-disk", "x")
    mountain.new_disk("d1")
    _ = mountain.load("d1", ["on-disk"])
    mountain.drive("d1", "tucson")
    _ = check_disk(mountain.tucson, "d1", 1, "on-disk", "x")
    _ = confirm(mountain.lyon, "on-disk", "x")
    for name in ["archived", "on-disk"] { _ = mountain.clear(name) }
    expect mountain.operator.get("/tonight").int_at("at_risk_files") == 0

    _ = mountain.report("d1", "loss")
    expect mountain.operator.get("/tonight").int_at("at_risk_files") == 1
    _ = the_admin().patch("/policy", `{"required_sites":3}`)
    expect mountain.operator.get("/tonight").int_at("at_risk_files") == 2
  })
}

// Holds a file of one byte, which is from that day of February.
fn hold(edit state: State, name: Str, instrument: Str, day: Int, is_safe: Bool) {
  var file = fake_exposure("x", instrument, day)
  for site in ["lyon", "tucson"] {
    if is_safe {
      _ = file.take_receipt(site, copy file.fingerprint, 1, Moment.epoch())
    }
  }

  state.files.insert(name, file)
}

expect crowded_above == 900_000

// slow/crowded.py has the real limit.
test "the plan thins out an instrument that holds too many files, or says that it can't" {
  (held, safe, cleared, is_crowded) = each(
    (9500, 9500, 1500, false),
    (9500, 10, 10, true),
    (8001, 0, 0, true),
    (8000, 8000, 0, false),
    (8000, 0, 0, false),
  )

  var state = State {}
  hold(edit state, "older", "camera", 1, true)
  for i in 0..held { hold(edit state, i.zero_pad(4), "guider", 2, i < safe) }

  shown = plan(state, RealDisk.unknown(), 1000, max_held: 8000)
  expect shown.to_clear == Tally { files: cleared, bytes: cleared } and shown.short_bytes == 0
  expect shown.files == List.filled_by(min(cleared, 1000), i => i.zero_pad(4))
  expect shown.crowded.size == if is_crowded { 1 } else { 0 }
  expect shown.crowded.has("guider") == is_crowded
}

test "a file counts against the instrument that last sent it, as it does for the store's limit" {
  is_safe = each(true, false)
  var state = State {}
  hold(edit state, "a", "camera", 1, is_safe)
  hold(edit state, "b", "guider", 2, is_safe: false)
  send_again(edit state, "guider", "a", "x")
  shown = plan(state, RealDisk.unknown(), 0, max_held: 1)
  expect shown.files.has("a") == is_safe and shown.crowded.has("guider") == not is_safe

  send_again(edit state, "camera", "a", "x")
  later = plan(state, RealDisk.unknown(), 0, max_held: 1)
  expect later.files.is_empty() and later.crowded.is_empty()
}

type Instrument = guider | camera | spectrograph
type Few = Int where 0 <= it <= 6
data Drawn { instrument: Instrument, day: Few, is_safe: Bool, is_cleared: Bool }

test "following the plan leaves just the crowded instruments over the mark" (
  drawn: [Drawn; 16],
  need: Few?,
  free: Few,
  max_held: Few,
) {
  var state = State {}
  for i, file in drawn {
    hold(edit state, i.zero_pad(2), file.instrument.name, file.day + 1, file.is_safe)
    if file.is_cleared {
      _ = state.files.update(i.zero_pad(2), row => row.local = none)
    }
  }

  state.policy = Policy { capacity_bytes: state.used_bytes() + free }
  shown = plan(state, RealDisk.unknown(), need.map(bytes => Size(bytes)), max_held)

  // This clears a file at a time, and counts again after each.
  var held = List.filled_by(drawn.size, i => i).filter(i => not drawn[i].is_cleared)
  var cleared = List<Text>()
  for i in held.filter(i => drawn[i].is_safe).sorted_by(i => drawn[i].day) {
    needs_room = need is none or free + cleared.size < (need else 0)
    if needs_room or held.count(j => drawn[j].instrument == drawn[i].instrument) > max_held {
      held.retain(j => j != i)
      cleared.push(i.zero_pad(2))
    }
  }

  over = Instrument.all.filter(it => held.count(i => drawn[i].instrument == it) > max_held)
  expect shown.files == cleared and shown.to_clear.files == cleared.size
  expect shown.crowded == over.map(it => "{it}").sorted()
  expect shown.short_bytes == max((need else 0) - free - cleared.size, 0)
}
