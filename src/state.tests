// These tests break each rule in `State.rules` on purpose. The routes never do, so nothing else
// would notice if a rule were weakened or removed.
import server/attachments
import ./disk { Booking }
import ./disk_copy { Bar, Check, DiskCopy }
import ./exposure { SiteCopy, Standing, fake_exposure, forge_disk_copy, forge_site_copy }

const archived = SiteCopy { standing: :confirmed, attempt: 2, since: Moment.epoch() }

// Lyon's archive has each file, and each is on disk d1, which is at Tucson on trip 5. Tucson has
// checked "safe" and "gone" there, but not "unsafe". "gone" has been cleared. Two more files
// were "damaged" and "withdrawn" there on this trip, and one is "unloaded". The disk "home" is
// empty at the summit. "road" is on trip 5 too, with "travelling", which Lyon has since lost.
fn sample() -> State {
  var state = State {}
  for site in ["tucson", "lyon"] {
    state.accounts.insert(site, Account { role: :archive(site), token_hash: none })
  }

  state.accounts.insert("operator", Account { role: :operator, token_hash: none })
  state.disks.insert("d1", Disk { capacity_bytes: 100, place: :at(:site("tucson")), trip: 5 })
  state.disks.insert("home", Disk { capacity_bytes: 100 })
  state.disk_log.insert(("d1", "1"), LogEntry {
    event: :disappearance,
    trip: 1,
    account: "",
    at: Moment.epoch(),
  })

  for name in ["safe", "gone", "unsafe"] {
    var file = fake_exposure(name)
    forge_site_copy(edit file, "lyon", archived)
    check: Check = if name == "unsafe" { :unchecked } else { :passed("tucson", 5) }
    forge_disk_copy(edit file, "d1", DiskCopy { load: 1, check })
    if name == "gone" { file.local = none }
    state.files.insert(name, file)
  }

  var damaged = fake_exposure("damaged")
  forge_disk_copy(edit damaged, "d1", DiskCopy { load: 1, check: :failed, failed_on: 5 })
  state.files.insert("damaged", damaged)
  var withdrawn = fake_exposure("withdrawn")
  forge_disk_copy(edit withdrawn, "d1", DiskCopy { load: 1, check: :unchecked, withdrawn_on: 5 })
  state.files.insert("withdrawn", withdrawn)
  state.files.insert("unloaded", fake_exposure("unloaded"))

  state.disks.insert("road", Disk { capacity_bytes: 100, place: :bound_for(:summit), trip: 5 })
  var travelling = fake_exposure("travelling")
  travelling.load_onto("road", 1)
  travelling.take_loss("lyon", state.disks, Moment.epoch())
  state.files.insert("travelling", travelling)
  state
}

fn is_allowed(user_id: Str, make_edit: fn(edit State)) -> Bool {
  before = sample()
  var after = copy before, tx = saved_state.fake_tx(user_id, Moment.epoch())
  make_edit(edit after)
  saved_state.run_rules(before, after, edit tx)
  tx.broken_rule is none
}

fn may_edit_file(user_id: Str, name: Str, make_edit: fn(edit Exposure)) -> Bool {
  is_allowed(user_id, state => {
    expect state.files.update(name, file => make_edit(edit file))
  })
}

fn may_edit_disk(make_edit: fn(edit Disk)) -> Bool {
  is_allowed("", state => {
    expect state.disks.update("d1", disk => make_edit(edit disk))
  })
}

test "a file is cleared only when enough sites have it" {
  expect may_edit_file("", "safe", file => file.local = none)
  expect not may_edit_file("", "unsafe", file => file.local = none)
}

test "an exposure is never forgotten or replaced" {
  expect not is_allowed("", state => state.files.remove("gone"))
  expect not may_edit_file("", "safe", file => file.fingerprint.size += 1)
  expect not may_edit_file("", "safe", file => file.local = attachments.fake_file("other"))
  expect may_edit_file("", "gone", file => file.local = attachments.fake_file("gone"))
  expect is_allowed("", state => state.files.insert("new", fake_exposure("x")))

  var hollow = fake_exposure("x")
  hollow.local = none
  expect not is_allowed("", state => state.files.insert("new", hollow))
}

test "only a site confirms its own copy, and an attempt that has ended never resumes" {
  expect may_edit_file("tucson", "unsafe", file => forge_site_copy(edit file, "tucson", archived))
  expect not may_edit_file("lyon", "unsafe", file => forge_site_copy(edit file, "tucson", archived))
  expect not may_edit_file("lyon", "safe", file => forge_site_copy(edit file, "lyon", SiteCopy {
    ..archived,
    attempt: 1,
  }))

  expect not may_edit_file("lyon", "safe", file => forge_site_copy(edit file, "lyon", none))
}

test "a copy that's withdrawn ends its attempt" {
  standing = each<Standing>(:lost, :mismatched, :pulling(Moment.epoch()))
  attempt = each(2, 3)
  withdrawn = SiteCopy { ..archived, standing, attempt }
  expect may_edit_file("lyon", "safe", file => forge_site_copy(edit file, "lyon", withdrawn))
    == (attempt == 3)

  // Tucson has said nothing of its own copy yet, so it's on attempt 1.
  first = SiteCopy { ..withdrawn, attempt: attempt - 1 }
  expect may_edit_file("tucson", "unloaded", file => forge_site_copy(edit file, "tucson", first))
    == (attempt == 3 or standing is :pulling(_))
}

fn may_check(user_id: Str, site: Str, trip: Int, load: Int = 1) -> Bool {
  may_edit_file(user_id, "unsafe", file => forge_disk_copy(edit file, "d1", DiskCopy {
    load,
    check: :passed(site, trip),
  }))
}

test "only the site that has a disk checks it, on its current trip" {
  expect may_check("tucson", "tucson", 5)
  expect not may_check("tucson", "tucson", each(4, 6))
  expect not may_check("tucson", "tucson", 5, load: 2)
  expect not may_check("lyon", "tucson", 5) and not may_check("lyon", "lyon", 5)
}

test "a file never forgets a disk that it was on" {
  expect not may_edit_file(
    "tucson",
    each("gone", "safe"),
    file => forge_disk_copy(edit file, "d1", none),
  )
}

fn may_record(user_id: Str, name: Str, label: Str, check: Check, load: Int = 1) -> Bool {
  on_disk = DiskCopy { load, check, failed_on: if check == :failed { some(5) } else { none } }
  may_edit_file(user_id, name, file => forge_disk_copy(edit file, label, on_disk))
}

test "nothing but its site's word lets a needed copy out of a wipe's sight" {
  expect may_record("tucson", "gone", "d1", :failed)
  expect not may_record(each("lyon", ""), "gone", "d1", :failed)
  expect not may_record("tucson", "gone", "d1", each<Check>(:unchecked, :failed), load: each(0, 2))
}

test "a file is loaded only while it's held, and onto a disk at the summit" {
  expect may_record("", "safe", "home", :unchecked)
  expect not may_record("", "safe", "home", :unchecked, load: 2)
  expect not may_record("", "gone", "home", :unchecked)
  expect not may_record("tucson", "safe", each("d1", "no-such-disk"), :unchecked)
}

test "a check can't pass a copy that has failed on this trip, or one that was never loaded" {
  expect not may_record("tucson", each("damaged", "unloaded"), "d1", :passed("tucson", 5))
}

test "a failure is recorded with the trip that it was on" {
  failed = DiskCopy { load: 1, check: :failed, failed_on: each<Int?>(none, 4, 6) }
  expect not may_edit_file(
    "tucson",
    each("safe", "damaged"),
    file => forge_disk_copy(edit file, "d1", failed),
  )
}

test "a loss covers every disk at its site, and nothing else withdraws a copy" {
  (loser, withdrawn_on) = (each("tucson", "lyon"), each<Int?>(none, 4, 5))
  may_lose = may_edit_file("", "safe", file => {
    forge_site_copy(edit file, loser, SiteCopy { ..archived, standing: :lost, attempt: 3 })
    forge_disk_copy(edit file, "d1", DiskCopy {
      load: 1,
      check: :passed("tucson", 5),
      withdrawn_on,
    })
  })

  expect may_lose == if loser == "tucson" { withdrawn_on == 5 } else { withdrawn_on is none }
}

test "a loss covers every disk that's away, and leaves other sites' losses as they are" {
  (is_lost, at_tucson, at_lyon) =
    (each(true, false), each<Int?>(none, 4, 5), each<Int?>(none, 4, 5))
  var on_disk = DiskCopy { load: 1, check: :unchecked }
  if at_tucson is some(trip) { on_disk.bars.push(Bar { site: "tucson", trip }) }
  if at_lyon is some(trip) { on_disk.bars.push(Bar { site: "lyon", trip }) }
  may_record_it = may_edit_file("", "travelling", file => {
    if is_lost {
      forge_site_copy(edit file, "tucson", SiteCopy { ..archived, standing: :lost })
    }

    forge_disk_copy(edit file, "road", on_disk)
  })

  expect may_record_it
    == (at_lyon == 5 and if is_lost { at_tucson == 5 } else { at_tucson is none })
}

test "a loss from while a disk was away outlasts its arrival" {
  expect not is_allowed("lyon", state => {
    _ = state.disks.update("road", disk => disk.place = :at(:site("lyon")))
    _ = state.files.update("travelling", file => forge_disk_copy(edit file, "road", DiskCopy {
      load: 1,
      check: :passed("lyon", 5),
    }))
  })
}

test "a copy stays withdrawn for the rest of its trip" {
  check = each<Check>(:unchecked, :passed("tucson", 5), :failed)
  expect not may_record("tucson", "withdrawn", "d1", check)
}

test "a disk that leaves a place never resumes that trip" {
  expect may_edit_disk(disk => disk = Disk { ..disk, place: :missing, trip: 6 })
  expect not may_edit_disk(disk => disk.place = :missing)
  expect not may_edit_disk(disk => disk.trip = 4)
  expect not is_allowed("", state => state.disks.remove("d1"))
}

test "a booking is for one trip, at the summit" {
  (label, trips) = (each("home", "d1"), each(0, 1))
  may_book = is_allowed("", state => {
    _ = state.disks.update(label, disk => {
      disk.booking = Booking { site: "lyon", until: Moment.epoch() }
      disk.trip += trips
    })
  })

  expect may_book == (label == "home" and trips == 0)
}

test "no wipe takes a copy that a cleared file needs" {
  is_archived_twice = each(true, false)
  may_wipe = is_allowed("tucson", state => {
    _ = state.disks.update("d1", disk => disk = Disk { ..disk, trip: 6, load: 2 })
    if is_archived_twice {
      _ = state.files.update("gone", file => forge_site_copy(edit file, "tucson", archived))
    }
  })

  expect may_wipe == is_archived_twice
  expect not may_edit_disk(disk => disk = Disk { ..disk, trip: 6, load: 0 })
}

test "a copy is taken off only at the summit, and never while a cleared file needs it" {
  (name, is_home) = (each("safe", "damaged", "gone", "unloaded"), each(true, false))
  is_archived_twice = each(true, false)
  may_take_off = is_allowed("tucson", state => {
    if is_home {
      _ = state.disks.update("d1", disk => disk = Disk { ..disk, place: :at(:summit), trip: 6 })
    }

    _ = state.files.update(name, file => {
      if is_archived_twice { forge_site_copy(edit file, "tucson", archived) }
      file.take_off("d1")
    })
  })

  expect may_take_off == (is_home and name != "unloaded" and (name != "gone" or is_archived_twice))
}

test "only the operator sets the goal" {
  user_id = each("operator", "lyon", "")
  expect is_allowed(user_id, state => state.goal_bytes = 1) == (user_id == "operator")
}

test "the set-up and the history are guarded too" {
  expect not is_allowed("lyon", state => state.policy.required_sites = 1)
  expect not is_allowed("", state => state.sites.insert("summit", Site {
    registered_at: Moment.epoch(),
  }))

  expect not is_allowed("", state => state.accounts.put("lyon", Account {
    role: :archive("tucson"),
    token_hash: none,
  }))

  expect not is_allowed("", state => state.disk_log.remove(("d1", "1")))
}
