// What should leave the mountain next.
import error
import json { Json }
import time { Date }
import server/http { Later, Request, SignedIn }
import server/verbs { Verbs }
import ./custody
import ./disk { max_files_per_disk }
import ./lookup
import ./names { Name, PageSize }
import ./queries
import ./shortage
import ./space { RealDisk }
import ./state { database, State }

pub fn add_routes(edit router: http.Router<Text>) { router.read("GET /queue", show_queue) }

// A file that's on the mountain, and that too few sites have confirmed.
pub data Candidate is Json {
  name: Text,
  size: Size,
  sha256: Text,
  night: Date,
  priority: Int,
  received_at: Moment,
  confirmed_sites: List<Text>,
  expected_sites: List<Text>,  // where it's on its way to, or booked for
  lacking: Int,                // how many more sites it has to be sent to
  // Whether journeys that are under way would make this one needless. Those can fail, so such a
  // file is still offered, after all the others.
  is_covered: Bool,
}

fn Candidate.copies(self) -> Int { @confirmed_sites.size + @expected_sites.size }

// Such a file's first copy matters more than the goal.
fn Candidate.is_urgent(self) -> Bool { @priority == 9 and @confirmed_sites.is_empty() }

// The order that README.md gives.
spec fn may_precede(a: Candidate, b: Candidate, is_short: Bool) -> Bool {
  copies_of_a = a.confirmed_sites.size + a.expected_sites.size
  copies_of_b = b.confirmed_sites.size + b.expected_sites.size
  if a.is_covered != b.is_covered { return b.is_covered }
  if is_short and not a.is_covered {
    a_is_urgent = a.priority == 9 and a.confirmed_sites.size == 0
    b_is_urgent = b.priority == 9 and b.confirmed_sites.size == 0
    if a_is_urgent != b_is_urgent { return a_is_urgent }
    if a.lacking != b.lacking { return a.lacking < b.lacking }
  } else if copies_of_a != copies_of_b {
    return copies_of_a < copies_of_b
  }

  if a.priority != b.priority { return a.priority > b.priority }
  if a.night != b.night { return a.night < b.night }
  a.received_at <= b.received_at
}

spec fn is_in_order(files: [Candidate], is_short: Bool) -> Bool {
  every j in 0..files.size {
    every i in 0..j { may_precede(files[i], files[j], is_short) }
  }
}

// Ties are left in the order of their names.
fn rank(edit candidates: List<Candidate>, is_short: Bool) {
  claim is_permutation(candidates, old candidates) and is_in_order(candidates, is_short)

  candidates.sort_by(it => {
    serves_goal = is_short and not it.is_covered
    can_wait = serves_goal and not it.is_urgent()
    sites = if serves_goal { it.lacking } else { it.copies() }
    (it.is_covered, can_wait, sites, -it.priority, it.night, it.received_at)
  })
}

// A file is taken if there's a place and room for it, after those taken ahead of it.
spec fn taken(ranked: [Candidate], limit: Int, room: Int) -> [Candidate] {
  last = ranked.last() else return []
  ahead = taken(ranked[..ranked.size - 1], limit, room)
  if ahead.size < limit and ahead.sum(file => file.size) + last.size <= room {
    ahead + [last]
  } else {
    ahead
  }
}

// Whatever was left out, and would still fit, ranks no higher than any file that was chosen.
spec fn jumps_nothing(
  chosen: [Candidate],
  offered: [Candidate],
  room: Int,
  is_short: Bool,
) -> Bool {
  left = room - chosen.sum(file => file.size)
  every other in offered {
    chosen.has(other)
      or other.size > left
      or every file in chosen { may_precede(file, other, is_short) }
  }
}

// Takes files in order, and passes over any that's too large for the room that's left.
fn fit(ranked: [Candidate], limit: Size, room: Size) -> List<Candidate> {
  claim result == taken(ranked, limit, room)
  claim result.size <= limit and result.sum(file => file.size) <= room
  claim every file in result { ranked.has(file) }
  claim every is_short: Bool {
    if is_in_order(ranked, is_short) { is_in_order(result, is_short) }
  }

  // No disk leaves with room for a file that was left behind.
  claim result.size == limit or every file in ranked {
    result.has(file) or file.size > room - result.sum(other => other.size)
  }

  claim every is_short: Bool {
    if is_in_order(ranked, is_short) { jumps_nothing(result, ranked, room, is_short) }
  }

  var chosen = List<Candidate>(), left = room
  for done, file in ranked {
    invariant chosen.size <= limit and left == room - chosen.sum(other => other.size)
    invariant chosen.size == limit
      or every other in ranked[..done] { chosen.has(other) or other.size > left }

    if chosen.size == limit or file.size > left { continue }
    left -= file.size
    chosen.push(file)
  }

  chosen
}

// `to` is the site that the files would go to, and `disk` is the one that they'd be loaded on.
data Journey is http.Query {
  to: Name? = none,
  disk: Name? = none,
  max_bytes: Size = 1 << 56,
  limit: PageSize = 100,
}

// A booked disk is being filled for that site, unless the caller names another.
fn Journey.with_booking(self, state: State, now: Moment) -> Journey {
  (none, some(label)) = (@to, @disk) else return self
  booking = state.disks.get(label)?.booking_at(now) else return self
  Journey { ..self, to: booking.site }
}

// Whether the file is held and short of sites, and this journey would give it a copy that it lacks.
spec fn is_wanted(state: State, journey: Journey, name: Text) -> Bool {
  file = state.files.row(name) else return false
  is_there = journey.to is some(site) and custody.vouches(site, file, state.disks)
  is_loaded = journey.disk is some(label)
    and file.disk_copies.get(label) is some(on_disk)
    and state.disks.row(label) is some(disk)
    and custody.is_sound(on_disk, disk)
  file.local is not none
    and not custody.has_sites(file, state.disks, state.policy.required_sites)
    and not is_there
    and not is_loaded
}

spec fn describes(state: State, listed: Candidate) -> Bool {
  state.files.row(listed.name) is some(file)
    and listed.size == file.fingerprint.size
    and listed.sha256 == file.fingerprint.sha256
    and listed.priority == file.priority
    and listed.night == file.night
    and listed.received_at == file.received_at
}

spec fn counts_sites(state: State, journey: Journey, listed: Candidate) -> Bool {
  sites = listed.confirmed_sites.size + listed.expected_sites.size
  listed.lacking == max(state.policy.required_sites - sites, 0)
    and if journey.to is none { listed.is_covered == (listed.lacking == 0) } else { true }
}

fn candidates(state: State, journey: Journey, now: Moment) -> List<Candidate> {
  claim every listed in result {
    is_wanted(state, journey, listed.name) and describes(state, listed)
  }

  claim every name: Text {
    if is_wanted(state, journey, name) {
      any listed in result { listed.name == name }
    }
  }

  claim every listed in result { counts_sites(state, journey, listed) }
  claim result.all_distinct(listed => listed.name)

  var found = List<Candidate>()
  for row in state.files.all_with_key(it => it.held, true) {
    invariant every listed in found {
      is_wanted(state, journey, listed.name) and describes(state, listed)
    }

    invariant every name: Text {
      if is_wanted(state, journey, name) {
        _rest.rows_left().has(name) or any listed in found { listed.name == name }
      }
    }

    invariant every listed in found {
      counts_sites(state, journey, listed) and not _rest.rows_left().has(listed.name)
    }

    invariant found.all_distinct(listed => listed.name)

    file = row.value()
    if state.is_safe(file) { continue }

    confirmed = custody.confirmed_sites(file, state.disks)
    if journey.to is some(site) and confirmed.has(site) { continue }
    if journey.disk is some(label) and custody.is_on_disk(file, label, state.disks) { continue }

    expected = custody.expected_sites(file, state.disks, now).difference(confirmed)
    lacking = max(state.policy.required_sites - confirmed.size - expected.size, 0)
    found.push(Candidate {
      name: row.key(),
      size: file.fingerprint.size,
      sha256: file.fingerprint.sha256,
      night: file.night,
      priority: file.priority,
      received_at: file.received_at,
      confirmed_sites: confirmed.keys().sorted(),
      expected_sites: expected.keys().sorted(),
      lacking,
      is_covered: lacking == 0 or (journey.to is some(site) and expected.has(site)),
    })
  }

  found
}

// The queue with no site, disk or limit.
pub fn all_waiting(state: State, is_short: Bool, now: Moment) -> List<Candidate> {
  claim is_in_order(result, is_short) and result.all_distinct(listed => listed.name)
  claim every listed in result {
    is_wanted(state, Journey {}, listed.name)
      and describes(state, listed)
      and counts_sites(state, Journey {}, listed)
  }

  claim every name: Text {
    if is_wanted(state, Journey {}, name) {
      any listed in result { listed.name == name }
    }
  }

  var files = candidates(state, Journey {}, now)
  rank(edit files, is_short)
  files
}

fn room_for(state: State, journey: Journey) -> Size {
  label = journey.disk else return journey.max_bytes
  disk =
    state.disks.get(label) else fail error.new(422, "No disk has that label.", code: "unknown_disk")
  min(journey.max_bytes, Size(disk.capacity_bytes - state.bytes_on(label, disk)))
}

// The most files that the queue may list.
fn limit_for(state: State, journey: Journey) -> Size {
  label = journey.disk else return journey.limit
  loaded = state.count_on(label, custody.disk_named(label, state.disks))
  min(journey.limit, Size(max_files_per_disk - loaded))
}

// `total` counts all the files that could make this journey, including those that aren't listed.
data Queue is Json { files: List<Candidate>, total: Int }

fn queue_for(state: State, journey: Journey, room: Size, is_short: Bool, now: Moment) -> Queue {
  spec used = result.files.sum(file => file.size)
  claim is_in_order(result.files, is_short) and result.files.size <= journey.limit and used <= room
  claim every listed in result.files {
    is_wanted(state, journey, listed.name) and describes(state, listed)
  }

  // No disk is offered more files than it may still take.
  claim if journey.disk is some(label) and state.disks.row(label) is some(disk) {
    result.files.is_empty() or state.count_on(label, disk) + result.files.size <= max_files_per_disk
  }

  // A file that should leave is only left out of a queue that's full, or that has no room for it.
  spec fills_disk = journey.disk is some(label)
    and state.disks.row(label) is some(disk)
    and state.count_on(label, disk) + result.files.size == max_files_per_disk
  claim result.files.size == journey.limit or fills_disk or every name: Text {
    if is_wanted(state, journey, name) and state.files.row(name) is some(file) {
      file.fingerprint.size > room - used or any listed in result.files { listed.name == name }
    }
  }

  claim jumps_nothing(result.files, candidates(state, journey, now), room, is_short)
  claim result.total == candidates(state, journey, now).size

  var files = candidates(state, journey, now)
  rank(edit files, is_short)
  Queue { files: fit(files, limit_for(state, journey), room), total: files.size }
}

// Only a goal needs the real disk's free space, and files have to keep leaving if it can't be read.
fn measure_for_goal() -> RealDisk {
  if database.state().goal_bytes == 0 { return RealDisk.unknown() }
  RealDisk.measure() catch e {
    Log.line("the queue goes by the capacity alone: {e}")
    RealDisk.unknown()
  }
}

fn show_queue(_: SignedIn<Text>, request: Request, query: Later<Journey>) -> Queue {
  journey = queries.read(request, query)
  real_disk = measure_for_goal()
  now = Clock.now()
  database.read(request, state => {
    if journey.to is some(site) { lookup.check_site(state, site) }
    is_short = shortage.short_of_goal(state, real_disk) > 0
    queue_for(state, journey.with_booking(state, now), room_for(state, journey), is_short, now)
  })
}
