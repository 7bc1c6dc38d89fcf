// What should leave the mountain next.
import error
import json { Json }
import time { Date }
import server/http { Request, SignedIn }
import server/verbs { Verbs }
import ./custody
import ./disk { max_files_per_disk }
import ./names { Name, PageSize }
import ./state { database, State }

pub fn add_routes(edit router: http.Router<Text>) { router.read("GET /queue", show_queue) }

// A file that's on the mountain, and that too few sites have confirmed.
data Candidate is Json {
  name: Text,
  size: Size,
  sha256: Text,
  night: Date,
  priority: Int,
  received_at: Moment,
  confirmed_sites: List<Text>,
  expected_sites: List<Text>,  // where it's on its way to
  lacking: Int,                // how many more sites it has to be sent to
  // Whether journeys that are under way would make this one needless. Those can fail, so such a
  // file is still offered, after all the others.
  is_covered: Bool,
}

fn Candidate.copies(self) -> Int { @confirmed_sites.size + @expected_sites.size }

// The order that README.md gives.
spec fn may_precede(a: Candidate, b: Candidate) -> Bool {
  copies_of_a = a.confirmed_sites.size + a.expected_sites.size
  copies_of_b = b.confirmed_sites.size + b.expected_sites.size
  if a.is_covered != b.is_covered { return b.is_covered }
  if copies_of_a != copies_of_b { return copies_of_a < copies_of_b }
  if a.priority != b.priority { return a.priority > b.priority }
  if a.night != b.night { return a.night < b.night }
  a.received_at <= b.received_at
}

spec fn is_in_order(files: [Candidate]) -> Bool {
  every j in 0..files.size {
    every i in 0..j { may_precede(files[i], files[j]) }
  }
}

// Ties are left in the order of their names.
fn rank(edit candidates: List<Candidate>) {
  claim is_permutation(candidates, old candidates) and is_in_order(candidates)

  candidates.sort_by(it => (it.is_covered, it.copies(), -it.priority, it.night, it.received_at))
}

// A file is taken if there's a place and room for it, after those taken ahead of it.
spec fn taken(ranked: [Candidate], limit: Int, room: Int) -> [Candidate] {
  last = ranked.last() else return []
  ahead = taken(ranked[..ranked.size - 1], limit, room)
  if ahead.size < limit and ahead.sum(file => file.size) + last.size <= room {
    ahead + [last]
  } else {
    ahead
  }
}

// Whatever was left out, and would still fit, ranks no higher than any file that was chosen.
spec fn jumps_nothing(chosen: [Candidate], offered: [Candidate], room: Int) -> Bool {
  left = room - chosen.sum(file => file.size)
  every other in offered {
    chosen.has(other) or other.size > left or every file in chosen { may_precede(file, other) }
  }
}

// Takes files in order, and passes over any that's too large for the room that's left.
fn fit(ranked: [Candidate], limit: Size, room: Size) -> List<Candidate> {
  claim result == taken(ranked, limit, room)
  claim result.size <= limit and result.sum(file => file.size) <= room
  claim every file in result { ranked.has(file) }
  claim if is_in_order(ranked) { is_in_order(result) }

  // No disk leaves with room for a file that was left behind.
  claim result.size == limit or every file in ranked {
    result.has(file) or file.size > room - result.sum(other => other.size)
  }

  claim if is_in_order(ranked) { jumps_nothing(result, ranked, room) }

  var chosen = List<Candidate>(), left = room
  for done, file in ranked {
    invariant chosen.size <= limit and left == room - chosen.sum(other => other.size)
    invariant chosen.size == limit
      or every other in ranked[..done] { chosen.has(other) or other.size > left }

    invariant if is_in_order(ranked) {
      every other in chosen {
        every later in done..ranked.size { may_precede(other, ranked[later]) }
      }
    }

    if chosen.size == limit or file.size > left { continue }
    left -= file.size
    chosen.push(file)
  }

  chosen
}

// `to` is the site that the files would go to, and `disk` is the one that they'd be loaded on.
data Journey is http.Query {
  to: Name? = none,
  disk: Name? = none,
  max_bytes: Size = 1 << 56,
  limit: PageSize = 100,
}

// Whether the file is held and short of sites, and this journey would give it a copy that it lacks.
spec fn is_wanted(state: State, journey: Journey, name: Text) -> Bool {
  file = state.files.row(name) else return false
  is_there = journey.to is some(site) and custody.vouches(site, file, state.disks)
  is_loaded = journey.disk is some(label)
    and file.disk_copies.get(label) is some(on_disk)
    and state.disks.row(label)?.load == on_disk.load
    and on_disk.check != :failed
  file.local is not none
    and not custody.has_sites(file, state.disks, state.policy.required_sites)
    and not is_there
    and not is_loaded
}

spec fn describes(state: State, listed: Candidate) -> Bool {
  state.files.row(listed.name) is some(file)
    and listed.size == file.fingerprint.size
    and listed.sha256 == file.fingerprint.sha256
    and listed.priority == file.priority
    and listed.night == file.night
    and listed.received_at == file.received_at
}

fn candidates(state: State, journey: Journey, now: Moment) -> List<Candidate> {
  claim every listed in result {
    is_wanted(state, journey, listed.name) and describes(state, listed)
  }

  claim every name: Text {
    if is_wanted(state, journey, name) {
      any listed in result { listed.name == name }
    }
  }

  var found = List<Candidate>()
  for row in state.files.all_with_key(it => it.held, true) {
    invariant every listed in found {
      is_wanted(state, journey, listed.name) and describes(state, listed)
    }

    invariant every name: Text {
      if is_wanted(state, journey, name) {
        _rest.rows_left().has(name) or any listed in found { listed.name == name }
      }
    }

    file = row.value()
    if state.is_safe(file) { continue }

    confirmed = custody.confirmed_sites(file, state.disks)
    if journey.to is some(site) and confirmed.has(site) { continue }
    if journey.disk is some(label) and custody.is_on_disk(file, label, state.disks) { continue }

    expected = custody.expected_sites(file, state.disks, now).difference(confirmed)
    lacking = max(state.policy.required_sites - confirmed.size - expected.size, 0)
    found.push(Candidate {
      name: row.key(),
      size: file.fingerprint.size,
      sha256: file.fingerprint.sha256,
      night: file.night,
      priority: file.priority,
      received_at: file.received_at,
      confirmed_sites: confirmed.keys().sorted(),
      expected_sites: expected.keys().sorted(),
      lacking,
      is_covered: lacking == 0 or (journey.to is some(site) and expected.has(site)),
    })
  }

  found
}

fn room_for(state: State, journey: Journey) -> Size {
  label = journey.disk else return journey.max_bytes
  disk =
    state.disks.get(label) else fail error.new(422, "No disk has that label.", code: "unknown_disk")
  min(journey.max_bytes, Size(disk.capacity_bytes - state.bytes_on(label, disk)))
}

// The most files that the queue may list.
fn limit_for(state: State, journey: Journey) -> Size {
  label = journey.disk else return journey.limit
  loaded = state.count_on(label, custody.disk_named(label, state.disks))
  min(journey.limit, Size(max_files_per_disk - loaded))
}

// `total` counts all the files that could make this journey, including those that aren't listed.
data Queue is Json { files: List<Candidate>, total: Int }

fn queue_for(state: State, journey: Journey, room: Size, now: Moment) -> Queue {
  spec used = result.files.sum(file => file.size)
  claim is_in_order(result.files) and result.files.size <= journey.limit and used <= room
  claim every listed in result.files {
    is_wanted(state, journey, listed.name) and describes(state, listed)
  }

  // No disk is offered more files than it may still take.
  claim if journey.disk is some(label) and state.disks.row(label) is some(disk) {
    result.files.is_empty() or state.count_on(label, disk) + result.files.size <= max_files_per_disk
  }

  // A file that should leave is only left out of a queue that's full, or that has no room for it.
  spec fills_disk = journey.disk is some(label)
    and state.disks.row(label) is some(disk)
    and state.count_on(label, disk) + result.files.size == max_files_per_disk
  claim result.files.size == journey.limit or fills_disk or every name: Text {
    if is_wanted(state, journey, name) and state.files.row(name) is some(file) {
      file.fingerprint.size > room - used or any listed in result.files { listed.name == name }
    }
  }

  claim jumps_nothing(result.files, candidates(state, journey, now), room)

  var files = candidates(state, journey, now)
  rank(edit files)
  Queue { files: fit(files, limit_for(state, journey), room), total: files.size }
}

fn show_queue(_: SignedIn<Text>, request: Request, journey: Journey) -> Queue {
  now = Clock.now()
  database.read(request, state => {
    if journey.to is some(site) { state.check_site(site) }
    queue_for(state, journey, room_for(state, journey), now)
  })
}
