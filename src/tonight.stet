// What the night operator can clear for tonight's observing.
import json { Json }
import time { Date }
import server/http { Later, Request, SignedIn }
import server/verbs { Verbs }
import ./custody
import ./names { max_batch }
import ./queries
import ./risk
import ./shortage { held_files, safe_bytes }
import ./space { RealDisk }
import ./state { database, State }
import ./tally { Tally }

pub fn add_routes(edit router: http.Router<Text>) { router.read("GET /tonight", show_plan) }

// An instrument that holds more files than this has too little room left for more.
const crowded_above = space.max_files_per_instrument - 100_000

data Clearable { name: Text, instrument: Text, size: Size, night: Date, received_at: Moment }

data Plan is Json {
  capacity_bytes: Int,
  free_bytes: Int,  // what uploads may add, which is negative if the mountain is over full
  waiting: Tally,
  clearable: Tally,
  to_clear: Tally,
  files: List<Text>,    // the first batch of `to_clear`
  short_bytes: Int,     // what tonight would still be short by once all of `to_clear` is gone
  crowded: List<Text>,  // the instruments that would still hold too many files
  at_risk_files: Int,
}

spec fn may_go(state: State, name: Text) -> Bool {
  state.files.row(name) is some(file)
    and file.local is not none
    and custody.has_sites(file, state.disks, state.policy.required_sites)
}

spec fn describes(state: State, listed: Clearable) -> Bool {
  state.files.row(listed.name) is some(file)
    and listed.instrument == file.sender()
    and listed.size == file.fingerprint.size
    and listed.night == file.night
}

// What the mountain holds.
data Survey {
  clearable: List<Clearable>,
  waiting: Tally,
  counts: Map<Text, Int>,  // of both kinds of file, by instrument
}

fn survey(state: State) -> Survey {
  claim every listed in result.clearable { may_go(state, listed.name) and describes(state, listed) }
  claim every name: Text {
    if may_go(state, name) {
      any listed in result.clearable { listed.name == name }
    }
  }

  claim result.clearable.all_distinct(listed => listed.name)
  claim result.clearable.sum(listed => listed.size) == safe_bytes(state, held_files(state))

  spec var left = held_files(state)
  var clearable = List<Clearable>(), waiting = Tally { files: 0, bytes: 0 }
  var counts = Map<Text, Int>()
  for row in state.files.all_with_key(it => it.held, true) {
    invariant every listed in clearable {
      may_go(state, listed.name)
        and describes(state, listed)
        and not _rest.rows_left().has(listed.name)
    }

    invariant every name: Text {
      if may_go(state, name) {
        _rest.rows_left().has(name) or any listed in clearable { listed.name == name }
      }
    }

    invariant clearable.all_distinct(listed => listed.name)
    invariant every name: Text { identical(left.get(name), _rest.rows_left().get(name)) }
    invariant clearable.sum(listed => listed.size) + safe_bytes(state, left)
      == safe_bytes(state, held_files(state))

    spec left = left.without(row.key())
    file = row.value()
    size = file.fingerprint.size
    counts.increment(file.sender())
    if state.is_safe(file) {
      clearable.push(Clearable {
        name: row.key(),
        instrument: file.sender(),
        size,
        night: file.night,
        received_at: file.received_at,
      })
    } else {
      waiting.files += 1
      waiting.bytes += size
    }
  }

  Survey { clearable, waiting, counts }
}

// Ties are left in the order of their names.
fn sort_oldest_first(edit files: List<Clearable>) {
  claim is_permutation(files, old files)
  claim files.sum(file => file.size) == (old files).sum(file => file.size)
  claim every j in 0..files.size {
    every i in 0..j { files[i].night <= files[j].night }
  }

  files.sort_by(file => (file.night, file.received_at))
}

// How many files the instrument would hold once those are `gone`.
spec fn left_with(instrument: Text, held: Map<Text, Int>, gone: [Clearable]) -> Int {
  (held.get(instrument) else 0) - gone.count(file => file.instrument == instrument)
}

data Choice { to_clear: List<Clearable>, crowded: List<Text> }

// Takes the first `count` files, and then the oldest of each instrument that would still hold more
// than `max_held`.
fn choose(
  take clearable: List<Clearable>,
  count: Size,
  held: Map<Text, Int>,
  max_held: Size,
) -> Choice {
  proved require count <= clearable.size
  spec safe = old clearable
  claim result.to_clear.size >= count and result.to_clear[..count] == safe[..count]
  claim every file in result.to_clear { safe.has(file) }
  claim if safe.all_distinct(file => file.name) { result.to_clear.all_distinct(file => file.name) }
  claim if count == safe.size { result.to_clear == safe }

  // No instrument is left near its limit without the operator being told, or while a safe file of
  // its own is kept back.
  claim every instrument: Text {
    result.crowded.has(instrument) == (left_with(instrument, held, result.to_clear) > max_held)
  }

  claim every file in safe {
    result.to_clear.has(file) or not result.crowded.has(file.instrument)
  }

  // Nor does the mountain give up a copy that it could have kept.
  claim every file in result.to_clear[count..] {
    left_with(file.instrument, held, result.to_clear) >= max_held
  }

  var to_clear = List<Clearable>(), left = copy held
  for done, file in take clearable {
    invariant every instrument: Text {
      (left.get(instrument) else 0) == left_with(instrument, held, to_clear)
    }

    invariant if done <= count {
      to_clear == safe[..done]
    } else {
      to_clear.size >= count and to_clear[..count] == safe[..count]
    }

    invariant every chosen in to_clear { safe[..done].has(chosen) }
    invariant if safe.all_distinct(it => it.name) { to_clear.all_distinct(it => it.name) }
    invariant every other in safe[..done] {
      to_clear.has(other) or (left.get(other.instrument) else 0) <= max_held
    }

    edit holding = left.get_or_insert(file.instrument, 0)
    if done >= count and holding <= max_held { continue }
    holding -= 1
    to_clear.push(file)
  }

  Choice {
    to_clear,
    crowded: left.keys().filter(instrument => left[instrument] > max_held).sorted(),
  }
}

// A file on the mountain is one more copy, so given `need_bytes` this clears no more than it has
// to: the oldest safe files that make that room, and then the oldest of each instrument that would
// still hold more than `max_held`.
fn plan(
  state: State,
  real_disk: RealDisk,
  need_bytes: Size?,
  max_held: Size = crowded_above,
) -> Plan {
  claim every name in result.files { may_go(state, name) }
  claim result.files.all_distinct(name => name)
  claim result.files.size == min(result.to_clear.files, max_batch)

  // The operator is never told that tonight is short while a safe file is kept back.
  claim if (need_bytes is none or result.short_bytes > 0) and result.to_clear.files <= max_batch {
    every name: Text {
      if may_go(state, name) { result.files.has(name) }
    }
  }

  claim result.clearable.bytes == safe_bytes(state, held_files(state))
  claim result.short_bytes
    == max((need_bytes else 0) - result.free_bytes - result.clearable.bytes, 0)
  claim if shortage.short_of_goal(state, real_disk) returns short {
    if need_bytes == state.goal_bytes and state.goal_bytes > 0 { result.short_bytes == short }
  }

  claim risk.has_at_risk(state, result.at_risk_files)

  found = survey(state)
  var clearable = take found.clearable
  sort_oldest_first(edit clearable)

  room = space.room(state, real_disk)
  bytes_to_free = (need_bytes else 0) - room
  sizes = clearable.map(file => file.size)
  count = if need_bytes is none {
    clearable.size
  } else {
    tally.count_to_free(sizes, bytes_to_free)
  }

  all_safe = Tally.of(clearable, file => file.size)
  prove clearable[..count].sum(file => file.size) == sizes[..count].sum()
  prove all_safe.bytes >= sizes[..count].sum()
  Choice { to_clear, crowded } = choose(clearable, count, found.counts, max_held)
  going = Tally.of(to_clear, file => file.size)
  prove to_clear == to_clear[..count] + to_clear[count..]
  prove to_clear[..count].sum(file => file.size) == sizes[..count].sum()
  prove going.bytes >= sizes[..count].sum()
  Plan {
    capacity_bytes: state.policy.capacity_bytes,
    free_bytes: room,
    waiting: found.waiting,
    clearable: all_safe,
    to_clear: going,
    files: to_clear.first_items(max_batch).map(file => file.name),
    short_bytes: max(bytes_to_free - going.bytes, 0),
    crowded,
    at_risk_files: risk.count_at_risk(state),
  }
}

data Tonight is http.Query { need_bytes: Size? = none }

fn show_plan(_: SignedIn<Text>, request: Request, query: Later<Tonight>) -> Plan {
  tonight = queries.read(request, query)
  real_disk = RealDisk.measure()
  database.read(request, state => plan(state, real_disk, tonight.need_bytes))
}
