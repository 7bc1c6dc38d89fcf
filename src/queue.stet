// What should leave the mountain next.
import error
import json { Json }
import time { Date }
import server/http { Request, SignedIn }
import server/verbs { Verbs }
import ./custody
import ./names { Name, PageSize }
import ./state { database, State }

pub fn add_routes(edit router: http.Router<Text>) { router.read("GET /queue", show_queue) }

// A file that's on the mountain, and that too few sites have confirmed.
data Candidate is Json {
  name: Text,
  size: Size,
  sha256: Text,
  night: Date,
  priority: Int,
  received_at: Moment,
  confirmed_sites: List<Text>,
  expected_sites: List<Text>,  // where it's on its way to
  // Whether journeys that are under way would make this one needless. Those can fail, so such a
  // file is still offered, after all the others.
  is_covered: Bool,
}

fn Candidate.copies(self) -> Int { @confirmed_sites.size + @expected_sites.size }

// Ties are left in the order of their names.
fn rank(edit candidates: List<Candidate>) {
  candidates.sort_by(it => (it.is_covered, it.copies(), -it.priority, it.night, it.received_at))
}

// Takes files in order, and passes over any that's too large for the room that's left.
fn fit(ranked: [Candidate], limit: Size, room: Size) -> List<Candidate> {
  claim result.size <= limit and result.sum(file => file.size) <= room

  var chosen = List<Candidate>(), left = room
  for file in ranked {
    if chosen.size == limit { break }
    if file.size > left { continue }
    left -= file.size
    chosen.push(file)
  }

  chosen
}

// `to` is the site that the files would go to, and `disk` is the one that they'd be loaded on.
data Journey is http.Query {
  to: Name? = none,
  disk: Name? = none,
  max_bytes: Size = 1 << 56,
  limit: PageSize = 100,
}

fn candidates(state: State, journey: Journey, now: Moment) -> List<Candidate> {
  var found = List<Candidate>()
  for row in state.files.all_with_key(it => it.held, true) {
    file = row.value()
    if state.is_safe(file) { continue }

    confirmed = custody.confirmed_sites(file, state.disks)
    if journey.to is some(site) and confirmed.has(site) { continue }
    if journey.disk is some(label) and custody.is_on_disk(file, label, state.disks) { continue }

    expected = custody.expected_sites(file, state.disks, now).difference(confirmed)
    found.push(Candidate {
      name: row.key(),
      size: file.fingerprint.size,
      sha256: file.fingerprint.sha256,
      night: file.night,
      priority: file.priority,
      received_at: file.received_at,
      confirmed_sites: confirmed.keys().sorted(),
      expected_sites: expected.keys().sorted(),
      is_covered: confirmed.size + expected.size >= state.policy.required_sites
        or (journey.to is some(site) and expected.has(site)),
    })
  }

  found
}

fn room_for(state: State, journey: Journey) -> Size {
  label = journey.disk else return journey.max_bytes
  disk =
    state.disks.get(label) else fail error.new(422, "No disk has that label.", code: "unknown_disk")
  min(journey.max_bytes, Size(disk.capacity_bytes - state.bytes_on(label, disk)))
}

// `total` counts all the files that could make this journey, including those that aren't listed.
data Queue is Json { files: List<Candidate>, total: Int }

fn show_queue(_: SignedIn<Text>, request: Request, journey: Journey) -> Queue {
  now = Clock.now()
  database.read(request, state => {
    if journey.to is some(site) { state.check_site(site) }
    room = room_for(state, journey)
    var files = candidates(state, journey, now)
    rank(edit files)
    Queue { files: fit(files, journey.limit, room), total: files.size }
  })
}
