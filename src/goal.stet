// The operator's goal of free space, and what has to be sent to reach it.
import json { Json }
import server/http { Request, Response, SignedIn }
import server/verbs { Verbs }
import ./access { Operator }
import ./names { max_batch }
import ./queue { Candidate }
import ./shortage
import ./space { RealDisk }
import ./state { database, State }
import ./tally { Tally }

pub fn add_routes(edit router: http.Router<Text>) {
  router.write("PUT /goal", set_goal)
  router.read("GET /goal", show_progress)
}

data Goal is Json { need_bytes: Size }

fn set_goal(operator: Operator, request: Request, goal: Goal) -> Response {
  database.write(request, operator.caller, (state, tx) => {
    tx.allow_when_full()
    state.goal_bytes = goal.need_bytes
    http.json_of(200, goal)
  })
}

data Progress is Json {
  need_bytes: Int,
  short_bytes: Int,
  coming: Tally,  // the waiting files that are on their way to enough sites
  to_send: Tally,
  files: List<Candidate>,  // the first batch of `to_send`
  transfer_bytes: Int,     // what it takes to get all of `to_send` to enough sites
  unmet_bytes: Int,        // what we'd still be short by, once `coming` and `to_send` are safe
}

fn progress(state: State, real_disk: RealDisk, now: Moment) -> Progress {
  spec short = shortage.short_of_goal(state, real_disk)
  spec queued = queue.all_waiting(state, short > 0, now)
  spec arriving = queued.filter(file => file.lacking == 0)
  spec has_sites = state.sites.size() >= state.policy.required_sites
  claim result.short_bytes == short
  claim result.coming.files == arriving.size
    and result.coming.bytes == arriving.sum(file => file.size)

  // `to_send` is the front of the queue, and has no file that's counted as coming.
  spec sent = queued.first_items(result.to_send.files)
  claim result.to_send.files == sent.size and result.to_send.bytes == sent.sum(file => file.size)
  claim every file in sent { file.lacking > 0 }
  claim result.files == sent.first_items(1000)
  claim result.transfer_bytes == sent.sum(file => file.size * file.lacking)

  // Nobody is told that the goal will be met when it won't, or is asked to send a file too many.
  claim result.unmet_bytes == max(short - result.coming.bytes - result.to_send.bytes, 0)
  claim if sent.last() is some(last) {
    has_sites and result.coming.bytes + result.to_send.bytes - last.size < short
  }

  // Nor is the goal given up while there's a file that could be sent.
  claim if result.unmet_bytes > 0 and has_sites { sent.size + arriving.size == queued.size }

  short_bytes = shortage.short_of_goal(state, real_disk)
  waiting = queue.all_waiting(state, short_bytes > 0, now)

  // The files that lack no site are covered, so they're at the end of the queue.
  first_coming = waiting.find_where(file => file.lacking == 0) else waiting.size
  prove every file in waiting[..first_coming] { file.lacking > 0 }
  prove every file in waiting[first_coming..] { file.lacking == 0 }
  proof coming_files_are_last(waiting, first_coming)
  (others, coming) = (waiting[..first_coming], Tally.of(waiting[first_coming..], file => file.size))
  count = if state.sites.size() < state.policy.required_sites {
    0
  } else {
    tally.count_to_free(others.map(file => file.size), short_bytes - coming.bytes)
  }

  to_send = Tally.of(others[..count], file => file.size)
  Progress {
    need_bytes: state.goal_bytes,
    short_bytes,
    coming,
    to_send,
    files: others[..min(count, max_batch)],
    transfer_bytes: others[..count].sum(file => file.size * file.lacking),
    unmet_bytes: max(short_bytes - coming.bytes - to_send.bytes, 0),
  }
}

proof fn coming_files_are_last(waiting: [Candidate], first: Size) {
  require first <= waiting.size
  require every file in waiting[..first] { file.lacking > 0 }
  require every file in waiting[first..] { file.lacking == 0 }
  claim waiting.filter(file => file.lacking == 0) == waiting[first..]

  if first < waiting.size { coming_files_are_last(waiting[..waiting.size - 1], first) }
}

fn show_progress(_: SignedIn<Text>, request: Request) -> Progress {
  real_disk = RealDisk.measure()
  now = Clock.now()
  database.read(request, state => progress(state, real_disk, now))
}
