// The operator's goal of free space, and what has to be sent to reach it.
import json { Json }
import server/http { Request, Response, SignedIn }
import server/verbs { Verbs }
import ./access { Operator }
import ./names { max_batch }
import ./queue { Candidate }
import ./space { RealDisk }
import ./state { database, State }
import ./tonight { Tally }

pub fn add_routes(edit router: http.Router<Text>) {
  router.write("PUT /goal", set_goal)
  router.read("GET /goal", show_progress)
}

data Goal is Json { need_bytes: Size }

fn set_goal(operator: Operator, request: Request, goal: Goal) -> Response {
  database.write(request, operator.caller, (state, tx) => {
    tx.allow_when_full()
    state.goal_bytes = goal.need_bytes
    http.json_of(200, goal)
  })
}

fn tally(files: [Candidate]) -> Tally {
  Tally { files: files.size, bytes: files.sum(file => file.size) }
}

data Progress is Json {
  need_bytes: Int,
  short_bytes: Int,
  coming: Tally,  // the waiting files that are on their way to enough sites
  to_send: Tally,
  files: List<Candidate>,  // the first batch of `to_send`
  transfer_bytes: Int,     // what it takes to get all of `to_send` to enough sites
  unmet_bytes: Int,        // what we'd still be short by, once `coming` and `to_send` are safe
}

fn progress(state: State, real_disk: RealDisk, now: Moment) -> Progress {
  short_bytes = tonight.short_of_goal(state, real_disk)
  waiting = queue.all_waiting(state, short_bytes > 0, now)

  // The files that lack no site are covered, so they're at the end of the queue.
  first_coming = waiting.find_where(file => file.lacking == 0) else waiting.size
  (others, coming) = (waiting[..first_coming], tally(waiting[first_coming..]))
  count = if state.sites.size() < state.policy.required_sites {
    0
  } else {
    tonight.count_to_free(others.map(file => file.size), short_bytes - coming.bytes)
  }

  to_send = tally(others[..count])
  Progress {
    need_bytes: state.goal_bytes,
    short_bytes,
    coming,
    to_send,
    files: others[..min(count, max_batch)],
    transfer_bytes: others[..count].sum(file => file.size * file.lacking),
    unmet_bytes: max(short_bytes - coming.bytes - to_send.bytes, 0),
  }
}

fn show_progress(_: SignedIn<Text>, request: Request) -> Progress {
  real_disk = RealDisk.measure()
  now = Clock.now()
  database.read(request, state => progress(state, real_disk, now))
}
