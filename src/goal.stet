// The routes for the operator's goal of free space.
import json { Json }
import server/http { Request, Response, SignedIn }
import server/verbs { Verbs }
import ./access { Operator }
import ./space { RealDisk }
import ./state { database, State }
import ./tonight

pub fn add_routes(edit router: http.Router<Text>) {
  router.write("PUT /goal", set_goal)
  router.read("GET /goal", show_progress)
}

data Goal is Json { need_bytes: Size }

fn set_goal(operator: Operator, request: Request, goal: Goal) -> Response {
  database.write(request, operator.caller, (state, tx) => {
    tx.allow_when_full()
    state.goal_bytes = goal.need_bytes
    http.json_of(200, goal)
  })
}

data Progress is Json { need_bytes: Int, short_bytes: Int }

fn progress(state: State, real_disk: RealDisk) -> Progress {
  Progress { need_bytes: state.goal_bytes, short_bytes: tonight.short_of_goal(state, real_disk) }
}

fn show_progress(_: SignedIn<Text>, request: Request) -> Progress {
  real_disk = RealDisk.measure()
  database.read(request, state => progress(state, real_disk))
}
