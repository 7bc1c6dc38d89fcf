// The routes by which the night operator makes room.
import json { Json }
import server/http { Request, Response }
import server/verbs { Verbs }
import ./access { Operator }
import ./lookup
import ./names { FileNames }
import ./state { database }

pub fn add_routes(edit router: http.Router<Text>) { router.write("POST /clearings", clear) }

data Clearing is Json { files: FileNames }

// `kept` has the files that too few sites have confirmed.
data Cleared is Json { cleared: List<Text>, freed_bytes: Int, kept: List<Text> }

// A disk may have moved since the operator chose these files, so each is judged again here.
fn clear(operator: Operator, request: Request, clearing: Clearing) -> Response {
  database.write(request, operator.caller, (state, tx) => {
    tx.allow_when_full()
    var done = Cleared { cleared: [], freed_bytes: 0, kept: [] }
    for name in clearing.files {
      var file = lookup.named_file(state, name)
      if file.is_held() {
        if not state.is_safe(file) {
          done.kept.push(name)
          continue
        }

        done.freed_bytes += file.fingerprint.size
        file.local = none
        file.cleared_at = tx.now
        state.files.put(name, file)
      }

      done.cleared.push(name)
    }

    http.json_of(200, done)
  })
}
