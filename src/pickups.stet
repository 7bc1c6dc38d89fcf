// The route by which an archive says what it's about to pull over the network.
import json { Json }
import server/http { Request, Response }
import server/verbs { Verbs }
import ./access { Archive }
import ./lookup
import ./names { FileNames }
import ./state { database }

// The link may fail and never say so. After this long, a pickup is no longer expected to arrive.
const pickup_lasts = 6h

pub fn add_routes(edit router: http.Router<Text>) { router.write("POST /pickups", pick_up) }

data Wanted is Json { files: FileNames }

// `attempt` is what the receipt for this download has to quote.
data PickupLine is Json { name: Text, attempt: Int }

data Pickup is Json { until: Moment, files: List<PickupLine> }

fn pick_up(archive: Archive, request: Request, wanted: Wanted) -> Response {
  database.write(request, archive.caller, (state, tx) => {
    tx.allow_when_full()
    site = lookup.own_site(state, tx)
    var pickup = Pickup { until: tx.now + pickup_lasts, files: [] }
    for name in wanted.files {
      var file = lookup.held_file(state, name)
      file.start_pickup(site, tx.now, pickup.until)
      pickup.files.push(PickupLine { name, attempt: file.attempt_at(site) })
      state.files.put(name, file)
    }

    http.json_of(200, pickup)
  })
}
