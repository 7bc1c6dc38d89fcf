// A service that holds a telescope's nightly files until enough separate sites have confirmed
// copies. NOTES.md lists the rules that must always hold, and `State.rules` enforces them.

import cores
import settings
import system
import server/attachments
import server/config
import server/http
import server/saved_state
import ./access
import ./admin
import ./bookings
import ./clearing
import ./disks
import ./errors
import ./exposure { Exposure }
import ./files
import ./goal
import ./loads
import ./pickups
import ./queue
import ./receipts
import ./space
import ./state { admin_role, database }
import ./tonight

// Only a receipt can vouch for a copy (see `Exposure`), and each kind of report has one way in.
claim never uses Exposure.take_receipt except [receipts.record_receipts]
claim never uses Exposure.take_loss except [receipts.record_losses]
claim never uses Exposure.take_disk_receipt except [receipts.record_disk_receipts]

// Whatever route records a site's report passes on just what that request sent.
claim before receipts.record_receipts(_, _, given, _) inside http.run_route {
  any http.has_read<receipts.Receipts>(_, _, sent) returned _ { sent == given }
}

claim before receipts.record_losses(_, site, given, _) inside http.run_route {
  any http.has_read<receipts.Losses>(_, _, sent) returned _ { sent == given }
    and any http.has_read<Text>(_, _, named) returned _ { named == site }
}

claim before receipts.record_disk_receipts(_, _, label, given) inside http.run_route {
  any http.has_read<receipts.DiskReceipts>(_, _, sent) returned _ { sent == given }
    and any http.has_read<Text>(_, _, named) returned _ { named == label }
}

fn add_routes(edit router: http.Router<Text>) {
  admin.add_routes(edit router)
  files.add_routes(edit router)
  receipts.add_routes(edit router)
  clearing.add_routes(edit router)
  disks.add_routes(edit router)
  loads.add_routes(edit router)
  bookings.add_routes(edit router)
  pickups.add_routes(edit router)
  router.health("/healthz", () => true)

  // These sort all the files that are held, and they matter most when there are many.
  router.with(http.Options { memory: 2 << 30 }, group => {
    goal.add_routes(edit group)
    queue.add_routes(edit group)
    tonight.add_routes(edit group)
  })
}

// One instrument may rightly fill the whole mountain.
const upload_limits = attachments.Options {
  max_bytes_per_owner: system.no_limit,
  max_files_per_owner: space.max_files_per_instrument,
}

fn main() {
  system.private_file_modes()  // so that this machine's other users can't read what it saves
  host = settings.host("HOST") else "127.0.0.1"
  port = settings.port("PORT") else 8080
  admin_token = access.read_admin_token()
  http_config = http.Config { max_body: 1 << 20, staff_role: admin_role }

  // Check the settings first, since opening the data may upgrade it, and that can't be undone.
  http_config.validate(host)
  with saved_state.Store = database.open(saved_state.Options { files: upload_limits }) {
    cores.each(config.core_count(port), _ => {
      http.serve(
        host,
        port,
        http_config,
        request => access.sign_in(admin_token, request),
        errors.respond,
        add_routes,
        store: database.upkeep(),
      )
    })
  }
}
