// The route by which a technician says which site a disk is being filled for.
import json { Json }
import server/http { Request, Response }
import server/verbs { Verbs }
import ./access { Technician }
import ./disk { Booking, Disk }
import ./disks
import ./lookup
import ./state { database }

// A disk that's forgotten at the summit mustn't keep its files at the back of the queue for ever.
const booking_lasts = 24h

pub fn add_routes(edit router: http.Router<Text>) {
  router.write("POST /disks/:label/booking", book)
}

// With no `to`, this cancels any booking.
data NewBooking is Json { trip: Int, to: Text? = none }

fn book(technician: Technician, request: Request, label: Str, new: NewBooking) -> Response {
  database.write(request, technician.caller, (state, tx) => {
    tx.allow_when_full()
    disk = lookup.disk_at_summit(state, label, new.trip)
    if new.to is some(site) { lookup.check_site(state, site) }

    booking = new.to.map(site => Booking { site, until: tx.now + booking_lasts })
    next = Disk { ..disk, booking }
    state.disks.put(label, next)
    http.json_of(200, disks.disk_view(state, label, next, tx.now))
  })
}
