// Finds the rows that a request names, and refuses the request if they aren't as it needs them.
import error
import server/saved_state { Tx }
import ./disk { Disk }
import ./errors
import ./exposure { Exposure }
import ./state { State }

pub fn check_site(state: State, name: Str) {
  if not state.sites.has(name) {
    fail error.new(422, "No site has that name.", code: "unknown_site")
  }
}

// A file that's named in a request's body.
pub fn named_file(state: State, name: Str) -> Exposure {
  state.files.get(name) else fail errors.about_file(
    error.new(422, "No file has that name.", code: "unknown_file"),
    name,
  )
}

pub fn held_file(state: State, name: Str) -> Exposure {
  file = named_file(state, name)
  if not file.is_held() {
    fail errors.about_file(error.conflict("That file has been cleared.", code: "cleared"), name)
  }

  file
}

// The disk that a report is about, unless the report is from another trip.
pub fn disk_on_trip(state: State, label: Str, trip: Int) -> Disk {
  claim if succeeds { result.trip == trip and state.disks.row(label) == result }

  disk = error.found(state.disks.get(label))
  if disk.trip != trip {
    fail error.conflict("The disk is on trip {disk.trip}.", code: "wrong_trip")
  }

  disk
}

// The disk that's being filled. A wrong trip is refused ahead of a wrong place.
pub fn disk_at_summit(state: State, label: Str, trip: Int) -> Disk {
  disk = disk_on_trip(state, label, trip)
  if disk.place != :at(:summit) { fail errors.wrong_place(disk.place) }
  disk
}

// The site of the caller, on a route that admits only archives.
pub fn own_site(state: State, tx: Tx) -> Text {
  state.site_of(tx.user_id) else panic("an archive has a site")
}
