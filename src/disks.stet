// The routes that register disks and follow them around.
import error
import json { Json }
import server/http { Created, Later, Reply, Request, Response, SignedIn }
import server/rules
import server/saved_state { Tx }
import server/verbs { Verbs }
import ./access { Courier, Technician, Witness }
import ./disk { Disk, Event, LogEntry, Stop }
import ./errors
import ./lookup
import ./names { Name, PageSize }
import ./queries
import ./state { database, Role, State }

pub fn add_routes(edit router: http.Router<Text>) {
  router.read("GET /disks", list)
  router.write("POST /disks", register)
  router.read("GET /disks/:label", show)
  router.read("GET /disks/:label/history", show_history)
  router.write("POST /disks/:label/departure", depart)
  router.write("POST /disks/:label/arrival", arrive)
  router.write("POST /disks/:label/loss", report_missing)

  // A wipe looks at every file on the disk, which takes a quarter of a second for a full one.
  router.with(http.Options { cpu: 10s }, group => group.write("POST /disks/:label/wipe", wipe))
}

pub type Status = at_summit | in_transit | at_site | lost

pub data DiskView is Json {
  label: Text,
  status: Status,
  at: Text?,
  to: Text?,
  trip: Int,
  capacity_bytes: Int,
  used_bytes: Int,
  files: Int,
  booked_for: Text?,
  booked_until: Moment?,
}

pub fn disk_view(state: State, label: Str, disk: Disk, now: Moment) -> DiskView {
  status: Status = match disk.place {
    :at(:summit) => :at_summit
    :at(:site(_)) => :at_site
    :bound_for(_) => :in_transit
    :missing => :lost
  }

  booking = disk.booking_at(now)
  DiskView {
    label,
    status,
    at: disk.location(),
    to: disk.destination(),
    trip: disk.trip,
    capacity_bytes: disk.capacity_bytes,
    used_bytes: state.bytes_on(label, disk),
    files: state.count_on(label, disk),
    booked_for: booking?.site,
    booked_until: booking?.until,
  }
}

pub data Paging is http.Query { from: Text = "", limit: PageSize = 100 }
data Disks is Json { disks: List<DiskView>, next: Text? }

fn list(_: SignedIn<Text>, request: Request, query: Later<Paging>) -> Disks {
  paging = queries.read(request, query)
  now = Clock.now()
  database.read(request, state => {
    page = state.disks.all()
      .page(paging.from, paging.limit, (label, disk) => disk_view(state, label, disk, now))
    Disks { disks: page.items, next: page.next }
  })
}

fn show(_: SignedIn<Text>, request: Request, label: Str) -> DiskView {
  now = Clock.now()
  database.read(request, state => {
    disk_view(state, label, error.found(state.disks.get(label)), now)
  })
}

data NewDisk is Json { label: Name, capacity_bytes: Size }

fn register(technician: Technician, request: Request, new: NewDisk) -> Response {
  database.write(request, technician.caller, (state, tx) => {
    if state.disks.has(new.label) { fail error.conflict(code: "name_taken") }
    disk = Disk { capacity_bytes: new.capacity_bytes }
    state.disks.insert(new.label, disk)
    Created(disk_view(state, new.label, disk, tx.now)).respond()
  })
}

data Departure is Json { trip: Int, to: Name }
data Arrival is Json { trip: Int, at: Name }
data OnTrip is Json { trip: Int }

fn depart(courier: Courier, request: Request, label: Str, body: Departure) -> Response {
  report_move(
    courier.caller,
    courier.role,
    request,
    label,
    body.trip,
    :departure(Stop.named(body.to)),
  )
}

fn arrive(courier: Courier, request: Request, label: Str, body: Arrival) -> Response {
  report_move(
    courier.caller,
    courier.role,
    request,
    label,
    body.trip,
    :arrival(Stop.named(body.at)),
  )
}

fn report_missing(witness: Witness, request: Request, label: Str, body: OnTrip) -> Response {
  report_move(witness.caller, witness.role, request, label, body.trip, :disappearance)
}

fn report_move(
  reporter: SignedIn<Text>,
  role: Role,
  request: Request,
  label: Str,
  trip: Int,
  event: Event,
) -> Response {
  proved require event != :wipe

  database.write(request, reporter, (state, tx) => {
    tx.allow_when_full()  // Moving disks is how a full mountain gets its space back.
    disk = lookup.disk_on_trip(state, label, trip)
    moved = record_event(edit state, edit tx, role, label, disk, event)
    http.json_of(200, disk_view(state, label, moved, tx.now))
  })
}

// This is asked before the disk is erased, and its success is the permission to erase it.
fn wipe(courier: Courier, request: Request, label: Str, body: OnTrip) -> Response {
  // A stored reply could permit a wipe that's no longer safe. The trip stops a repeat anyway.
  author = rules.caller(courier.caller).ignore_idempotency_key()
  database.write(request, author, (state, tx) => {
    tx.allow_when_full()
    disk = lookup.disk_on_trip(state, label, body.trip)
    wiped = record_event(edit state, edit tx, courier.role, label, disk, :wipe)
    if state.misses_load(label, disk.load) {
      fail error.conflict(
        "Cleared files still need their copies on this disk.",
        code: "still_needed",
      )
    }

    http.json_of(200, disk_view(state, label, wiped, tx.now))
  })
}

// Saves the event in the disk's row and its history, and returns the disk as it then stands.
fn record_event(
  edit state: State,
  edit tx: Tx,
  role: Role,
  label: Str,
  disk: Disk,
  event: Event,
) -> Disk {
  if not access.may_report(role, event, disk.place) { fail error.forbidden() }
  if event is :departure(:site(site)) | :arrival(:site(site)) { lookup.check_site(state, site) }

  next = disk.after(event) else fail errors.wrong_place(disk.place)
  state.disks.put(label, next)
  for logged in disk.events_to_log(event) {
    entry = LogEntry { event: logged, trip: next.trip, account: tx.user_id, at: tx.now }
    state.disk_log.insert((label, tx.new_id()), entry)
  }

  next
}

data EntryView is Json { event: Literal, place: Text?, trip: Int, by: Text, time: Moment }
data History is Json { events: List<EntryView>, next: Text? }

fn entry_view(entry: LogEntry) -> EntryView {
  event: Literal = match entry.event {
    :departure(_) => "departure"
    :arrival(_) => "arrival"
    :disappearance => "loss"
    :wipe => "wipe"
  }

  place = if entry.event is :departure(stop) | :arrival(stop) { some(stop.name()) } else { none }
  EntryView { event, place, trip: entry.trip, by: entry.account, time: entry.at }
}

// The latest event is first.
fn show_history(_: SignedIn<Text>, request: Request, label: Str, query: Later<Paging>) -> History {
  paging = queries.read(request, query)
  database.read(request, state => {
    if not state.disks.has(label) { fail error.not_found() }
    entries = state.disk_log.all().under(label).reversed()
    page = entries.page(paging.from, paging.limit, (_, entry) => entry_view(entry))
    History { events: page.items, next: page.next }
  })
}
