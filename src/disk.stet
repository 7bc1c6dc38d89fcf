// A portable disk, and how it may move.
import bytes { Bytes }
import ./names

// A wipe looks at each file on the disk, and other changes wait for it.
pub const max_files_per_disk = 100_000

// Somewhere that a disk can stay.
pub type Stop = summit | site(Text)

pub fn Stop.named(name: Str) -> Stop {
  if name == names.summit { :summit } else { :site(name) }
}

pub fn Stop.name(self) -> Text {
  match self {
    :summit => names.summit
    :site(name) => name
  }
}

// The API and the stored data call a missing disk "lost". The code keeps that word, and "loss", for
// a file that a site no longer has.
pub type Place = at(Stop) | bound_for(Stop) | missing
pub Place is Bytes { missing as "lost" }

// The site that a disk at the summit is being filled for.
pub data Booking { site: Text, until: Moment }

// Every report about a disk quotes its `trip`, which is how a late one is recognized. A disk comes
// to rest in at most one place on each trip, and no number is used twice. `load` numbers what has
// been put on it since it was last empty.
pub data Disk {
  capacity_bytes: Size,
  place: Place = :at(:summit),
  trip: Int = 0,
  load: Int = 1,
  // Whether it has moved since failed checks began to record their trips. See `DiskCopy`.
  has_moved: Bool = false,
  booking: Booking? = none,  // It may have lapsed, so ask `booking_at`.
}

pub fn Disk.booking_at(self, now: Moment) -> Booking? {
  if @booking is some(booking) and now < booking.until { booking } else { none }
}

// Such a disk may turn out to be at any site, on the trip that it's on now.
pub fn Disk.is_away(self) -> Bool { @place is :bound_for(_) | :missing }

pub fn Disk.location(self) -> Text? {
  if @place is :at(stop) { stop.name() } else { none }
}

pub fn Disk.destination(self) -> Text? {
  if @place is :bound_for(stop) { stop.name() } else { none }
}

pub type Event = departure(to: Stop) | arrival(at: Stop) | disappearance | wipe
pub Event is Bytes { disappearance as "loss" }

// Returns none if the event can't happen where the disk is. A missing disk that turns up "arrives",
// and so does one that left another place with nobody saying so, which ends its trip there.
pub fn Disk.after(self, event: Event) -> Disk? {
  claim if result is some(next) {
    next.trip == @trip + if event is :arrival(_) and @place is not :at(_) { 0 } else { 1 }
  }

  claim if result is some(next) and event is :departure(_) | :disappearance {
    next.place is not :at(_)
  }

  claim if result is some(next) {
    next.load == @load + if event is :wipe { 1 } else { 0 }
  }

  moved = Disk { ..self, has_moved: true, booking: none }
  match (event, @place) {
    (:departure(to), :at(_)) => Disk { ..moved, place: :bound_for(to), trip: @trip + 1 }
    (:arrival(stop), :bound_for(_) | :missing) => Disk { ..moved, place: :at(stop) }
    (:arrival(stop), :at(left)) if left != stop => Disk {
      ..moved,
      place: :at(stop),
      trip: @trip + 1,
    }
    (:disappearance, :at(_) | :bound_for(_)) => Disk { ..moved, place: :missing, trip: @trip + 1 }
    (:wipe, :at(_)) => Disk { ..self, trip: @trip + 1, load: @load + 1, booking: none }
    else => none
  }
}

// A disk that arrives while it's on record at another place has also departed, though nobody said
// so.
pub fn Disk.events_to_log(self, event: Event) -> List<Event> {
  if event is :arrival(stop) and @place is :at(_) { [:departure(stop), event] } else { [event] }
}

// One line of a disk's history. `trip` is the disk's number after the event.
pub data LogEntry { event: Event, trip: Int, account: Text, at: Moment }
