// Which copies count. Nothing here is stored: it's worked out from the file's row and the disks'
// rows each time, so a disk stops counting in the same change that moves it.
import server/store
import ./disk { Disk, Stop }
import ./disk_copy { DiskCopy, taken_off }
import ./exposure { Exposure }

pub type Disks = store.Table<Text, Disk>

// Whether the site stands behind a copy of the file now. Either it has confirmed one in its own
// storage, or a disk is at the site whose present load it has checked on this very trip, and
// the file hasn't been reported lost there on this trip.
pub spec fn vouches(site: Text, file: Exposure, disks: Disks) -> Bool {
  file.site_copies.get(site)?.standing == :confirmed or any label, on_disk in file.disk_copies {
    disks.row(label) is some(disk)
      and disk.place is :at(:site(place))
      and place == site
      and on_disk.load == disk.load
      and on_disk.check is :passed(checker, trip)
      and checker == site
      and trip == disk.trip
      and not (on_disk.withdrawn_on is some(withdrawn_on) and withdrawn_on >= trip)
      and not on_disk.is_barred_from(site, disk.trip)
  }
}

pub spec data Sites { names: List<Text> }

spec fn all_vouch(sites: Sites, file: Exposure, disks: Disks) -> Bool {
  sites.names.all_distinct(name => name)
    and every name in sites.names { vouches(name, file, disks) }
}

// Whether at least `count` different sites vouch for the file.
pub spec fn has_sites(file: Exposure, disks: Disks, count: Int) -> Bool {
  opaque
  any sites: Sites { sites.names.size >= count and all_vouch(sites, file, disks) }
}

// A set of just the sites that vouch has as many as the file does.
pub proof fn counts_the_sites(found: Set<Text>, file: Exposure, disks: Disks, count: Int) {
  require every site: Text { found.has(site) == vouches(site, file, disks) }
  claim (found.size >= count) == has_sites(file, disks, count)

  prove all_vouch(Sites { names: found.keys() }, file, disks)
  prove every sites: Sites {
    if all_vouch(sites, file, disks) { sites.names.size <= found.size }
  } by {
    pigeonhole(sites.names, name => name, found.keys())
  }
}

// Copies in the sites' own storage count whatever becomes of the disks.
pub proof fn archives_are_sites(file: Exposure, disks: Disks, count: Int) {
  about has_sites(file, disks, count)
  claim if file.count_archives() >= count { has_sites(file, disks, count) }

  confirmed = file.site_copies.entry_list().filter(entry => entry.value.standing == :confirmed)
  sites = Sites { names: confirmed.map(entry => entry.key) }
  prove all_vouch(sites, file, disks)
}

pub fn confirmed_sites(file: Exposure, disks: Disks) -> Set<Text> {
  claim every site: Text { result.has(site) == vouches(site, file, disks) }

  var sites = Set<Text>()
  for site, kept in file.site_copies {
    if kept.standing == :confirmed { sites.add(site) }
  }

  for label, on_disk in file.disk_copies {
    disk = disk_named(label, disks)
    if status_of(on_disk, disk) == :confirmed and disk.place is :at(:site(site)) { sites.add(site) }
  }

  sites
}

// A disk that's in transit, missing, at the summit or wiped, or that was last checked on another
// trip, makes no difference: the file has the same sites as if it had never been on that disk. Nor
// does one that the file was taken off.
pub proof fn idle_disk_adds_no_site(file: Exposure, without: Exposure, label: Text, disks: Disks) {
  require identical(without.site_copies, file.site_copies), not without.disk_copies.has(label)
  require every other: Text {
    if other != label {
      without.disk_copies.get(other) == file.disk_copies.get(other)
    }
  }

  require disks.row(label) is some(disk)
    and file.disk_copies.get(label) is some(on_disk)
    and (disk.place is :bound_for(_) | :missing | :at(:summit)
      or on_disk.load != disk.load
      or on_disk == taken_off
      or (on_disk.check is :passed(_, trip) and trip != disk.trip))
  claim every site: Text { vouches(site, file, disks) == vouches(site, without, disks) }
}

// However many sites have checked it, one disk is never two of a file's sites.
pub proof fn one_disk_is_one_site(file: Exposure, label: Text, a: Text, b: Text, disks: Disks) {
  require file.site_copies.is_empty(), every other, _ in file.disk_copies { other == label }
  claim if vouches(a, file, disks) and vouches(b, file, disks) { a == b }
}

// Wherever a disk was on record, it counts for no other place once it's said to have reached
// `stop`, even if `Disk.after` turns that arrival down.
pub proof fn arrived_disk_counts_nowhere_else(
  file: Exposure,
  label: Text,
  was: Disk,
  stop: Stop,
  site: Text,
  disks: Disks,
) {
  require file.site_copies.is_empty(), every other, _ in file.disk_copies { other == label }
  require disks.row(label) == (was.after(:arrival(stop)) else was)
  claim if vouches(site, file, disks) { stop is :site(reached) and reached == site }
}

// Making, changing or cancelling a booking leaves every file with the sites that it had.
pub proof fn booking_adds_no_site(file: Exposure, before: Disks, after: Disks) {
  require every label: Text {
    match (before.row(label), after.row(label)) {
      (some(was), some(disk)) => disk == Disk { ..was, booking: disk.booking }
      (was, disk) => was == disk
    }
  }

  claim every site: Text { vouches(site, file, after) == vouches(site, file, before) }
}

// Whether the copy is in the disk's present load, and no bad news about it still stands. A
// withdrawal stands until a later trip confirms the copy, and a bar only at its site, on its trip.
pub spec fn is_sound(on_disk: DiskCopy, disk: Disk) -> Bool {
  is_barred_here = disk.place is :at(:site(site)) and on_disk.is_barred_from(site, disk.trip)
  if on_disk.load != disk.load or on_disk.check == :failed or is_barred_here { return false }
  withdrawn_on = on_disk.withdrawn_on else return true
  withdrawn_on != disk.trip and on_disk.check is :passed(_, trip) and trip > withdrawn_on
}

spec fn is_meant_for(site: Text, on_disk: DiskCopy, disk: Disk) -> Bool {
  disk.booking?.site == site
    or (disk.place is :bound_for(:site(stop)) | :at(:site(stop))
      and stop == site
      and not on_disk.is_barred_from(site, disk.trip))
}

// The sites that a copy is booked for or on its way to, or has reached on a disk that's still to be
// checked. This only says what to send next, and never makes a file safe.
pub fn expected_sites(file: Exposure, disks: Disks, now: Moment) -> Set<Text> {
  // Nobody waits for a copy that's gone or in doubt, or that's shown as withdrawn.
  claim every site in result {
    file.site_copies.get(site)?.standing is some(:pulling(_))
      or any label, on_disk in file.disk_copies {
        disks.row(label) is some(disk)
          and is_sound(on_disk, disk)
          and status_of(on_disk, disk) != :withdrawn
          and is_meant_for(site, on_disk, disk)
      }
  }

  var sites = Set<Text>()
  for site, kept in file.site_copies {
    if kept.standing is :pulling(until) and now < until { sites.add(site) }
  }

  for label, on_disk in file.disk_copies {
    disk = disk_named(label, disks)
    status = status_of(on_disk, disk)
    if status == :at_summit and disk.booking_at(now) is some(booking) { sites.add(booking.site) }
    if status is not :in_transit | :unchecked { continue }
    :bound_for(:site(site)) | :at(:site(site)) = disk.place else continue
    if not on_disk.is_barred_from(site, disk.trip) { sites.add(site) }
  }

  sites
}

// Whether the disk has a copy that isn't known to be damaged or withdrawn.
pub fn is_on_disk(file: Exposure, label: Str, disks: Disks) -> Bool {
  on_disk = file.disk_copies.get(label) else return false
  status_of(on_disk, disk_named(label, disks)) is not :wiped | :damaged | :withdrawn
}

// The disk that a copy is on.
pub fn disk_named(label: Str, disks: Disks) -> Disk {
  disks.get(label) else panic("a disk is never removed")
}

pub type DiskCopyStatus =
  | at_summit
  | in_transit
  | unchecked
  | confirmed
  | damaged
  | withdrawn
  | lost  // Its disk is missing.
  | wiped

pub fn status_of(on_disk: DiskCopy, disk: Disk) -> DiskCopyStatus {
  if on_disk.load != disk.load { return :wiped }
  if on_disk.check == :failed { return :damaged }
  if on_disk.withdrawal(disk) is not none { return :withdrawn }
  match disk.place {
    :at(:summit) => :at_summit
    :at(:site(site)) => if on_disk.check == :passed(site, disk.trip) {
      :confirmed
    } else {
      :unchecked
    }
    :bound_for(_) => :in_transit
    :missing => :lost
  }
}
