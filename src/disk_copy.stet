// A file's copy on a portable disk, and the bad news about it, which is of three kinds.
//
// - A mismatch *fails* the copy.
// - A loss at the site that has the disk *withdraws* it.
// - A loss while the disk is away *bars* it from that site for the trip, since the disk may be
//   there already. If it does arrive there, the copy is withdrawn until that trip ends.
//
// No good line undoes the bad news of its own trip. The first two kinds also outlast their trip,
// until the file is loaded again or a later trip confirms the copy.
import bytes { Bytes }
import ./disk { Disk }

// A check that passed speaks only for the trip that its receipt quoted.
pub type Check = unchecked | passed(site: Text, trip: Int) | failed

pub data Bar { site: Text, trip: Int }

// Where the copy is, and whether it has been wiped, is up to the disk's row.
pub data DiskCopy {
  load: Int?,  // none once it has been taken off
  check: Check,
  failed_on: Int? = none,     // the trip of a failed check, which the first release didn't record
  withdrawn_on: Int? = none,  // the trip of the last loss at the site that had the disk
  bars: List<Bar> = [],
}

pub DiskCopy is Bytes { bars as "away_losses" }

pub const taken_off = DiskCopy { load: none, check: :unchecked }

// Whether the copy is in the present load of a disk that's at the site.
pub fn DiskCopy.is_at(self, site: Str, disk: Disk) -> Bool {
  @load == disk.load and disk.place is :at(:site(place)) and place == site
}

// A failure with no trip may be from this one, unless the disk has moved since.
pub fn DiskCopy.has_failed_on_this_trip(self, disk: Disk) -> Bool {
  @check == :failed
    and if @failed_on is some(trip) { trip == disk.trip } else { not disk.has_moved }
}

pub fn DiskCopy.is_barred_from(self, site: Str, trip: Int) -> Bool {
  @bars.any(bar => bar.site == site and bar.trip == trip)
}

// When a copy was withdrawn. A good line is stale after a withdrawal on this trip, and ends one
// from an earlier trip.
pub type Withdrawal = this_trip | earlier_trip

// The withdrawal that still stands, by either kind of loss.
pub fn DiskCopy.withdrawal(self, disk: Disk) -> Withdrawal? {
  if disk.place is :at(:site(site)) and @is_barred_from(site, disk.trip) { return :this_trip }
  withdrawn_on = try @withdrawn_on
  if withdrawn_on == disk.trip { return :this_trip }
  is_confirmed_since = @check is :passed(_, trip) and trip > withdrawn_on
  if is_confirmed_since { none } else { :earlier_trip }
}

// Whether a good line from the site that has the disk would confirm the copy.
pub spec fn DiskCopy.may_pass(self, disk: Disk) -> Bool {
  is_barred_here = disk.place is :at(:site(site)) and @is_barred_from(site, disk.trip)
  @load == disk.load
    and not @has_failed_on_this_trip(disk)
    and @withdrawn_on != disk.trip
    and not is_barred_here
}

// Takes a site's word that it has lost the file.
pub fn DiskCopy.take_loss(edit self, site: Str, disk: Disk) {
  if @is_at(site, disk) { @withdrawn_on = disk.trip }
  if @load == disk.load and disk.is_away() { @bars.push_unique(Bar { site, trip: disk.trip }) }
}

// What the site's loss does to a copy, which `was` as it stood before.
pub spec fn follows_loss(later: DiskCopy?, was: DiskCopy?, site: Str, stored: Disk?) -> Bool {
  (some(on_disk), some(prior), some(disk)) = (later, was, stored) else return later == was
  if prior.is_at(site, disk) {
    return on_disk == DiskCopy { ..prior, withdrawn_on: disk.trip }
  }

  if prior.load != disk.load or not disk.is_away() { return on_disk == prior }
  on_disk == DiskCopy { ..prior, bars: on_disk.bars }
    and on_disk.is_barred_from(site, disk.trip)
    and prior.bars.all(bar => on_disk.bars.has(bar))
    and on_disk.bars.all(bar => {
      prior.bars.has(bar) or (bar.site == site and bar.trip == disk.trip)
    })
}
