// One file from an instrument, and what's known of its copies.
import time { Date }
import server/attachments
import server/store
import ./custody { Disks }
import ./disk { Disk }

const hex_digits = ascii_set("0123456789abcdef")

pub type Checksum = Text
  where it.size == 64 and it.bytes.all(byte => hex_digits.has(byte)),
    "must be a SHA-256, as 64 lower-case hex digits"

// Sites' tools print checksums in either case.
pub type ReportedChecksum = Text
  where it.size == 64 and it.bytes.all(byte => hex_digits.has(byte.lower_ascii())),
    "must be a SHA-256, as 64 hex digits"

// Higher is more urgent.
pub type Priority = Int where 0 <= it <= 9

// What a copy has to match.
pub data Fingerprint { size: Size, sha256: Text }

pub fn Fingerprint.of(file: attachments.File) -> Fingerprint {
  Fingerprint { size: file.blob.size, sha256: file.sha256 }
}

pub type Standing = pulling(until: Moment) | confirmed | mismatched | lost

// The copy in a site's own storage. Receipts can arrive late, twice or out of order, so each one
// quotes an attempt, and bad news about the copy starts the next attempt.
pub data SiteCopy { standing: Standing, attempt: Int, since: Moment }

// A check that passed speaks only for the trip that its receipt quoted.
pub type Check = unchecked | passed(site: Text, trip: Int) | failed

// A site's loss, which covers a copy if its disk reaches that site on that trip.
pub data AwayLoss { site: Text, trip: Int }

// The copy on a portable disk. Where it is, and whether it has been wiped, is up to the disk's row.
pub data DiskCopy {
  load: Int?,  // none once it has been taken off
  check: Check,
  failed_on: Int? = none,  // the trip of a failed check, which the first release didn't record
  // The trip on which the file was last reported lost at the disk's site. Only a check from a later
  // trip counts.
  withdrawn_on: Int? = none,
  // The losses that were reported while the disk was in transit or lost.
  away_losses: List<AwayLoss> = [],
}

pub const taken_off = DiskCopy { load: none, check: :unchecked }

// Whether the copy is in the present load of a disk that's at the site.
pub fn DiskCopy.is_at(self, site: Str, disk: Disk) -> Bool {
  @load == disk.load and disk.place is :at(:site(place)) and place == site
}

// A failure with no trip may be from this one, unless the disk has moved since.
pub fn DiskCopy.has_failed_on_this_trip(self, disk: Disk) -> Bool {
  @check == :failed
    and if @failed_on is some(trip) { trip == disk.trip } else { not disk.has_moved }
}

pub fn DiskCopy.has_away_loss(self, site: Str, trip: Int) -> Bool {
  @away_losses.any(loss => loss.site == site and loss.trip == trip)
}

// Whether the site that has the disk has reported the file lost since this trip began.
pub fn DiskCopy.is_lost_on_this_trip(self, disk: Disk) -> Bool {
  @withdrawn_on == disk.trip or (disk.place is :at(:site(site)) and @has_away_loss(site, disk.trip))
}

// A loss at the disk's site outlasts its trip, until a later one confirms the copy.
pub fn DiskCopy.is_withdrawn(self, disk: Disk) -> Bool {
  if @is_lost_on_this_trip(disk) { return true }
  lost_on = @withdrawn_on else return false
  not (@check is :passed(_, trip) and trip > lost_on)
}

// Whether a good line from the site that has the disk would confirm the copy.
pub spec fn DiskCopy.may_pass(self, disk: Disk) -> Bool {
  @load == disk.load and not @has_failed_on_this_trip(disk) and not @is_lost_on_this_trip(disk)
}

// What came of one line of a site's report.
pub type Verdict = confirmed | mismatch | stale | damaged | withdrawn | not_on_disk | unknown_file

// Only the methods below change what's known of the copies, so no route can vouch for one by
// itself.
pub type Exposure {
  pub fingerprint: Fingerprint,
  pub night: Date,
  pub priority: Priority,
  pub instrument: Text,
  pub received_at: Moment,
  // The bytes on the mountain. The store deletes them once this is none.
  pub local: attachments.File?,
  pub cleared_at: Moment? = none,
  pub resent_by: Text? = none,  // the instrument that last replaced those bytes
  pub readonly site_copies: Map<Text, SiteCopy> = Map(),  // by site
  pub readonly disk_copies: Map<Text, DiskCopy> = Map(),  // by disk
}
  // Nothing but a receipt confirms a site's copy.
  claim every method except [take_receipt] {
    every site, kept in @site_copies {
      kept.standing != :confirmed or (old @site_copies).get(site) == kept
    }
  }
  // Nothing but a disk's receipt passes or fails the copy on it.
  claim every method except [take_disk_receipt] {
    every label, on_disk in @disk_copies {
      on_disk.check == :unchecked
        or ((old @disk_copies).get(label) is some(prior)
          and on_disk.load == prior.load
          and on_disk.check == prior.check
          and on_disk.failed_on == prior.failed_on)
    }
  }

pub Exposure is store.Row

pub fn Exposure.new(
  take bytes: attachments.File,
  night: Date,
  priority: Priority,
  instrument: Str,
  received_at: Moment,
) -> Exposure {
  claim result.site_copies.is_empty() and result.disk_copies.is_empty()

  Exposure {
    fingerprint: Fingerprint.of(bytes),
    night,
    priority,
    instrument,
    received_at,
    local: bytes,
  }
}

pub fn Exposure.is_held(self) -> Bool { @local is not none }

// The store counts a held file against the instrument that sent its bytes.
pub fn Exposure.sender(self) -> Str { @resent_by else @instrument }

pub fn Exposure.holds_original(self) -> Bool {
  @local is some(bytes)
    and bytes.blob.size == @fingerprint.size
    and bytes.sha256 == @fingerprint.sha256
}

pub fn Exposure.is_archived_at(self, site: Str) -> Bool {
  @site_copies.get(site)?.standing == :confirmed
}

// How many sites have confirmed a copy in their own storage.
pub fn Exposure.count_archives(self) -> Int {
  @site_copies.count((_, kept) => kept.standing == :confirmed)
}

pub fn Exposure.attempt_at(self, site: Str) -> Int { @site_copies.get(site)?.attempt else 1 }

pub fn Exposure.start_pickup(edit self, site: Str, now: Moment, until: Moment) {
  claim @is_archived_at(site) == (old self).is_archived_at(site)

  if @is_archived_at(site) { return }
  @site_copies[site] = SiteCopy {
    standing: :pulling(until),
    attempt: @attempt_at(site),
    since: now,
  }
}

// A mismatch is believed whichever attempt it quotes, since the worst that a late one can do is to
// keep a file on the mountain for longer.
pub fn Exposure.take_receipt(
  edit self,
  site: Str,
  found: Fingerprint,
  attempt: Int,
  now: Moment,
) -> Verdict {
  spec original = old @fingerprint
  spec matches = found.size == original.size and found.sha256 == original.sha256
  claim (result == :confirmed) == (matches and attempt == (old self).attempt_at(site))
  claim @is_archived_at(site)
    == (result == :confirmed or (matches and (old self).is_archived_at(site)))
  claim @attempt_at(site) == (old self).attempt_at(site) + if matches { 0 } else { 1 }

  if found != @fingerprint {
    @withdraw(site, :mismatched, now)
    return :mismatch
  }

  if attempt != @attempt_at(site) { return :stale }
  @site_copies[site] = SiteCopy { standing: :confirmed, attempt, since: now }
  :confirmed
}

// What the site's loss does to a copy, which `was` as it stood before.
pub spec fn follows_loss(later: DiskCopy?, was: DiskCopy?, site: Str, stored: Disk?) -> Bool {
  (some(on_disk), some(prior), some(disk)) = (later, was, stored) else return later == was
  if prior.is_at(site, disk) {
    return on_disk == DiskCopy { ..prior, withdrawn_on: disk.trip }
  }

  if prior.load != disk.load or not disk.is_away() { return on_disk == prior }
  on_disk == DiskCopy { ..prior, away_losses: on_disk.away_losses }
    and on_disk.has_away_loss(site, disk.trip)
    and prior.away_losses.all(loss => on_disk.away_losses.has(loss))
    and on_disk.away_losses.all(loss => {
      prior.away_losses.has(loss) or (loss.site == site and loss.trip == disk.trip)
    })
}

// A loss covers the site's own storage, the disks that are there now, and any that may turn out to
// be.
pub fn Exposure.take_loss(edit self, site: Str, disks: Disks, now: Moment) {
  claim not @is_archived_at(site) and @attempt_at(site) == (old self).attempt_at(site) + 1
  claim every other: Text {
    other == site or @site_copies.get(other) == (old @site_copies).get(other)
  }

  claim every label: Text {
    follows_loss(@disk_copies.get(label), (old @disk_copies).get(label), site, disks.row(label))
  }

  // The site may already have sent a receipt for any disk's present trip. Wherever that disk is on
  // record, it can't be at the site on that trip with a copy that the receipt would confirm.
  claim every label, on_disk in @disk_copies {
    if disks.row(label) is some(disk) {
      there = disk.after(:arrival(:site(site))) else disk
      there.trip > disk.trip or not on_disk.may_pass(there)
    }
  }

  @withdraw(site, :lost, now)
  for label, edit on_disk in @disk_copies {
    invariant every other: Text {
      (later, was) = (@disk_copies.get(other), (old @disk_copies).get(other))
      if _rest.has(other) { later == was } else { follows_loss(later, was, site, disks.row(other)) }
    }

    disk = custody.disk_named(label, disks)
    if on_disk.is_at(site, disk) { on_disk.withdrawn_on = disk.trip }
    if on_disk.load == disk.load and disk.is_away() {
      on_disk.away_losses.push_unique(AwayLoss { site, trip: disk.trip })
    }
  }
}

fn Exposure.withdraw(edit self, site: Str, standing: Standing, now: Moment) {
  proved require standing != :confirmed

  @site_copies[site] = SiteCopy { standing, attempt: @attempt_at(site) + 1, since: now }
}

pub fn Exposure.load_onto(edit self, label: Str, load: Int) {
  @disk_copies[label] = DiskCopy { load, check: :unchecked }
}

pub fn Exposure.take_off(edit self, label: Str) { @disk_copies[label] = taken_off }

// Whether the two are the same, apart from their copies on one disk.
pub spec fn Exposure.differs_only_on(self, label: Str, was: Exposure) -> Bool {
  identical(self, Exposure { ..was, disk_copies: @disk_copies }) and every other: Text {
    other == label or @disk_copies.get(other) == was.disk_copies.get(other)
  }
}

// Takes a site's word on the copy in a disk's present load. A failure or a loss stands for the rest
// of its trip, so a good receipt that was overtaken by bad news can't undo it.
pub fn Exposure.take_disk_receipt(
  edit self,
  label: Str,
  disk: Disk,
  site: Str,
  found: Fingerprint,
) -> Verdict {
  spec original = old @fingerprint
  spec matches = found.size == original.size and found.sha256 == original.sha256
  spec earlier = (old @disk_copies).get(label)
  claim (result == :confirmed) == (matches and earlier is some(prior) and prior.may_pass(disk))
  claim if result == :confirmed {
    @disk_copies.get(label)?.check is some(:passed(checker, quoted))
      and checker == site
      and quoted == disk.trip
  } else if earlier?.load == disk.load and not matches {
    @disk_copies.get(label) is some(later) and later.has_failed_on_this_trip(disk)
  } else {
    @disk_copies.get(label) == earlier
  }

  edit on_disk = @disk_copies.get(label) else return :not_on_disk
  if on_disk.load != disk.load { return :not_on_disk }
  if found != @fingerprint {
    on_disk.check = :failed
    on_disk.failed_on = disk.trip
    return :mismatch
  }

  if on_disk.has_failed_on_this_trip(disk) { return :damaged }
  if on_disk.is_lost_on_this_trip(disk) { return :stale }
  on_disk.check = :passed(site, disk.trip)
  on_disk.failed_on = none
  :confirmed
}
