// One file from an instrument, and what's known of its copies.
import time { Date }
import server/attachments
import server/store
import ./custody { Disks }
import ./disk { Disk }
import ./disk_copy { DiskCopy, follows_loss, taken_off }

const hex_digits = ascii_set("0123456789abcdef")

pub type Checksum = Text
  where it.size == 64 and it.bytes.all(byte => hex_digits.has(byte)),
    "must be a SHA-256, as 64 lower-case hex digits"

// Sites' tools print checksums in either case.
pub type ReportedChecksum = Text
  where it.size == 64 and it.bytes.all(byte => hex_digits.has(byte.lower_ascii())),
    "must be a SHA-256, as 64 hex digits"

// Higher is more urgent.
pub type Priority = Int where 0 <= it <= 9

// What a copy has to match.
pub data Fingerprint { size: Size, sha256: Text }

pub fn Fingerprint.of(file: attachments.File) -> Fingerprint {
  Fingerprint { size: file.blob.size, sha256: file.sha256 }
}

pub type Standing = pulling(until: Moment) | confirmed | mismatched | lost

// The copy in a site's own storage. Receipts can arrive late, twice or out of order, so each one
// quotes an attempt, and bad news about the copy starts the next attempt.
pub data SiteCopy { standing: Standing, attempt: Int, since: Moment }

// What came of one line of a site's report.
pub type Verdict = confirmed | mismatch | stale | damaged | withdrawn | not_on_disk | unknown_file

// Only the methods below change what's known of the copies, so no route can vouch for one by
// itself.
pub type Exposure {
  pub fingerprint: Fingerprint,
  pub night: Date,
  pub priority: Priority,
  pub instrument: Text,
  pub received_at: Moment,
  // The bytes on the mountain. The store deletes them once this is none.
  pub local: attachments.File?,
  pub cleared_at: Moment? = none,
  pub resent_by: Text? = none,  // the instrument that last replaced those bytes
  pub readonly site_copies: Map<Text, SiteCopy> = Map(),  // by site
  pub readonly disk_copies: Map<Text, DiskCopy> = Map(),  // by disk
}
  // Nothing but a receipt confirms a site's copy.
  claim every method except [take_receipt] {
    every site, kept in @site_copies {
      kept.standing != :confirmed or (old @site_copies).get(site) == kept
    }
  }
  // Nothing but a disk's receipt passes or fails the copy on it.
  claim every method except [take_disk_receipt] {
    every label, on_disk in @disk_copies {
      on_disk.check == :unchecked
        or ((old @disk_copies).get(label) is some(prior)
          and on_disk.load == prior.load
          and on_disk.check == prior.check
          and on_disk.failed_on == prior.failed_on)
    }
  }

pub Exposure is store.Row

pub fn Exposure.new(
  take bytes: attachments.File,
  night: Date,
  priority: Priority,
  instrument: Str,
  received_at: Moment,
) -> Exposure {
  claim result.site_copies.is_empty() and result.disk_copies.is_empty()

  Exposure {
    fingerprint: Fingerprint.of(bytes),
    night,
    priority,
    instrument,
    received_at,
    local: bytes,
  }
}

pub fn Exposure.is_held(self) -> Bool { @local is not none }

// The store counts a held file against the instrument that sent its bytes.
pub fn Exposure.sender(self) -> Str { @resent_by else @instrument }

pub fn Exposure.holds_original(self) -> Bool {
  @local is some(bytes)
    and bytes.blob.size == @fingerprint.size
    and bytes.sha256 == @fingerprint.sha256
}

pub fn Exposure.is_archived_at(self, site: Str) -> Bool {
  @site_copies.get(site)?.standing == :confirmed
}

// How many sites have confirmed a copy in their own storage.
pub fn Exposure.count_archives(self) -> Int {
  @site_copies.count((_, kept) => kept.standing == :confirmed)
}

pub fn Exposure.attempt_at(self, site: Str) -> Int { @site_copies.get(site)?.attempt else 1 }

pub fn Exposure.start_pickup(edit self, site: Str, now: Moment, until: Moment) {
  claim @is_archived_at(site) == (old self).is_archived_at(site)

  if @is_archived_at(site) { return }
  @site_copies[site] = SiteCopy {
    standing: :pulling(until),
    attempt: @attempt_at(site),
    since: now,
  }
}

// A mismatch is believed whichever attempt it quotes, since the worst that a late one can do is to
// keep a file on the mountain for longer.
pub fn Exposure.take_receipt(
  edit self,
  site: Str,
  found: Fingerprint,
  attempt: Int,
  now: Moment,
) -> Verdict {
  spec original = old @fingerprint
  spec matches = found.size == original.size and found.sha256 == original.sha256
  claim (result == :confirmed) == (matches and attempt == (old self).attempt_at(site))
  claim @is_archived_at(site)
    == (result == :confirmed or (matches and (old self).is_archived_at(site)))
  claim @attempt_at(site) == (old self).attempt_at(site) + if matches { 0 } else { 1 }

  if found != @fingerprint {
    @end_attempt(site, :mismatched, now)
    return :mismatch
  }

  if attempt != @attempt_at(site) { return :stale }
  @site_copies[site] = SiteCopy { standing: :confirmed, attempt, since: now }
  :confirmed
}

// A loss covers the site's own storage, the disks that are there now, and any that may turn out to
// be.
pub fn Exposure.take_loss(edit self, site: Str, disks: Disks, now: Moment) {
  claim not @is_archived_at(site) and @attempt_at(site) == (old self).attempt_at(site) + 1
  claim every other: Text {
    other == site or @site_copies.get(other) == (old @site_copies).get(other)
  }

  claim every label: Text {
    follows_loss(@disk_copies.get(label), (old @disk_copies).get(label), site, disks.row(label))
  }

  // The site may already have sent a receipt for any disk's present trip. Wherever that disk is on
  // record, it can't be at the site on that trip with a copy that the receipt would confirm.
  claim every label, on_disk in @disk_copies {
    if disks.row(label) is some(disk) {
      there = disk.after(:arrival(:site(site))) else disk
      there.trip > disk.trip or not on_disk.may_pass(there)
    }
  }

  @end_attempt(site, :lost, now)
  for label, edit on_disk in @disk_copies {
    invariant every other: Text {
      (later, was) = (@disk_copies.get(other), (old @disk_copies).get(other))
      if _rest.has(other) { later == was } else { follows_loss(later, was, site, disks.row(other)) }
    }

    on_disk.take_loss(site, custody.disk_named(label, disks))
  }
}

// Records bad news about the copy in the site's own storage.
fn Exposure.end_attempt(edit self, site: Str, standing: Standing, now: Moment) {
  proved require standing != :confirmed

  @site_copies[site] = SiteCopy { standing, attempt: @attempt_at(site) + 1, since: now }
}

pub fn Exposure.load_onto(edit self, label: Str, load: Int) {
  @disk_copies[label] = DiskCopy { load, check: :unchecked }
}

pub fn Exposure.take_off(edit self, label: Str) { @disk_copies[label] = taken_off }

// Whether the two are the same, apart from their copies on one disk.
pub spec fn Exposure.differs_only_on(self, label: Str, was: Exposure) -> Bool {
  identical(self, Exposure { ..was, disk_copies: @disk_copies }) and every other: Text {
    other == label or @disk_copies.get(other) == was.disk_copies.get(other)
  }
}

// Takes a site's word on the copy in a disk's present load. A failure or a loss stands for the rest
// of its trip, so a good receipt that was overtaken by bad news can't undo it.
pub fn Exposure.take_disk_receipt(
  edit self,
  label: Str,
  disk: Disk,
  site: Str,
  found: Fingerprint,
) -> Verdict {
  spec original = old @fingerprint
  spec matches = found.size == original.size and found.sha256 == original.sha256
  spec earlier = (old @disk_copies).get(label)
  claim (result == :confirmed) == (matches and earlier is some(prior) and prior.may_pass(disk))
  claim if result == :confirmed {
    @disk_copies.get(label)?.check is some(:passed(checker, quoted))
      and checker == site
      and quoted == disk.trip
  } else if earlier?.load == disk.load and not matches {
    @disk_copies.get(label) is some(later) and later.has_failed_on_this_trip(disk)
  } else {
    @disk_copies.get(label) == earlier
  }

  edit on_disk = @disk_copies.get(label) else return :not_on_disk
  if on_disk.load != disk.load { return :not_on_disk }
  if found != @fingerprint {
    on_disk.check = :failed
    on_disk.failed_on = disk.trip
    return :mismatch
  }

  if on_disk.has_failed_on_this_trip(disk) { return :damaged }
  if on_disk.withdrawal(disk) == :this_trip { return :stale }
  on_disk.check = :passed(site, disk.trip)
  on_disk.failed_on = none
  :confirmed
}
