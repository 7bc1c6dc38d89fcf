// The routes by which sites say what they have, and what they no longer have.
import error
import json { Json }
import server/http { Request, Response, SignedIn }
import server/verbs { Verbs }
import ./access
import ./custody
import ./disk { Disk }
import ./disk_copy
import ./errors
import ./exposure { Exposure, Fingerprint, ReportedChecksum, Verdict }
import ./lookup
import ./names { max_batch }
import ./state { database, State }

pub fn add_routes(edit router: http.Router<Text>) {
  router.write("POST /receipts", take_receipts)
  router.write("POST /sites/:site/losses", take_losses)
  router.write("POST /disks/:label/receipts", take_disk_receipts)
}

pub type Attempt = Int where it >= 1

// A report may name anything that a site found, so that a stray name can't get its bad news
// refused.
pub data Receipt is Json { name: Text, size: Size, sha256: ReportedChecksum, attempt: Attempt = 1 }

pub type ReceiptList = List<Receipt> where it.size <= max_batch
pub data Receipts is Json { files: ReceiptList }

// `attempt` is what the site's next receipt for this file has to quote.
data Outcome is Json { name: Text, verdict: Verdict, attempt: Int? = none }

data Outcomes is Json { files: List<Outcome> }

fn take_receipts(archive: access.Archive, request: Request, receipts: Receipts) -> Response {
  database.write(request, archive.caller, (state, tx) => {
    tx.allow_when_full()  // Receipts are how a full mountain gets its space back.
    site = lookup.own_site(state, tx)
    http.json_of(200, record_receipts(edit state, site, receipts, tx.now))
  })
}

spec fn is_match(size: Int, sha256: Text, file: Exposure) -> Bool {
  size == file.fingerprint.size and sha256.lower_ascii() == file.fingerprint.sha256
}

// No site's report puts a file on a disk or takes it off.
spec fn has_same_loads(file: Exposure, was: Exposure) -> Bool {
  every label: Text {
    file.disk_copies.get(label)?.load == was.disk_copies.get(label)?.load
  }
}

// What a site's `lines` may and must do to the file called `name`, which `was` as it stood before.
spec fn follows_receipts(
  file: Exposure,
  was: Exposure,
  name: Text,
  site: Str,
  lines: [Receipt],
) -> Bool {
  attempt = file.attempt_at(site)
  has_mismatch = any line in lines {
    line.name == name and not is_match(line.size, line.sha256, was)
  }

  has_receipt = any line in lines {
    line.name == name and is_match(line.size, line.sha256, was) and line.attempt == attempt
  }

  file.fingerprint == was.fingerprint
    and has_same_loads(file, was)
    and if has_mismatch {
      // That ended the attempt, so only a good line for the one that's now open can confirm it.
      attempt > was.attempt_at(site) and (has_receipt or not file.is_archived_at(site))
    } else {
      attempt == was.attempt_at(site)
        and file.is_archived_at(site) == (has_receipt or was.is_archived_at(site))
    }
}

// Each file gets its own verdict, so one bad line doesn't cost a site the rest of its batch.
fn record_receipts(edit state: State, site: Str, receipts: Receipts, now: Moment) -> Outcomes {
  claim every name: Text {
    if (old state).files.row(name) is some(was) {
      state.files.row(name) is some(file)
        and follows_receipts(file, was, name, site, receipts.files)
    }
  }

  var outcomes = List<Outcome>()
  for done, Receipt { name, size, sha256, attempt } in receipts.files {
    invariant every other: Text {
      if (old state).files.row(other) is some(was) {
        state.files.row(other) is some(later)
          and follows_receipts(later, was, other, site, receipts.files[..done])
      }
    }

    var file = state.files.get(name) else {
      outcomes.push(Outcome { name, verdict: :unknown_file })
      continue
    }

    found = Fingerprint { size, sha256: sha256.lower_ascii() }
    verdict = file.take_receipt(site, found, attempt, now)
    outcomes.push(Outcome { name, verdict, attempt: file.attempt_at(site) })
    state.files.put(name, file)
  }

  Outcomes { files: outcomes }
}

pub type LossList = List<Text> where it.size <= max_batch
pub data Losses is Json { files: LossList }

fn take_losses(caller: SignedIn<Text>, request: Request, site: Str, losses: Losses) -> Response {
  if not access.may_report_losses(caller, site) { fail error.forbidden() }

  database.write(request, caller, (state, tx) => {
    tx.allow_when_full()
    if not state.sites.has(site) { fail error.not_found() }
    http.json_of(200, record_losses(edit state, site, losses, tx.now))
  })
}

fn record_losses(edit state: State, site: Str, losses: Losses, now: Moment) -> Outcomes {
  // Each copy that's named stops counting, and no receipt for its attempt is good any more.
  claim every name: Text {
    if (old state).files.row(name) is some(was) {
      state.files.row(name) is some(file)
        and follows_losses(file, was, name, site, state.disks, losses.files)
    } else {
      state.files.row(name) is none
    }
  }

  // The site no longer counts for those files, by any copy of any kind.
  claim every name in losses.files {
    if state.files.row(name) is some(file) { not custody.vouches(site, file, state.disks) }
  }

  var outcomes = List<Outcome>()
  for done, name in losses.files {
    invariant every other: Text {
      if (old state).files.row(other) is some(was) {
        state.files.row(other) is some(later)
          and follows_losses(later, was, other, site, state.disks, losses.files[..done])
      } else {
        state.files.row(other) is none
      }
    }

    invariant every other in losses.files[..done] {
      if state.files.row(other) is some(later) { not custody.vouches(site, later, state.disks) }
    }

    var file = state.files.get(name) else {
      outcomes.push(Outcome { name, verdict: :unknown_file })
      continue
    }

    file.take_loss(site, state.disks, now)
    outcomes.push(Outcome { name, verdict: :withdrawn, attempt: file.attempt_at(site) })
    state.files.put(name, file)
  }

  Outcomes { files: outcomes }
}

spec fn follows_losses(
  file: Exposure,
  was: Exposure,
  name: Text,
  site: Str,
  disks: custody.Disks,
  lost: [Text],
) -> Bool {
  if any other in lost { other == name } {
    not file.is_archived_at(site)
      and file.attempt_at(site) > was.attempt_at(site)
      and has_same_loads(file, was)
      and every other: Text {
        other == site or file.site_copies.get(other) == was.site_copies.get(other)
      }
      and every label: Text {
        (later, earlier) = (file.disk_copies.get(label), was.disk_copies.get(label))
        disk_copy.follows_loss(later, earlier, site, disks.row(label))
      }
  } else {
    identical(file, was)
  }
}

pub data DiskReceipt is Json { name: Text, size: Size, sha256: ReportedChecksum }

pub type DiskReceiptList = List<DiskReceipt> where it.size <= max_batch
pub data DiskReceipts is Json { trip: Int, files: DiskReceiptList }

fn take_disk_receipts(
  archive: access.Archive,
  request: Request,
  label: Str,
  receipts: DiskReceipts,
) -> Response {
  database.write(request, archive.caller, (state, tx) => {
    tx.allow_when_full()
    site = lookup.own_site(state, tx)
    http.json_of(200, record_disk_receipts(edit state, site, label, receipts))
  })
}

// What a site's `lines` about a disk may and must do to the file called `name`. They only speak for
// the copy in the disk's present load, and one mismatch outweighs all the good lines of its trip.
spec fn follows_disk_receipts(
  file: Exposure,
  was: Exposure,
  name: Text,
  site: Str,
  label: Str,
  disk: Disk,
  lines: [DiskReceipt],
) -> Bool {
  (on_disk, prior) = (file.disk_copies.get(label), was.disk_copies.get(label))
  has_mismatch = any line in lines {
    line.name == name and not is_match(line.size, line.sha256, was)
  }

  has_receipt = any line in lines { line.name == name and is_match(line.size, line.sha256, was) }

  may_pass = prior is some(earlier) and earlier.may_pass(disk)

  file.fingerprint == was.fingerprint
    and has_same_loads(file, was)
    and if prior?.load != disk.load or not (has_mismatch or (has_receipt and may_pass)) {
      on_disk == prior
    } else if has_mismatch {
      on_disk?.check == :failed and on_disk?.failed_on == disk.trip
    } else {
      on_disk?.check is some(:passed(checker, quoted)) and checker == site and quoted == disk.trip
    }
}

fn record_disk_receipts(
  edit state: State,
  site: Str,
  label: Str,
  receipts: DiskReceipts,
) -> Outcomes {
  // A receipt is taken just when it quotes the trip on which the disk is now at that site.
  spec stored = (old state).disks.row(label)
  claim succeeds
    == (stored?.trip == receipts.trip and stored?.place is some(:at(:site(at))) and at == site)
  claim if fails { identical(state, old state) }
  claim every name: Text {
    if succeeds and stored is some(disk) and (old state).files.row(name) is some(was) {
      state.files.row(name) is some(file)
        and follows_disk_receipts(file, was, name, site, label, disk, receipts.files)
    }
  }

  disk = lookup.disk_on_trip(state, label, receipts.trip)
  :at(:site(holder)) = disk.place else fail errors.wrong_place(disk.place)
  if holder != site {
    fail error.forbidden("The disk is at another site.", code: "other_site")
  }

  var outcomes = List<Outcome>()
  for done, DiskReceipt { name, size, sha256 } in receipts.files {
    invariant every other: Text {
      if (old state).files.row(other) is some(was) {
        state.files.row(other) is some(later)
          and follows_disk_receipts(later, was, other, site, label, disk, receipts.files[..done])
      }
    }

    var file = state.files.get(name) else {
      outcomes.push(Outcome { name, verdict: :unknown_file })
      continue
    }

    found = Fingerprint { size, sha256: sha256.lower_ascii() }
    verdict = file.take_disk_receipt(label, disk, site, found)
    outcomes.push(Outcome { name, verdict })
    state.files.put(name, file)
  }

  Outcomes { files: outcomes }
}
