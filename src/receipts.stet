// The routes by which sites say what they have, and what they no longer have.
import error
import json { Json }
import server/http { Request, Response, SignedIn }
import server/verbs { Verbs }
import ./access
import ./errors
import ./exposure { Checksum, Fingerprint, Verdict }
import ./names { FileName, FileNames, max_batch }
import ./state { database }

pub fn add_routes(edit router: http.Router<Text>) {
  router.write("POST /receipts", take_receipts)
  router.write("POST /sites/:site/losses", take_losses)
  router.write("POST /disks/:label/receipts", take_disk_receipts)
}

type Attempt = Int where it >= 1

data Receipt is Json { name: FileName, size: Size, sha256: Checksum, attempt: Attempt = 1 }

type ReceiptList = List<Receipt> where it.size <= max_batch
data Receipts is Json { files: ReceiptList }

// `attempt` is what the site's next receipt for this file has to quote.
data Outcome is Json { name: Text, verdict: Verdict, attempt: Int? = none }

data Outcomes is Json { files: List<Outcome> }

// Each file gets its own verdict, so one bad line doesn't cost a site the rest of its batch.
fn take_receipts(archive: access.Archive, request: Request, receipts: Receipts) -> Response {
  database.write(request, archive.caller, (state, tx) => {
    tx.allow_when_full()  // Receipts are how a full mountain gets its space back.
    site = state.site_of(tx.user_id) else panic("an archive has a site")
    var outcomes = List<Outcome>()
    for Receipt { name, size, sha256, attempt } in receipts.files {
      var file = state.files.get(name) else {
        outcomes.push(Outcome { name, verdict: :unknown_file })
        continue
      }

      verdict = file.take_receipt(site, Fingerprint { size, sha256 }, attempt, tx.now)
      outcomes.push(Outcome { name, verdict, attempt: file.attempt_at(site) })
      state.files.put(name, file)
    }

    http.json_of(200, Outcomes { files: outcomes })
  })
}

data Losses is Json { files: FileNames }

fn take_losses(caller: SignedIn<Text>, request: Request, site: Str, losses: Losses) -> Response {
  if not access.may_report_losses(caller, site) { fail error.forbidden() }

  database.write(request, caller, (state, tx) => {
    tx.allow_when_full()
    if not state.sites.has(site) { fail error.not_found() }
    var outcomes = List<Outcome>()
    for name in losses.files {
      var file = state.files.get(name) else {
        outcomes.push(Outcome { name, verdict: :unknown_file })
        continue
      }

      file.take_loss(site, tx.now)
      outcomes.push(Outcome { name, verdict: :withdrawn, attempt: file.attempt_at(site) })
      state.files.put(name, file)
    }

    http.json_of(200, Outcomes { files: outcomes })
  })
}

data DiskReceipt is Json { name: FileName, size: Size, sha256: Checksum }

type DiskReceiptList = List<DiskReceipt> where it.size <= max_batch
data DiskReceipts is Json { trip: Int, files: DiskReceiptList }

fn take_disk_receipts(
  archive: access.Archive,
  request: Request,
  label: Str,
  receipts: DiskReceipts,
) -> Response {
  database.write(request, archive.caller, (state, tx) => {
    tx.allow_when_full()
    site = state.site_of(tx.user_id) else panic("an archive has a site")
    disk = state.disk_on_trip(label, receipts.trip)
    :at(:site(holder)) = disk.place else fail errors.wrong_place(disk.place)
    if holder != site {
      fail error.forbidden("The disk is at another site.", code: "other_site")
    }

    var outcomes = List<Outcome>()
    for DiskReceipt { name, size, sha256 } in receipts.files {
      var file = state.files.get(name) else {
        outcomes.push(Outcome { name, verdict: :unknown_file })
        continue
      }

      found = Fingerprint { size, sha256 }
      verdict = file.take_disk_receipt(label, disk.load, receipts.trip, site, found)
      outcomes.push(Outcome { name, verdict })
      state.files.put(name, file)
    }

    http.json_of(200, Outcomes { files: outcomes })
  })
}
