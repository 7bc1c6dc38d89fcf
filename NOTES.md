# Notes

## Open questions
None.

## Rules that must always hold
1. A file is never cleared from the mountain until the required number of separate sites have
   confirmed its size and checksum.
2. A disk that's in transit, lost, wiped or still on the mountain counts as no site. Once a disk's
   arrival is accepted, it counts for no other place.
3. A late receipt from a disk's earlier trip never vouches for its current load.
4. A disk is never released for wiping while a cleared file still needs the copy on it. That copy is
   never taken off, and its record is never dropped. A cleared file that no other site or disk
   vouches for needs every copy, even a damaged one.
5. An exposure that was accepted is never forgotten, or replaced by other contents. An upload is
   only acknowledged once its bytes are held, unless the file was cleared and is still safe.
6. Only a site can confirm its own copy, and once it has reported that copy bad or gone, a receipt
   from before then can't bring it back, wherever the disk was on record. A loss takes its site off
   the file at once, disks and all.
7. Every cleared file that's short of sites is counted and listed as at risk, and tonight's plan
   names only files that are safe to clear.
8. If the goal's `unmet_bytes` is 0, making the `coming` and `to_send` files safe leaves us not
   short, and `to_send` stops at the first file that achieves that.
9. A goal never takes a file out of the queue or adds one. It only changes their order, and so which
   fit a limit. Only the operator sets it.
10. A booking or a pickup never makes a file safe or makes us less short, and a booking never
    outlasts its trip.
11. A copy that was taken off a disk is never confirmed or expected at any site, unless the file is
    loaded again.
12. Taking a file off a disk changes no other file, and none of that file's other copies.
13. A `withdrawn` copy is never expected at any site, and still stops a wipe while a cleared file
    needs it.
14. If tonight's plan doesn't call an instrument crowded, clearing `to_clear` leaves it at least
    100,000 files below its limit.

## Other rules
These are the ones that neither SPEC.md nor README.md gives.

### Sites and trust
- Sites are trusted, though one could read a checksum and send it back. The admin vouches that two
  sites with different names are independent.
- Any archive may say that any disk has reached its site, and may then move it or ask to wipe it.
- Attempts and trips are counted up, so a receipt that guessed a later number is good if it's sent
  again once that number has come. Rule 6 is about receipts that quote the number they were given.
- The required number of sites applies to every file, including those that are already here.
- Sites, accounts and disks are never removed. Revoking an archive's token leaves its site's
  confirmations standing.

### Files on the mountain
- A file's name is its own for good, across all instruments, even once it's cleared. Sending the
  same contents again gets 200, and the file keeps its first night, priority and instrument. The new
  bytes replace those that are held, and count toward the limit of the instrument that sent them. A
  file that was cleared is held again only if it's now at risk.
- A download that's resumed after its file was sent again starts over. One that races that upload
  may get 503, and be logged as missing, though the file is sound.
- Held files aren't checked. Damage is only found by a download, which fails and is logged. The file
  keeps its status and its place in the queue, and a wipe or a removal may take its only good copy.

### Room
- Capacity counts the files that are held, and not uploads that are still arriving.
- Whatever the capacity, an upload of a file that isn't held gets 507 `disk_nearly_full` if it would
  leave the real disk with less than 64 MiB, plus 12 KiB for each file on record. That room is for
  receipts and clearings, but an upload that's still arriving, or that mends a held file, may use
  it. Near that limit, one that overlaps another may be refused although it would fit, and can be
  sent again.
- If something else fills the real disk, the store's reserve takes only a few hundred files' worth
  of receipts, pickups, loads, removals and clearings in all. The rest get 507 and save nothing.
- Tonight's plan and the goal go by the capacity or the real disk, whichever has less room. If
  that's the disk, `need_bytes` should allow 12 KiB for each of tonight's files. The store's own
  writes then also move the figures, and rules 8 and 10 hold apart from that.
- The real disk's room comes back only as cleared bytes are deleted. Meanwhile their instrument's
  uploads wait, and get 503 after 20 s.
- If the real disk's free space can't be read, tonight's plan and `GET /goal` fail. The queue still
  answers, and goes by the capacity alone to say whether we're short.

### Receipts and bad news
- A site may confirm a file without a pickup, as when it has copied it from a disk or another site.
- A disk's late receipt is refused whole, even for the earlier trip's own load. If the site kept the
  files, it says so by an ordinary receipt.
- A loss, or a mismatch in a site's own storage, is always believed, even if it's late.
- A mismatch on a disk outweighs good lines on its own trip only, where they get `damaged`. The copy
  stays damaged until the file is loaded again, or a good line on a later trip confirms it.
- A copy that's both withdrawn and damaged shows as `damaged`, and stops a wipe as a damaged one
  does. On a trip that had both kinds of bad news, a good line gets `damaged`.
- A copy that a loss has barred from a site still shows as `in_transit` or `lost`. If the disk
  reaches the summit on that trip, a booking makes it expected even at that site.

### Disks
- A disk may leave a site while cleared files rely on it. Those files are then at risk, and the disk
  can't be wiped. Even a copy that was never checked can be `needed`.
- A lost disk that turns up has to be checked again.
- A late arrival moves even a disk that has come home on the same trip and been loaded again. Its
  load is then expected at that site.
- A `needed` copy keeps its room, even if it was never really written, until the file has its sites
  again or is uploaded again.
- A removal that's sent again is judged afresh, so it takes off a file that has been loaded again
  meanwhile.
- A file shows only its latest copy on each disk.

### The queue, the goal and tonight's plan
- The queue takes no account of a disk's load until it's booked or departs, except when it's asked
  about that disk. A second disk for the site is then still offered those files, after all others.
  So bookings can put a file of priority 9 last, though no copy of it has left the mountain.
- The queue offers files for a disk wherever that is, though it can only be loaded at the summit.
- A damaged or withdrawn copy keeps its room on its disk, so the queue may not offer that file
  again, although the load would be accepted.
- A copy on a disk in transit, or one that its site never checks, is expected with no time limit. So
  the goal may go on counting its file as `coming`.
- The files that tonight's plan adds for several crowded instruments are in one list, oldest first.

### Refusals
- A load or a pickup is refused whole if it names an unknown or a cleared file. A clearing or a
  removal is refused whole for an unknown one.
- A load, a removal and a booking are each checked for the trip, and then for the disk's place. A
  removal is next checked for unknown names and then needed copies, and a booking for its site.
  Cancelling gets 200 even if there was no booking.
- A `to` that couldn't be a site's name gets `unknown_site` in a booking, and 400 in a departure.
- A name that isn't valid Unicode makes a report malformed. A reply gives each stray name back, and
  if that takes it over 1 MiB, a repeat under its `Idempotency-Key` gets 409 `already_done`.
- A query's unknown name is refused ahead of its other faults. A route that takes no query ignores
  any that it's sent.

### Data from earlier releases
- The first release saved a disk's mismatch with no trip, so one of those stands until the disk's
  first arrival after the upgrade.
- A loss covers only the disks that it did in the release that saved it, until it's reported again.
  That was none in the first release, and then for a time only those on record at the site.
- If a file was sent again before the plan had `crowded`, the plan counts it against its first
  instrument.
