# Notes

## Open questions
None.

## Rules that must always hold
1. A file is never cleared from the mountain until the required number of separate sites have
   confirmed its size and checksum.
2. A disk that's in transit, lost, wiped or still on the mountain counts as no site. Once a disk's
   arrival is accepted, it counts for no other place.
3. A late receipt from a disk's earlier trip never vouches for its current load.
4. A disk is never released for wiping while a cleared file still needs the copy on it. That copy is
   never taken off, and its record is never dropped. A cleared file that no other site or disk
   vouches for needs every copy, even a damaged one.
5. An exposure that was accepted is never forgotten, or replaced by other contents. An upload is
   only acknowledged once its bytes are held, unless the file was cleared and is still safe.
6. Only a site can confirm its own copy, and once it has reported that copy bad or gone, a receipt
   from before then can't bring it back, wherever the disk was on record. A loss takes its site off
   the file at once, disks and all.
7. Every cleared file that's short of sites is counted and listed as at risk, and tonight's plan
   names only files that are safe to clear.
8. If the goal's `unmet_bytes` is 0, making the `coming` and `to_send` files safe leaves us not
   short, and `to_send` stops at the first file that achieves that.
9. A goal never takes a file out of the queue or adds one. It only changes their order, and so which
   fit a limit. Only the operator sets it.
10. A booking or a pickup never makes a file safe or makes us less short, and a booking never
    outlasts its trip.
11. A copy that was taken off a disk is never confirmed or expected at any site, unless the file is
    loaded again.
12. Taking a file off a disk changes no other file, and none of that file's other copies.
13. A `withdrawn` copy is never expected at any site, and still stops a wipe while a cleared file
    needs it.
14. If tonight's plan doesn't call an instrument crowded, clearing `to_clear` leaves it at least
    100,000 files below its limit.

## Other rules
The owner has decided these:
- The service has a disk of its own. It only keeps its own uploads from filling that.
- Held files aren't checked. Damage is only found by a download, which fails and is logged, and the
  file's status doesn't show it.
- A disk on a site's shelf counts as that site once the site has checked the file on it, for as long
  as it stays there. A site that copies the file to its own storage sends an ordinary receipt, which
  outlasts the disk.
- A late receipt is refused whole, even for the earlier trip's own load. If the site kept the files,
  it says so by an ordinary receipt.
- A disk may leave a site while cleared files rely on it. Those files are then at risk, and the disk
  can't be wiped.
- Two sites are required, until the admin sets another number. The number applies to every file,
  including those that are already here.
- Sites are trusted, though one could read a checksum and send it back. The admin vouches that two
  sites with different names are independent.
- Attempts and trips are counted up, so a receipt that guessed a later number is good if it's sent
  again once that number has come. Rule 6 is about receipts that quote the number they were given.
- Any archive may say that any disk has reached its site, and may then move it or ask to wipe it.
- While we're short of the goal, freeing space comes before giving a file its first copy, unless its
  priority is 9. Otherwise the files with the fewest copies leave first.
- The store's own use of the real disk counts in how short we are. So while the real disk has less
  room than the capacity, any write moves that figure, and rules 8 and 10 hold apart from that.
- A removal that names a `needed` copy is refused whole. So such a copy keeps its room, even if it
  was never really written, until the file has its sites again or is uploaded again.
- Mending a held file by sending it again may use the room that's kept for receipts and clearings.
- The other gaps in REVIEWS.md are accepted as the program answers them.

And these hold too:
- A file's name is its own for good, across all instruments, even once it's cleared. Sending the
  same contents again gets 200 and keeps the first night and priority. The new bytes replace those
  that are held, which mends a damaged file, and a download that's resumed after that starts over.
  A file that was cleared is held again only if it's now at risk.
- A site may confirm a file without a pickup, as when it has copied it from a disk or another site.
- A name that isn't valid Unicode makes a report malformed. A reply gives each stray name back, and
  if that takes it over 1 MiB, a repeat under its `Idempotency-Key` gets 409 `already_done`.
- A mismatch or a loss from a site is always believed, even if it's late, and ends the attempt.
- A mismatch for a site's own storage leaves its disks alone.
- A copy that's withdrawn by a loss from while its disk was away is offered by that disk's queue
  too, for as long as it shows as `withdrawn`.
- A copy that's both withdrawn and damaged shows as `damaged`, and stops a wipe as a damaged one
  does. A good line for it gets `damaged` on the mismatch's own trip, and otherwise `stale` on the
  loss's.
- Revoking an archive's token leaves its site's confirmations standing.
- A disk may arrive somewhere other than where it was bound. A lost disk that turns up is reported
  as an arrival, and has to be checked again. Report a disk that has died as lost.
- The queue takes no account of a disk's load until it's booked or departs, except when it's asked
  about that disk. A damaged copy keeps its room there.
- A second disk for a site is still offered the files on one that's booked for it, after all others.
- A booking is checked for its trip, then the disk's place, then the site. Cancelling is checked for
  the first two, and gets 200 even if there was no booking. A `to` that couldn't be a site's name
  gets `unknown_site` too, where a departure's gets 400.
- If the real disk's free space can't be read, `GET /goal` fails as tonight's plan does. The queue
  still answers, and goes by the capacity alone to say whether we're short.
- `coming` counts its files even when we aren't short, or there's no goal.
- A mismatch on a disk outweighs good lines on its own trip only. The copy stays damaged until the
  file is loaded again, or a good line on a later trip confirms it.
- A damaged copy stops a wipe only while its file is cleared and no site at all vouches for it. Any
  other copy, even one that was never checked, does if its file is cleared and short of sites.
- The first release saved a disk's mismatch with no trip, so one of those stands until the disk's
  first arrival after the upgrade. A loss that it saved covers no disks until it's reported again.
- A loss that was saved before losses covered the disks in transit or lost doesn't cover those until
  it's reported again.
- A copy that's covered by a loss while its disk is away still shows as `in_transit` or `lost`. If
  the disk reaches the summit on that trip, a booking makes it expected even at that site.
- A file shows only its latest copy on each disk. A disk's history has all its moves and wipes.
- A load or a pickup is refused whole if it names an unknown or a cleared file. A clearing is
  refused whole for an unknown one, and otherwise keeps just the files that aren't safe.
- A removal is checked for its trip, the disk's place, unknown names and then needed copies. One
  that's sent again is judged afresh, so it takes off a file that has been loaded again meanwhile.
- A query's unknown name is refused ahead of its other faults. A route that takes no query ignores
  any that it's sent.
- Nothing is cleared automatically. The operator asks for it.
- Capacity counts the files that are held, and not uploads that are still arriving.
- Whatever the capacity, an upload of a file that isn't held gets 507 `disk_nearly_full` if it would
  leave the real disk with less than 64 MiB, plus 12 KiB for each file on record. That room is for
  receipts and clearings. An upload that's still arriving may use it for a while. Near that limit,
  one that overlaps another may be refused although it would fit, and can be sent again.
- An instrument's uploads wait while its cleared files are being deleted, and get 503 after 20 s.
- A held file counts toward the limit of the instrument that last sent it, though it still shows the
  first. For one that was sent again before the plan had `crowded`, the plan goes by the first.
- The files that tonight's plan adds for several instruments are in one list, oldest first.
- Tonight's plan, and its `free_bytes`, go by the capacity or the real disk, whichever has less
  room. The disk's room comes back only as cleared bytes are deleted, and `need_bytes` should allow
  12 KiB for each of tonight's files.
- If something else fills the real disk, the store's reserve takes only a few hundred files' worth
  of receipts, pickups, loads, removals and clearings in all. The rest get 507 and save nothing.
- Sites, accounts, disks and the records of files are never removed.
