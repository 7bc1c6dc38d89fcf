# Reviews

## 2027-01-07: a second independent review, of bd5670d
I found three bugs. I read the code and its claims, and tried the built server where the review
below hadn't. To reach a later time or a nearly full disk, I offset the clock and the free space that
the system reported to it. No real disk was filled. These went right:

- Pickups and bookings lapsing, with a restart between, and a clock that was set back a year.
- Filling the disk with uploads, and making room by tonight's plan. Writes and syncs that failed.
- Resumed and odd ranges, damage at three places in a large file, and slow or broken-off transfers.
- 200 races for one name, and 300 between a repeated upload, a clearing and a loss.
- A kill while 100,000 cleared files were being deleted, and wipes with each of those on six disks.
- Starting with older records, or none, beside newer files. No bytes were deleted.

### Bugs, worst first
The first two have since been fixed. For the third, the owner decided that NOTES.md should change.

1. **A receipt from before a loss brings the site back, and the file is cleared.** Lyon has confirmed
   m. It's also on d1, which has reached Tucson on trip 1, though nobody has said so yet. Tucson's
   good receipt for d1 gets 409 `in_transit`. Tucson then reports m lost, and gets `withdrawn`. The
   technician reports the arrival, and Tucson's receipt is retried unchanged. By rule 6 it shouldn't
   count, and a clearing should keep m. It got `confirmed`, and m was cleared with one real copy.
   NOTES.md has a loss cover the disks "on record" at the site, but rule 6 makes no such exception.
2. **Tonight's plan and the goal say that there's room while an instrument's uploads are refused.**
   Hold a million small files from one instrument, all confirmed at both sites, and ask for
   `/tonight?need_bytes=1000`. It should name files to clear, or say that we're short. It named none,
   with 66 GB free and nothing short, and a goal of 10 GB wasn't short either. That instrument's
   upload of 1,000 bytes then got 507 `too_many_files`. Clearing one file let just one in. An
   operator who clears only what the plan names for the night's need gets there, if a million of
   the instrument's files fit in the capacity.
3. **A file that's sent again can take the room that's kept for receipts and clearings.** With
   300 MiB free, upload 200 MiB, remove its bytes from the data folder, upload another 90 MiB, and
   send the first again. By NOTES.md that should get 507 `disk_nearly_full`, since it leaves less
   than 64 MiB. It got 200, and the disk stayed at 9 MiB free. If mending a file matters more than
   that room, it's NOTES.md that should change.

### For the owner to decide
I saw each of these.

The owner has since decided them. A stray name or a checksum in capitals no longer refuses a
receipt, and the rest are accepted as the program answers them.

- **A file can't be sent again without room for a second copy.** With 99 MiB free, a held file of
  200 MiB got 507 `full`. So an instrument that missed the first reply is told no for a file that's
  held, and a large damaged file has to wait for room before it can be mended.
- **Missing data doesn't stop the server.** With its records gone it started empty. With only the
  files' folder gone it started, and `/healthz` said `ok` while a download got 503. The log suggests
  `DATA_THERE=1` and a backup, and README.md mentions neither.
- **Records fill the memory for good, and tonight's plan doesn't warn of it.** With
  `STET_MEMORY=256M` and 170,000 files with the longest names, nearly all cleared, uploads began to
  get 507 `memory`. By 182,000 the queue was refused too. The plan still had nothing short.
- **An `Idempotency-Key` has limits that README.md doesn't give.** It lasts a day, so a load that was
  retried after two put back a file that had since been taken off the disk. And after 100,000 keyed
  receipts in a day, that archive's keyed receipts and losses got 429.
- **One malformed line refuses a whole receipt.** A line for `.DS_Store`, or a checksum in capitals,
  got 400 for a batch that also had a mismatch. A name that's merely unknown gets its own verdict.
- **A download that races a repeated upload can look like damage.** 25 of 50,000 got 503, and the log
  said that the file was missing, though it was sound.
- **The queue offers files for a disk that's in transit,** though it can't be loaded there.

## 2027-01-07: an independent review of 6d9e4af
I found no bug. I read the code and its claims, and then tried these on the built server:

- 30,000 random steps against a model of my own, with kills between them. After each I compared the
  files, a manifest, a history, four queues, the goal and tonight's plan.
- README.md's two walk-throughs, strangers and wrong roles, repeats, odd bodies, and extreme numbers.
- 300 removals that raced a departure, and a kill while 100,000 files were being taken off a disk.
- Data from two earlier releases, data reached through links, a second server on the same data, and
  a journal that was cut short. The last two rightly refused to start.
- 600,000 files waiting, with 16 callers reading the lists during uploads, pickups and downloads.
  Every call succeeded, and the slowest took 7 s. Then eight disks of 100,000 files each.

I didn't try a nearly full real disk, or wait for a booking or a pickup to lapse.

### For the owner to decide
I saw each of these. The first two could cost data, and the next four can keep a file waiting.

The owner has since decided them. A copy that was reported lost is no longer expected again, and a
misspelled name in a query is refused. The rest are accepted as the program answers them, and so is
the refusal of a needed copy's removal.

- **An arrival with the wrong trip leaves the disk counting for its old site.** d1 was on record at
  Tucson on trip 1. Lyon said that it had d1 on trip 2, got 409 `wrong_trip`, and confirmed a file
  from it in its own storage. The file was then cleared, with Tucson as its second site.
- **A removal can release a held file's only good copy.** I loaded a file, and cut the mountain's
  copy short, so that its download got 503. The manifest didn't show it as `needed`, and taking it
  off got 200. That follows from not checking held files, which was decided before removals came.
- **A copy that a site never checks stays `coming`.** Tucson's receipt for d1 left out c, as it might
  if c had never been written. Lyon had c, so the goal counted it as coming and didn't ask for it.
  Unlike a pickup or a booking, this has no time limit, and nor does a disk in transit.
- **A copy that was reported lost is expected again on the next trip.** Tucson reported b lost while
  d1 was there. Once d1 was home and booked, b showed as `at_summit` without being loaded again, and
  the goal moved it from `to_send` to `coming`.
- **A late arrival moves a disk that has come home.** d3 left for Tucson on trip 1, was next reported
  at the summit, and was loaded. Tucson's late arrival for trip 1 then got 200, and the new load was
  expected there. Its late receipt was rightly refused.
- **Bookings can put an urgent file last.** A file of priority 9 on two booked disks was last in both
  sites' queues, behind files of priority 0, though no copy of it had left the mountain.
- **A misspelled name in a query is ignored.** An upload with `priorty=9` got 201 and priority 0, and
  sending it again couldn't raise that. `/tonight?need=5` is taken as no need, which names every safe
  file. A misspelled name in a body gets 400.
- **A retried `POST /accounts` gets 409 `already_done`,** and not its first reply, even under its
  `Idempotency-Key`. So if that reply is lost, the account needs another name to get a token.

On the open question in NOTES.md: a removal that named a needed copy was refused whole. I'd keep
that, since the technician may otherwise delete an exposure's last copy.

## 2027-01-07: an independent review of ccc3f1f
I read the code and its claims, and then tried the built server, with a simulated disk for what
needs a full one. These went right: an empty file and one of 64 GiB, odd names, dates, cursors and
policies, a clearing or a revoked token during a download, a kill during an upload, a restart, and
wiping 100,000 files that were each at three sites. No guard that's left can be reached by a
request. I found no way to clear a file without enough confirmations on record.

### Bugs, worst first
All five have since been fixed.

1. **A good copy that's sent again is thrown away, while the mountain's own is damaged.** Upload a
   file, then change, cut short or remove its bytes in the data folder. Downloads get 503. Send it
   again. It should download again, since a 200 tells the instrument that it may let go of its
   copy. It got 200, and downloads still got 503, even after a restart.
2. **A retry can release a disk for wiping while a cleared file needs it.** Wipe an empty disk under
   an `Idempotency-Key`. Load a file, confirm it and clear it, so that a wipe gets 409
   `still_needed`. Repeat the first request. By rule 4 it should be refused, and it got the 200
   that means "erase the disk". Likewise, a file at risk that was sent again under its first key
   got 201 and `waiting`, but wasn't held again.
3. **Tonight's plan says that there's room while uploads are refused.** With the default capacity,
   64 MiB free on the real disk and a safe file, ask for `/tonight?need_bytes=1000`. It should name
   that file. It named none, with a terabyte free and nothing short, and an upload of 1,000 bytes
   then got 507.
4. **A long backlog stops the queue.** With 880,000 small files waiting, which the limits allow,
   `/queue?limit=1` should name one. It got 507 `over_memory`, so no archive could learn what to
   take. With 770,000 it worked.
5. **The queue offers a disk files that it won't take.** With 100,000 files on d1 and bytes to spare,
   `/queue?disk=d1` should be empty. It listed more, and a technician who copied those got 409
   `disk_full` for the load.

### For the owner to decide
I tried each of these. The first three could cost data.

The owner has since decided them. The first three have been mended. The queue's order, and its
offering two disks the same files, are still open. The rest are accepted as the program answers
them, and the service will have a disk of its own. NOTES.md has today's rules.

- **One bad read gives up a copy for good.** Tucson reported a mismatch for a cleared file's last
  copy, on a disk. On the next trip Lyon found the right checksum and was told `damaged`, and the
  wipe was allowed. A good check on a later trip could count, or a last copy could always stop a
  wipe.
- **A disk counts for its site until somebody says that it left.** Lyon had a disk whose departure
  from Tucson wasn't reported. Its arrival got 409, Lyon copied the file and confirmed it, and the
  file was cleared with both copies in Lyon. Such an arrival could stop the disk from counting.
- **A site's losses leave its disks counting.** The operator reported Tucson's copy lost and was told
  `withdrawn`, but Tucson still counted by a disk there, which the operator may not report lost.
- **Nothing but the log says that a held file is damaged.** It stays `waiting` and in the queue, and
  a disk that has its only good copy may be wiped. Nothing reads held files to check them.
- **Any archive can say that a travelling or lost disk has reached it.** Lyon did so for one bound
  for Tucson, whose own report then got 409, and Lyon was allowed to wipe it.
- **A number that a client guesses can come true.** A receipt that quoted attempt 2 too early was
  `stale`. After a loss, the same receipt confirmed the copy. Random numbers would prevent that.
- **The queue's order frees space late.** Two archives that each took five of ten files from the
  top left none clearable, where five could have been.
- **Two disks at the summit are offered the same files,** until the first one's departure is
  reported. And a damaged copy keeps its room on a disk, so the queue may not offer that file again
  although the load would be accepted.
- **Uploads wait for a large clearing's bytes to be deleted.** After 100,000 files one waited 10 s.
  After 880,000 they got 503 for more than a minute.
- **Overlapping uploads can be refused with room to spare.** With 9 MB of room on the real disk, the
  second of two 4 MB uploads got 507 once it had all arrived. A retry was accepted.
- **If something else fills the disk, receipts stop.** With no byte free, 300 were saved and the
  rest got 507.
