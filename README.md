# Mountaintop Data Custody

An HTTP service that holds a telescope's nightly files until enough separate sites have confirmed
their size and checksum. Instruments upload, archives pull and send receipts, technicians load
disks and drive them down, and the night operator clears what's safe. NOTES.md has the rules, and
the decisions that the brief left open.

## Running it

    stet build
    export ADMIN_TOKEN=$(head -c 24 /dev/urandom | base64)
    tmp/main &

It listens on `HOST`:`PORT` (127.0.0.1:8080), and keeps everything in `DATA` (data/), which should
be on a disk of its own. It speaks plain HTTP, so put a TLS proxy in front of it, and set `HOSTS` to
the name that it's called by.

## A first night
One file goes to Lyon over the network and to Tucson on a disk, and is then cleared.

```sh
api() { token=$1 path=$2; shift 2; curl -sS -H "Authorization: Bearer $token" "127.0.0.1:8080$path" "$@"; echo; }
account() { api "$ADMIN_TOKEN" /accounts --json "$1" | jq -r .token; }

api "$ADMIN_TOKEN" /policy -X PATCH --json '{"required_sites": 2, "capacity_bytes": 500000000000}'
api "$ADMIN_TOKEN" /sites --json '{"name": "lyon"}'
api "$ADMIN_TOKEN" /sites --json '{"name": "tucson"}'
camera=$(account '{"name": "camera", "role": "instrument"}')
lyon=$(account '{"name": "in2p3", "role": "archive", "site": "lyon"}')
tucson=$(account '{"name": "noirlab", "role": "archive", "site": "tucson"}')
technician=$(account '{"name": "paz", "role": "technician"}')
operator=$(account '{"name": "ines", "role": "operator"}')

printf starlight > m31.fits
api "$camera" "/files/m31.fits?night=2027-01-06&sha256=$(sha256sum m31.fits | cut -c-64)" -T m31.fits

# A receipt's line has the size and the checksum of the site's own copy.
line() { echo "{\"name\": \"m31.fits\", \"size\": $(wc -c < "$1"), \"sha256\": \"$(sha256sum "$1" | cut -c-64)\"}"; }

api "$lyon" '/queue?to=lyon'
api "$lyon" /pickups --json '{"files": ["m31.fits"]}'
api "$lyon" /files/m31.fits/content -o lyon.fits
api "$lyon" /receipts --json "{\"files\": [$(line lyon.fits)]}"

api "$technician" /disks --json '{"label": "d1", "capacity_bytes": 8000000000000}'
api "$technician" '/queue?to=tucson&disk=d1'
api "$technician" /files/m31.fits/content -o disk.fits
api "$technician" /disks/d1/files --json '{"trip": 0, "files": ["m31.fits"]}'
api "$technician" /disks/d1/departure --json '{"trip": 0, "to": "tucson"}'
api "$tucson" /disks/d1/arrival --json '{"trip": 1, "at": "tucson"}'
api "$tucson" /disks/d1/receipts --json "{\"trip\": 1, \"files\": [$(line disk.fits)]}"

api "$operator" /tonight
api "$operator" /clearings --json '{"files": ["m31.fits"]}'
api "$tucson" /disks/d1/wipe --json '{"trip": 1}'  # refused: the file still needs this disk
```

## When the link falls behind
The operator says how much room the telescope needs. Until that much is free or safe to clear, the
queue has everyone finish the same files. This goes on from the night above.

```sh
api "$operator" /goal -X PUT --json '{"need_bytes": 500000000000}'
api "$camera" "/files/m33.fits?night=2027-01-07&sha256=$(sha256sum m31.fits | cut -c-64)" -T m31.fits
api "$operator" /goal  # we're short, and m33.fits has to be sent to two sites

# The technician books a disk before filling it, so that the next disk gets other files first.
api "$technician" /disks --json '{"label": "d2", "capacity_bytes": 8000000000000}'
api "$technician" /disks/d2/booking --json '{"trip": 0, "to": "tucson"}'
api "$technician" '/queue?disk=d2'
api "$technician" /disks/d2/files --json '{"trip": 0, "files": ["m33.fits"]}'
api "$lyon" /pickups --json '{"files": ["m33.fits"]}'
api "$operator" /goal  # it's coming, but we're short until both sites confirm it

api "$technician" /disks/d2/booking --json '{"trip": 0}'  # cancels the booking
api "$operator" /goal -X PUT --json '{"need_bytes": 0}'   # ends the goal
```

A goal clears nothing, so the operator still asks `/tonight` and sends a clearing. If `unmet_bytes`
isn't 0, sending files won't be enough: too few sites are registered, or the need is more than the
mountain can hold.

## The API
Every route but `/healthz` takes a bearer token, and "anyone" means anyone who has one. A refusal
is `{"error": CODE, "message": …}`. A list with a `next` goes on at `?from=NEXT`, and `limit` sets
its length. A route that takes a query refuses a name that it doesn't know with 400 `unknown_name`,
which has that name as its `field`.

A write may be retried under an `Idempotency-Key` header, and gets its first reply again. Uploads,
removals and wipes ignore the header, since their replies let someone delete a copy. Just send an
upload or a removal again. A wipe that had gone through gets 409 `wrong_trip`, so look at the disk
and ask afresh.

| Route | Who | What |
|-|-|-|
| `POST /sites`, `GET /sites` | admin; anyone reads | `{name}` |
| `POST /accounts`, `GET /accounts`, `DELETE /accounts/:name` | admin | `{name, role, site?}`. The token is shown once |
| `PATCH /policy`, `GET /policy` | admin; anyone reads | `required_sites` (2) and `capacity_bytes` (1 TB). Set the capacity below the real disk's |
| `PUT /files/:name?night&sha256&priority` | instrument | The body is the file. `priority` is 0 to 9, and 9 is most urgent. 507 if there's no room |
| `GET /files/:name`, `GET /files?night&status` | anyone | Where each copy is. The status is `waiting`, `clearable`, `cleared` or `at_risk`, which is cleared but now short of sites |
| `GET /files/:name/content` | archive, technician | To resume, send `Range`, with the ETag in `If-Range` |
| `GET /queue?to&disk&max_bytes&limit` | anyone | What should leave next, for a site, or to fit a disk |
| `POST /pickups` | archive | `{files: [name]}`. They're expected there for six hours |
| `POST /receipts` | archive | `{files: [{name, size, sha256, attempt?}]}`, for copies in the site's own storage. Each gets a verdict |
| `POST /sites/:site/losses` | that site, operator | `{files: [name]}`, which it no longer has, in its own storage or on any disk. See **Losses** |
| `POST /disks` | technician | `{label, capacity_bytes}` |
| `GET /disks`, `/disks/:label`, `…/files`, `…/history` | anyone | A file in the manifest is `needed` if it stops a wipe and can't be taken off |
| `POST /disks/:label/files` | technician | `{trip, files: [name]}`, once they're copied to a disk at the summit |
| `POST /disks/:label/removals` | technician | `{trip, files: [name]}`, to take off a disk at the summit. **Ask first, and delete the copies only after a 200** |
| `POST /disks/:label/booking` | technician | `{trip, to}` books a disk at the summit for a site, and `{trip}` cancels |
| `POST /disks/:label/departure`, `…/arrival` | technician, the disk's site, or one that it has reached | `{trip, to}` and `{trip, at}`. A place is a site or `summit` |
| `POST /disks/:label/loss` | technician, operator, the disk's site, or the one that it's bound for | `{trip}` |
| `POST /disks/:label/receipts` | the disk's site | `{trip, files: [{name, size, sha256}]}`, for copies on a disk that has arrived |
| `POST /disks/:label/wipe` | technician, the disk's site | `{trip}`. **Ask first, and erase the disk only after a 200** |
| `GET /tonight?need_bytes` | anyone | The oldest safe files that make that much room, or all of them, and what would still be short. See **Crowded instruments** |
| `PUT /goal`, `GET /goal` | operator; anyone reads | `{need_bytes}`, which stands until it's changed. It starts at 0, which is no goal |
| `POST /clearings` | operator | `{files: [name]}`. Deletes the safe ones, and lists the rest as `kept` |

**Trips.** A disk's `trip` goes up when it departs, is lost or is wiped, and a report that quotes
another number gets 409 `wrong_trip`. A receipt has to quote the trip on which the disk was read, so
don't give an old one a new number.

An arrival is believed even if the disk is on record at another place. That counts as a departure
too, so the trip goes up, and the history shows both, by whoever reported the arrival. An arrival
where the disk is already on record gets 409.

**Attempts.** A site's first try at a file is attempt 1. A mismatch or a loss starts the next, and a
good receipt that quotes another is `stale`. A pickup's reply has the number to quote, so never
guess one.

**Stray lines.** In a receipt of either kind, or a loss, a name that's no file's gets
`unknown_file`, even if no file could have it, and the other lines count. A receipt's checksum may
be in either case. Anything else that's malformed gets 400 for the whole request.

**Losses.** A site's loss of a file withdraws its copies on the disks that are on record there. Such
a copy shows as `withdrawn` wherever the disk goes, until the file is loaded again or a good line on
a later trip confirms it. A good line on the same trip gets `stale`. Meanwhile it's expected
nowhere, and the queue for that disk offers the file. It keeps its room, and stops a wipe or a
removal as an unchecked copy does.

A loss also covers the file's copy on any disk that's in transit or lost, for that site and that
trip alone. The copy isn't expected at that site, and is withdrawn if the disk arrives there on that
trip. **That catches a sound replacement too,** if it was already on its way. The site can then copy
the file to its own storage, and send an ordinary receipt with the attempt from the loss's reply.

**The queue** has the held files that are short of sites. Those with the fewest copies, confirmed or
on their way, come first, then the most urgent, then the oldest. Files that the journeys under way
would already cover come last. An entry's `lacking` is the required sites, less its confirmed and
expected ones, and at least 0.

While we're short of the goal, files of priority 9 that no site has confirmed come first, and then
the rest. In each group the lowest `lacking` goes first, then the most urgent, then the oldest.
Covered files still come last, in their usual order.

**Crowded instruments.** The mountain holds at most a million files from one instrument, and its
uploads then get 507 `too_many_files`. So after the files that make the room, tonight's `to_clear`
goes on with the oldest safe files of each instrument that would still hold more than 900,000, until
it wouldn't. `crowded` lists by name the instruments that would still hold more once `to_clear` is
gone. `short_bytes` and the goal go by bytes alone.

**The goal.** `GET /goal` gives `need_bytes`, and these:

| Field | What |
|-|-|
| `short_bytes` | What tonight's plan would be short by for that need. With no goal it's 0 |
| `coming` | The `{files, bytes}` of the waiting files whose `lacking` is 0 |
| `to_send` | The same of the other waiting files, in the queue's order, until they and `coming` cover `short_bytes`. It's empty if fewer sites are registered than are required |
| `files` | The first 1,000 of `to_send`, as queue entries |
| `transfer_bytes` | Size times `lacking`, over all of `to_send` |
| `unmet_bytes` | What `coming` and `to_send` leave of `short_bytes` |

**Bookings.** A booked disk shows `booked_for` and `booked_until`. Its copies are expected at that
site unless they're damaged or withdrawn, and the queue for the disk uses that site unless `to` is
given. A booking lasts 24 hours, or until the trip changes, and booking again replaces it. The disk
may still depart for anywhere, and its history leaves bookings out.

**Removals.** A file that's taken off a disk gives up its room there, and its copy shows as `wiped`.
It may be loaded again while it's held. A file that isn't on the disk is passed over. The reply is
the disk, whose trip, booking and history stay as they are. If any of the files is `needed`, the
request gets 409 `still_needed`, which names the first, and nothing is taken off.

**Limits.** A file has 64 GiB at most, a request names 1,000 files, and a disk carries 100,000. The
mountain holds up to a million from each instrument. Records are kept in memory, and a run with
100,000 files, each on two disks, peaked at about 280 MB. The queue, the goal and tonight's plan may
each use up to 2 GiB more.

## What's proved, and what's tested
The proofs are about the service's records, so they're only as true as what people report. They take
the server's and the store's libraries at their word, and they're about calls that don't panic.

**Proved of every route.** These are also checked again on every write, and no route may skip them.

- A file is cleared only when the required number of different sites vouch for it. A site vouches
  by its own confirmed copy, or by a copy that it checked on the current trip of a disk that's there
  now, unless that has been withdrawn. So a disk that's in transit, lost, wiped or at the summit is
  no site, and one disk is never two.
- Only a site's own account confirms its copy or checks its disk, and a check from an earlier trip
  is never recorded. A disk that leaves a place never resumes that trip.
- A disk has a booking only at the summit, and never keeps one when its trip changes.
- Withdrawing a site's copy ends its attempt, and an attempt that has ended never resumes.
- When a loss is recorded, it withdraws the file on every disk at that site, and covers it for that
  site on every disk that's in transit or lost. Either stands for the rest of that trip, unless the
  file is loaded again or taken off.
- No wipe or removal is recorded if it would take a copy that a cleared file needs. The file needs
  an undamaged copy if it's short of sites without it, and a damaged one if no site vouches for it.
  That a wipe or a removal gets 200 only when it's recorded is only tested.
- The record of a copy on a disk is never dropped. It changes only when the file is loaded on that
  disk or taken off it at the summit, when the site that has the disk checks it, or when it's
  withdrawn or covered for a site as that site's attempt ends.
- A copy that was taken off counts for no site, and only a load brings it back.
- A file's record is never removed, and its size and checksum never change. The bytes that are held
  matched those when they arrived. Nothing shows that they still do.

**Proved of uploads and reports.** These, and the lists below, are proved of the functions that do
the work. It's only tested that each route gives those the right site, disk, files or query, saves a
disk's move, and replies with what they found.

- An upload is accepted only if the bytes that just arrived are then the ones held, or the file has
  been cleared and enough sites have it. That they match the instrument's checksum is only tested.
- Only a receipt can confirm a copy, and a receipt or a loss is recorded just as it was sent.
- A site's copy becomes confirmed only by a line with the file's name, size, checksum and current
  attempt. Such a line does confirm it, unless the same batch has a mismatch for that file.
- A loss, or a mismatch in the site's own storage, ends the attempt. After a loss the site doesn't
  count for that file, by any copy, and other files are as they were.
- After a loss, no disk can be at that site on its present trip with a copy of the file that a good
  line would confirm, wherever the disk was on record.
- Once a disk's arrival is accepted, it counts for no other place, wherever it was on record. An
  arrival with the wrong trip is refused, so the disk goes on counting where it was.
- A disk's receipt is taken just when it quotes the disk's current trip and the disk is at that
  site. A copy in the present load fails if any line for it is a mismatch. If they all match, it
  passes, unless it has failed or been withdrawn on this trip. Telling which trip a failure was on
  is only tested.
- A removal that's accepted takes off each named file that's on the disk. It changes no other file,
  nothing else about those files, and no disk's trip, booking or history. It's only tested that the
  manifest and the disk's totals then leave the file out, and that a refused removal changes
  nothing.
- A disk's booking has no bearing on which sites vouch for a file. It's only tested that booking
  changes nothing else.

**Proved of tonight's plan, the queue and the goal.** These go by some figures that are only tested:
the free and clearable bytes, the room that a queue has to fit, a disk's booked site, and each
entry's `confirmed_sites` and `expected_sites`, from which its `lacking` comes. One thing is proved
of finding the expected sites: it never counts a copy that's wiped, taken off, damaged or withdrawn,
or one that's heading for a site whose loss covers it.

- Tonight's plan names only files that are held and safe, each once. If no need is given, or it says
  that tonight would still be short, it names them all, up to 1,000. Which it picks for a smaller
  need is only tested.
- The plan calls an instrument crowded just when it would hold more than 900,000 files once
  `to_clear` is gone, and then `to_clear` has all of its safe files. The files that are added for an
  instrument never take it below 900,000. It's only tested that those are its oldest, that 900,000
  is the mark that's used, and that the plan counts each instrument's files rightly and shows the
  choice that was made.
- The plan's count of the files at risk is exact. Its `short_bytes` is the need, less the free and
  clearable bytes. Its other byte figures are only tested.
- `GET /files?status=at_risk` keeps just the files that are at risk, and overlooks none. Its paging
  is only tested, and so is the list for one night.
- The queue has only held files that are short of sites, and that the site or the disk asked about
  lacks. A disk lacks a file whose copy there is damaged or withdrawn. The queue fits the room, and
  never takes a disk past 100,000 files.
- The queue is in one of the two orders given above. It's only tested that it picks the right one,
  and which files count as covered in the queue for a site.
- In either order, the queue leaves out a file that should go only if that wouldn't fit, or if the
  queue is full of files that rank at least as high. So a goal changes only the order, and with it
  which files fit.
- We're short of a goal by just what tonight's plan gives for that need, and never without a goal.
- `coming` counts each waiting file whose `lacking` is 0, once. `to_send` is the front of the queue,
  has none of those, and stops at the first file with which the two cover what we're short by.
  `files`, `transfer_bytes` and `unmet_bytes` are as given above. If enough sites are registered,
  `unmet_bytes` is above 0 only when every waiting file is in `coming` or `to_send`.

It's only tested that making those files safe ends the shortage when nothing is unmet, and that a
booking or a pickup leaves us just as short. While the real disk has less room than the capacity,
the store's own writes can also change how short we are.

**Checked on every write, and tested, but not proved:** that uploads stay within the capacity, only
the admin sets the policy, only the operator sets the goal, an account keeps its role, the summit is
no site, and a disk's history is fixed.

**Only tested:** who may call what, that a stray name doesn't get a report refused, that a query's
unknown name is refused, that a loss leaves a travelling copy alone at other sites and on later
trips, that a token is never logged or saved, that safe files can be cleared and their bytes are
deleted, that a disk or a copy which isn't needed can be wiped or taken off, that a mismatch for a
site's own storage leaves its disks alone, what a disk's history shows, that a booking lapses, and
that receipts, clearings, removals, goals and bookings go through on a nearly full disk, which is a
simulated one.

A plain model follows generated nights, a search sends generated requests to every route, and scenes
add crashes, power cuts and races. test/night.py runs a night through the built server, and
slow/full_disk.sh does so with 100,000 files and one of 16 GiB. slow/backlog.py reads the lists and
the goal with a million files held, and slow/crowded.py follows tonight's plan at an instrument's
real limit.
