# Mountaintop Data Custody

A telescope on a mountain has little storage, and an unreliable link to the valley. This HTTP
service holds each night's files until enough separate sites have confirmed their size and checksum.
It follows every copy, whether that goes over the network or is driven down on a disk. It also ranks
what should leave next, and tells the night operator what can be cleared to make room.

This page explains [the ideas](#the-ideas), walks through [a first night](#a-first-night), and
covers [running the service](#running-the-service) and [the API](#the-api). It ends with
[what is proved](#what-is-proved) and [what is only tested](#what-is-only-tested). NOTES.md has the
rules that must always hold, and the finer points.

## The ideas
A **site** is a place off the mountain that keeps copies independently of the others. The admin
registers the sites, and gives everyone else an account with one of four roles.

- An **instrument** uploads files.
- An **archive** speaks for one site. It pulls files, and checks the disks that reach it.
- A **technician** loads disks at the summit, and drives them down.
- The night **operator** clears files from the mountain. Nothing is cleared automatically.

A site confirms a copy with a **receipt**, which has a line for each file with the size and the
checksum that the site found. It reports a **loss** if it no longer has a file. A file is **safe**
while the required number of sites have confirmed it, and only a safe file can be cleared. So a file
has one of four statuses.

| | Not safe | Safe |
|-|-|-|
| **Held on the mountain** | `waiting` | `clearable` |
| **Cleared** | `at_risk` | `cleared` |

A copy on a disk counts for a site once the disk has arrived and that site has checked the copy, and
only for as long as the disk stays there. A disk that's in transit, lost, wiped or at the summit
counts for no site. A site that copies the file to its own storage sends an ordinary receipt, which
outlasts the disk.

Reports can arrive late, twice or out of order, so two numbers tell old news from new.

- A **trip** numbers a disk's journeys. It starts at 0, and goes up whenever the disk departs, is
  lost or is wiped. Every report about a disk quotes the trip, and is refused if that trip is over.
- An **attempt** numbers a site's tries at keeping one file in its own storage. It starts at 1, and
  goes up with each mismatch or loss. A good receipt counts only if it quotes the current attempt.

## A first night
Build the server and start it. The examples need `curl`, `jq` and a server that has no data yet.

    stet build
    export ADMIN_TOKEN=$(head -c 24 /dev/urandom | base64)
    DATA=$(mktemp -d) tmp/main &
    curl --silent --retry 5 --retry-connrefused 127.0.0.1:8080/healthz

In the same shell, set up two sites and five accounts. This mountain holds just 1,000 bytes, so that
one small file makes a difference. A comment that begins with `#>` shows what's printed.

```sh
cd "$(mktemp -d)"
api() { token=$1 route=$2; shift 2; curl -sS -H "Authorization: Bearer $token" "127.0.0.1:${PORT:-8080}$route" "$@"; }
quietly() { api "$@" --fail > /dev/null; }
account() { api "$ADMIN_TOKEN" /accounts --json "$1" | jq -r .token; }

quietly "$ADMIN_TOKEN" /policy -X PATCH --json '{"required_sites": 2, "capacity_bytes": 1000}'
quietly "$ADMIN_TOKEN" /sites --json '{"name": "lyon"}'
quietly "$ADMIN_TOKEN" /sites --json '{"name": "tucson"}'
camera=$(account '{"name": "camera", "role": "instrument"}')
lyon=$(account '{"name": "in2p3", "role": "archive", "site": "lyon"}')
tucson=$(account '{"name": "noirlab", "role": "archive", "site": "tucson"}')
technician=$(account '{"name": "paz", "role": "technician"}')
operator=$(account '{"name": "ines", "role": "operator"}')
```

The camera uploads a file of 600 bytes, with its checksum.

```sh
checksum() { sha256sum "$1" | cut -c-64; }
head -c 600 /dev/urandom > m31.fits
api "$camera" "/files/m31.fits?night=2027-01-06&sha256=$(checksum m31.fits)" -T m31.fits | jq -r .status
#> waiting
```

Lyon asks what it should take, says that it's picking that up, downloads it, and sends a receipt for
its own copy.

```sh
line() { echo "{\"name\": \"$1\", \"size\": $(wc -c < "$2"), \"sha256\": \"$(checksum "$2")\"}"; }
api "$lyon" '/queue?to=lyon' | jq -r '.files[].name'
#> m31.fits
quietly "$lyon" /pickups --json '{"files": ["m31.fits"]}'
api "$lyon" /files/m31.fits/content > lyon.fits
api "$lyon" /receipts --json "{\"files\": [$(line m31.fits lyon.fits)]}" | jq -r '.files[].verdict'
#> confirmed
```

The technician copies the file to a disk and drives it to Tucson, which checks it. The disk is
loaded on trip 0, and its departure begins trip 1.

```sh
quietly "$technician" /disks --json '{"label": "d1", "capacity_bytes": 8000}'
api "$technician" '/queue?to=tucson&disk=d1' | jq -r '.files[].name'
#> m31.fits
api "$technician" /files/m31.fits/content > disk.fits
quietly "$technician" /disks/d1/files --json '{"trip": 0, "files": ["m31.fits"]}'
quietly "$technician" /disks/d1/departure --json '{"trip": 0, "to": "tucson"}'
quietly "$tucson" /disks/d1/arrival --json '{"trip": 1, "at": "tucson"}'
api "$tucson" /disks/d1/receipts --json "{\"trip\": 1, \"files\": [$(line m31.fits disk.fits)]}" | jq -r '.files[].verdict'
#> confirmed
```

The file is now safe. The operator asks what to clear for a night of 800 bytes, and clears it.
Tucson may not wipe the disk after that, since it has one of the file's two copies.

```sh
api "$operator" '/tonight?need_bytes=800' | jq -c '{free_bytes, files, short_bytes}'
#> {"free_bytes":400,"files":["m31.fits"],"short_bytes":0}
api "$operator" /clearings --json '{"files": ["m31.fits"]}' | jq -c .
#> {"cleared":["m31.fits"],"freed_bytes":600,"kept":[]}
api "$tucson" /disks/d1/wipe --json '{"trip": 1}' | jq -r .error
#> still_needed
```

### When the link falls behind
The queue usually gives every file a first copy before any gets a second, which frees space late. So
the operator can set a **goal**, which is the room that the telescope needs. Until that much is free
or safe to clear, the mountain is **short**, and the queue has everyone finish the same files.

On the next night, another file leaves 400 bytes free, and the operator wants 800.

```sh
head -c 600 /dev/urandom > m33.fits
quietly "$camera" "/files/m33.fits?night=2027-01-07&sha256=$(checksum m33.fits)" -T m33.fits
quietly "$operator" /goal -X PUT --json '{"need_bytes": 800}'
api "$operator" /goal | jq -c '{short_bytes, to_send, unmet_bytes}'
#> {"short_bytes":400,"to_send":{"files":1,"bytes":600},"unmet_bytes":0}
```

The technician **books** a disk for Tucson before filling it, so that the next disk is offered other
files first. Once Lyon picks the file up too, nothing more has to be sent. The mountain is still
short until both sites confirm it, and the operator still has to clear it then.

```sh
quietly "$technician" /disks --json '{"label": "d2", "capacity_bytes": 8000}'
quietly "$technician" /disks/d2/booking --json '{"trip": 0, "to": "tucson"}'
api "$technician" '/queue?disk=d2' | jq -r '.files[].name'
#> m33.fits
quietly "$technician" /disks/d2/files --json '{"trip": 0, "files": ["m33.fits"]}'
quietly "$lyon" /pickups --json '{"files": ["m33.fits"]}'
api "$operator" /goal | jq -c '{short_bytes, coming, to_send}'
#> {"short_bytes":400,"coming":{"files":1,"bytes":600},"to_send":{"files":0,"bytes":0}}
```

## Running the service
The server speaks plain HTTP, so put a TLS proxy in front of it. It reads these settings from its
environment.

| Setting | What it is |
|-|-|
| `ADMIN_TOKEN` | The admin's token, which is required and has at least 16 bytes |
| `HOST`, `PORT` | Where it listens, which is 127.0.0.1:8080 by default |
| `HOSTS` | The names that clients call it by |
| `DATA` | The folder for its records and files, which is data/ by default |
| `DATA_THERE` | If this is 1, the server refuses to start without its records |
| `STET_MEMORY` | Its memory limit, such as `8G`. The default is the container's or the machine's |

**Give the data a disk of its own,** and set the policy's capacity below that disk's size. The
service only keeps its own uploads from filling it.

**Set `DATA_THERE=1` after the first start.** Otherwise a server whose records are gone, as when
their disk isn't mounted, starts empty. If only the files' bytes are gone, it starts either way, and
`/healthz` says `ok` while downloads get 503.

**Back the data up.** Nothing else says where the cleared files are, and a waiting file may have no
other copy. One way is to stop the server and copy the whole folder. Do so before an upgrade too,
since an older release may refuse data that a newer one wrote.

**Watch the memory.** Records stay in memory for good, even those of cleared files, and tonight's
plan doesn't warn when it fills. At three quarters of the limit, uploads get 507 `memory`, and later
the queue may be refused too. Clearing doesn't help, so raise the limit. A run with 100,000 files,
each on two disks, peaked at about 280 MB. The queue, the goal and tonight's plan may each use up to
2 GiB more.

**Keep room to send a file again.** An instrument does that if it missed the first reply, or to mend
a damaged file. The real disk needs room for a second copy while it arrives, or the upload gets 507
even though the file is held.

Tell the authors of clients about [files' names](#files) and [retries](#retries).

## The API
Every route but `/healthz` takes a bearer token, and "anyone" means anyone who has one. A refusal
is `{"error": CODE, "message": …}`. A list with a `next` goes on at `?from=NEXT`, and `limit` sets
its length. A route that takes a query refuses a name that it doesn't know with 400 `unknown_name`,
which has that name as its `field`. A request may name up to 1,000 files.

| Route | Who | What |
|-|-|-|
| `POST /sites`, `GET /sites` | admin; anyone reads | `{name}` registers a site. |
| `POST /accounts`, `GET /accounts`, `DELETE /accounts/:name` | admin | `{name, role, site?}` makes an account, and its token is shown once. `DELETE` revokes the token. |
| `PATCH /policy`, `GET /policy` | admin; anyone reads | `required_sites` starts at 2, and `capacity_bytes` at 1 TB. |
| `PUT /files/:name?night&sha256&priority` | instrument | The body is the file. `priority` is 0 to 9, and 9 is most urgent. It gets 507 if there's no room. |
| `GET /files/:name`, `GET /files?night&status` | anyone | These show each file's status, and where its copies are. |
| `GET /files/:name/content` | archive, technician | To resume, send `Range`, with the ETag in `If-Range`. Without that, the whole file is sent. |
| `GET /queue?to&disk&max_bytes&limit` | anyone | This lists what should leave next, for a site, or to fit a disk. |
| `POST /pickups` | archive | `{files: [name]}` makes them expected at its site for six hours. |
| `POST /receipts` | archive | `{files: [{name, size, sha256, attempt?}]}` is for copies in the site's own storage. |
| `POST /sites/:site/losses` | that site, operator | `{files: [name]}` says that the site no longer has them. |
| `POST /disks` | technician | `{label, capacity_bytes}` registers a disk. |
| `GET /disks`, `/disks/:label`, `…/files`, `…/history` | anyone | These show the disks, and one disk's manifest and history. |
| `POST /disks/:label/booking` | technician | `{trip, to}` books a disk at the summit for a site, and `{trip}` cancels. |
| `POST /disks/:label/files` | technician | `{trip, files: [name]}` says that they've been copied to a disk at the summit. |
| `POST /disks/:label/removals` | technician | `{trip, files: [name]}` takes them off a disk at the summit. **Ask first, and delete the copies only after a 200.** |
| `POST /disks/:label/departure`, `…/arrival` | technician, the disk's site, or one that it has reached | `{trip, to}` and `{trip, at}` name a site or `summit`. |
| `POST /disks/:label/loss` | technician, operator, the disk's site, or the one that it's bound for | `{trip}` says that the disk itself is missing or dead. |
| `POST /disks/:label/receipts` | the disk's site | `{trip, files: [{name, size, sha256}]}` is for copies on a disk that has arrived. |
| `POST /disks/:label/wipe` | technician, the disk's site | `{trip}` empties the disk. **Ask first, and erase it only after a 200.** |
| `GET /tonight?need_bytes` | anyone | This is tonight's plan of what to clear. |
| `POST /clearings` | operator | `{files: [name]}` deletes the safe ones, and lists the rest as `kept`. |
| `PUT /goal`, `GET /goal` | operator; anyone reads | `{need_bytes}` stands until it's changed. It starts at 0, which is no goal. |

### Retries
A write may be retried under an `Idempotency-Key` header, and gets its first reply again. A key
lasts a day, and a later retry is carried out afresh. A caller who has used 100,000 keys within a
day gets 429 for a new one.

A retried `POST /accounts` gets 409 `already_done`, and not its token. If the first reply was lost,
revoke that account and make one under another name.

Uploads, removals and wipes ignore the header, since their replies let someone delete a copy. Just
send an upload or a removal again. A wipe that had gone through gets 409 `wrong_trip`, so look at
the disk and ask afresh.

### Files
A file's name has 1 to 200 characters, which are ASCII letters, digits and `. _ - + :`, and it
begins with a letter or a digit. **An upload under any other name gets 404.** The name of a site, an
account or a disk has 1 to 64 lower-case letters, digits and hyphens.

A file has 64 GiB at most. The mountain holds up to a million files from each instrument, whose
uploads then get 507 `too_many_files`.

### Receipts and losses
Each line of a receipt or a loss gets its own verdict. A name that's no file's gets `unknown_file`,
even if no file could have it, and the other lines count. A receipt's checksum may be in either
case. Anything else that's malformed gets 400 for the whole request.

A good receipt that quotes the wrong attempt is `stale`. A pickup's reply has the number to quote,
so never guess one. A disk's receipt has to quote the trip on which the disk was read, so never give
an old one a new number.

A mismatch is about one copy. A loss is about all of the site's copies of that file, in its own
storage and on disks.

- **If the disk is on record at that site,** the copy shows as `withdrawn` wherever the disk goes,
  until the file is loaded again or a good line on a later trip confirms it.
- **If the disk is in transit or lost,** the copy is barred from that site, for that trip alone. It
  isn't expected there, and is `withdrawn` if the disk arrives there on that trip. That catches a
  sound replacement too, if it was already on its way. The site can then copy the file to its own
  storage, and send an ordinary receipt with the attempt from the loss's reply.

A good line on the loss's own trip gets `stale`. A withdrawn copy is expected nowhere, and the queue
for its disk offers the file again. It keeps its room, and stops a wipe or a removal as an unchecked
copy does.

### Disks
A disk carries up to 100,000 files. A report that doesn't quote its current trip gets 409
`wrong_trip`.

A booked disk shows `booked_for` and `booked_until`. Its copies are expected at that site unless
they're damaged or withdrawn, and the queue for the disk uses that site unless `to` is given. A
booking lasts 24 hours, or until the trip changes, and booking again replaces it. The disk may still
depart for anywhere. Its history has all its moves and wipes, but no bookings.

An arrival is believed even if the disk was bound elsewhere, lost, or on record at another place.
The last of those counts as a departure too, so the trip goes up, and the history shows both, by
whoever reported the arrival. An arrival where the disk is already on record gets 409. So does one
with the wrong trip, and **the disk then goes on counting where it was,** so look up its trip and
report again.

A file in a disk's manifest is `needed` if it has been cleared and can't spare that copy. A wipe of
the disk then gets 409 `still_needed`. So does a removal that includes such a file, which names the
first and takes nothing off.

A file that's taken off a disk gives up its room there, and its copy shows as `wiped`. It may be
loaded again while it's held. A removal passes over a file that isn't on the disk. Its reply is the
disk, whose trip, booking and history stay as they are.

### The queue
The queue has the waiting files. A file is **expected** at a site that's picking it up, or if it has
a sound copy on a disk that's booked for that site, on its way there, or there and still unchecked.
An entry's `lacking` is the required sites, less its confirmed and expected ones, and at least 0. A
file is **covered** if it lacks none, or is already expected at the site that the queue is for.

Files with the fewest copies, confirmed or expected, come first, then the most urgent, then the
oldest. Covered files are still listed, since their journeys may fail, but they come last.

While the mountain is short of its goal, files of priority 9 that no site has confirmed come first,
and then the rest. In each group the lowest `lacking` goes first, then the most urgent, then the
oldest. Covered files still come last, in their usual order.

### Tonight's plan
The plan's `to_clear` counts the oldest safe files that make `need_bytes` of room, or all of them if
no need is given. `files` names the first 1,000, and `short_bytes` is what would still be missing.
`at_risk_files` counts the cleared files that are now short of sites.

The plan also keeps each instrument clear of its limit. After the files that make the room,
`to_clear` goes on with the oldest safe files of each instrument that would still hold more than
900,000, until it wouldn't. `crowded` lists by name the instruments that would still hold more once
`to_clear` is gone. `short_bytes` and the goal go by bytes alone.

### The goal
`GET /goal` gives `need_bytes`, and these fields.

| Field | What it is |
|-|-|
| `short_bytes` | What tonight's plan would be short by for that need. With no goal it's 0 |
| `coming` | The `{files, bytes}` of the waiting files whose `lacking` is 0, even with no goal |
| `to_send` | The same of the other waiting files, in the queue's order, until they and `coming` cover `short_bytes`. It's empty if fewer sites are registered than are required |
| `files` | The first 1,000 of `to_send`, as queue entries |
| `transfer_bytes` | Size times `lacking`, over all of `to_send` |
| `unmet_bytes` | What `coming` and `to_send` leave of `short_bytes` |

If `unmet_bytes` isn't 0, sending files won't be enough. Either too few sites are registered, or the
need is more than the capacity or the real disk can hold.

## What is proved
`stet prove` shows that these hold for every input. The proofs are about the service's records, so
they're only as true as what people report. They take the server's and the store's libraries at
their word, and they're about calls that don't panic.

### Of every route
These are also checked again on every write, and no route may skip them.

- A file's record is never removed, and its size and checksum never change. The bytes that are held
  matched those when they arrived. Nothing shows that they still do.
- A file is cleared only when the required number of different sites vouch for it. A site vouches
  by its own confirmed copy, or by a copy that it checked on the current trip of a disk that's there
  now, unless that has been withdrawn. So a disk that's in transit, lost, wiped or at the summit is
  no site, and one disk is never two.
- Only a site's own account confirms its copy or checks its disk, and a check from an earlier trip
  is never recorded. A disk that leaves a place never resumes that trip.
- Bad news about a site's own copy ends its attempt, and an attempt that has ended never resumes.
- When a loss is recorded, it withdraws the file on every disk at that site, and bars it from that
  site on every disk that's in transit or lost. Either stands for the rest of that trip, unless the
  file is loaded again or taken off.
- A disk has a booking only at the summit, and never keeps one when its trip changes.
- The record of a copy on a disk is never dropped. It changes only when the file is loaded on that
  disk or taken off it at the summit, when the site that has the disk checks it, or when it's
  withdrawn or barred as that site's attempt ends.
- A copy that was taken off counts for no site, and only a load brings it back.
- No wipe or removal is recorded if it would take a copy that a cleared file needs. The file needs
  an undamaged copy if it's short of sites without it, and a damaged one if no site vouches for it.

### Of uploads and reports
These, and the next list, are proved of the functions that do the work, and not of the routes that
call them.

- An upload is accepted only if the bytes that just arrived are then the ones held, or the file has
  been cleared and enough sites have it.
- Only a receipt can confirm a copy, and a receipt or a loss is recorded just as it was sent.
- A site's copy becomes confirmed only by a line with the file's name, size, checksum and current
  attempt. Such a line does confirm it, unless the same batch has a mismatch for that file.
- A loss, or a mismatch in the site's own storage, ends the attempt. After a loss the site doesn't
  count for that file, by any copy, and other files are as they were.
- After a loss, no disk can be at that site on its present trip with a copy of the file that a good
  line would confirm, wherever the disk was on record.
- Once a disk's arrival is accepted, it counts for no other place, wherever it was on record.
- A disk's receipt is taken just when it quotes the disk's current trip and the disk is at that
  site. A copy in the present load fails if any line for it is a mismatch. If they all match, it
  passes, unless it has failed or been withdrawn on this trip.
- A removal that's accepted takes off each named file that's on the disk. It changes no other file,
  nothing else about those files, and no disk's trip, booking or history.
- A disk's booking has no bearing on which sites vouch for a file.

### Of tonight's plan, the queue and the goal
These take some figures as given, and the next section lists them.

- Tonight's plan names only files that are held and safe, each once. If no need is given, or it says
  that tonight would still be short, it names them all, up to 1,000.
- The plan's clearable bytes and its count of the files at risk are exact. Its `short_bytes` is the
  need, less the free and clearable bytes, and at least 0.
- The plan calls an instrument crowded just when it would hold more than the mark of 900,000 files
  once `to_clear` is gone, and then `to_clear` has all of its safe files. The files that are added
  for an instrument never take it below the mark.
- `GET /files?status=at_risk` keeps just the files that are at risk, and overlooks none.
- A copy is never expected if it's wiped, taken off, damaged or withdrawn, or is heading for a site
  that it's barred from.
- The queue has only held files that are short of sites, and that the site or the disk asked about
  lacks. A disk lacks a file whose copy there is damaged or withdrawn. The queue fits the room, and
  never takes a disk past 100,000 files.
- The queue is in one of the two orders given above. In either, it leaves out a file that should go
  only if that wouldn't fit, or if the queue is full of files that rank at least as high. So a goal
  changes only the order, and with it which files fit.
- The mountain is short of a goal by just what tonight's plan gives for that need, and is never
  short without a goal.
- `coming` counts each waiting file whose `lacking` is 0, once. `to_send` is the front of the queue,
  has none of those, and stops at the first file with which the two cover the shortage. `files`,
  `transfer_bytes` and `unmet_bytes` are as given above. If enough sites are registered,
  `unmet_bytes` is above 0 only when every waiting file is in `coming` or `to_send`.

## What is only tested
Six rules aren't proved, but are checked on every write as well as tested. Uploads stay within the
capacity, only the admin sets the policy, only the operator sets the goal, an account keeps its
role, the summit is no site, and a disk's history is fixed.

Only tests show the following.

- **Routes.** Each admits just its own callers, and refuses a query's unknown names. It gives the
  proved functions the right site, disk, files or query, and replies with what they found. A token
  is never logged or saved.
- **Files.** An upload's bytes match the instrument's checksum. Safe files can be cleared, and their
  bytes are then deleted. The list of files at risk is right when it's paged, or is for one night.
- **Receipts and losses.** A stray name doesn't get a report refused. A mismatch for a site's own
  storage leaves its disks alone, and a loss leaves a travelling copy alone at other sites and on
  later trips. The service tells rightly which trip a failure was on.
- **Disks.** A move is saved, and shows in the history. A booking lapses, and changes nothing else.
- **Wipes and removals.** One gets 200 only when it's recorded, and a refused removal changes
  nothing. A disk or a copy that isn't needed can be wiped or taken off, and the manifest and the
  disk's totals then leave the file out.
- **The figures that the proofs take as given.** These are the free bytes, the room that a queue has
  to fit, a disk's booked site, each instrument's count of files, the mark of 900,000, and each
  entry's `confirmed_sites` and `expected_sites`, from which its `lacking` comes.
- **Tonight's plan.** It picks the oldest files, for a smaller need and for a crowded instrument,
  and shows the choice that was made.
- **The queue.** It picks the right one of its two orders, and the right files as covered for a
  site.
- **The goal.** If nothing is unmet, making the `coming` and `to_send` files safe ends the shortage.
  A booking or a pickup leaves the mountain just as short.
- **A nearly full disk,** which is a simulated one, still takes receipts, clearings, removals, goals
  and bookings.

`stet test --scripts` runs the tests. A plain model follows generated nights, a search sends
generated requests to every route, and scenes add crashes, power cuts and races. test/night.py runs
a night through the built server, and test/readme.py runs this page's examples.

The scripts in slow/ are run by hand, as in `slow/backlog.py tmp/main`. slow/full_disk.sh runs a
night of 100,000 files and one of 16 GiB, slow/backlog.py reads the lists and the goal with a
million files held, and slow/crowded.py follows tonight's plan at an instrument's real limit.
