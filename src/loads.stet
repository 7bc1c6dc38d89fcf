// The routes for what's on a disk.
import error
import json { Json }
import server/http { Later, Request, Response, SignedIn }
import server/rules
import server/verbs { Verbs }
import ./access { Technician }
import ./custody { DiskCopyStatus }
import ./disk { Disk, max_files_per_disk }
import ./disks { Paging }
import ./errors
import ./disk_copy { taken_off }
import ./exposure { Exposure }
import ./lookup
import ./names { FileName, FileNames }
import ./queries
import ./state { database, State }

pub fn add_routes(edit router: http.Router<Text>) {
  router.write("POST /disks/:label/files", load)
  router.read("GET /disks/:label/files", show_manifest)
  router.write("POST /disks/:label/removals", remove)
}

data Loading is Json { trip: Int, files: FileNames }

fn load(technician: Technician, request: Request, label: Str, loading: Loading) -> Response {
  database.write(request, technician.caller, (state, tx) => {
    tx.allow_when_full()
    disk = lookup.disk_at_summit(state, label, loading.trip)
    for name in loading.files {
      var file = lookup.held_file(state, name)
      file.load_onto(label, disk.load)
      state.files.put(name, file)
    }

    if state.bytes_on(label, disk) > disk.capacity_bytes {
      fail error.conflict("Those files don't fit on the disk.", code: "disk_full")
    }

    if state.count_on(label, disk) > max_files_per_disk {
      fail error.conflict("A disk takes {max_files_per_disk} files at most.", code: "disk_full")
    }

    http.json_of(200, disks.disk_view(state, label, disk, tx.now))
  })
}

data Removal is Json { trip: Int, files: FileNames }

// This is asked before the copies are deleted, and its success is the permission to delete them.
fn remove(technician: Technician, request: Request, label: Str, removal: Removal) -> Response {
  // A stored reply could permit deleting a copy that has since been loaded again.
  author = rules.caller(technician.caller).ignore_idempotency_key()
  database.write(request, author, (state, tx) => {
    tx.allow_when_full()
    disk = lookup.disk_at_summit(state, label, removal.trip)

    // An unknown name is refused ahead of a needed copy, wherever it is in the list.
    for name in removal.files { _ = lookup.named_file(state, name) }
    record_removals(edit state, label, disk, removal.files)
    http.json_of(200, disks.disk_view(state, label, disk, tx.now))
  })
}

// What taking off the `named` files does to the one called `name`, which `was` as it stood before.
spec fn follows_removals(
  file: Exposure,
  was: Exposure,
  name: Text,
  label: Str,
  disk: Disk,
  named: [FileName],
) -> Bool {
  if was.disk_copies.get(label)?.load == disk.load and any other in named { other == name } {
    file.disk_copies.get(label) == taken_off and file.differs_only_on(label, was)
  } else {
    identical(file, was)
  }
}

fn record_removals(edit state: State, label: Str, disk: Disk, named: FileNames) {
  claim identical(state, State { ..old state, files: state.files })
  claim every name: Text {
    if succeeds and (old state).files.row(name) is some(was) {
      state.files.row(name) is some(file) and follows_removals(file, was, name, label, disk, named)
    }
  }

  // No technician is told to delete a copy that may be all that's left of an exposure.
  claim every name in named {
    if succeeds
        and (old state).files.row(name)?.disk_copies.get(label)?.load == disk.load
        and state.files.row(name) is some(file) {
      file.local is not none or any site: Text { custody.vouches(site, file, state.disks) }
    }
  }

  for done, name in named {
    invariant every other: Text {
      if (old state).files.row(other) is some(was) {
        state.files.row(other) is some(later)
          and follows_removals(later, was, other, label, disk, named[..done])
      }
    }

    var file = lookup.named_file(state, name)
    on_disk = file.disk_copies.get(label) else continue
    if on_disk.load != disk.load { continue }

    file.take_off(label)
    if state.misses_copy(file, on_disk) {
      fail errors.about_file(
        error.conflict(
          "That cleared file still needs its copy on this disk.",
          code: "still_needed",
        ),
        name,
      )
    }

    state.files.put(name, file)
  }
}

// A file is `needed` if it can't be taken off, and stops the disk from being wiped.
data ManifestLine is Json {
  name: Text,
  size: Int,
  sha256: Text,
  status: DiskCopyStatus,
  needed: Bool,
}

data Manifest is Json { trip: Int, files: List<ManifestLine>, next: Text? }

fn show_manifest(
  _: SignedIn<Text>,
  request: Request,
  label: Str,
  query: Later<Paging>,
) -> Manifest {
  paging = queries.read(request, query)
  database.read(request, state => {
    disk = error.found(state.disks.get(label))
    wiped = state.if_wiped(label, disk)
    loaded = state.files.all_with_key(it => it.load, (label, disk.load))
    page = loaded.page(paging.from, paging.limit, (name, file) => {
      on_disk = file.disk_copies.get(label) else panic("the index has only the disk's files")
      ManifestLine {
        name,
        size: file.fingerprint.size,
        sha256: file.fingerprint.sha256,
        status: custody.status_of(on_disk, disk),
        needed: wiped.misses_copy(file, on_disk),
      }
    })

    Manifest { trip: disk.trip, files: page.items, next: page.next }
  })
}
