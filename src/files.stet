// The routes that take files in, send them out, and say where their copies are.
import error
import json { Json }
import time { Date }
import server/attachments
import server/http { Created, Later, Reply, Request, Response, SignedIn }
import server/rules
import server/saved_state { Tx }
import server/verbs { Verbs }
import ./access { Courier, Instrument }
import ./custody { DiskCopyStatus }
import ./disk { Disk }
import ./disk_copy { DiskCopy }
import ./exposure { Checksum, Exposure, Fingerprint, Priority, SiteCopy }
import ./names { FileName, PageSize }
import ./queries
import ./risk
import ./space { RealDisk }
import ./state { database, State }

const max_file_bytes = 64 << 30

pub fn add_routes(edit router: http.Router<Text>) {
  router.with(http.Options { max_body: max_file_bytes, stream_body: true }, group => {
    group.write_stream("PUT /files/:name", upload)
  })

  router.stream("GET /files/:name/content", download)
  router.read("GET /files", list)
  router.read("GET /files/:name", show)
}

data SiteCopyView is Json { site: Text, status: Literal, attempt: Int, since: Moment }

fn site_copy_view(site: Str, kept: SiteCopy, now: Moment) -> SiteCopyView {
  status: Literal = match kept.standing {
    :pulling(until) => if now < until { "pulling" } else { "lapsed" }
    :confirmed => "confirmed"
    :mismatched => "mismatched"
    :lost => "lost"
  }

  SiteCopyView { site, status, attempt: kept.attempt, since: kept.since }
}

data DiskCopyView is Json { disk: Text, status: DiskCopyStatus, at: Text?, to: Text? }

fn disk_copy_view(label: Str, on_disk: DiskCopy, disk: Disk) -> DiskCopyView {
  status = custody.status_of(on_disk, disk)
  if status == :wiped {
    return DiskCopyView { disk: label, status, at: none, to: none }
  }

  DiskCopyView { disk: label, status, at: disk.location(), to: disk.destination() }
}

type Status = waiting | clearable | cleared | at_risk

table status_of(is_held: Bool, is_safe: Bool) -> Status {
  true  | false => :waiting
  true  | true  => :clearable
  false | true  => :cleared
  false | false => :at_risk
}

data FileView is Json {
  name: Text,
  size: Int,
  sha256: Text,
  night: Date,
  priority: Int,
  instrument: Text,
  received_at: Moment,
  cleared_at: Moment?,
  status: Status,
  confirmed_sites: List<Text>,
  site_copies: List<SiteCopyView>,
  disk_copies: List<DiskCopyView>,
}

fn file_view(state: State, name: Str, file: Exposure, now: Moment) -> FileView {
  FileView {
    name,
    size: file.fingerprint.size,
    sha256: file.fingerprint.sha256,
    night: file.night,
    priority: file.priority,
    instrument: file.instrument,
    received_at: file.received_at,
    cleared_at: file.cleared_at,
    status: status_of(file.is_held(), state.is_safe(file)),
    confirmed_sites: custody.confirmed_sites(file, state.disks).keys().sorted(),
    site_copies: file.site_copies.map((site, kept) => site_copy_view(site, kept, now)),
    disk_copies: file.disk_copies.map((label, on_disk) => {
      disk_copy_view(label, on_disk, custody.disk_named(label, state.disks))
    }),
  }
}

fn show(_: SignedIn<Text>, request: Request, name: Str) -> FileView {
  now = Clock.now()
  database.read(request, state => file_view(state, name, error.found(state.files.get(name)), now))
}

data Search is http.Query {
  night: Date? = none,
  status: Status? = none,
  from: Text = "",
  limit: PageSize = 100,
}

data Files is Json { files: List<FileView>, next: Text? }

fn list(_: SignedIn<Text>, request: Request, query: Later<Search>) -> Files {
  search = queries.read(request, query)
  now = Clock.now()
  database.read(request, state => {
    page = match (search.night, search.status) {
      (some(night), _) => state.files
        .all_with_key(it => it.night, night)
        .page(search.from, search.limit, (name, file) => search.view(state, name, file, now))
      (none, some(:at_risk)) => risk.cleared_with_few_archives(state)
        .page(search.from, search.limit, (name, file) => search.view(state, name, file, now))
      (none, some(status)) => state.files
        .all_with_key(it => it.held, status is :waiting | :clearable)
        .page(search.from, search.limit, (name, file) => search.view(state, name, file, now))
      (none, none) => state.files.all()
        .page(search.from, search.limit, (name, file) => search.view(state, name, file, now))
    }

    Files { files: page.items, next: page.next }
  })
}

fn Search.view(self, state: State, name: Str, file: Exposure, now: Moment) -> FileView? {
  claim if @status == :at_risk { (result is not none) == risk.is_at_risk(state, file) }
  claim if result is some(shown) { (shown.status == :at_risk) == risk.is_at_risk(state, file) }

  if @status is some(wanted) and status_of(file.is_held(), state.is_safe(file)) != wanted {
    return none
  }

  file_view(state, name, file, now)
}

// The instrument gives the checksum, or a file that was damaged on its way here would become the
// original that every site confirms.
data Upload is http.Query { night: Date, sha256: Checksum, priority: Priority = 0 }

fn upload(
  instrument: Instrument,
  edit out: http.Stream,
  request: Request,
  name: FileName,
  query: Later<Upload>,
) {
  upload = queries.read(request, query)
  announced_size = request.header("content-length")?.to_int()
  real_disk = RealDisk.measure()
  attachments.receive(
    request,
    // A stored reply could say that a file is held when it no longer is. A repeat does no harm.
    rules.caller(instrument.caller).ignore_idempotency_key(),
    database.upload_folder(),
    max_file_bytes,
    edit out,
    database,
    // This refuses what it can before the body is read.
    (state, tx) => {
      if state.files.get(name) is some(known) {
        if known.fingerprint.sha256 != upload.sha256 { fail name_taken() }
      } else if announced_size is some(size) {
        space.check_room(state, real_disk, size)
      }

      tx.caller_id
    },
    (state, tx, bytes) => accept(edit state, tx, name, upload, bytes, real_disk),
  )
}

fn accept(
  edit state: State,
  tx: Tx,
  name: Str,
  upload: Upload,
  bytes: attachments.File,
  real_disk: RealDisk,
) -> Response {
  // An instrument that's told yes may delete its copy. So the bytes that were just checked are the
  // ones that are held, on its account, unless the file has been cleared and enough sites have it.
  claim if succeeds {
    state.files.row(name) is some(file)
      and file.fingerprint.sha256 == bytes.sha256
      and if file.local is some(held) {
        identical(held, bytes) and file.sender() == tx.user_id
      } else {
        custody.has_sites(file, state.disks, state.policy.required_sites)
      }
  }

  if bytes.sha256 != upload.sha256 {
    fail error.new(422, "What arrived has another checksum.", code: "checksum_mismatch")
  }

  fingerprint = Fingerprint.of(bytes)

  // An instrument sends a file again if it missed the first reply, if the mountain's copy is
  // damaged, or if the file was cleared and has since lost copies.
  if state.files.get(name) is some(known) {
    if fingerprint != known.fingerprint { fail name_taken() }
    var file = copy known
    if file.is_held() or not state.is_safe(file) {
      if not file.is_held() { space.check_room(state, real_disk, fingerprint.size) }
      file.local = bytes
      file.cleared_at = none
      file.resent_by = tx.user_id
      state.files.put(name, file)
    }

    return http.json_of(200, file_view(state, name, file, tx.now))
  }

  space.check_room(state, real_disk, fingerprint.size)
  file = Exposure(bytes, upload.night, upload.priority, tx.user_id, tx.now)
  state.files.insert(name, file)
  Created(file_view(state, name, file, tx.now)).respond()
}

fn name_taken() -> error.Error {
  error.conflict("Another file has that name.", code: "name_taken")
}

fn download(_: Courier, edit out: http.Stream, request: Request, name: Str) {
  file = error.found(database.state().files.get(name))
  bytes = file.local else fail error.new(410, "That file has been cleared.", code: "cleared")
  folder = database.upload_folder()
  attachments.send(request, folder, bytes, "application/octet-stream", name, edit out)
}
