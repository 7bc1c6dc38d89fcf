// Runs generated nights on both the server and a plain model of the spec, and compares them. The
// model has no trip, load or attempt numbers. It forgets a check when the disk moves, and spoils
// the receipts that are still in the mail.
import json
import server/scenarios { Reply, TestClient, kill, move_clock, start }
import ./scene {
  Mountain, check_disk, confirm, names_in, naming, receipt, report_loss, require_sites,
  set_capacity, with_mountain,
}

with scenarios

// "a" and "b" differ only in when they arrive. The night begins with the first three held.
table File | size: Int | day: Int | priority: Int {
  a        | 1         | 27       | 0
  b        | 2         | 27       | 0
  c        | 3         | 26       | 0
  d        | 2         | 28       | 5
  e        | 0         | 28       | 9
}

fn File.contents(self) -> Text { @name.repeat(@size) }

type Site = tucson | lyon | serena

table Disk | capacity: Int {
  d1       | 8
  d2       | 4
}

type Required = Int where 1 <= it <= 3
type Capacity = Int where 0 <= it <= 8

type Action =
  | upload(File)
  | pick_up(Site, File)
  | receipt(Site, File)
  | receipts_for_all(Site)
  | bad_receipt(Site, File)
  | report_loss(Site, File)
  | load(Disk, File)
  | take_off(Disk, File)
  | book(Disk, Site?)
  | depart(Disk, Site)
  | arrive(Disk, Site)
  | arrive_home(Disk)
  | deliver_and_check(Disk, Site)
  | bring_home_and_wipe(Disk)
  | lose(Disk)
  | wipe(Disk)
  | check(Disk, Site, File)
  | bad_check(Disk, Site, File)
  | repeat_every_receipt
  | clear(File)
  | clear_all
  | require_sites(Required)
  | set_capacity(Capacity)
  | set_goal(Capacity)
  | four_hours_pass
  | twenty_hours_pass
  | crash

type Actions = List<Action> where it.size <= 24

// A disk on the road to no site is going to the summit.
type Where = summit | road(to: Site?) | missing | shelved(Site)

data ModelDisk {
  place: Where = :summit,
  loaded: Set<File> = Set(),
  intact: Set<File> = Set(),
  checked: Set<File> = Set(),
  misread: Set<File> = Set(),  // since the disk last moved
  lost_here: Set<File> = Set(),  // by the site that has the disk, since it last moved
  withdrawn: Set<File> = Set(),  // lost at any site that had it, and not loaded or confirmed since
  barred: Set<(Site, File)> = Set(),  // the losses while it was last away, until it moves on
  booked_for: Site? = none,
  booked_hours: Int = 0,  // that are left
}

fn ModelDisk.is_away(self) -> Bool { @place is :road(_) | :missing }

fn ModelDisk.booking(self) -> Site? {
  if @booked_hours > 0 { @booked_for } else { none }
}

fn ModelDisk.is_withdrawn(self, file: File) -> Bool {
  @withdrawn.has(file) or (@place is :shelved(site) and @barred.has((site, file)))
}

fn ModelDisk.status(self, file: File) -> Text {
  if not @intact.has(file) { return "damaged" }
  if @is_withdrawn(file) { return "withdrawn" }
  match @place {
    :summit => "at_summit"
    :road(_) => "in_transit"
    :missing => "lost"
    :shelved(_) => if @checked.has(file) { "confirmed" } else { "unchecked" }
  }
}

// A good receipt that has been sent, and may be delivered again.
data Letter { site: Site, file: File, disk: Disk?, number: Int, is_spoiled: Bool = false }

data Model {
  required: Int = 2,
  capacity: Int = 7,
  goal: Int = 0,
  arrived: List<File> = [],  // in order
  held: Set<File> = Set(),
  archived: Set<(Site, File)> = Set(),
  pulling: Map<(Site, File), Int> = Map(),  // the hours that each pickup has left
  disks: List<ModelDisk> = [ModelDisk {}, ModelDisk {}],
  mail: List<Letter> = [],
}

fn bytes_in(files: [File]) -> Int { files.sum(file => file.size) }
fn names_of(files: [File]) -> List<Text> { files.map(file => "{file}") }

fn Model.free(self) -> Int { @capacity - bytes_in(@held.keys()) }

fn Model.room_on(self, label: Disk) -> Int {
  label.capacity - bytes_in(@disks[Int(label)].loaded.keys())
}

fn Model.sites(self, file: File, ignoring: Disk? = none) -> List<Site> {
  Site.all.filter(
    site => @archived.has((site, file)) or Disk.all.any(label => {
      disk = @disks[Int(label)]
      label != ignoring and disk.place == :shelved(site) and disk.checked.has(file)
    })
  )
}

fn Model.is_safe(self, file: File) -> Bool { @sites(file).size >= @required }

// The sites that have the file, or soon should.
fn Model.likely_sites(self, file: File) -> List<Site> {
  Site.all.filter(
    site => @sites(file).has(site) or @pulling.has((site, file)) or @disks.any(disk => {
      disk.intact.has(file)
        and not disk.withdrawn.has(file)
        and (disk.booking() == site
          or ((disk.place == :road(site) or disk.place == :shelved(site))
            and not disk.barred.has((site, file))))
    })
  )
}

fn Model.lacking(self, file: File) -> Int { max(@required - @likely_sites(file).size, 0) }

fn Model.is_covered(self, file: File, to: Site?) -> Bool {
  likely = @likely_sites(file)
  likely.size >= @required or likely.any(site => site == to)
}

fn Model.status(self, file: File) -> Text {
  if @held.has(file) {
    return if @is_safe(file) { "clearable" } else { "waiting" }
  }

  if @is_safe(file) { "cleared" } else { "at_risk" }
}

// In the order that they arrived.
fn Model.files(self, status: Str) -> List<File> { @arrived.filter(file => @status(file) == status) }

fn Model.queue(self, to: Site?, disk: Disk?) -> List<File> {
  var files = @files("waiting")
  if to is some(site) { files.retain(file => not @sites(file).has(site)) }
  if disk is some(label) {
    on = @disks[Int(label)]
    files.retain(file => not on.intact.has(file) or on.status(file) == "withdrawn")
  }

  // The sorts are stable, so the last one matters most.
  files.sort_by(file => file.day)
  files.sort_by(file => -file.priority)
  var open = files.filter(file => not @is_covered(file, to))
  if @short() > 0 {
    open.sort_by(file => @lacking(file))
    open.sort_by(file => not (file.priority == 9 and @sites(file).is_empty()))
  } else {
    open.sort_by(file => @likely_sites(file).size)
  }

  covered = files.filter(file => @is_covered(file, to))
  files = open + covered.sorted_by(file => @likely_sites(file).size)

  label = disk else return files
  var chosen = List<File>()
  for file in files {
    if bytes_in(chosen) + file.size <= @room_on(label) { chosen.push(file) }
  }

  chosen
}

fn Model.plan(self, need: Int?) -> List<File> {
  var chosen = List<File>()
  for file in @files("clearable").sorted_by(file => file.day) {
    if need is some(bytes) and @free() + bytes_in(chosen) >= bytes { break }
    chosen.push(file)
  }

  chosen
}

fn Model.short(self) -> Int {
  if @goal == 0 { 0 } else { max(@goal - @free() - bytes_in(@plan(@goal)), 0) }
}

fn Model.coming(self) -> List<File> { @files("waiting").filter(file => @lacking(file) == 0) }

fn Model.short_once_safe(self, files: [File]) -> Int {
  var later = copy self
  for file in files {
    for site in Site.all { later.archived.add((site, file)) }
  }

  later.short()
}

// This tries making the files safe, where the server adds up their sizes.
fn Model.to_send(self) -> List<File> {
  var chosen = List<File>()
  for file in @queue(none, none) {
    if @short_once_safe(@coming() + chosen) == 0 { break }
    if not @coming().has(file) { chosen.push(file) }
  }

  chosen
}

// Whether the disk has a copy that the file can't spare.
fn Model.needs(self, label: Disk, file: File) -> Bool {
  disk = @disks[Int(label)]
  others = @sites(file, ignoring: label).size
  disk.loaded.has(file)
    and not @held.has(file)
    and (others == 0 or (disk.intact.has(file) and others < @required))
}

fn Model.forget_checks(edit self, label: Disk) {
  edit disk = @disks[Int(label)]
  disk = ModelDisk {
    place: disk.place,
    loaded: disk.loaded,
    intact: disk.intact,
    withdrawn: disk.withdrawn,
  }

  for edit letter in @mail {
    if letter.disk == label { letter.is_spoiled = true }
  }
}

fn Model.drop_site_copy(edit self, site: Site, file: File) {
  if not @arrived.has(file) { return }
  _ = @archived.swap_remove((site, file))
  _ = @pulling.swap_remove((site, file))
  for edit letter in @mail {
    if (letter.site, letter.file, letter.disk) == (site, file, none) { letter.is_spoiled = true }
  }
}

// Returns whether the receipt counts.
fn Model.deliver(edit self, letter: Letter) -> Bool {
  if letter.is_spoiled or not @arrived.has(letter.file) { return false }
  label = letter.disk else {
    @archived.add((letter.site, letter.file))
    return true
  }

  edit disk = @disks[Int(label)]
  counts = disk.place == :shelved(letter.site)
    and disk.loaded.has(letter.file)
    and not disk.misread.has(letter.file)
    and not disk.lost_here.has(letter.file)
    and not disk.barred.has((letter.site, letter.file))
  if counts {
    disk.intact.add(letter.file)
    disk.checked.add(letter.file)
    _ = disk.withdrawn.swap_remove(letter.file)
  }

  counts
}

fn Mountain.archive(self, site: Site) -> TestClient {
  match site {
    :tucson => @tucson
    :lyon => @lyon
    :serena => @serena
  }
}

fn send(edit model: Model, mountain: Mountain, letter: Letter) {
  (archive, file) = (mountain.archive(letter.site), letter.file)
  was_confirmed = if letter.disk is some(label) {
    reply = check_disk(archive, label.name, letter.number, file.name, file.contents())
    reply.status() == 200 and scene.verdict(reply) == "confirmed"
  } else {
    confirm(archive, file.name, file.contents(), letter.number) == "confirmed"
  }

  counts = model.deliver(letter)
  expect was_confirmed == counts
}

fn current_attempt(mountain: Mountain, site: Site, file: File) -> Int {
  shown = mountain.operator.get("/files/{file}")
  if shown.status() == 404 { return 1 }
  for i in 0..shown.int_at("site_copies.size") {
    if shown.text_at("site_copies.{i}.site") == site.name {
      return shown.int_at("site_copies.{i}.attempt")
    }
  }

  1
}

fn upload(edit model: Model, mountain: Mountain, file: File) {
  move_clock(1s)
  query = "night=2027-02-{file.day}&priority={file.priority}"
  status = mountain.upload(file.name, file.contents(), query).status()
  is_new = not model.arrived.has(file)
  if not is_new and model.status(file) != "at_risk" {
    expect status == 200
  } else if file.size > model.free() {
    expect status == 507
  } else {
    expect status == if is_new { 201 } else { 200 }
    model.arrived.push_unique(file)
    model.held.add(file)
  }
}

fn depart(edit model: Model, mountain: Mountain, label: Disk, to: Site?) {
  may = not model.disks[Int(label)].is_away()
  reply = mountain.report(label.name, "departure", [("to", to?.name else "summit")])
  expect (reply.status() == 200) == may
  if may {
    model.disks[Int(label)].place = :road(to)
    model.forget_checks(label)
  }
}

fn arrive(edit model: Model, mountain: Mountain, label: Disk, at: Site?) {
  place: Where = if at is some(site) { :shelved(site) } else { :summit }
  disk = model.disks[Int(label)]
  reply = mountain.report(label.name, "arrival", [("at", at?.name else "summit")])
  expect (reply.status() == 200) == (disk.place != place)
  if disk.place == place { return }
  if not disk.is_away() { model.forget_checks(label) }
  model.disks[Int(label)].place = place
}

fn act(edit model: Model, mountain: Mountain, action: Action) {
  match action {
    :upload(file) => upload(edit model, mountain, file)
    :pick_up(site, file) => {
      may = model.held.has(file)
      expect (mountain.archive(site).post("/pickups", naming(file.name)).status() == 200) == may
      if may { model.pulling[(site, file)] = 6 }
    }
    :receipt(site, file) => {
      letter = Letter { site, file, disk: none, number: current_attempt(mountain, site, file) }
      send(edit model, mountain, letter)
      model.mail.push(letter)
    }
    :receipts_for_all(site) => for file in File.all {
      act(edit model, mountain, :receipt(site, file))
    }
    :bad_receipt(site, file) => {
      _ = confirm(mountain.archive(site), file.name, "?")
      model.drop_site_copy(site, file)
    }
    :report_loss(site, file) => {
      expect mountain.archive(site).post("/sites/{site}/losses", naming(file.name)).status() == 200
      model.drop_site_copy(site, file)
      for edit disk in model.disks {
        if disk.is_away() { disk.barred.add((site, file)) }
        if disk.place != :shelved(site) { continue }
        _ = disk.checked.swap_remove(file)
        disk.lost_here.add(file)
        disk.withdrawn.add(file)
      }
    }
    :load(label, file) => {
      room = model.room_on(label)
      edit disk = model.disks[Int(label)]
      may = disk.place == :summit
        and model.held.has(file)
        and (disk.loaded.has(file) or file.size <= room)
      expect (mountain.load(label.name, [file.name]).status() == 200) == may
      if may {
        disk.loaded.add(file)
        disk.intact.add(file)
        _ = disk.withdrawn.swap_remove(file)
      }
    }
    :take_off(label, file) => {
      is_needed = model.needs(label, file)
      edit disk = model.disks[Int(label)]
      may = disk.place == :summit and model.arrived.has(file) and not is_needed
      expect (mountain.take_off(label.name, [file.name]).status() == 200) == may
      if may {
        _ = disk.loaded.swap_remove(file)
        _ = disk.intact.swap_remove(file)
      }
    }
    :book(label, to) => {
      edit disk = model.disks[Int(label)]
      reply = if to is some(site) {
        mountain.report(label.name, "booking", [("to", site.name)])
      } else {
        mountain.report(label.name, "booking")
      }

      expect (reply.status() == 200) == (disk.place == :summit)
      if disk.place == :summit {
        disk = ModelDisk { ..disk, booked_for: to, booked_hours: 24 }
      }
    }
    :depart(label, site) => depart(edit model, mountain, label, site)
    :arrive(label, site) => arrive(edit model, mountain, label, site)
    :arrive_home(label) => arrive(edit model, mountain, label, none)
    :deliver_and_check(label, site) => {
      depart(edit model, mountain, label, site)
      arrive(edit model, mountain, label, site)
      for file in File.all { act(edit model, mountain, :check(label, site, file)) }
    }
    :bring_home_and_wipe(label) => {
      depart(edit model, mountain, label, none)
      arrive(edit model, mountain, label, none)
      act(edit model, mountain, :wipe(label))
    }
    :lose(label) => {
      may = model.disks[Int(label)].place != :missing
      expect (mountain.report(label.name, "loss").status() == 200) == may
      if may {
        model.disks[Int(label)].place = :missing
        model.forget_checks(label)
      }
    }
    :wipe(label) => {
      disk = model.disks[Int(label)]
      may = not disk.is_away() and not File.all.any(file => model.needs(label, file))
      expect (mountain.report(label.name, "wipe").status() == 200) == may
      if may {
        model.disks[Int(label)] = ModelDisk { place: disk.place }
        model.forget_checks(label)
      }
    }
    :check(label, site, file) => {
      letter = Letter { site, file, disk: label, number: mountain.trip_of(label.name) }
      send(edit model, mountain, letter)
      model.mail.push(letter)
    }
    :bad_check(label, site, file) => {
      trip = mountain.trip_of(label.name)
      _ = check_disk(mountain.archive(site), label.name, trip, file.name, "?")
      edit disk = model.disks[Int(label)]
      if disk.place == :shelved(site) {
        _ = disk.intact.swap_remove(file)
        _ = disk.checked.swap_remove(file)
        disk.misread.add(file)
      }
    }
    :repeat_every_receipt => for letter in copy model.mail { send(edit model, mountain, letter) }
    :clear(file) => {
      expect mountain.clear(file.name).status() == if model.arrived.has(file) { 200 } else { 422 }
      if model.is_safe(file) { _ = model.held.swap_remove(file) }
    }
    :clear_all => for file in File.all { act(edit model, mountain, :clear(file)) }
    :require_sites(count) => {
      scene.require_sites(count)
      model.required = count
    }
    :set_capacity(bytes) => {
      scene.set_capacity(bytes)
      model.capacity = bytes
    }
    :set_goal(bytes) => {
      mountain.set_goal(bytes)
      model.goal = bytes
    }
    :four_hours_pass => {
      move_clock(4h)
      for _, edit hours in model.pulling { hours -= 4 }
      model.pulling.retain((_, hours) => hours > 0)
      for edit disk in model.disks { disk.booked_hours -= 4 }
    }
    :twenty_hours_pass => for _ in 0..5 { act(edit model, mountain, :four_hours_pass) }
    :crash => {
      kill()
      start([])
    }
  }
}

fn compare_files(model: Model, operator: TestClient) {
  listed = operator.get("/files")
  known = model.arrived.sorted_by(file => file.name)
  expect names_in(listed) == names_of(known)
  for i, file in known {
    sites = model.sites(file).map(site => site.name).sorted()
    expect listed.json_at("files.{i}.confirmed_sites") == json.encode(sites)
    expect listed.text_at("files.{i}.status") == model.status(file)
  }

  expect names_in(operator.get("/files?status=at_risk"))
    == names_of(model.files("at_risk")).sorted()
}

fn compare_plan(model: Model, operator: TestClient, need: Int?) {
  plan = operator.get(if need is some(bytes) { "/tonight?need_bytes={bytes}" } else { "/tonight" })
  files = model.plan(need)
  expect plan.json_at("files") == json.encode(names_of(files))
  expect plan.int_at("free_bytes") == model.free()
  expect plan.int_at("short_bytes") == max((need else 0) - model.free() - bytes_in(files), 0)
  expect plan.int_at("waiting.bytes") == bytes_in(model.files("waiting"))
  expect plan.json_at("crowded") == "[]"
  expect plan.int_at("at_risk_files") == model.files("at_risk").size
}

fn compare_queue(model: Model, reply: Reply, to: Site?, disk: Disk?) {
  files = model.queue(to, disk)
  expect names_in(reply) == names_of(files)
  for i, file in files {
    expect reply.json_at("files.{i}.is_covered") == "{model.is_covered(file, to)}"
    expect reply.int_at("files.{i}.lacking") == model.lacking(file)
  }
}

fn compare_goal(model: Model, operator: TestClient) {
  reply = operator.get("/goal")
  expect reply.int_at("need_bytes") == model.goal and reply.int_at("short_bytes") == model.short()
  (coming, to_send) = (model.coming(), model.to_send())
  for (tally, files) in [("coming", coming), ("to_send", to_send)] {
    expect reply.int_at("{tally}.files") == files.size
    expect reply.int_at("{tally}.bytes") == bytes_in(files)
  }

  expect names_in(reply) == names_of(to_send)
  expect reply.int_at("transfer_bytes") == to_send.sum(file => file.size * model.lacking(file))
  expect reply.int_at("unmet_bytes") == model.short_once_safe(coming + to_send)
}

fn compare_manifest(model: Model, operator: TestClient, label: Disk) {
  manifest = operator.get("/disks/{label}/files")
  loaded = model.disks[Int(label)].loaded.keys().sorted_by(file => file.name)
  expect names_in(manifest) == names_of(loaded)
  for i, file in loaded {
    expect manifest.json_at("files.{i}.needed") == "{model.needs(label, file)}"
    expect manifest.text_at("files.{i}.status") == model.disks[Int(label)].status(file)
  }
}

// Each step asks about another site, disk and need.
fn compare(model: Model, operator: TestClient, step: Int) {
  (site, label) = (Site.all[step % 3], Disk.all[step % 2])
  compare_files(model, operator)
  compare_plan(model, operator, none)
  compare_plan(model, operator, step % 7)
  compare_goal(model, operator)
  compare_manifest(model, operator, label)
  compare_queue(model, operator.get("/queue"), none, none)
  compare_queue(model, operator.get("/queue?to={site}"), site, none)
  booked_for = model.disks[Int(label)].booking()
  compare_queue(model, operator.get("/queue?disk={label}"), booked_for, label)
}

const opening: List<Action> = [
  :set_capacity(7),
  :upload(:b),
  :upload(:a),
  :upload(:c),
  :load(:d1, :a),
  :load(:d1, :b),
  :load(:d1, :c),
  :load(:d2, :a),
  :load(:d2, :b),
]

fn run_night(actions: [Action]) {
  with_mountain(mountain => {
    for label in Disk.all { mountain.new_disk(label.name, label.capacity) }
    var model = Model {}
    for action in opening { act(edit model, mountain, action) }
    for step, action in actions {
      act(edit model, mountain, action)
      compare(model, mountain.operator, step)
    }

    for file in model.arrived {
      download = mountain.technician.get("/files/{file}/content")
      if model.held.has(file) {
        expect download.body == file.contents()
      } else {
        expect download.status() == 410
      }
    }
  })
}

test "the server agrees with a plain model of custody" (actions: Actions) {
  set_time_limit(120s)
  run_night(actions)
}

// Generated lists are often short, and few get as far as clearing a file and then losing it.
test "it still agrees long after clearing files that rely on a disk" (actions: [Action; 32]) {
  set_time_limit(120s)
  begun: List<Action> = [
    :deliver_and_check(:d1, :tucson),
    :receipts_for_all(:lyon),
    :clear(:a),
    :clear(:c),
  ]

  run_night(begun + actions[..])
}

// Few generated nights set a goal that the mountain is short of.
test "it still agrees while we're short of a goal" (need: Capacity, actions: [Action; 16]) {
  set_time_limit(120s)
  begun: List<Action> = [
    :set_capacity(8),
    :upload(:d),
    :upload(:e),
    :receipt(:lyon, :a),
    :pick_up(:tucson, :b),
    :book(:d2, :serena),
    :set_goal(need),
  ]

  run_night(begun + actions[..])
}

// What may befall the file "a" and the disk d1. Every site sends each line, so the one that has the
// disk is among them.
type Mishap =
  | good_line
  | bad_line
  | depart(Site)
  | go_missing
  | drive(Site)
  | turn_up(Site)
  | receipt(Site)
  | loss(Site)
  | repeats
  | clear
  | wipe

fn Mishap.actions(self) -> List<Action> {
  match self {
    :good_line => Site.all.map(site => Action.check(:d1, site, :a))
    :bad_line => Site.all.map(site => Action.bad_check(:d1, site, :a))
    :depart(site) => [:depart(:d1, site)]
    :go_missing => [:lose(:d1)]
    :drive(site) => [:depart(:d1, site), :arrive(:d1, site)]
    :turn_up(site) => [:arrive(:d1, site)]
    :receipt(site) => [:receipt(site, :a)]
    :loss(site) => [:report_loss(site, :a)]
    :repeats => [:repeat_every_receipt]
    :clear => [:clear(:a)]
    :wipe => [:wipe(:d1)]
  }
}

// Actions that are spread over every file and disk seldom pile up on one copy.
test "it still agrees when mishaps pile up on one copy" (is_cleared: Bool, mishaps: [Mishap; 12]) {
  set_time_limit(120s)
  var begun: List<Action> = [:deliver_and_check(:d1, :tucson), :receipt(:lyon, :a)]
  if is_cleared { begun.extend([:clear(:a), :report_loss(:lyon, :a)]) }
  run_night(begun + mishaps.flat_map(mishap => mishap.actions()))
}

// Few generated nights bring a disk home with its files still on it.
test "it still agrees when a copy is taken off after its mishaps" (
  is_cleared: Bool,
  before: [Mishap; 4],
  is_loaded_again: Bool,
  after: [Mishap; 4],
) {
  set_time_limit(120s)
  var night: List<Action> = [:deliver_and_check(:d1, :tucson), :receipt(:lyon, :a)]
  if is_cleared { night.push(:clear(:a)) }
  night += before.flat_map(mishap => mishap.actions())
  night.extend([:arrive_home(:d1), :book(:d1, :serena), :take_off(:d1, :a)])
  if is_loaded_again { night.push(:load(:d1, :a)) }
  night.extend([:depart(:d1, :serena), :arrive(:d1, :serena)])
  run_night(night + after.flat_map(mishap => mishap.actions()))
}

// Few generated nights send a disk out again after a site has lost one of its files.
test "it still agrees when a copy travels on after a loss" (
  is_loaded_again: Bool,
  mishaps: [Mishap; 8],
) {
  set_time_limit(120s)
  var night: List<Action> = [:deliver_and_check(:d1, :tucson), :report_loss(:tucson, :a)]
  night.extend([:arrive_home(:d1), :book(:d1, :serena)])
  if is_loaded_again { night.push(:load(:d1, :a)) }
  run_night(night + mishaps.flat_map(mishap => mishap.actions()))
}
