// Runs generated nights on both the server and a plain model of the spec, and compares them. The
// model has no trip, load or attempt numbers. It forgets a check when the disk moves, and spoils
// the receipts that are still in the mail.
import json
import server/scenarios { TestClient, kill, start }
import ./scene { Mountain, check_disk, confirm, names_in, with_mountain }

with scenarios

type File = a | b
type Site = tucson | lyon
type Disk = d1 | d2

type Action =
  | receipt(Site, File)
  | bad_receipt(Site, File)
  | load(Disk, File)
  | depart(Disk, Site)
  | arrive(Disk, Site)
  | deliver_and_check(Disk, Site)
  | bring_home_and_wipe(Disk)
  | lose(Disk)
  | wipe(Disk)
  | check(Disk, Site, File)
  | bad_check(Disk, Site, File)
  | repeat_every_receipt
  | clear(File)
  | crash

type Actions = List<Action> where it.size <= 24

type Where = summit | away | shelved(Site)

data ModelDisk {
  place: Where = :summit,
  is_lost: Bool = false,
  intact: Set<File> = Set.of(File.all),
  checked: Set<File> = Set(),
}

// A good receipt that has been sent, and may be delivered again.
data Letter { site: Site, file: File, disk: Disk?, number: Int, is_spoiled: Bool = false }

data Model {
  held: Set<File> = Set.of(File.all),
  archived: Set<(Site, File)> = Set(),
  disks: List<ModelDisk> = [ModelDisk {}, ModelDisk {}],
  mail: List<Letter> = [],
}

fn Model.sites(self, file: File, ignoring: Disk? = none) -> List<Site> {
  Site.all.filter(
    site => @archived.has((site, file)) or Disk.all.any(label => {
      disk = @disks[Int(label)]
      label != ignoring and disk.place == :shelved(site) and disk.checked.has(file)
    })
  )
}

fn Model.names(self, is_held: Bool, is_safe: Bool) -> List<Text> {
  files =
    File.all.filter(file => @held.has(file) == is_held and (@sites(file).size >= 2) == is_safe)
  files.map(file => "{file}")
}

fn Model.forget_checks(edit self, label: Disk) {
  @disks[Int(label)].checked = Set()
  for edit letter in @mail {
    if letter.disk == label { letter.is_spoiled = true }
  }
}

fn Model.deliver(edit self, letter: Letter) {
  if letter.is_spoiled { return }
  label = letter.disk else return @archived.add((letter.site, letter.file))
  edit disk = @disks[Int(label)]
  if disk.place == :shelved(letter.site) and disk.intact.has(letter.file) {
    disk.checked.add(letter.file)
  }
}

fn Mountain.archive(self, site: Site) -> TestClient {
  if site == :tucson { @tucson } else { @lyon }
}

// A file's contents are its name.
fn send(edit model: Model, mountain: Mountain, letter: Letter) {
  (archive, name) = (mountain.archive(letter.site), letter.file.name)
  if letter.disk is some(label) {
    _ = check_disk(archive, label.name, letter.number, name, name)
  } else {
    _ = confirm(archive, name, name, letter.number)
  }

  model.deliver(letter)
}

fn current_attempt(mountain: Mountain, site: Site, file: File) -> Int {
  shown = mountain.operator.get("/files/{file}")
  for i in 0..shown.int_at("site_copies.size") {
    if shown.text_at("site_copies.{i}.site") == site.name {
      return shown.int_at("site_copies.{i}.attempt")
    }
  }

  1
}

fn depart(edit model: Model, mountain: Mountain, label: Disk, to: Str) {
  may = model.disks[Int(label)].place != :away
  expect (mountain.report(label.name, "departure", [("to", to)]).status() == 200) == may
  if may {
    model.disks[Int(label)].place = :away
    model.forget_checks(label)
  }
}

fn arrive(edit model: Model, mountain: Mountain, label: Disk, site: Site?) {
  edit disk = model.disks[Int(label)]
  may = disk.place == :away
  expect (mountain.report(label.name, "arrival", [("at", site?.name else "summit")]).status()
      == 200)
    == may
  if may {
    disk.place = if site is some(there) { :shelved(there) } else { :summit }
    disk.is_lost = false
  }
}

fn act(edit model: Model, mountain: Mountain, action: Action) {
  match action {
    :receipt(site, file) => {
      letter = Letter { site, file, disk: none, number: current_attempt(mountain, site, file) }
      send(edit model, mountain, letter)
      model.mail.push(letter)
    }
    :bad_receipt(site, file) => {
      _ = confirm(mountain.archive(site), file.name, "?")
      _ = model.archived.swap_remove((site, file))
      for edit letter in model.mail {
        if (letter.site, letter.file, letter.disk) == (site, file, none) {
          letter.is_spoiled = true
        }
      }
    }
    :load(label, file) => {
      may = model.disks[Int(label)].place == :summit and model.held.has(file)
      expect (mountain.load(label.name, [file.name]).status() == 200) == may
      if may { model.disks[Int(label)].intact.add(file) }
    }
    :depart(label, site) => depart(edit model, mountain, label, site.name)
    :arrive(label, site) => arrive(edit model, mountain, label, site)
    :deliver_and_check(label, site) => {
      depart(edit model, mountain, label, site.name)
      arrive(edit model, mountain, label, site)
      for file in File.all { act(edit model, mountain, :check(label, site, file)) }
    }
    :bring_home_and_wipe(label) => {
      depart(edit model, mountain, label, "summit")
      arrive(edit model, mountain, label, none)
      act(edit model, mountain, :wipe(label))
    }
    :lose(label) => {
      expect (mountain.report(label.name, "loss").status() == 200)
        != model.disks[Int(label)].is_lost
      if model.disks[Int(label)].is_lost { return }
      model.disks[Int(label)].place = :away
      model.disks[Int(label)].is_lost = true
      model.forget_checks(label)
    }
    :wipe(label) => {
      disk = model.disks[Int(label)]
      may = disk.place != :away
        and disk.intact.all(
          file => model.held.has(file) or model.sites(file, ignoring: label).size >= 2
        )
      expect (mountain.report(label.name, "wipe").status() == 200) == may
      if may {
        model.disks[Int(label)].intact = Set()
        model.forget_checks(label)
      }
    }
    :check(label, site, file) => {
      letter = Letter { site, file, disk: label, number: mountain.trip_of(label.name) }
      send(edit model, mountain, letter)
      model.mail.push(letter)
    }
    :bad_check(label, site, file) => {
      _ = check_disk(
        mountain.archive(site),
        label.name,
        mountain.trip_of(label.name),
        file.name,
        "?",
      )
      edit disk = model.disks[Int(label)]
      if disk.place == :shelved(site) {
        _ = disk.intact.swap_remove(file)
        _ = disk.checked.swap_remove(file)
      }
    }
    :repeat_every_receipt => for letter in copy model.mail { send(edit model, mountain, letter) }
    :clear(file) => {
      _ = mountain.clear(file.name)
      if model.sites(file).size >= 2 { _ = model.held.swap_remove(file) }
    }
    :crash => {
      kill()
      start([])
    }
  }
}

fn compare(model: Model, mountain: Mountain) {
  listed = mountain.operator.get("/files")
  for i, file in File.all {
    sites = model.sites(file).map(site => site.name).sorted()
    expect listed.json_at("files.{i}.confirmed_sites") == json.encode(sites)
    expect (listed.text_at("files.{i}.status") is "waiting" | "clearable") == model.held.has(file)
  }

  plan = mountain.operator.get("/tonight")
  expect plan.json_at("files") == json.encode(model.names(is_held: true, is_safe: true))
  expect plan.int_at("at_risk_files") == model.names(is_held: false, is_safe: false).size
  expect names_in(mountain.operator.get("/queue")).sorted()
    == model.names(is_held: true, is_safe: false)
}

test "the server agrees with a plain model of custody" (actions: Actions) {
  set_time_limit(120s)
  with_mountain(mountain => {
    for file in File.all { mountain.expose(file.name, file.name) }
    for label in Disk.all {
      mountain.new_disk(label.name)
      _ = mountain.load(label.name, ["a", "b"])
    }

    var model = Model {}
    for action in actions {
      act(edit model, mountain, action)
      compare(model, mountain)
    }

    for file in File.all {
      download = mountain.technician.get("/files/{file}/content")
      expect download.status() == if model.held.has(file) { 200 } else { 410 }
    }
  })
}
