// What the scenes share. They run the real server on a simulated network, disk and clock.
import codec
import json
import sha256
import server/scenarios { Reply, TestClient, as_user }
import ./main

const admin_token = "the-admin-token-of-these-tests"

pub fn with_server(scene: fn()) {
  scenarios.run(main.main, settings: ["ADMIN_TOKEN={admin_token}"], scene)
}

pub fn with_token(name: Str, token: Str) -> TestClient {
  as_user(name).with_header("authorization", "Bearer {token}")
}

pub fn the_admin() -> TestClient { with_token("admin", admin_token) }

pub fn new_site(name: Str) {
  expect the_admin().post("/sites", json.object().put("name", name).finish()).status() == 201
}

pub fn new_account(name: Str, role: Str, site: Str? = none) -> TestClient {
  body = json.object().put("name", name).put("role", role).put("site", site).finish()
  with_token(name, the_admin().post("/accounts", body).text_at("token"))
}

// The status and the code of a refusal, as in "409 name_taken".
pub fn refusal(reply: Reply) -> Text { "{reply.status()} {reply.text_at("error")}" }

pub fn sha256_of(contents: Str) -> Text { codec.hex(sha256.sha256(contents)) }

// A client for each role, and an archive at each of three sites.
pub data Mountain {
  camera: TestClient,
  technician: TestClient,
  operator: TestClient,
  tucson: TestClient,
  lyon: TestClient,
  serena: TestClient,
}

// `suffix` ends the name of each site and account.
pub fn new_mountain(suffix: Str = "") -> Mountain {
  Mountain {
    camera: new_account("camera{suffix}", "instrument"),
    technician: new_account("technician{suffix}", "technician"),
    operator: new_account("operator{suffix}", "operator"),
    tucson: new_archive("tucson{suffix}"),
    lyon: new_archive("lyon{suffix}"),
    serena: new_archive("serena{suffix}"),
  }
}

pub fn new_archive(site: Str) -> TestClient {
  new_site(site)
  new_account(site, "archive", site)
}

pub fn with_mountain(scene: fn(Mountain)) { with_server(() => scene(new_mountain())) }

pub fn Mountain.upload(self, name: Str, contents: Str, query: Str = "night=2027-02-28") -> Reply {
  @camera.call_with_bytes("PUT", "/files/{name}?{query}&sha256={sha256_of(contents)}", contents)
}

pub fn Mountain.expose(self, name: Str, contents: Str, query: Str = "night=2027-02-28") {
  expect @upload(name, contents, query).status() == 201
}

// The sites that count for a file, as JSON.
pub fn Mountain.sites_of(self, name: Str) -> Text {
  @operator.get("/files/{name}").json_at("confirmed_sites")
}

// The body of a receipt from a site whose copy has these contents.
pub fn receipt(name: Str, contents: Str, attempt: Int = 1) -> Text {
  line =
    json.object().put("name", name).put("size", contents.size).put("sha256", sha256_of(contents))
  "\{\"files\":[{line.put("attempt", attempt).finish()}]}"
}

// Sends that receipt, and returns the verdict.
pub fn confirm(archive: TestClient, name: Str, contents: Str, attempt: Int = 1) -> Text {
  archive.post("/receipts", receipt(name, contents, attempt)).text_at("files.0.verdict")
}

// Uploads a file, and has Tucson and Lyon confirm it.
pub fn Mountain.expose_and_confirm(
  self,
  name: Str,
  contents: Str,
  query: Str = "night=2027-02-28",
) {
  @expose(name, contents, query)
  for archive in [@tucson, @lyon] { expect confirm(archive, name, contents) == "confirmed" }
}

pub fn Mountain.status_of(self, name: Str) -> Text {
  @operator.get("/files/{name}").text_at("status")
}

// The body of a request about one file.
pub fn naming(name: Str) -> Text { json.object().put("files", [name]).finish() }

pub fn Mountain.clear(self, name: Str) -> Reply { @operator.post("/clearings", naming(name)) }

// Reports that a site has lost a file. The site is the reporter's own, unless another is given.
pub fn report_loss(reporter: TestClient, name: Str, site: Str? = none) {
  reply = reporter.post("/sites/{site else reporter.name}/losses", naming(name))
  expect verdict(reply) == "withdrawn"
}

pub fn set_capacity(bytes: Int) {
  body = json.object().put("capacity_bytes", bytes).finish()
  expect the_admin().patch("/policy", body).status() == 200
}

pub fn require_sites(count: Int) {
  body = json.object().put("required_sites", count).finish()
  expect the_admin().patch("/policy", body).status() == 200
}

// The names in a reply's list of files.
pub fn names_in(reply: Reply, list: Str = "files") -> List<Text> {
  List.filled_by(reply.int_at("{list}.size"), i => reply.text_at("{list}.{i}.name"))
}

// The names in the queue.
pub fn Mountain.queue(self, query: Str = "") -> List<Text> {
  names_in(@operator.get("/queue?{query}"))
}

pub fn Mountain.new_disk(self, label: Str, capacity_bytes: Int = 100) {
  body = json.object().put("label", label).put("capacity_bytes", capacity_bytes).finish()
  expect @technician.post("/disks", body).status() == 201
}

pub fn Mountain.trip_of(self, label: Str) -> Int {
  @technician.get("/disks/{label}").int_at("trip")
}

// Has the technician report on the disk's current trip.
pub fn Mountain.report(self, label: Str, event: Str, fields: [(Str, Str)] = []) -> Reply {
  var body = json.object().put("trip", @trip_of(label))
  for (key, value) in fields { body = body.put(key, value) }
  @technician.post("/disks/{label}/{event}", body.finish())
}

pub fn Mountain.book(self, label: Str, to: Str) {
  expect @report(label, "booking", [("to", to)]).status() == 200
}

pub fn Mountain.depart(self, label: Str, to: Str) {
  expect @report(label, "departure", [("to", to)]).status() == 200
}

pub fn Mountain.arrive(self, label: Str, at: Str) {
  expect @report(label, "arrival", [("at", at)]).status() == 200
}

pub fn Mountain.drive(self, label: Str, to: Str) {
  @depart(label, to)
  @arrive(label, to)
}

pub fn Mountain.load(self, label: Str, names: [Str]) -> Reply {
  body = json.object().put("trip", @trip_of(label)).put("files", names).finish()
  @technician.post("/disks/{label}/files", body)
}

pub fn Mountain.take_off(self, label: Str, names: [Str]) -> Reply {
  body = json.object().put("trip", @trip_of(label)).put("files", names).finish()
  @technician.post("/disks/{label}/removals", body)
}

// The status of the file's copy on its first disk.
pub fn Mountain.disk_status_of(self, name: Str) -> Text {
  @operator.get("/files/{name}").text_at("disk_copies.0.status")
}

// Whether the manifest shows the first file on the disk as `needed`.
pub fn Mountain.needs_copy_on(self, label: Str) -> Bool {
  @operator.get("/disks/{label}/files").json_at("files.0.needed") == "true"
}

// Sends a receipt for one file on a disk.
pub fn check_disk(archive: TestClient, label: Str, trip: Int, name: Str, contents: Str) -> Reply {
  line =
    json.object().put("name", name).put("size", contents.size).put("sha256", sha256_of(contents))
  archive.post("/disks/{label}/receipts", "\{\"trip\":{trip},\"files\":[{line.finish()}]}")
}

pub fn verdict(reply: Reply) -> Text { reply.text_at("files.0.verdict") }

pub fn Mountain.set_goal(self, need_bytes: Int) {
  expect @operator.put("/goal", json.object().put("need_bytes", need_bytes).finish()).status()
    == 200
}

// Only Lyon and Tucson are registered, so `serena` can't sign in.
pub fn with_two_sites(scene: fn(Mountain)) {
  with_server(() => scene(Mountain {
    camera: new_account("camera", "instrument"),
    technician: new_account("technician", "technician"),
    operator: new_account("operator", "operator"),
    tucson: new_archive("tucson"),
    lyon: new_archive("lyon"),
    serena: as_user("serena"),
  }))
}

pub const hundred_bytes: Text = "x".repeat(100)

// Confirms files whose contents are `hundred_bytes`.
pub fn confirm_all(archive: TestClient, names: [Text]) {
  for name in names { expect confirm(archive, name, hundred_bytes) == "confirmed" }
}

// These send a site's word on such a file's copy on d1, and return the verdict.
pub fn good_line(archive: TestClient, trip: Int, name: Str = "m") -> Text {
  verdict(check_disk(archive, "d1", trip, name, hundred_bytes))
}

pub fn bad_line(archive: TestClient, trip: Int, name: Str = "m") -> Text {
  verdict(check_disk(archive, "d1", trip, name, "misread"))
}

// How far the file "m" has got on the disk d1. Each stage follows the one above it.
pub type Stage =
  | loaded     // d1 is still at the summit.
  | checked    // d1 is at Tucson on trip 1, and Tucson has confirmed the copy on it.
  | clearable  // Lyon has confirmed a copy in its own storage too.

pub fn with_file_on_disk(stage: Stage, scene: fn(Mountain)) {
  with_mountain(mountain => {
    mountain.expose("m", hundred_bytes)
    mountain.new_disk("d1", capacity_bytes: 1000)
    expect mountain.load("d1", ["m"]).status() == 200
    if stage != :loaded {
      mountain.drive("d1", "tucson")
      expect good_line(mountain.tucson, 1) == "confirmed"
    }

    if stage == :clearable {
      confirm_all(mountain.lyon, ["m"])
      expect mountain.status_of("m") == "clearable"
    }

    scene(mountain)
  })
}

// The files "a" to "e" fill the mountain, and Lyon has the last two. Each disk takes two of them.
pub fn with_backlog(scene: fn(Mountain)) {
  with_two_sites(mountain => {
    set_capacity(500)
    for name in ["a", "b", "c", "d", "e"] { mountain.expose(name, hundred_bytes) }
    confirm_all(mountain.lyon, ["d", "e"])
    for label in ["d1", "d2"] { mountain.new_disk(label, capacity_bytes: 200) }
    scene(mountain)
  })
}

// The files "m" and "n" are held, and d1 is empty at the summit.
pub fn with_two_files(scene: fn(Mountain)) {
  with_two_sites(mountain => {
    for name in ["m", "n"] { mountain.expose(name, hundred_bytes, "night=2027-01-06") }
    mountain.new_disk("d1", capacity_bytes: 1000)
    scene(mountain)
  })
}

// Lyon has the files "m" and "n", and both are on d1, which has left for Tucson on trip 1.
pub fn with_disk_on_the_road(scene: fn(Mountain)) {
  with_two_files(mountain => {
    confirm_all(mountain.lyon, ["m", "n"])
    expect mountain.load("d1", ["m", "n"]).status() == 200
    mountain.depart("d1", "tucson")
    scene(mountain)
  })
}
