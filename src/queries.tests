import server/scenarios { Reply, TestClient }
import ./scene { confirm_all, refusal, with_mountain, with_two_files }

with scenarios

test "an upload with a misspelt priority is refused, and can then be sent rightly" {
  with_mountain(mountain => {
    reply = mountain.upload("a", "starlight", "night=2027-02-28&priorty=9")
    expect reply.status() == 400 and reply.text_at("message").contains("priorty")
    expect mountain.operator.get("/files/a").status() == 404

    accepted = mountain.upload("a", "starlight", "night=2027-02-28&priority=9")
    expect accepted.status() == 201 and accepted.int_at("priority") == 9
  })
}

test "a misspelt name isn't taken as no need or no filter" {
  with_mountain(mountain => {
    for path in ["/tonight?need=5", "/queue?disc=d1", "/files?state=at_risk", "/disks?limt=1"] {
      expect mountain.operator.get(path).status() == 400
    }

    expect mountain.operator.get("/queue?to=tucson&limit=1").status() == 200
  })
}

test "a route that takes no query ignores one" {
  with_two_files(mountain => {
    confirm_all(mountain.lyon, ["m"])
    reply = mountain.operator.get("/goal?need=5")
    expect reply.status() == 200 and reply.body == mountain.operator.get("/goal").body
  })
}

// Each route that takes a query, with a value for every name that it knows.
table Route | path: Str           | query: Str {
  upload    | "/files/a"          | "night=2027-02-28&priority=9&sha256=2d711642b726b04401627ca9fbac32f5c8530fb1903cc4db02258717921a4881"
  files     | "/files"            | "night=2027-02-28&status=waiting&from=&limit=1"
  queue     | "/queue"            | "to=tucson&disk=d1&max_bytes=1&limit=1"
  tonight   | "/tonight"          | "need_bytes=1"
  disks     | "/disks"            | "from=&limit=1"
  manifest  | "/disks/d1/files"   | "from=&limit=1"
  history   | "/disks/d1/history" | "from=&limit=1"
}

fn Route.names(self) -> List<Text> { @query.split('&').map(pair => "{pair.cut('=').0}") }

fn Route.send(self, camera: TestClient, query: Str) -> Reply {
  if self == :upload { return camera.call_with_bytes("PUT", "{@path}?{query}", "x") }
  camera.get("{@path}?{query}")
}

test "every route that takes a query takes its own names, and refuses any other" (
  drawn: [Text; 4],
) {
  set_time_limit(120s)
  with_mountain(mountain => {
    mountain.new_disk("d1")
    odd: List<Text> = ["Limit", "limit[]", "limit ", "é"]
    others = Route.all.flat_map(route => route.names()) + odd + drawn[..]
    for route in Route.all {
      for name in Set.of(others) {
        if name.is_empty() or route.names().has(name) { continue }
        stray = name.percent_encode()

        // The name is given even if it has no value, or stands in for one that's required.
        for query in ["{route.query}&{stray}=1", stray] {
          reply = route.send(mountain.camera, query)
          expect refusal(reply) == "400 unknown_name" and reply.text_at("field") == name
        }
      }

      // The upload's 201 shows that none of those saved it.
      expect route.send(mountain.camera, route.query).status()
        == if route == :upload { 201 } else { 200 }
    }
  })
}
