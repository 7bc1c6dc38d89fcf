import server/scenarios
import ./scene { with_mountain }

with scenarios

test "an upload with a misspelt priority is refused, and can then be sent rightly" {
  with_mountain(mountain => {
    reply = mountain.upload("a", "starlight", "night=2027-02-28&priorty=9")
    expect reply.status() == 400 and reply.text_at("message").contains("priorty")
    expect mountain.operator.get("/files/a").status() == 404

    accepted = mountain.upload("a", "starlight", "night=2027-02-28&priority=9")
    expect accepted.status() == 201 and accepted.int_at("priority") == 9
  })
}

test "a misspelt name isn't taken as no need or no filter" {
  with_mountain(mountain => {
    for path in ["/tonight?need=5", "/queue?disc=d1", "/files?state=at_risk", "/disks?limt=1"] {
      expect mountain.operator.get(path).status() == 400
    }

    expect mountain.operator.get("/queue?to=tucson&limit=1").status() == 200
  })
}
