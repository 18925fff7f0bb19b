import json
import tasks
import server/access_test { Customer }
import server/request_search
import server/scenarios { Reply, TestClient, anonymous, day, kill, start, wait }
import server/two_worlds
import ./access { Role }
import ./design { Part }
import ./samples { pawl, spool, spring }
import ./shop {
  create_reel, delete_pin, hire, log_in, numbered, open_shop, post_release, publish, put_parts,
  put_pin, rename, sign_up, with_server,
}

with scenarios

test "a reel is created once, and survives a crash" {
  with_server(() => {
    lead = log_in("lead")
    expect create_reel(lead).status() == 201
    kill()
    start([])
    expect create_reel(lead).status() == 409
  })
}

test "strangers and visitors can't create a reel" {
  with_server(() => {
    expect create_reel(anonymous()).status() == 401
    expect create_reel(sign_up("ann")).status() == 403
  })
}

test "logging out ends the session" {
  with_server(() => {
    lead = log_in("lead")
    expect lead.post("/logout", "").status() == 204
    expect lead.get("/drafts").status() == 401
  })
}

test "an old session needs the password to delete the account" {
  with_server(() => {
    ann = sign_up("ann")
    wait(day)
    expect ann.delete("/me").status() == 403
    expect ann.call("DELETE", "/me", `{"password":"ann password"}`).status() == 204
  })
}

test "the lead makes someone a designer, and can take that back" {
  with_server(() => {
    lead = log_in("lead")
    ann = hire(lead, "ann", "designer")
    expect lead.get("/members").json_at("items.1") == `{"name":"ann","role":"designer"}`
    next = lead.get("/members?limit=1").text_at("next")
    expect lead.get("/members?from={next}").text_at("items.0.name") == "ann"
    expect create_reel(ann).status() == 201
    expect ann.put("/members/lead/role", `{"role":"visitor"}`).status() == 403
    expect ann.get("/members").status() == 403

    expect lead.put("/members/ann/role", `{"role":"visitor"}`).status() == 200
    expect create_reel(ann, "bass", "Bass").status() == 403
    expect lead.put("/members/nobody/role", `{"role":"designer"}`).status() == 404
  })
}

test "leads can't demote themselves, or both each other at once" {
  with_server(() => {
    leads = [log_in("lead"), hire(log_in("lead"), "ann", "lead")]
    expect leads[0].put("/members/lead/role", `{"role":"visitor"}`).status() == 409

    others = ["ann", "lead"]
    statuses = simulate(
      only: [],
      () => tasks.map_index(
        2,
        i => leads[i].put("/members/{others[i]}/role", `{"role":"visitor"}`).status(),
      ),
    )
    expect statuses.sorted() == [200, 403]
  })
}

test "the only lead can't leave" {
  with_server(() => {
    lead = open_shop()
    expect lead.delete("/me").status() == 409
    publish(lead, "P1", [spool])
  })
}

test "a lead can leave once another has changed their role" {
  with_server(() => {
    lead = log_in("lead")
    ann = hire(lead, "ann", "lead")
    expect lead.delete("/me").text_at("error") == "own_role"
    expect ann.put("/members/lead/role", `{"role":"designer"}`).status() == 200
    expect lead.delete("/me").status() == 204
    expect lead.get("/drafts").status() == 401
    expect ann.get("/members").json_at("items") == `[{"name":"ann","role":"lead"}]`
  })
}

test "a draft and a release stay when their author's account is deleted" {
  with_server(() => {
    lead = log_in("lead")
    ann = hire(lead, "ann", "lead")
    expect create_reel(ann).status() == 201
    publish(ann, "P1", [samples.part("SPOOL", 200, 300)])
    paths = ["draft", "releases/P1", "releases/P1/drawing.svg"].map(page => "/reels/trout/{page}")
    before = paths.map(path => lead.get(path))
    expect before.all(reply => reply.status() == 200)

    expect lead.put("/members/ann/role", `{"role":"visitor"}`).status() == 200
    expect ann.delete("/me").status() == 204
    expect paths.map(path => lead.get(path).body) == before.map(reply => reply.body)
  })
}

type Person = lead | ann | bo
type Step = leave(Person) | give_role(by: Person, to: Person, role: Role)

// The steps of a round are sent at the same time.
type Round = List<Step> where 1 <= it.size <= 3
type Rounds = List<Round> where 1 <= it.size <= 4

fn send(people: [TestClient], step: Step) -> Reply {
  match step {
    :leave(person) => people[Int(person)].delete("/me")
    :give_role(by, to, role) =>
      people[Int(by)].put("/members/{to.name}/role", json.object().put("role", role.name).finish())
  }
}

test "whoever leaves or changes a role, the shop still has a lead" (rounds: Rounds) {
  with_server(() => {
    lead = log_in("lead")
    people = [lead, hire(lead, "ann", "lead"), hire(lead, "bo", "designer")]
    simulate(only: [], () => {
      for round in rounds {
        replies = tasks.map(round, step => send(people, step))
        expect replies.all(reply => reply.status() < 500)
        expect people.any(person => person.get("/members").status() == 200)
      }
    })
  })
}

fn save_and_release(lead: TestClient) -> List<Reply> {
  [
    put_parts(lead.with_header("idempotency-key", "design"), [spool, pawl], "?replaces=1"),
    post_release(lead.with_header("idempotency-key", "release"), "P2", 2),
  ]
}

// `simulate` tries a crash, a power loss, a full disk and a failed sync at each write in turn.
test "whatever fails, a release is whole or absent, and a retry doesn't repeat it" {
  with_server(() => {
    lead = open_shop()
    publish(lead, "P1", [spool, spring])
    replies = simulate(() => save_and_release(lead))

    newest = anonymous().get("/reels/trout/releases/latest")
    if replies[1].end is :status(201) { expect newest.text_at("prototype") == "P2" }
    expect numbered(newest)
      == if newest.text_at("prototype") == "P2" { "1 spool, 3 pawl" } else { "1 spool, 2 spring" }

    expect save_and_release(lead).map(reply => reply.status()) == [200, 201]
    expect lead.get("/reels/trout/draft").int_at("version") == 2
    expect anonymous().get("/reels/trout/releases").int_at("items.size") == 2
    expect numbered(anonymous().get("/reels/trout/releases/P2")) == "1 spool, 3 pawl"
  })
}

// The whole shop shares its reels, so a "customer" here is a team with a reel of its own.
fn set_up_team(name: Str) -> Customer {
  lead = log_in("lead")
  (designer, visitor) = (hire(lead, name, "designer"), sign_up("{name}-visitor"))
  expect create_reel(designer, reel: name, name: name).status() == 201
  for version, parts in [[spool, spring], [spool, Part { ..pawl, revision: "B" }]] {
    expect put_parts(designer, parts, "?replaces={version}", name).status() == 200
    expect post_release(lead, "P{version + 1}", version + 1, name).status() == 201
  }

  expect put_pin(designer, 1, 100, 100, "?replaces=2", name).status() == 200
  expect delete_pin(designer, 1, "?replaces=3", name).status() == 200

  // The test of access needs to see the draft read, or it finds no `replaces` that a design can
  // have.
  expect designer.get("/reels/{name}/draft").int_at("version") == 4
  expect rename(lead, "{name} 2500", name).status() == 200
  expect visitor.get("/reels/{name}/releases/P2/changes?since=P1").status() == 200
  Customer {
    people: [lead, designer, visitor],
    refused: [
      (designer, "POST /reels/:reel/releases"),
      (designer, "PUT /reels/:reel/name"),
      (designer, "/members/*"),
      (visitor, "POST PUT DELETE /reels/*"),
      (visitor, "/reels/:reel/draft/*"),
      (visitor, "/drafts"),
      (visitor, "/members/*"),
    ],
  }
}

test "each route refuses the roles that it isn't for" {
  set_time_limit(5m)

  // Releases are public.
  access_test.run(with_server, set_up_team, [
    :shared("/*"),
    :shared_reply("GET /reels"),
    :shared_reply("GET /reels/:reel/releases/*"),
    :shared_reply("GET /reels/:reel/numbers/:number"),
  ])
}

// This fails if a generated request breaks a rule in state.stet, panics or gets a 500.
test "no sequence of requests breaks a rule" (seed: request_search.Seed) {
  request_search.run(with_server, seed, set_up_team)
}

// What an outsider is sent by every read, for each reel and number that the scene uses.
fn seen_by(outsider: TestClient) -> List<(Int, Text)> {
  var paths: List<Text> = ["/reels", "/reels?limit=1", "/drafts"]
  for reel in ["trout", "zander"] {
    for page in [
      "draft", "draft/design", "draft/drawing.svg", "draft/changes", "releases", "releases/latest",
      "releases/latest/drawing.svg", "releases/latest/changes?since=P1", "numbers/1", "numbers/2",
      "numbers/3",
    ] {
      paths.push("/reels/{reel}/{page}")
    }
  }

  paths.map(path => outsider.get(path)).map(reply => (Int(reply.status()), reply.body))
}

test "outsiders can't tell that there's a new draft or an unreleased reel" {
  with_server(() => {
    lead = open_shop()
    publish(lead, "P1", [spool, spring])
    outsider = each(sign_up("bo"), anonymous())
    before = seen_by(outsider)

    expect put_parts(lead, [spool, pawl]).status() == 200
    expect create_reel(lead, "zander", "Zander").status() == 201
    expect put_parts(lead, [pawl], reel: "zander").status() == 200
    expect rename(lead, "Zander 2500", "zander").status() == 200
    expect seen_by(outsider) == before
  })
}

test "no request tells an outsider what's in a draft" {
  set_time_limit(5m)
  two_worlds.run(with_server, worlds => {
    lead = open_shop()
    publish(lead, "P1", [spool])
    _ = worlds.secretly(
      owner: lead,
      outsiders: [sign_up("bo"), anonymous()],
      () => put_parts(lead, [pawl]),
    )
  })
}
