// Helpers for the tests that run the real server on a simulated network, disk and clock. Those that
// take a `reel` use "trout" unless they're given another.
import json
import server/scenarios { Reply, TestClient, anonymous, as_user }
import ./design { Design, Part }
import ./drawing { Row }
import ./layout { Callout, Callouts }
import ./main
import ./samples { design_of }

pub const lead_settings: List<Text> = ["LEAD_NAME=lead", "LEAD_PASSWORD=lead password"]

pub fn with_server(scene: fn()) { scenarios.run(main.main, settings: lead_settings, scene) }

pub fn sign_up(name: Str) -> TestClient { enter("/join", name) }

pub fn log_in(name: Str) -> TestClient { enter("/login", name) }

fn enter(path: Str, name: Str) -> TestClient {
  as_user(name).with_login(anonymous().post(path, "name={name}&password={name}+password", :form))
}

pub fn hire(lead: TestClient, name: Str, role: Str) -> TestClient {
  member = sign_up(name)
  expect lead.put("/members/{name}/role", "\{\"role\":\"{role}\"}").status() == 200
  member
}

pub fn create_reel(client: TestClient, reel: Str = "trout", name: Str = "Trout 3") -> Reply {
  client.post("/reels", json.object().put("id", reel).put("name", name).finish())
}

// Returns the lead, who has created the reel.
pub fn open_shop(reel: Str = "trout", name: Str = "Trout 3") -> TestClient {
  lead = log_in("lead")
  expect create_reel(lead, reel, name).status() == 201
  lead
}

pub fn rename(client: TestClient, name: Str, reel: Str = "trout") -> Reply {
  client.put("/reels/{reel}/name", json.object().put("name", name).finish())
}

pub fn put_design(
  client: TestClient,
  design: Design,
  query: Str = "",
  reel: Str = "trout",
) -> Reply {
  client.put("/reels/{reel}/draft/design{query}", json.encode(design))
}

pub fn put_parts(client: TestClient, parts: [Part], query: Str = "", reel: Str = "trout") -> Reply {
  put_design(client, design_of(parts), query, reel)
}

pub fn put_pin(
  client: TestClient,
  number: Int,
  x: Int,
  y: Int,
  query: Str = "",
  reel: Str = "trout",
) -> Reply {
  client.put(
    "/reels/{reel}/draft/pins/{number}{query}",
    json.object().put("x", x).put("y", y).finish(),
  )
}

pub fn delete_pin(client: TestClient, number: Int, query: Str = "", reel: Str = "trout") -> Reply {
  client.delete("/reels/{reel}/draft/pins/{number}{query}")
}

pub fn post_release(
  client: TestClient,
  prototype: Str,
  version: Int,
  reel: Str = "trout",
) -> Reply {
  client.post(
    "/reels/{reel}/releases",
    json.object().put("prototype", prototype).put("draft_version", version).finish(),
  )
}

pub fn publish(lead: TestClient, prototype: Str, parts: [Part], reel: Str = "trout") {
  version = put_parts(lead, parts, reel: reel).int_at("version")
  expect post_release(lead, prototype, version, reel).status() == 201
}

pub const no_changes = `{"added":[],"removed":[],"changed":[]}`

// The parts list in the JSON of a draft or a release. The helpers below are all views of it.
pub fn rows_in(body: Str) -> List<Row> { json.parse(body).at("parts").decode<List<Row>>() }

pub fn row(reply: Reply, number: Int) -> Row {
  rows_in(reply.body).first_where(listed => listed.number == number) else panic("it isn't listed")
}

// As in "1 spool, 3 pawl".
pub fn numbered(reply: Reply) -> Text {
  rows_in(reply.body).map(listed => "{listed.number} {listed.code}").join(", ")
}

// A part's bubbles with the main one first, as in "pinned 200,145 x3 to 200,200".
pub fn bubbles(reply: Reply, number: Int) -> List<Text> {
  row(reply, number).callouts().map(callout => {
    pin = if callout.is_pinned { "pinned " } else { "" }
    ends = callout.anchors.map(anchor => "{anchor.x},{anchor.y}").join(" ")
    "{pin}{callout.bubble.x},{callout.bubble.y} x{callout.quantity} to {ends}"
  })
}

// Each part's callouts by its code, for comparing layouts whose quantities may differ.
pub fn callouts_in(body: Str) -> Map<Text, Callouts> {
  Map.of(rows_in(body), listed => {
    all = listed.callouts().map(shown => Callout {
      bubble: shown.bubble,
      anchors: shown.anchors,
      is_pinned: shown.is_pinned,
    })

    (listed.code, Callouts { main: all[0], more: copy all[1..] })
  })
}
