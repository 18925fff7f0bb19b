// Scenes in which the lead renames a reel.
import tasks
import server/scenarios { TestClient, anonymous, kill, start }
import ./printed { Printed }
import ./samples { part, pawl, spool, spring }
import ./shop {
  create_reel, hire, no_changes, numbered, open_shop, post_release, publish, put_parts, put_pin,
  rename, sign_up, with_server,
}

with scenarios

// A drawing has its title twice, as the image's own and above the parts list.
fn title_at(client: TestClient, path: Str) -> Text {
  printed = Printed(client.get("{path}/drawing.svg").body)
  expect printed.lines[0].text == printed.title
  printed.title
}

// Returns the lead, whose reel "heron" is called "Project Heron" and has a pin at version 2.
fn open_with_heron() -> TestClient {
  lead = open_shop("heron", "Projetc Heron")
  expect rename(lead, "Project Heron", "heron").status() == 200
  parts = [part("SPOOL", 300, 300), part("SPRING", 700, 300)]
  expect put_parts(lead, parts, reel: "heron").status() == 200
  expect put_pin(lead, 2, 700, 100, reel: "heron").int_at("version") == 2
  lead
}

test "a reel that has no design can be renamed, and stays out of the public's list" {
  with_server(() => {
    lead = open_shop("heron", "Projetc Heron")
    reply = rename(lead, "Project Heron", "heron")
    expect reply.status() == 200 and reply.body == `{"id":"heron","name":"Project Heron"}`
    expect lead.get("/drafts").json_at("items")
      == `[{"id":"heron","name":"Project Heron","draft_version":0}]`
    expect lead.get("/reels").json_at("items") == "[]"
  })
}

test "a draft takes the new name, and keeps its version, numbers, bubbles and pins" {
  with_server(() => {
    lead = open_with_heron()
    before = lead.get("/reels/heron/draft")
    expect rename(lead, "Heron 2500", "heron").status() == 200

    draft = lead.get("/reels/heron/draft")
    expect draft.text_at("name") == "Heron 2500" and draft.int_at("version") == 2
    expect draft.json_at("parts") == before.json_at("parts")
    expect draft.json_at("parts.1.callout.is_pinned") == "true"
    expect title_at(lead, "/reels/heron/draft") == "Heron 2500, DRAFT 2, not for ordering"
    expect not lead.get("/reels/heron/draft/drawing.svg").contains("Project Heron")
  })
}

test "only the lead renames, with a good name, and a refusal changes nothing" {
  with_server(() => {
    lead = open_with_heron()
    expect rename(lead, "Heron 2500", "heron").status() == 200
    before = lead.get("/reels/heron/draft").body

    expect rename(anonymous(), "Egret", "heron").status() == 401
    for member in [sign_up("bo"), hire(lead, "ann", "designer")] {
      for reel in ["heron", "nothing"] { expect rename(member, "Egret", reel).status() == 403 }
    }

    expect rename(lead, "Egret", "nothing").status() == 404
    for reply in [
      rename(lead, "", "heron"),
      rename(lead, " ", "heron"),
      rename(lead, "n".repeat(81), "heron"),
      lead.put("/reels/heron/name", `{}`),
      lead.put("/reels/heron/name", `{"name":null}`),
      lead.put("/reels/heron/name", `{"name":2500}`),
      rename(lead, "", "nothing"),
    ] {
      expect reply.status() == 400 and reply.text_at("field") == "name"
    }

    expect lead.get("/reels/heron/draft").body == before
    expect lead.get("/drafts").json_at("items")
      == `[{"id":"heron","name":"Heron 2500","draft_version":2}]`
  })
}

test "a name may be 80 characters, have markup in it, or be the one that the reel has" {
  with_server(() => {
    lead = open_with_heron()
    for name in ["é".repeat(80), "Heron <2500> & Co", "Heron <2500> & Co"] {
      reply = rename(lead, name, "heron")
      expect reply.status() == 200 and reply.text_at("name") == name
      expect title_at(lead, "/reels/heron/draft") == "{name}, DRAFT 2, not for ordering"
    }

    expect lead.get("/reels/heron/draft/drawing.svg").body.count("Heron &lt;2500&gt; &amp; Co") == 2
  })
}

test "a new name outlasts a restart and goes out with the next release, and reels may share it" {
  with_server(() => {
    lead = open_with_heron()
    expect rename(lead, "Heron 2500", "heron").status() == 200
    kill()
    start([])
    expect post_release(lead, "P1", 2, "heron").status() == 201

    release = anonymous().get("/reels/heron/releases/P1")
    expect release.text_at("name") == "Heron 2500" and numbered(release) == "1 SPOOL, 2 SPRING"
    expect title_at(anonymous(), "/reels/heron/releases/P1") == "Heron 2500, prototype P1"
    published = `[{"id":"heron","name":"Heron 2500","latest_prototype":"P1"}]`
    expect anonymous().get("/reels").json_at("items") == published

    expect create_reel(lead, "heron-lh", "Left hand").status() == 201
    expect rename(lead, "Heron 2500", "heron-lh").status() == 200
    expect lead.get("/drafts").json_at("items")
      == `[{"id":"heron","name":"Heron 2500","draft_version":2,"latest_prototype":"P1"},{"id":"heron-lh","name":"Heron 2500","draft_version":0}]`
    expect anonymous().get("/reels").json_at("items") == published
  })
}

fn released_pages() -> List<Text> {
  ["P1", "P1/drawing.svg"].map(page => anonymous().get("/reels/trout/releases/{page}").body)
}

test "a release keeps its name, and the same draft can go out again under the new one" {
  with_server(() => {
    lead = open_shop()
    publish(lead, "P1", [spool, spring])
    before = released_pages()
    expect rename(lead, "Heron 2500").status() == 200
    expect released_pages() == before
    expect title_at(anonymous(), "/reels/trout/releases/latest") == "Trout 3, prototype P1"
    expect anonymous().get("/reels").text_at("items.0.name") == "Heron 2500"
    expect lead.get("/reels/trout/draft/changes").body == no_changes

    expect post_release(lead, "P1b", 1).text_at("name") == "Heron 2500"
    expect released_pages() == before
    expect title_at(anonymous(), "/reels/trout/releases/latest") == "Heron 2500, prototype P1b"
    expect anonymous().get("/reels/trout/releases/P1b/changes?since=P1").body
      == `{"since":"P1","prototype":"P1b","added":[],"removed":[],"changed":[]}`
  })
}

test "a rename that races a save loses neither the name nor a number" {
  with_server(() => {
    lead = open_shop()
    ann = hire(lead, "ann", "designer")
    _ = put_parts(ann, [spool, spring])
    replies = simulate(only: [], () => tasks.map_index(2, i => {
      if i == 0 { put_parts(ann, [spool, pawl], "?replaces=1") } else { rename(lead, "Heron") }
    }))

    expect replies.map(reply => reply.status()) == [200, 200]
    draft = put_parts(ann, [pawl, spring], "?replaces=2")
    expect draft.text_at("name") == "Heron" and numbered(draft) == "2 spring, 3 pawl"
  })
}

test "a release that races two renames keeps the name that its reply had" {
  with_server(() => {
    lead = open_shop()
    ann = hire(lead, "ann", "lead")
    _ = put_parts(lead, [spool])
    replies = simulate(only: [], () => tasks.map_index(3, i => match i {
      0 => post_release(lead, "P1", 1)
      1 => rename(lead, "Heron")
      else => rename(ann, "Egret")
    }))

    expect replies.map(reply => reply.status()) == [201, 200, 200]
    expect anonymous().get("/reels").text_at("items.0.name") is "Heron" | "Egret"
    expect anonymous().get("/reels/trout/releases/P1").body == replies[0].body
    expect title_at(anonymous(), "/reels/trout/releases/P1")
      == "{replies[0].text_at("name")}, prototype P1"
  })
}

test "whatever fails, a rename that was confirmed stands, and a release is as it was" {
  with_server(() => {
    lead = open_shop()
    publish(lead, "P1", [spool])
    before = released_pages()
    reply = simulate(() => rename(lead, "Heron"))

    name = lead.get("/reels/trout/draft").text_at("name")
    expect name == "Heron" or (name == "Trout 3" and reply.end is not :status(200))
    expect released_pages() == before
  })
}
