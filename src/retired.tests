import tasks
import server/scenarios { Reply, TestClient, anonymous, kill, start }
import ./names { Name }
import ./old_build { put_old_draft, with_either_build, with_old_build }
import ./samples { design_of, square }
import ./shop {
  create_reel, delete_pin, hire, numbered, open_shop, post_release, publish, put_design, put_parts,
  put_pin, with_server,
}

with scenarios

const spool = Part { code: "SPOOL", name: "Spool", shapes: [square(200, 300)] }
const shim = Part { code: "SHIM", name: "Shim", shapes: [square(500, 300)] }
const spring = Part { code: "A-17", name: "Drag spring", shapes: [square(800, 300)] }
const knob = Part { ..spring, code: "KNOB", name: "Handle knob" }

fn Part.named(self, name: Name) -> Part { Part { ..self, name } }

// Returns the lead. The spring was number 2 in P1, and P2 dropped it.
fn retire_spring() -> TestClient {
  lead = open_shop()
  publish(lead, "P1", [spool, spring])
  publish(lead, "P2", [spool])
  lead
}

fn expect_refused(reply: Reply, field: Str, number: Int, old_name: Str) {
  expect reply.status() == 409 and reply.text_at("error") == "retired_code"
  expect reply.text_at("field") == field
  message = reply.text_at("message")
  expect message.contains("number {number}") and message.contains(old_name)
  expect message.contains("use a new code for a different part")
}

test "a retired spring's number doesn't go to a knob" {
  with_server(() => {
    lead = retire_spring()
    before = lead.get("/reels/trout/draft")
    refusal = put_parts(lead, [spool, shim, spring.named("Handle knob")])
    expect_refused(refusal, "parts[2].code", 2, "Drag spring")
    expect before.int_at("version") == 2 and lead.get("/reels/trout/draft").body == before.body
    expect anonymous().get("/reels/trout/numbers/2").body
      == `{"number":2,"code":"A-17","name":"Drag spring","quantity":1,"prototype":"P1","is_retired":true}`

    // The shim took no number.
    draft = put_parts(lead, [spool, knob])
    expect draft.int_at("version") == 3 and numbered(draft) == "1 SPOOL, 3 KNOB"
  })
}

test "a retired code comes back under its last name, and can be renamed once it's released" {
  with_server(() => {
    lead = retire_spring()
    expect put_parts(lead, [spool, knob]).int_at("version") == 3
    lower_case = put_parts(lead, [spool, spring.named("drag spring")])
    expect_refused(lower_case, "parts[1].code", 2, "Drag spring")

    revised = Part { ..spring, revision: "B", shapes: [square(800, 300, 30)] }
    var design = design_of([spool, revised])
    design.assembly[1].quantity = 2
    back = put_design(lead, design)
    expect back.int_at("version") == 4 and numbered(back) == "1 SPOOL, 2 A-17"

    design.parts[1].name = "Wave spring"
    too_soon = put_design(lead, design)
    expect_refused(too_soon, "parts[1].code", 2, "Drag spring")
    expect post_release(lead, "P3", 4).status() == 201
    expect numbered(put_design(lead, design)) == "1 SPOOL, 2 A-17"
    expect post_release(lead, "P4", 5).status() == 201
    changes = anonymous().get("/reels/trout/releases/P4/changes?since=P3")
    expect changes.int_at("changed.size") == 1 and changes.int_at("changed.0.now.number") == 2
    expect changes.json_at("changed.0.differences") == `["name"]`

    // From now on, only the new name will do.
    publish(lead, "P5", [spool])
    publish(lead, "P6", [spool])
    kill()
    start([])
    expect_refused(put_parts(lead, [spool, spring]), "parts[1].code", 2, "Wave spring")
    expect numbered(put_parts(lead, [spool, spring.named("Wave spring")])) == "1 SPOOL, 2 A-17"
  })
}

test "a code that only another reel has retired, or that only a draft dropped, can be renamed" {
  with_server(() => {
    lead = retire_spring()
    expect create_reel(lead, "bass", "Bass").status() == 201
    expect put_parts(lead, [spool, spring.named("Bail wire")], reel: "bass").status() == 200
    expect post_release(lead, "P1", 1, "bass").status() == 201
    expect numbered(put_parts(lead, [spool, shim], reel: "bass")) == "1 SPOOL, 3 SHIM"
    expect put_parts(lead, [spool], reel: "bass").status() == 200

    draft = put_parts(lead, [spool, spring.named("Bail arm"), shim.named("Washer")], reel: "bass")
    expect numbered(draft) == "1 SPOOL, 2 A-17, 3 SHIM"
    changes = lead.get("/reels/bass/draft/changes")
    expect changes.int_at("changed.size") == 1 and changes.int_at("changed.0.now.number") == 2
    expect changes.json_at("changed.0.differences") == `["name"]`
    expect changes.json_at("added") == `[{"number":3,"code":"SHIM","name":"Washer","quantity":1}]`
  })
}

test "the first retired code in the design is named, unless it's invalid or out of date" {
  with_server(() => {
    lead = open_shop()
    pawl = Part { code: "A", name: "Pawl", shapes: [square(200, 300)] }
    cam = Part { code: "B", name: "Cam", shapes: [square(500, 300)] }
    body = Part { code: "C", name: "Body", shapes: [square(800, 300)] }
    publish(lead, "P1", [pawl, cam, body])
    publish(lead, "P2", [body])
    var parts = [body, cam.named("Knob"), pawl.named("Nut")]
    expect_refused(put_parts(lead, parts), "parts[1].code", 2, "Cam")
    expect put_parts(lead, parts, "?replaces=1").text_at("error") == "draft_changed"

    parts[2].shapes = [square(995, 300)]
    invalid = put_parts(lead, parts)
    expect invalid.status() == 400 and invalid.text_at("error") == "invalid_design"
  })
}

test "the message has the old name just as it was typed, and the log doesn't" {
  with_server(() => {
    name: Name = each(`1/4" \ spring`, "\{number} \{name}", "Ressort à lame\n", "🎣".repeat(80))
    lead = open_shop()
    publish(lead, "P1", [spool, spring.named(name)])
    publish(lead, "P2", [spool])
    since = scenarios.checkpoint()
    expect put_parts(lead, [spool, spring]).text_at("message")
      == "parts[1].code: was retired as number 2, \"{name}\", so use a new code for a different part"
    expect not since.was_logged(name)
  })
}

// The save may read the reel before the release retires the code, and be stored after it.
test "of a release that retires a code and a save that renames it, only one succeeds" {
  with_server(() => {
    lead = open_shop()
    ann = hire(lead, "ann", "designer")
    publish(lead, "P1", [spool, spring])
    expect put_parts(ann, [spool]).status() == 200
    replies = simulate(only: [], () => tasks.map_index(2, i => {
      if i == 0 {
        put_parts(ann, [spool, spring.named("Knob")])
      } else {
        post_release(lead, "P2", 2)
      }
    }))

    if replies[1].status() == 201 {
      expect_refused(replies[0], "parts[1].code", 2, "Drag spring")
      expect numbered(ann.get("/reels/trout/draft")) == "1 SPOOL"
    } else {
      expect replies[0].status() == 200 and replies[1].text_at("error") == "draft_changed"
      expect post_release(lead, "P2", 3).status() == 201
    }
  })
}

test "an older build's draft with a renamed code can be pinned, but not saved again or released" {
  with_either_build(() => {
    lead = retire_spring()
    renamed = [spool, spring.named("Handle knob")]
    with_old_build(() => put_old_draft(lead, design_of(renamed)))

    expect_refused(post_release(lead, "P3", 3), "parts[1].code", 2, "Drag spring")
    expect anonymous().get("/reels/trout/releases/latest").text_at("prototype") == "P2"
    expect_refused(put_parts(lead, renamed), "parts[1].code", 2, "Drag spring")

    has_pin = each(false, true)
    if has_pin {
      expect put_pin(lead, 1, 100, 100).int_at("version") == 4
      expect delete_pin(lead, 1).int_at("version") == 5
      expect_refused(post_release(lead, "P3", 5), "parts[1].code", 2, "Drag spring")
    }

    version = if has_pin { 6 } else { 4 }
    expect put_parts(lead, [spool, knob]).int_at("version") == version
    expect numbered(post_release(lead, "P3", version)) == "1 SPOOL, 3 KNOB"
  })
}

test "a different part that takes over a live code gets its number, and testers are told" {
  with_server(() => {
    lead = open_shop()
    publish(lead, "P1", [spool, samples.part("S", 500, 300)])
    publish(lead, "P2", [spool, samples.rectangle("S", 40, 10, 500, 300).named("Pawl")])
    expect lead.get("/reels/trout/numbers/2").body
      == `{"number":2,"code":"S","name":"Pawl","quantity":1,"prototype":"P2","is_retired":false}`

    changes = lead.get("/reels/trout/releases/P2/changes?since=P1")
    expect changes.json_at("added") == "[]" and changes.json_at("removed") == "[]"
    expect changes.int_at("changed.size") == 1 and changes.text_at("changed.0.now.code") == "S"
    expect changes.json_at("changed.0.differences") == `["name","outline"]`
  })
}
