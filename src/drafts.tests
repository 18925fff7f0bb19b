import tasks
import server/scenarios { kill, start }
import ./design { Part }
import ./layout { Callout }
import ./samples { at, design_of, part, pawl, spool, spring, square }
import ./shop { delete_pin, hire, numbered, open_shop, put_parts, put_pin, with_server }
import ./state { Reel }

with scenarios

test "a design comes back numbered and laid out" {
  with_server(() => {
    lead = open_shop()
    expect lead.get("/reels/trout/draft").status() == 404
    draft = put_parts(lead, [spool, spring])
    expect draft.int_at("version") == 1 and draft.int_at("clash_count") == 0
    expect draft.json_at("sheet") == `{"width":1000,"height":600}`
    expect draft.int_at("bubble_radius") == 20
    expect draft.json_at("parts.1")
      == `{"number":2,"code":"spring","name":"The spring","quantity":1,"callout":{"bubble":{"x":500,"y":245},"anchors":[{"x":500,"y":300}],"is_pinned":false,"quantity":1},"more_callouts":[]}`
    expect lead.get("/reels/trout/draft").body == draft.body
    expect lead.get("/reels/trout/draft/design").body == json.encode(design_of([spool, spring]))
  })
}

test "numbers and positions last across edits and a crash" {
  with_server(() => {
    lead = open_shop()
    first = put_parts(lead, [spool, spring])
    expect numbered(put_parts(lead, [spool])) == "1 spool"
    kill()
    start([])
    moved = put_parts(lead, [pawl, part("spool", 230, 300)])
    expect numbered(moved) == "1 spool, 3 pawl"
    expect moved.json_at("parts.0.callout.bubble") == first.json_at("parts.0.callout.bubble")
    expect numbered(put_parts(lead, [pawl, spring])) == "2 spring, 3 pawl"
  })
}

test "a design that's refused names its fault, and uses no numbers" {
  with_server(() => {
    lead = open_shop()
    refusal = put_parts(lead, [spool, spring, spool])
    expect refusal.status() == 400 and refusal.text_at("field") == "parts[2].code"
    expect numbered(put_parts(lead, [pawl])) == "1 pawl"
    expect put_parts(lead, [pawl], reel: "bass").status() == 404
  })
}

test "a clash that can't be placed away is listed by its numbers" {
  with_server(() => {
    lead = open_shop()
    _ = put_parts(lead, [pawl])
    draft = put_parts(lead, [spool, part("shim", 200, 300)])
    expect draft.json_at("clashes") == `[{"kind":"pointers_cross","numbers":[2,3]}]`
  })
}

test "so is each of several, however many copies they're between" {
  with_server(() => {
    shapes = [300, 360, 420].map(y => square(300, y))
    draft = put_parts(open_shop(), [spool, spring, pawl].map(drawn => Part { ..drawn, shapes }))
    expect draft.int_at("clash_count") == 3 * 3
  })
}

// Placing so hopeless a design takes more steps than a scene allows, so its callouts are given.
test "a draft lists 200 of its clashes, and counts them all" {
  design = design_of(List.filled_by(21, nth => part("shim-{nth}", 500, 300)))
  design.validate()
  var state = State {}
  state.reels.put("trout", Reel { name: "Trout 3" })
  callouts =
    List.filled(21, Callouts { main: Callout { bubble: at(500, 245), anchors: [at(500, 300)] } })
  save_design(edit state, "trout", 0, Expected {}, design, callouts)
  draft = view(state, "trout")
  expect draft.clashes.size == 200 and draft.clash_count == 21 * 20 / 2
}

test "an edit that names an old version is refused" {
  with_server(() => {
    lead = open_shop()
    expect put_parts(lead, [spool], "?replaces=0").status() == 200
    expect put_parts(lead, [pawl], "?replaces=0").text_at("error") == "draft_changed"
    expect put_parts(lead, [pawl], "?replaces=").status() == 400
    expect put_parts(lead, [pawl], "?replaces=1").status() == 200
  })
}

test "so is a change to a pin" {
  with_server(() => {
    lead = open_shop()
    _ = put_parts(lead, [spool])
    expect put_pin(lead, 1, 100, 100, "?replaces=0").text_at("error") == "draft_changed"
    expect put_pin(lead, 1, 100, 100, "?replaces=1").status() == 200
    expect delete_pin(lead, 1, "?replaces=1").text_at("error") == "draft_changed"
    expect delete_pin(lead, 1, "?replaces=2").status() == 200
  })
}

test "designers who save at once never get one number for different parts" {
  with_server(() => {
    lead = open_shop()
    designers = [lead, hire(lead, "ann", "designer"), hire(lead, "bo", "designer")]
    parts = [spool, spring, pawl]
    replies = simulate(only: [], () => tasks.map_index(3, i => put_parts(designers[i], [parts[i]])))
    expect replies.all(reply => reply.status() == 200 or reply.text_at("error") == "draft_changed")

    numbers =
      replies.filter(reply => reply.status() == 200).map(reply => reply.int_at("parts.0.number"))
    expect numbers.sorted()
      == List.filled_by(lead.get("/reels/trout/draft").int_at("version"), i => i + 1)
  })
}

test "a pinned bubble stays through later designs, and others make way for it" {
  with_server(() => {
    lead = open_shop()
    _ = put_parts(lead, [spool, spring])

    // This is where the spring's bubble is.
    pinned = put_pin(lead, 1, 500, 245)
    expect pinned.int_at("clash_count") == 0 and pinned.int_at("version") == 2
    expect pinned.json_at("parts.1.callout.bubble") != `{"x":500,"y":245}`

    later = put_parts(lead, [part("spool", 20, 580), spring])
    expect later.json_at("parts.0.callout")
      == `{"bubble":{"x":500,"y":245},"anchors":[{"x":20,"y":580}],"is_pinned":true,"quantity":1}`
  })
}

test "pins that clash stay that way until one is taken out" {
  with_server(() => {
    lead = open_shop()
    _ = put_parts(lead, [spool, spring])
    _ = put_pin(lead, 1, 350, 100)
    expect put_pin(lead, 2, 360, 100).json_at("clashes")
      == `[{"kind":"bubbles_overlap","numbers":[1,2]}]`

    unpinned = delete_pin(lead, 2)
    expect unpinned.int_at("clash_count") == 0
    expect unpinned.json_at("parts.0.callout.bubble") == `{"x":350,"y":100}`
  })
}

test "a pin has to be on the sheet, off its anchor and for a part in the draft" {
  with_server(() => {
    lead = open_shop()
    _ = put_parts(lead, [spool, spring])
    _ = put_parts(lead, [spool])
    expect put_pin(lead, 1, 981, 100).text_at("error") == "invalid_pin"
    expect put_pin(lead, 1, 220, 300).text_at("error") == "invalid_pin"
    expect put_pin(lead, 2, 100, 100).status() == 404
    expect lead.get("/reels/trout/draft").int_at("version") == 2
  })
}
