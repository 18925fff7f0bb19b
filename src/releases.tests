import tasks
import server/scenarios { anonymous }
import ./design { Part }
import ./geometry { Coordinate }
import ./samples { design_of, part, pawl, spool, spring, square }
import ./shop {
  hire, numbered, open_shop, post_release, publish, put_design, put_parts, put_pin, with_server,
}

with scenarios

test "anyone reads a release, which later drafts don't change" {
  with_server(() => {
    lead = open_shop()
    draft = put_parts(lead, [spool, spring])
    expect anonymous().get("/reels/trout/releases").status() == 404
    expect anonymous().get("/reels/trout/releases/latest").status() == 404

    released = post_release(lead, "P1", 1)
    expect released.status() == 201 and released.json_at("parts") == draft.json_at("parts")
    publish(lead, "P2", [spool, pawl])
    _ = put_parts(lead, [pawl])

    expect anonymous().get("/reels/trout/releases/P1").body == released.body
    expect numbered(anonymous().get("/reels/trout/releases/latest")) == "1 spool, 3 pawl"
    page = anonymous().get("/reels/trout/releases?limit=1")
    expect page.text_at("items.0.prototype") == "P2"
    expect anonymous()
        .get("/reels/trout/releases?from={page.text_at("next")}")
        .text_at("items.0.prototype")
      == "P1"
  })
}

test "a release says when it went out, and gives the sizes that its callouts are for" {
  with_server(() => {
    publish(open_shop(), "P1", [spool])
    released = anonymous().get("/reels/trout/releases/P1")
    expect released.text_at("released_at").starts_with("2027-03-01T09:0")
    expect released.json_at("sheet") == `{"width":1000,"height":600}`
    expect released.int_at("bubble_radius") == 20
  })
}

test "each kind of clash blocks release until it's resolved" {
  with_server(() => {
    lead = open_shop()
    _ = put_parts(lead, [spool, spring])
    _ = put_pin(lead, 1, 400, 100)
    (x, y, kind) = each(
      (430, 100, "bubbles_overlap"),
      (200, 100, "pointers_cross"),
      (310, 210, "pointer_through_bubble"),
    )
    expect put_pin(lead, 2, x, y).text_at("clashes.0.kind") == kind
    refusal = post_release(lead, "P1", 3)
    expect refusal.status() == 409 and refusal.text_at("error") == "blocked"

    _ = put_pin(lead, 2, 600, 100)
    expect post_release(lead, "P1", 4).status() == 201
  })
}

const first_two_cross = `[{"kind":"pointers_cross","numbers":[1,2]}]`

test "a pointer within 4 units of another's anchor blocks release" {
  with_server(() => {
    lead = open_shop()
    x: Coordinate = each(301, 304, 305)
    _ = put_parts(lead, [part("A", 300, 300), part("B", x, 400)])
    _ = put_pin(lead, 1, 200, 300)
    expect put_pin(lead, 2, x, 100).json_at("clashes")
      == if x < 305 { first_two_cross } else { "[]" }

    reply = post_release(lead, "P1", 3)
    expect reply.status() == if x < 305 { 409 } else { 201 }
    if x < 305 { expect reply.text_at("error") == "blocked" }
  })
}

test "anchors within 4 units of each other clash, even within one part" {
  with_server(() => {
    lead = open_shop()
    x: Coordinate = each(304, 305)
    expect put_parts(lead, [part("A", 300, 300), part("B", x, 300)]).json_at("clashes")
      == if x == 304 { first_two_cross } else { "[]" }

    pair = Part { ..spool, shapes: [square(300, 300), square(x, 300)] }
    expect put_parts(lead, [pair]).json_at("clashes")
      == if x == 304 { `[{"kind":"pointers_cross","numbers":[3,3]}]` } else { "[]" }
  })
}

test "only the lead releases, once for each prototype, and only the version that they name" {
  with_server(() => {
    lead = open_shop()
    ann = hire(lead, "ann", "designer")
    _ = put_parts(ann, [spool])
    _ = put_parts(ann, [spring])
    expect post_release(ann, "P1", 2).status() == 403
    expect post_release(lead, "P1", 1).text_at("error") == "draft_changed"
    expect post_release(lead, "latest", 2).status() == 400
    expect post_release(lead, "P1", 2).status() == 201
    expect post_release(lead, "P1", 2).text_at("error") == "taken"
  })
}

test "an edit that races a release doesn't go out unseen" {
  with_server(() => {
    lead = open_shop()
    ann = hire(lead, "ann", "designer")
    _ = put_parts(ann, [spool])
    replies = simulate(only: [], () => tasks.map_index(2, i => {
      if i == 0 { put_parts(ann, [spring]) } else { post_release(lead, "P1", 1) }
    }))

    expect replies[0].status() == 200
    published = anonymous().get("/reels/trout/releases/latest")
    if replies[1].status() == 201 {
      expect numbered(published) == "1 spool"
    } else {
      expect replies[1].text_at("error") == "draft_changed" and published.status() == 404
    }
  })
}

test "a tester sees what's different since their own prototype" {
  with_server(() => {
    lead = open_shop()
    publish(lead, "P1", [spool, spring])
    publish(lead, "P2", [spool, spring, part("shim", 100, 100)])
    publish(lead, "P3", [Part { ..spool, revision: "B" }, pawl])

    // The shim came and went, so it's nothing to someone who has P1.
    since_first = anonymous().get("/reels/trout/releases/latest/changes?since=P1")
    expect since_first.text_at("prototype") == "P3"
    expect since_first.json_at("added")
      == `[{"number":4,"code":"pawl","name":"The pawl","quantity":1}]`
    expect since_first.json_at("removed")
      == `[{"number":2,"code":"spring","name":"The spring","quantity":1}]`
    expect since_first.json_at("changed.0.differences") == `["revision"]`
    expect since_first.text_at("changed.0.now.revision") == "B"

    expect anonymous().get("/reels/trout/releases/P3/changes?since=P2").int_at("removed.size") == 2
    expect anonymous().get("/reels/trout/releases/P3/changes?since=P9").status() == 404
  })
}

test "the lead can see the changes before releasing them" {
  with_server(() => {
    lead = open_shop()
    publish(lead, "P1", [spool])
    _ = put_parts(lead, [spool, pawl])
    expect lead.get("/reels/trout/draft/changes").text_at("added.0.code") == "pawl"
    expect anonymous().get("/reels/trout/releases/latest/changes?since=P1").int_at("added.size")
      == 0

    expect post_release(lead, "P2", 2).status() == 201
    expect lead.get("/reels/trout/draft/changes").int_at("added.size") == 0
    expect lead.get("/reels/trout/draft/changes?since=P1").text_at("added.0.code") == "pawl"
  })
}

test "a release and a draft each come as a picture that says which it is" {
  with_server(() => {
    lead = open_shop()
    publish(lead, "P1", [spool])
    _ = put_parts(lead, [pawl])
    image = anonymous().get("/reels/trout/releases/latest/drawing.svg")
    expect image.header("content-type").starts_with("image/svg+xml")
    expect image.contains("Trout 3, prototype P1")
      and image.contains("The spool")
      and not image.contains("The pawl")
    expect lead.get("/reels/trout/draft/drawing.svg").contains("Trout 3, DRAFT 2")
  })
}

// How many of each of five parts a prototype has. It always has a spool too.
type Count = Int where 0 <= it <= 2

fn prototype_with(counts: [Count; 5]) -> List<Part> {
  var parts: List<Part> = [spool]
  for index, count in counts {
    if count == 0 { continue }
    shapes = List.filled_by(count, copy_index => square(300 + 40 * index, 280 + 40 * copy_index))
    parts.insert(0, Part { code: "part-{index}", name: "A part", shapes })
  }

  parts
}

fn codes_in(reply: scenarios.Reply, list: Str, field: Str = "code") -> List<Text> {
  List.filled_by(reply.int_at("{list}.size"), i => reply.text_at("{list}.{i}.{field}")).sorted()
}

test "over any run of prototypes, the published numbers, quantities and changes are right" (
  run: [[Count; 5]; 4],
) {
  with_server(() => {
    lead = open_shop()
    var numbers = Map<Text, Int>(), owners = Map<Int, Text>()
    for step, counts in run {
      parts = prototype_with(counts)
      publish(lead, "P{step}", parts)
      published = anonymous().get("/reels/trout/releases/latest")
      expect codes_in(published, "parts") == parts.map(listed => listed.code).sorted()
      for i in 0..parts.size {
        (number, code) = (published.int_at("parts.{i}.number"), published.text_at("parts.{i}.code"))
        expect numbers.get_or_insert(code, number) == number
          and owners.get_or_insert(number, code) == code
        expect parts.any(
          listed => listed.code == code
            and listed.shapes.size == published.int_at("parts.{i}.quantity")
        )
      }

      var added = List<Text>(), removed = List<Text>(), changed = List<Text>()
      for index, was in run[0] {
        if was == counts[index] { continue }
        edit list = if was == 0 { added } else if counts[index] == 0 { removed } else { changed }
        list.push("part-{index}")
      }

      report = anonymous().get("/reels/trout/releases/latest/changes?since=P0")
      expect codes_in(report, "added") == added and codes_in(report, "removed") == removed
      expect codes_in(report, "changed", "now.code") == changed
    }
  })
}

test "changes need a release to start from, which may be a later one" {
  with_server(() => {
    lead = open_shop()
    _ = put_parts(lead, [part("SPOOL", 200, 300), part("SPRING", 500, 300)])
    expect lead.get("/reels/trout/draft/changes").status() == 404
    expect post_release(lead, "P1", 1).status() == 201

    var design = design_of([part("SPOOL", 200, 300), part("PAWL", 800, 300)])
    design.assembly[0].quantity = 2
    _ = put_design(lead, design)
    expect post_release(lead, "P2", 2).status() == 201

    report = lead.get("/reels/trout/releases/P1/changes?since=P2")
    expect codes_in(report, "added") == ["SPRING"] and codes_in(report, "removed") == ["PAWL"]
    expect codes_in(report, "changed", "now.code") == ["SPOOL"]
    expect report.json_at("changed.0.differences") == `["quantity"]`
    expect report.int_at("changed.0.was.quantity") == 2
      and report.int_at("changed.0.now.quantity") == 1
    expect lead.get("/reels/trout/releases/P1/changes").status() == 400
  })
}

test "codes and prototypes that differ only in case are different" {
  with_server(() => {
    lead = open_shop()
    draft = put_parts(lead, [part("spring", 200, 300), part("SPRING", 500, 300)])
    expect numbered(draft) == "1 spring, 2 SPRING"
    expect ["P1", "p1", "P1"].map(name => post_release(lead, name, 1).status()) == [201, 201, 409]
    expect lead.get("/reels/trout/releases/latest").text_at("prototype") == "p1"
  })
}
