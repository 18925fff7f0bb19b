import random
import tasks
import server/scenarios { anonymous }
import ./design { Design, Part, Shape, Sheet }
import ./geometry { Coordinate, Point, Segment }
import ./samples {
  at, copies, design_of, on_small_sheet, part, pawl, rectangle, spool, spring, square,
}
import ./shop {
  bubbles, callouts_in, delete_pin, hire, numbered, open_shop, post_release, publish, put_design,
  put_parts, put_pin, row, with_server,
}

with scenarios

test "anyone reads a release, which later drafts don't change" {
  with_server(() => {
    lead = open_shop()
    draft = put_parts(lead, [spool, spring])
    expect anonymous().get("/reels/trout/releases").status() == 404
    expect anonymous().get("/reels/trout/releases/latest").status() == 404

    released = post_release(lead, "P1", 1)
    expect released.status() == 201 and released.json_at("parts") == draft.json_at("parts")
    publish(lead, "P2", [spool, pawl])
    _ = put_parts(lead, [pawl])

    expect anonymous().get("/reels/trout/releases/P1").body == released.body
    expect numbered(anonymous().get("/reels/trout/releases/latest")) == "1 spool, 3 pawl"
    page = anonymous().get("/reels/trout/releases?limit=1")
    expect page.text_at("items.0.prototype") == "P2"
    expect anonymous()
        .get("/reels/trout/releases?from={page.text_at("next")}")
        .text_at("items.0.prototype")
      == "P1"
  })
}

test "a release says when it went out, and gives the sizes that its callouts are for" {
  with_server(() => {
    publish(open_shop(), "P1", [spool])
    released = anonymous().get("/reels/trout/releases/P1")
    expect released.text_at("released_at").starts_with("2027-03-01T09:0")
    expect released.json_at("sheet") == `{"width":1000,"height":600}`
    expect released.int_at("bubble_radius") == 20
  })
}

test "each kind of clash blocks release until it's resolved" {
  with_server(() => {
    lead = open_shop()
    _ = put_parts(lead, [spool, spring])
    _ = put_pin(lead, 1, 400, 100)
    (x, y, kind) = each(
      (430, 100, "bubbles_overlap"),
      (200, 100, "pointers_cross"),
      (310, 210, "pointer_through_bubble"),
    )
    expect put_pin(lead, 2, x, y).text_at("clashes.0.kind") == kind
    refusal = post_release(lead, "P1", 3)
    expect refusal.status() == 409 and refusal.text_at("error") == "blocked"

    _ = put_pin(lead, 2, 600, 100)
    expect post_release(lead, "P1", 4).status() == 201
  })
}

test "placing keeps a pointer off another part's dot" {
  with_server(() => {
    lead = open_shop()
    publish(lead, "P1", [part("SPRING", 300, 300)])
    draft = put_parts(lead, [part("SPRING", 300, 400), part("SHIM", 302, 330)])
    expect draft.int_at("clash_count") == 0
    for (index, anchor, dot) in [(0, at(300, 400), at(302, 330)), (1, at(302, 330), at(300, 400))] {
      bubble = json.decode<Point>(draft.json_at("parts.{index}.callout.bubble"))
      expect not Segment { from: bubble, to: anchor }.passes_within(4, dot)
    }

    expect post_release(lead, "P2", 2).status() == 201
  })
}

const first_two_cross = `[{"kind":"pointers_cross","numbers":[1,2]}]`

test "a pointer within 4 units of another's anchor blocks release" {
  with_server(() => {
    lead = open_shop()
    x: Coordinate = each(301, 304, 305)
    _ = put_parts(lead, [part("A", 300, 300), part("B", x, 400)])
    _ = put_pin(lead, 1, 200, 300)
    expect put_pin(lead, 2, x, 100).json_at("clashes")
      == if x < 305 { first_two_cross } else { "[]" }

    reply = post_release(lead, "P1", 3)
    expect reply.status() == if x < 305 { 409 } else { 201 }
    if x < 305 { expect reply.text_at("error") == "blocked" }
  })
}

test "anchors within 4 units of each other clash, even within one part" {
  with_server(() => {
    lead = open_shop()
    x: Coordinate = each(304, 305)
    expect put_parts(lead, [part("A", 300, 300), part("B", x, 300)]).json_at("clashes")
      == if x == 304 { first_two_cross } else { "[]" }

    pair = Part { ..spool, shapes: [square(300, 300), square(x, 300)] }
    expect put_parts(lead, [pair]).json_at("clashes")
      == if x == 304 { `[{"kind":"pointers_cross","numbers":[3,3]}]` } else { "[]" }
  })
}

test "a washer can go on the other side of its spring" {
  with_server(() => {
    lead = open_shop()
    y: Coordinate = each(321, 340, 380)
    _ = put_parts(lead, [part("WASHER", 300, 300), part("SPRING", 300, y), part("SPOOL", 800, 300)])
    if each(true, false) { expect post_release(lead, "P1", 1).status() == 201 }

    draft =
      put_parts(lead, [part("WASHER", 300, y), part("SPRING", 300, 300), part("SPOOL", 800, 300)])
    expect draft.int_at("clash_count") == 0 and bubbles(draft, 3) == ["800,245 x1 to 800,300"]
    expect post_release(lead, "P2", 2).status() == 201
  })
}

test "only the lead releases, once for each prototype, and only the version that they name" {
  with_server(() => {
    lead = open_shop()
    ann = hire(lead, "ann", "designer")
    _ = put_parts(ann, [spool])
    _ = put_parts(ann, [spring])
    expect post_release(ann, "P1", 2).status() == 403
    expect post_release(lead, "P1", 1).text_at("error") == "draft_changed"
    expect post_release(lead, "latest", 2).status() == 400
    expect post_release(lead, "P1", 2).status() == 201
    expect post_release(lead, "P1", 2).text_at("error") == "taken"
  })
}

test "an edit that races a release doesn't go out unseen" {
  with_server(() => {
    lead = open_shop()
    ann = hire(lead, "ann", "designer")
    _ = put_parts(ann, [spool])
    replies = simulate(only: [], () => tasks.map_index(2, i => {
      if i == 0 { put_parts(ann, [spring]) } else { post_release(lead, "P1", 1) }
    }))

    expect replies[0].status() == 200
    published = anonymous().get("/reels/trout/releases/latest")
    if replies[1].status() == 201 {
      expect numbered(published) == "1 spool"
    } else {
      expect replies[1].text_at("error") == "draft_changed" and published.status() == 404
    }
  })
}

test "a mistaken draft doesn't cost a bubble its released place" {
  with_server(() => {
    lead = open_shop()
    _ = put_parts(lead, [spool])
    released = put_pin(lead, 1, 120, 380).json_at("parts.0.callout.bubble")
    _ = delete_pin(lead, 1)
    expect post_release(lead, "P1", 3).status() == 201
    expect put_parts(lead, [part("spool", 900, 100)]).json_at("parts.0.callout.bubble") != released
    expect put_parts(lead, [spool]).json_at("parts.0.callout.bubble") == released
  })
}

test "a bubble goes back to its released place once that's free, or its pin is taken out" {
  with_server(() => {
    lead = open_shop()
    (a, released) = (part("A", 300, 300), "300,245 x1 to 300,300")
    publish(lead, "P1", [a])
    expect row(put_parts(lead, [a, part("B", 300, 245)]), 1).callout.bubble != at(300, 245)
    parts = [a, part("B", 800, 300)]
    expect bubbles(put_parts(lead, parts), 1) == [released]

    _ = put_pin(lead, 1, 400, 300)
    expect bubbles(put_parts(lead, parts), 1) == ["pinned 400,300 x1 to 300,300"]
    expect bubbles(delete_pin(lead, 1), 1) == [released]
  })
}

fn washers_and_screws(across: Int, down: Int) -> List<Part> {
  screws = copies("SCREW", [450, 530].map(x => at(x + across, 300 + down)))
  List.filled_by(6, i => part("W{i}", 100 + 50 * i + across, 300 + down)) + [screws]
}

test "undoing a trial puts every bubble back" {
  with_server(() => {
    lead = open_shop()
    _ = put_parts(lead, washers_and_screws(0, 0))
    released = post_release(lead, "P1", 1)
    (across, down) = each((0, -55), (0, -250), (200, 0))
    expect put_parts(lead, washers_and_screws(across, down)).status() == 200
    expect put_parts(lead, washers_and_screws(0, 0)).json_at("parts") == released.json_at("parts")
  })
}

test "changing a quantity moves no bubble, even on a crowded sheet" {
  with_server(() => {
    lead = open_shop()
    var design = on_small_sheet([
      rectangle("A", 40, 40, 100, 150),
      rectangle("B", 80, 80, 160, 80),
      rectangle("C", 40, 40, 50, 110),
      rectangle("D", 40, 40, 50, 50),
    ])
    _ = put_design(lead, design)
    released = post_release(lead, "P1", 1)
    design.assembly[0].quantity = 2
    expect callouts_in(put_design(lead, design).body) == callouts_in(released.body)
  })
}

// The seed shuffles the parts, and chooses which are left out.
fn selection_from(design: Design, seed: u64) -> Design {
  var parts = copy design.parts[..], rng = random.new(seed)
  rng.shuffle(edit parts)
  on_small_sheet(parts[rng.below(3)..])
}

test "while no part is new or redrawn, every bubble stays where it was released" (
  seed: u64,
  edits: [u64; 3],
) {
  set_time_limit(120s)
  var rng = random.new(seed)
  design = on_small_sheet(List.filled_by(5, i => {
    (x, y, side) = (40 + rng.below(121), 40 + rng.below(121), 20 + 2 * rng.below(31))
    rectangle("part-{i}", side, side, x, y)
  }))

  with_server(() => {
    lead = open_shop()
    if put_design(lead, design).int_at("clash_count") > 0 { return }
    released = callouts_in(post_release(lead, "P1", 1).body)
    for edit_seed in edits {
      draft = put_design(lead, selection_from(design, edit_seed))
      expect draft.int_at("clash_count") == 0
      for code, own in callouts_in(draft.body) { expect own == released[code] }
    }
  })
}

test "a tester sees what's different since their own prototype" {
  with_server(() => {
    lead = open_shop()
    publish(lead, "P1", [spool, spring])
    publish(lead, "P2", [spool, spring, part("shim", 100, 100)])
    publish(lead, "P3", [Part { ..spool, revision: "B" }, pawl])

    // The shim came and went, so it's nothing to someone who has P1.
    since_first = anonymous().get("/reels/trout/releases/latest/changes?since=P1")
    expect since_first.text_at("prototype") == "P3"
    expect since_first.json_at("added")
      == `[{"number":4,"code":"pawl","name":"The pawl","quantity":1}]`
    expect since_first.json_at("removed")
      == `[{"number":2,"code":"spring","name":"The spring","quantity":1}]`
    expect since_first.json_at("changed.0.differences") == `["revision"]`
    expect since_first.text_at("changed.0.now.revision") == "B"

    expect anonymous().get("/reels/trout/releases/P3/changes?since=P2").int_at("removed.size") == 2
    expect anonymous().get("/reels/trout/releases/P3/changes?since=P9").status() == 404
  })
}

fn spring_with(corners: [(Coordinate, Coordinate)]) -> Part {
  shape = Shape { outline: corners.map(((x, y)) => at(x, y)), anchor: at(300, 300) }
  Part { ..spring, shapes: [shape] }
}

// What testers are told if a square that repeats its first corner is released with these corners.
fn changes_to_square(corners: [(Coordinate, Coordinate)]) -> scenarios.Reply {
  lead = open_shop()
  publish(lead, "P1", [spring_with([(290, 290), (310, 290), (310, 310), (290, 310), (290, 290)])])
  publish(lead, "P2", [spring_with(corners)])

  // The corners are kept as they were sent.
  expect lead.get("/reels/trout/draft/design").body
    == json.encode(design_of([spring_with(corners)]))
  points = corners.map(((x, y)) => "{x},{y}").join(" ")
  expect anonymous().get("/reels/trout/releases/P2/drawing.svg").body.contains("\"{points}\"")
  anonymous().get("/reels/trout/releases/P2/changes?since=P1")
}

test "corners that repeat or lie along a side aren't a change" {
  with_server(() => {
    report = changes_to_square(
      each<List<(Coordinate, Coordinate)>>(
        [(310, 290), (310, 310), (290, 310), (290, 290), (310, 290)],
        [(290, 290), (310, 290), (310, 310), (290, 310)],
        [(290, 290), (310, 290), (310, 290), (310, 310), (290, 310)],
        [(300, 290), (290, 290), (290, 310), (310, 310), (310, 290), (300, 290)],
      )
    )

    expect ["added", "removed", "changed"].all(list => report.json_at(list) == "[]")
  })
}

test "a corner that's just off a side is, and so is a spike along one" {
  with_server(() => {
    corner: (Coordinate, Coordinate) = each((300, 289), (320, 290))
    report = changes_to_square([(290, 290), corner, (310, 290), (310, 310), (290, 310)])
    expect report.json_at("changed.0.differences") == `["outline"]`
  })
}

test "the lead can see the changes before releasing them" {
  with_server(() => {
    lead = open_shop()
    publish(lead, "P1", [spool])
    _ = put_parts(lead, [spool, pawl])
    expect lead.get("/reels/trout/draft/changes").text_at("added.0.code") == "pawl"
    expect anonymous().get("/reels/trout/releases/latest/changes?since=P1").int_at("added.size")
      == 0

    expect post_release(lead, "P2", 2).status() == 201
    expect lead.get("/reels/trout/draft/changes").int_at("added.size") == 0
    expect lead.get("/reels/trout/draft/changes?since=P1").text_at("added.0.code") == "pawl"
  })
}

test "a release and a draft each come as a picture that says which it is" {
  with_server(() => {
    lead = open_shop()
    publish(lead, "P1", [spool])
    _ = put_parts(lead, [pawl])
    image = anonymous().get("/reels/trout/releases/latest/drawing.svg")
    expect image.header("content-type").starts_with("image/svg+xml")
    expect image.contains("Trout 3, prototype P1")
      and image.contains("The spool")
      and not image.contains("The pawl")
    expect lead.get("/reels/trout/draft/drawing.svg").contains("Trout 3, DRAFT 2")
  })
}

// How many of each of five parts a prototype has. It always has a spool too.
type Count = Int where 0 <= it <= 2

fn prototype_with(counts: [Count; 5]) -> List<Part> {
  var parts: List<Part> = [spool]
  for index, count in counts {
    if count == 0 { continue }
    shapes = List.filled_by(count, copy_index => square(300 + 40 * index, 280 + 40 * copy_index))
    parts.insert(0, Part { code: "part-{index}", name: "A part", shapes })
  }

  parts
}

fn codes_in(reply: scenarios.Reply, list: Str, field: Str = "code") -> List<Text> {
  List.filled_by(reply.int_at("{list}.size"), i => reply.text_at("{list}.{i}.{field}")).sorted()
}

test "over any run of prototypes, the published numbers, quantities and changes are right" (
  run: [[Count; 5]; 4],
) {
  with_server(() => {
    lead = open_shop()
    var numbers = Map<Text, Int>(), owners = Map<Int, Text>()
    for step, counts in run {
      parts = prototype_with(counts)
      publish(lead, "P{step}", parts)
      published = anonymous().get("/reels/trout/releases/latest")
      expect codes_in(published, "parts") == parts.map(listed => listed.code).sorted()
      for i in 0..parts.size {
        (number, code) = (published.int_at("parts.{i}.number"), published.text_at("parts.{i}.code"))
        expect numbers.get_or_insert(code, number) == number
          and owners.get_or_insert(number, code) == code
        expect parts.any(
          listed => listed.code == code
            and listed.shapes.size == published.int_at("parts.{i}.quantity")
        )
      }

      var added = List<Text>(), removed = List<Text>(), changed = List<Text>()
      for index, was in run[0] {
        if was == counts[index] { continue }
        edit list = if was == 0 { added } else if counts[index] == 0 { removed } else { changed }
        list.push("part-{index}")
      }

      report = anonymous().get("/reels/trout/releases/latest/changes?since=P0")
      expect codes_in(report, "added") == added and codes_in(report, "removed") == removed
      expect codes_in(report, "changed", "now.code") == changed
    }
  })
}

test "changes need a release to start from, which may be a later one" {
  with_server(() => {
    lead = open_shop()
    _ = put_parts(lead, [part("SPOOL", 200, 300), part("SPRING", 500, 300)])
    expect lead.get("/reels/trout/draft/changes").status() == 404
    expect post_release(lead, "P1", 1).status() == 201

    var design = design_of([part("SPOOL", 200, 300), part("PAWL", 800, 300)])
    design.assembly[0].quantity = 2
    _ = put_design(lead, design)
    expect post_release(lead, "P2", 2).status() == 201

    report = lead.get("/reels/trout/releases/P1/changes?since=P2")
    expect codes_in(report, "added") == ["SPRING"] and codes_in(report, "removed") == ["PAWL"]
    expect codes_in(report, "changed", "now.code") == ["SPOOL"]
    expect report.json_at("changed.0.differences") == `["quantity"]`
    expect report.int_at("changed.0.was.quantity") == 2
      and report.int_at("changed.0.now.quantity") == 1
    expect lead.get("/reels/trout/releases/P1/changes").status() == 400
  })
}

test "codes and prototypes that differ only in case are different" {
  with_server(() => {
    lead = open_shop()
    draft = put_parts(lead, [part("spring", 200, 300), part("SPRING", 500, 300)])
    expect numbered(draft) == "1 spring, 2 SPRING"
    expect ["P1", "p1", "P1"].map(name => post_release(lead, name, 1).status()) == [201, 201, 409]
    expect lead.get("/reels/trout/releases/latest").text_at("prototype") == "p1"
  })
}
