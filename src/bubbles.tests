// Scenes on where bubbles go, and on parts that need several. returns.tests has those on going
// back.
import json
import tasks
import server/scenarios { TestClient, anonymous, kill, start }
import ./design { Part, Shape }
import ./geometry { Coordinate, Point, Segment }
import ./printed { Printed }
import ./samples {
  at, design_of, pair_bubble, part, spool_and_screws, spool_bubble, square, three_screws,
}
import ./shop {
  bubbles, delete_pin, hire, no_changes, open_shop, post_release, publish, put_design, put_parts,
  put_pin, row, with_server,
}

with scenarios

const four_screws: List<Point> = three_screws + [at(200, 900)]

fn draft_image(client: TestClient) -> Printed {
  Printed(client.get("/reels/trout/draft/drawing.svg").body)
}

test "placing keeps a pointer off another part's dot" {
  with_server(() => {
    lead = open_shop()
    publish(lead, "P1", [part("SPRING", 300, 300)])
    draft = put_parts(lead, [part("SPRING", 300, 400), part("SHIM", 302, 330)])
    expect draft.int_at("clash_count") == 0
    for (index, anchor, dot) in [(0, at(300, 400), at(302, 330)), (1, at(302, 330), at(300, 400))] {
      bubble = json.decode<Point>(draft.json_at("parts.{index}.callout.bubble"))
      expect not Segment { from: bubble, to: anchor }.passes_within(4, dot)
    }

    expect post_release(lead, "P2", 2).status() == 201
  })
}

test "a washer can go on the other side of its spring" {
  with_server(() => {
    lead = open_shop()
    y: Coordinate = each(321, 340, 380)
    _ = put_parts(lead, [part("WASHER", 300, 300), part("SPRING", 300, y), part("SPOOL", 800, 300)])
    if each(true, false) { expect post_release(lead, "P1", 1).status() == 201 }

    draft =
      put_parts(lead, [part("WASHER", 300, y), part("SPRING", 300, 300), part("SPOOL", 800, 300)])
    expect draft.int_at("clash_count") == 0 and bubbles(draft, 3) == ["800,245 x1 to 800,300"]
    expect post_release(lead, "P2", 2).status() == 201
  })
}

test "copies that are far off share a further bubble, and the main one shows the rest" {
  with_server(() => {
    lead = open_shop()
    draft = put_design(lead, spool_and_screws(three_screws))
    expect bubbles(draft, 1) == [spool_bubble] and draft.json_at("parts.0.more_callouts") == "[]"
    expect bubbles(draft, 2) == ["200,145 x3 to 200,200", pair_bubble]
      and row(draft, 2).quantity == 5
    expect draft.json_at("parts.1.more_callouts")
      == `[{"bubble":{"x":1700,"y":145},"anchors":[{"x":1700,"y":200},{"x":1780,"y":200}],"is_pinned":false,"quantity":2}]`

    image = draft_image(lead)
    expect image.bubbles.map(bubble => bubble.labels) == [["1"], ["2", "×3"], ["2", "×2"]]
    expect image.pointers.size == 4
    expect image.parts_list().map(listing => listing.quantity) == [1, 5]
    expect post_release(lead, "P1", 1).json_at("parts") == draft.json_at("parts")
  })
}

test "reordering copies or drawing another moves no bubble, and isn't a change" {
  with_server(() => {
    lead = open_shop()
    first = put_design(lead, spool_and_screws(three_screws))
    expect post_release(lead, "P1", 1).status() == 201
    reversed = put_design(lead, spool_and_screws(three_screws.reversed()))
    expect reversed.json_at("parts") == first.json_at("parts")

    draft = put_design(lead, spool_and_screws(four_screws))
    expect bubbles(draft, 1) == [spool_bubble]
    expect bubbles(draft, 2) == ["200,145 x2 to 200,200", pair_bubble, "200,845 x1 to 200,900"]
    expect lead.get("/reels/trout/draft/changes").body == no_changes
  })
}

// Something in a drag stack, seen from the side.
fn upright(x: Int) -> Shape {
  Shape {
    outline: [at(x - 5, 240), at(x + 5, 240), at(x + 5, 360), at(x - 5, 360)],
    anchor: at(x, 300),
  }
}

test "copies that are hemmed in get pointers, and those on one anchor share theirs" {
  with_server(() => {
    lead = open_shop()
    draft = put_design(lead, design_of([
      Part { code: "WASHER", name: "Washer", shapes: [400, 480, 560].map(upright) },
      Part { code: "DISC", name: "Disc", shapes: [440, 520].map(upright) },
      Part {
        code: "CLIP",
        name: "Clip",
        shapes: [square(900, 100), square(900, 100), square(100, 500)],
      },
    ]))

    expect draft.int_at("clash_count") == 0
    expect draft_image(lead).dots.sorted()
      == [at(100, 500)] + [400, 440, 480, 520, 560].map(x => at(x, 300)) + [at(900, 100)]
    expect [1, 2].map(n => row(draft, n).callouts().sum(callout => callout.quantity)) == [3, 2]
    expect bubbles(draft, 3) == ["900,45 x2 to 900,100", "100,445 x1 to 100,500"]
  })
}

test "a copy gets its pointer even if that makes a clash" {
  with_server(() => {
    lead = open_shop()
    draft = put_design(lead, spool_and_screws([at(200, 200), at(1_000, 800)]))
    expect row(draft, 2).more_callouts.map(further => further.anchors) == [[at(1_000, 800)]]
    expect draft.json_at("clashes") == `[{"kind":"pointers_cross","numbers":[1,2]}]`
    expect post_release(lead, "P1", 1).text_at("error") == "blocked"
  })
}

// Returns the lead, whose draft has four screws and is at version 2. P1 has the first three.
fn open_with_four_screws() -> TestClient {
  lead = open_shop()
  _ = put_design(lead, spool_and_screws(three_screws))
  expect post_release(lead, "P1", 1).status() == 201
  _ = put_design(lead, spool_and_screws(four_screws))
  lead
}

test "a pin acts on the bubble of the copy that it names" {
  with_server(() => {
    lead = open_with_four_screws()
    draft = put_pin(lead, 2, 300, 800, "?copy=3")
    expect bubbles(draft, 1) == [spool_bubble]
    expect bubbles(draft, 2)
      == ["200,145 x2 to 200,200", pair_bubble, "pinned 300,800 x1 to 200,900"]

    for query in ["?copy=4", "?copy=-1"] {
      expect put_pin(lead, 2, 300, 800, query).status() == 404
      expect delete_pin(lead, 2, query).status() == 404
    }

    for (x, y) in [(205, 900), (200, 981)] {
      refusal = put_pin(lead, 2, x, y, "?copy=3")
      expect refusal.status() == 400 and refusal.text_at("error") == "invalid_pin"
    }

    for query in ["?copy=", "?copy=last"] {
      expect put_pin(lead, 2, 300, 800, query).status() == 400
    }

    expect put_pin(lead, 2, 300, 800, "?copy=3&replaces=2").text_at("error") == "draft_changed"
    expect lead.get("/reels/trout/draft").body == draft.body
  })
}

test "two bubbles of one part clash like any others" {
  with_server(() => {
    lead = open_with_four_screws()
    _ = put_pin(lead, 2, 300, 800, "?copy=3")
    _ = put_pin(lead, 2, 200, 530)
    draft = put_pin(lead, 2, 200, 570, "?copy=3")
    expect draft.int_at("clash_count") == 1
    expect draft.json_at("clashes") == `[{"kind":"bubbles_overlap","numbers":[2,2]}]`
    red = draft_image(lead).bubbles.filter(bubble => bubble.color == "#c4161c")
    expect red.map(bubble => bubble.center) == [at(200, 530), at(200, 570)]
    refusal = post_release(lead, "P2", 5)
    expect refusal.status() == 409 and refusal.text_at("error") == "blocked"

    expect put_pin(lead, 2, 200, 571, "?copy=3").int_at("clash_count") == 0
    expect post_release(lead, "P2", 6).status() == 201
    kill()
    start([])
    released = anonymous().get("/reels/trout/releases/P2")
    expect bubbles(released, 1) == [spool_bubble]
    expect bubbles(released, 2)
      == ["pinned 200,530 x2 to 200,200", pair_bubble, "pinned 200,571 x1 to 200,900"]
  })
}

test "a pinned main bubble goes with its last copy, and the first copy's takes over" {
  with_server(() => {
    lead = open_with_four_screws()
    _ = put_pin(lead, 2, 200, 530)
    _ = put_pin(lead, 2, 200, 571, "?copy=3")
    expect post_release(lead, "P2", 4).status() == 201

    main = "1700,145 x4 to 1700,200 1780,200"
    expect bubbles(put_design(lead, spool_and_screws(four_screws[1..])), 2)
      == [main, "pinned 200,571 x1 to 200,900"]
    expect bubbles(delete_pin(lead, 2), 2) == [main, "pinned 200,571 x1 to 200,900"]
    expect bubbles(delete_pin(lead, 2, "?copy=2"), 2) == [main, "200,571 x1 to 200,900"]
  })
}

test "a copy that's swapped for another in one save has moved, and in two saves it hasn't" {
  with_server(() => {
    lead = open_shop()
    _ = put_design(lead, spool_and_screws(three_screws))
    _ = put_pin(lead, 2, 200, 530)
    is_released = each(false, true)
    if is_released { expect post_release(lead, "P1", 2).status() == 201 }

    // A released place is used again, but without its pin.
    new_place = if is_released { "200,530" } else { "200,845" }
    takes_two_saves = each(false, true)
    if takes_two_saves { _ = put_design(lead, spool_and_screws(three_screws[1..])) }
    expect bubbles(put_design(lead, spool_and_screws(four_screws[1..])), 2)
      == if takes_two_saves {
        ["1700,145 x4 to 1700,200 1780,200", "{new_place} x1 to 200,900"]
      } else {
        ["pinned 200,530 x3 to 200,900", pair_bubble]
      }
  })
}

test "a part's only copy loses its pin if the part is left out for a save" {
  with_server(() => {
    lead = open_shop()
    _ = put_design(lead, spool_and_screws([at(200, 200)]))
    _ = put_pin(lead, 2, 200, 530)
    _ = put_design(lead, design_of([part("SPOOL", 500, 300)]))
    draft = put_design(lead, spool_and_screws([at(200, 900)]))
    expect draft.int_at("parts.1.number") == 2 and bubbles(draft, 2) == ["200,845 x5 to 200,900"]
  })
}

test "a pinned bubble keeps its copy from any distance, and others only while it can reach them" {
  with_server(() => {
    lead = open_shop()
    _ = put_design(lead, spool_and_screws(three_screws))
    main = "200,145 x3 to 200,200"
    expect bubbles(put_pin(lead, 2, 1_720, 400, "?copy=2"), 2)
      == [main, "pinned 1720,400 x2 to 1780,200 1700,200"]

    // The second is beside the main one's copy, and the third covers the pair's other anchor.
    (x, y) = each((1_700, 900), (200, 300), (1_700, 215))
    draft = put_pin(lead, 2, x, y, "?copy=2")
    expect row(draft, 2).callouts().map(callout => (callout.anchors, callout.is_pinned))
      == [([three_screws[0]], false), ([three_screws[1]], false), ([three_screws[2]], true)]
    expect row(draft, 2).more_callouts[1].bubble == at(x, y)
    expect bubbles(put_design(lead, spool_and_screws(three_screws)), 2) == bubbles(draft, 2)
  })
}

test "with no copy named, the main bubble points at the nearest of its own that it doesn't cover" {
  with_server(() => {
    lead = open_shop()
    _ = put_design(lead, spool_and_screws([at(1_700, 200), at(1_780, 200), at(200, 200)]))
    (x, y, nearest) = each((1_790, 900, 1_780), (200, 300, 1_700), (1_780, 215, 1_700))
    main = row(put_pin(lead, 2, x, y), 2).callout
    expect main.is_pinned and main.bubble == at(x, y) and main.anchors == [at(nearest, 200)]

    // The part has other copies, but they aren't this bubble's.
    expect put_pin(lead, 2, nearest, 210).text_at("error") == "invalid_pin"
  })
}

test "a pin that races a reordering acts on the copy that was at its index" {
  with_server(() => {
    lead = open_with_four_screws()
    ann = hire(lead, "ann", "designer")
    replies = simulate(only: [], () => tasks.map_index(2, i => {
      if i == 0 {
        put_pin(lead, 2, 400, 550, "?copy=3")
      } else {
        put_design(ann, spool_and_screws(four_screws.reversed()))
      }
    }))

    expect replies.all(reply => reply.status() == 200 or reply.text_at("error") == "draft_changed")
    pinned = row(lead.get("/reels/trout/draft"), 2).callouts().filter(callout => callout.is_pinned)
    if replies[0].status() != 200 {
      expect pinned.is_empty()
      return
    }

    was_first = replies[0].int_at("version") == 3
    expect pinned.map(callout => callout.anchors) == [[four_screws[if was_first { 3 } else { 0 }]]]
  })
}
