// Scenes for parts that need several bubbles.
import json { Json }
import server/scenarios { Reply, TestClient }
import ./design { Design, Line, Part, Shape, Sheet }
import ./drawing { Row }
import ./geometry { Point }
import ./printed { Printed }
import ./samples { at, design_of, part, square }
import ./shop { open_shop, post_release, with_server }

with scenarios

const no_changes = `{"added":[],"removed":[],"changed":[]}`

// One screw by itself, and a pair that's far off.
const three_screws: List<Point> = [at(200, 200), at(1_700, 200), at(1_780, 200)]
const four_screws: List<Point> = three_screws + [at(200, 900)]

// The spool is number 1. The screw is number 2, and five are listed.
fn reel_with(screws: [Point]) -> Design {
  Design {
    sheet: Sheet { width: 2_000, height: 1_000 },
    parts: [
      part("SPOOL", 1_000, 800),
      Part { ..part("SCREW", 200, 200), shapes: screws.map(screw => square(screw.x, screw.y)) },
    ],
    assembly: [
      Line { part: "SPOOL", quantity: 1 },
      Line { part: "SCREW", quantity: 2 },
      Line { part: "SCREW", quantity: 3 },
    ],
  }
}

fn put_design(client: TestClient, design: Design) -> Reply {
  client.put("/reels/trout/draft/design", json.encode(design))
}

fn row(reply: Reply, number: Int) -> Row { json.decode<Row>(reply.json_at("parts.{number - 1}")) }

// A part's bubbles with the main one first, as in "pinned 200,145 x3 to 200,200".
fn bubbles(reply: Reply, number: Int = 2) -> List<Text> {
  row(reply, number).callouts().map(callout => {
    pin = if callout.is_pinned { "pinned " } else { "" }
    ends = callout.anchors.map(anchor => "{anchor.x},{anchor.y}").join(" ")
    "{pin}{callout.bubble.x},{callout.bubble.y} x{callout.quantity} to {ends}"
  })
}

fn draft_image(client: TestClient) -> Printed {
  Printed(client.get("/reels/trout/draft/drawing.svg").body)
}

const spool_bubble = "1000,745 x1 to 1000,800"
const pair_bubble = "1700,145 x2 to 1700,200 1780,200"

test "copies that are far off share a further bubble, and the main one shows the rest" {
  with_server(() => {
    lead = open_shop()
    draft = put_design(lead, reel_with(three_screws))
    expect bubbles(draft, 1) == [spool_bubble] and draft.json_at("parts.0.more_callouts") == "[]"
    expect bubbles(draft) == ["200,145 x3 to 200,200", pair_bubble] and row(draft, 2).quantity == 5
    expect draft.json_at("parts.1.more_callouts")
      == `[{"bubble":{"x":1700,"y":145},"anchors":[{"x":1700,"y":200},{"x":1780,"y":200}],"is_pinned":false,"quantity":2}]`

    image = draft_image(lead)
    expect image.bubbles.map(bubble => bubble.labels) == [["1"], ["2", "×3"], ["2", "×2"]]
    expect image.pointers.size == 4
    expect image.parts_list().map(listing => listing.quantity) == [1, 5]
    expect post_release(lead, "P1", 1).json_at("parts") == draft.json_at("parts")
  })
}

test "reordering copies or drawing another moves no bubble, and isn't a change" {
  with_server(() => {
    lead = open_shop()
    first = put_design(lead, reel_with(three_screws))
    expect post_release(lead, "P1", 1).status() == 201
    reversed = put_design(lead, reel_with(three_screws.reversed()))
    expect reversed.json_at("parts") == first.json_at("parts")

    draft = put_design(lead, reel_with(four_screws))
    expect bubbles(draft, 1) == [spool_bubble]
    expect bubbles(draft) == ["200,145 x2 to 200,200", pair_bubble, "200,845 x1 to 200,900"]
    expect lead.get("/reels/trout/draft/changes").body == no_changes
  })
}

// Something in a drag stack, seen from the side.
fn upright(x: Int) -> Shape {
  Shape {
    outline: [at(x - 5, 240), at(x + 5, 240), at(x + 5, 360), at(x - 5, 360)],
    anchor: at(x, 300),
  }
}

test "copies that are hemmed in get pointers, and those on one anchor share theirs" {
  with_server(() => {
    lead = open_shop()
    draft = put_design(lead, design_of([
      Part { code: "WASHER", name: "Washer", shapes: [400, 480, 560].map(upright) },
      Part { code: "DISC", name: "Disc", shapes: [440, 520].map(upright) },
      Part {
        code: "CLIP",
        name: "Clip",
        shapes: [square(900, 100), square(900, 100), square(100, 500)],
      },
    ]))

    expect draft.int_at("clash_count") == 0
    expect draft_image(lead).dots.sorted()
      == [at(100, 500)] + [400, 440, 480, 520, 560].map(x => at(x, 300)) + [at(900, 100)]
    expect [1, 2].map(n => row(draft, n).callouts().sum(callout => callout.quantity)) == [3, 2]
    expect bubbles(draft, 3) == ["900,45 x2 to 900,100", "100,445 x1 to 100,500"]
  })
}

test "a copy gets its pointer even if that makes a clash" {
  with_server(() => {
    lead = open_shop()
    draft = put_design(lead, reel_with([at(200, 200), at(1_000, 800)]))
    expect row(draft, 2).more_callouts.map(further => further.anchors) == [[at(1_000, 800)]]
    expect draft.json_at("clashes") == `[{"kind":"pointers_cross","numbers":[1,2]}]`
    expect post_release(lead, "P1", 1).text_at("error") == "blocked"
  })
}
