// Scenes on drafts and releases that were saved when a part had only one bubble, and a pointer
// could run through another's dot.
import server/scenarios { TestClient, anonymous, kill, start }
import ./design { Design, Part }
import ./geometry { Point }
import ./old_build { put_old_draft, release_old_draft, with_either_build, with_old_build }
import ./samples {
  at, design_of, pair_bubble, part, pawl, spool, spool_and_screws, spool_bubble, spring,
  three_screws,
}
import ./shop {
  bubbles, delete_pin, no_changes, open_shop, post_release, publish, put_design, put_parts, put_pin,
  rename,
}

with scenarios

// The design is draft 1, which went out as P1. `centers` are as for `put_old_draft`.
fn with_old_release(design: Design, centers: [Point] = [], scene: fn(TestClient)) {
  with_either_build(() => {
    lead = open_shop()
    with_old_build(() => {
      put_old_draft(lead, design, centers)
      release_old_draft(lead)
    })

    scene(lead)
  })
}

// This is what the real build from before sent for P1.
const old_image = """
  <svg xmlns="http://www.w3.org/2000/svg" viewBox="0 0 2000 1096" font-family="monospace" font-size="14" fill="#1b2a3a">
  <title>Trout 3, prototype P1</title>
  <rect width="2000" height="1096" fill="white"/>
  <rect width="2000" height="1000" fill="none" stroke="#1b2a3a"/>
  <g fill="#dfe7ee" fill-opacity="0.7" stroke="#1b2a3a" stroke-width="2" stroke-linejoin="round"><polygon points="990,790 1010,790 1010,810 990,810"><title>1. The SPOOL</title></polygon>
  <polygon points="190,190 210,190 210,210 190,210"><title>2. The SCREW</title></polygon>
  <polygon points="1690,190 1710,190 1710,210 1690,210"><title>2. The SCREW</title></polygon>
  <polygon points="1770,190 1790,190 1790,210 1770,210"><title>2. The SCREW</title></polygon>
  </g>
  <g><line x1="1000" y1="745" x2="1000" y2="800" stroke="#1b2a3a"/>
  <circle cx="1000" cy="800" r="3" fill="#1b2a3a"/><line x1="200" y1="145" x2="200" y2="200" stroke="#1b2a3a"/>
  <circle cx="200" cy="200" r="3" fill="#1b2a3a"/></g>
  <g text-anchor="middle"><g fill="#1b2a3a"><circle cx="1000" cy="745" r="19" fill="white" stroke="#1b2a3a" stroke-width="2"/><text x="1000" y="751" font-size="18" font-weight="bold">1</text></g><g fill="#1b2a3a"><circle cx="200" cy="145" r="19" fill="white" stroke="#1b2a3a" stroke-width="2"/><text x="200" y="146" font-size="16" font-weight="bold">2</text><text x="200" y="158" font-size="11" font-weight="bold">×5</text></g></g>
  <g transform="translate(0 1000)"><text x="20" y="24" font-weight="bold" xml:space="preserve">Trout 3, prototype P1</text>
  <text x="20" y="48" font-weight="bold" xml:space="preserve">No.  Qty  Code   Rev  Name</text>
  <text x="20" y="72" font-weight="normal" xml:space="preserve">  1    1  SPOOL       The SPOOL</text>
  <text x="339" y="48" font-weight="bold" xml:space="preserve">No.  Qty  Code   Rev  Name</text>
  <text x="339" y="72" font-weight="normal" xml:space="preserve">  2    5  SCREW       The SCREW</text>
  </g>
  </svg>
  """

const whole_bubble = "200,145 x5 to 200,200"

test "an older release keeps its drawing, and an older draft gains bubbles when it's saved" {
  with_old_release(spool_and_screws(three_screws), lead => {
    for path in ["releases/P1", "draft"] {
      reply = lead.get("/reels/trout/{path}")
      expect bubbles(reply, 2) == [whole_bubble] and reply.json_at("parts.1.more_callouts") == "[]"
    }

    refusal = post_release(lead, "P2", 1)
    expect refusal.status() == 409 and refusal.text_at("error") == "unpointed_copy"

    draft = put_design(lead, spool_and_screws(three_screws))
    expect bubbles(draft, 1) == [spool_bubble]
    expect bubbles(draft, 2) == ["200,145 x3 to 200,200", pair_bubble]
    expect post_release(lead, "P2", 2).status() == 201
    expect anonymous().get("/reels/trout/releases/P2/changes?since=P1").contains(no_changes[1..])
    expect anonymous().get("/reels/trout/releases/P1/drawing.svg").body == old_image
  })
}

test "so it does when a pin changes, even for a copy that has no bubble yet" {
  with_old_release(spool_and_screws(three_screws), lead => {
    (draft, expected) = match each(0..3) {
      0 => (put_pin(lead, 2, 1_700, 600), ["pinned 1700,600 x3 to 200,200", pair_bubble])
      1 => (
        put_pin(lead, 2, 1_720, 400, "?copy=2"),
        ["200,145 x3 to 200,200", "pinned 1720,400 x2 to 1780,200 1700,200"],
      )
      else => (delete_pin(lead, 2, "?copy=1"), ["200,145 x3 to 200,200", pair_bubble])
    }

    expect bubbles(draft, 2).join("; ") == expected.join("; ")
      and post_release(lead, "P2", 2).status() == 201
  })
}

test "an older release keeps the name that it went out under, however often its reel is renamed" {
  with_old_release(spool_and_screws(three_screws), lead => {
    before = anonymous().get("/reels/trout/releases/P1").body
    expect rename(lead, "Heron").status() == 200
    _ = put_design(lead, spool_and_screws(three_screws))
    expect post_release(lead, "P2", 2).status() == 201
    expect rename(lead, "Egret").status() == 200
    kill()
    start([])

    expect anonymous().get("/reels/trout/releases/P1").body == before
    expect anonymous().get("/reels/trout/releases/P1/drawing.svg").body == old_image
    expect anonymous().get("/reels/trout/releases/P2").text_at("name") == "Heron"
    expect anonymous().get("/reels").text_at("items.0.name") == "Egret"
  })
}

test "an older release with a pointer through a dot stands, and its draft is blocked until an edit" {
  // The shim's pointer passes 4 from the washer's dot.
  parts = [part("washer", 300, 300), part("shim", 304, 320)]
  with_old_release(design_of(parts), [at(245, 300), at(304, 265)], lead => {
    released = anonymous().get("/reels/trout/releases/P1")
    expect bubbles(released, 1) + bubbles(released, 2)
      == ["245,300 x1 to 300,300", "304,265 x1 to 304,320"]
    expect not anonymous().get("/reels/trout/releases/P1/drawing.svg").contains("#c4161c")

    expect lead.get("/reels/trout/draft").json_at("clashes")
      == `[{"kind":"pointers_cross","numbers":[1,2]}]`
    expect lead.get("/reels/trout/draft/drawing.svg").contains("#c4161c")
    expect post_release(lead, "P2", 1).text_at("error") == "blocked"

    draft = put_parts(lead, parts)
    expect draft.int_at("clash_count") == 0 and bubbles(draft, 1) == bubbles(released, 1)
    expect post_release(lead, "P2", 2).status() == 201
    expect anonymous().get("/reels/trout/releases/P1").body == released.body
  })
}

test "a missing pointer is refused after a retired code, and before a clash" {
  with_either_build(() => {
    lead = open_shop()
    publish(lead, "P1", [spool, spring])
    publish(lead, "P2", [spool])

    (is_renamed, is_unpointed, has_clash, error) = each(
      (true, true, true, "retired_code"),
      (false, true, true, "unpointed_copy"),
      (false, false, true, "blocked"),
      (false, false, false, "taken"),
    )

    with_old_build(() => {
      put_old_draft(lead, design_of([
        Part { ..spool, shapes: spool.shapes + pawl.shapes.filter(_ => is_unpointed) },
        Part {
          ..spring,
          name: if is_renamed { "A knob" } else { spring.name },
          shapes: if has_clash { spool.shapes } else { spring.shapes },
        },
      ]))
    })

    expect post_release(lead, "P2", 3).text_at("error") == error
  })
}
