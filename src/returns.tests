// Scenes in which bubbles keep their released places, or go back to them. edits.tests tries many
// more such edits, without a server.
import random
import server/scenarios
import ./design { Line }
import ./samples { at, copies, design_of, on_small_sheet, part, rectangle, spool }
import ./shop {
  bubbles, callouts_in, delete_pin, open_shop, post_release, publish, put_design, put_parts,
  put_pin, row, with_server,
}

with scenarios

test "a mistaken draft doesn't cost a bubble its released place" {
  with_server(() => {
    lead = open_shop()
    _ = put_parts(lead, [spool])
    released = put_pin(lead, 1, 120, 380).json_at("parts.0.callout.bubble")
    _ = delete_pin(lead, 1)
    expect post_release(lead, "P1", 3).status() == 201
    expect put_parts(lead, [part("spool", 900, 100)]).json_at("parts.0.callout.bubble") != released
    expect put_parts(lead, [spool]).json_at("parts.0.callout.bubble") == released
  })
}

test "a bubble goes back to its released place once that's free, or its pin is taken out" {
  with_server(() => {
    lead = open_shop()
    (a, released) = (part("A", 300, 300), "300,245 x1 to 300,300")
    publish(lead, "P1", [a])
    expect row(put_parts(lead, [a, part("B", 300, 245)]), 1).callout.bubble != at(300, 245)
    parts = [a, part("B", 800, 300)]
    expect bubbles(put_parts(lead, parts), 1) == [released]

    _ = put_pin(lead, 1, 400, 300)
    expect bubbles(put_parts(lead, parts), 1) == ["pinned 400,300 x1 to 300,300"]
    expect bubbles(delete_pin(lead, 1), 1) == [released]
  })
}

fn washers_and_screws(across: Int, down: Int) -> List<Part> {
  screws = copies("SCREW", [450, 530].map(x => at(x + across, 300 + down)))
  List.filled_by(6, i => part("W{i}", 100 + 50 * i + across, 300 + down)) + [screws]
}

test "undoing a trial puts every bubble back" {
  with_server(() => {
    lead = open_shop()
    _ = put_parts(lead, washers_and_screws(0, 0))
    released = post_release(lead, "P1", 1)
    (across, down) = each((0, -55), (0, -250), (200, 0))
    expect put_parts(lead, washers_and_screws(across, down)).status() == 200
    expect put_parts(lead, washers_and_screws(0, 0)).json_at("parts") == released.json_at("parts")
  })
}

test "changing a quantity moves no bubble, even on a crowded sheet" {
  with_server(() => {
    lead = open_shop()
    var design = on_small_sheet([
      rectangle("A", 40, 40, 100, 150),
      rectangle("B", 80, 80, 160, 80),
      rectangle("C", 40, 40, 50, 110),
      rectangle("D", 40, 40, 50, 50),
    ])
    _ = put_design(lead, design)
    released = post_release(lead, "P1", 1)
    design.assembly[0].quantity = 2
    expect callouts_in(put_design(lead, design).body) == callouts_in(released.body)
  })
}

// The seed shuffles the parts, and chooses which are left out.
fn selection_from(design: Design, seed: u64) -> Design {
  var parts = copy design.parts[..], rng = random.new(seed)
  rng.shuffle(edit parts)
  on_small_sheet(parts[rng.below(3)..])
}

test "while no part is new or redrawn, every bubble stays where it was released" (
  seed: u64,
  edits: [u64; 3],
) {
  set_time_limit(120s)
  var rng = random.new(seed)
  design = on_small_sheet(List.filled_by(5, i => {
    (x, y, side) = (40 + rng.below(121), 40 + rng.below(121), 20 + 2 * rng.below(31))
    rectangle("part-{i}", side, side, x, y)
  }))

  with_server(() => {
    lead = open_shop()
    if put_design(lead, design).int_at("clash_count") > 0 { return }
    released = callouts_in(post_release(lead, "P1", 1).body)
    for edit_seed in edits {
      draft = put_design(lead, selection_from(design, edit_seed))
      expect draft.int_at("clash_count") == 0
      for code, own in callouts_in(draft.body) { expect own == released[code] }
    }
  })
}

fn screws_at(anchors: [Point]) -> Design {
  Design {
    ..design_of([copies("SCREW", anchors)]),
    assembly: [Line { part: "SCREW", quantity: 2 }],
  }
}

test "the released design gets its main bubble back, after a trial without that one's copy" {
  with_server(() => {
    lead = open_shop()
    anchors = [at(200, 200), at(700, 200)]
    _ = put_design(lead, screws_at(anchors))
    released = post_release(lead, "P1", 1)
    expect bubbles(released, 1) == ["200,145 x1 to 200,200", "700,145 x1 to 700,200"]
    expect bubbles(put_design(lead, screws_at(anchors[1..])), 1) == ["700,145 x2 to 700,200"]
    expect put_design(lead, screws_at(anchors)).json_at("parts") == released.json_at("parts")
  })
}

test "bubbles that a pin has split merge again when it's taken out" {
  with_server(() => {
    lead = open_shop()
    _ = put_design(lead, screws_at([at(450, 300), at(530, 300)]))
    released = post_release(lead, "P1", 1)
    expect bubbles(released, 1) == ["450,245 x2 to 450,300 530,300"]
    expect bubbles(put_pin(lead, 1, 900, 500, "?copy=1"), 1)
      == ["pinned 900,500 x1 to 530,300", "450,245 x1 to 450,300"]
    expect delete_pin(lead, 1, "?copy=1").json_at("parts") == released.json_at("parts")
  })
}
