import random
import ./design { Part }
import ./samples { at, design_of, part, square }

fn is_readable(design: Design, callouts: [Callout]) -> Bool {
  shapes = design.parts.flat_map(drawn => drawn.shapes)
  layout.clashes(callouts).is_empty() and callouts.all(callout => {
    shapes.all(shape => not geometry.reaches(shape.outline, layout.bubble_radius, callout.bubble))
  })
}

// Parts in random cells of a grid, so that none is on top of another.
fn scattered(count: Int, seed: u64) -> Design {
  var cells = List.filled_by(24 * 10, cell => cell), rng = random.new(seed)
  rng.shuffle(edit cells)
  design_of(
    cells[..count].map(cell => part("part-{cell}", 155 + cell % 24 * 30, 165 + cell / 24 * 30))
  )
}

test "a lone part gets a short pointer from above" {
  expect place(design_of([part("spool", 500, 300)]))
    == [Callout { bubble: at(500, 245), anchors: [at(500, 300)] }]
}

test "a tight stack of washers on one axis is readable" {
  (across, down) = each((22, 0), (0, 22), (22, 22))
  design = design_of(List.filled_by(24, i => part("washer-{i}", 200 + i * across, 40 + i * down)))
  expect is_readable(design, place(design))
}

test "sixty scattered parts are readable" {
  design = scattered(60, u64(each(0..10)))
  expect is_readable(design, place(design))
}

test "a bubble is moved off a large part" {
  design = design_of([
    Part { ..part("body", 500, 300), shapes: [square(500, 300, 200)] },
    part("pin", 520, 300),
  ])
  expect is_readable(design, place(design))
}

test "parts that share an anchor get callouts that clash" {
  callouts = place(design_of([part("spool", 500, 300), part("spring", 500, 300)]))
  expect layout.clashes(callouts).map(clash => clash.kind) == [:pointers_cross]
}

type OnSmallSheet = Int where 0 <= it <= 200

test "however crowded the sheet, each bubble is on it and points at its part" (
  anchors: List<(OnSmallSheet, OnSmallSheet)>,
) {
  var parts: List<Part> = [part("first", 10, 10)]
  for index, (x, y) in anchors.first_items(12) {
    parts.push(Part { ..part("part-{index}", 10, 10), shapes: [square(x, y, 0)] })
  }

  design = Design { ..design_of(parts), sheet: Sheet { width: 200, height: 200 } }
  for index, callout in place(design) {
    expect layout.is_on_sheet(callout.bubble, design.sheet)
    expect callout.anchors == [parts[index].shapes[0].anchor]
      and layout.can_point(callout.bubble, callout.anchors[0])
  }
}
