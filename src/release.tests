import ./geometry { Coordinate }
import ./layout { Callout, Callouts }
import ./numbers { Register }
import ./samples { at, design_of, part }

// Releases a drawing as a build did before a pointer had to miss other bubbles' dots. It's here
// because no other module can build a Release without today's check.
pub fn as_before(now: Moment, draft_version: Int, drawing: Drawing) -> Release {
  Release { prototype: "P1", released_at: now, draft_version, drawing }
}

// One pointer runs across to (300, 300). The other runs down past it at `x`.
fn drawing_with(x: Coordinate) -> Drawing {
  design = design_of([part("washer", 300, 300), part("shim", x, 400)])
  design.validate()
  callouts = [
    Callouts { main: Callout { bubble: at(200, 300), anchors: [at(300, 300)] } },
    Callouts { main: Callout { bubble: at(x, 100), anchors: [at(x, 400)] } },
  ]

  var register = Register()
  Drawing(design, callouts, edit register)
}

test "a release records the drawing, the version and the names that it's given" {
  drawing = drawing_with(305)
  release = Release("Trout 3", "P2", Moment.epoch(), 7, drawing)
  expect release.drawing == drawing and release.draft_version == 7
  expect release.prototype == "P2" and release.reel_name == "Trout 3"
}

test "a drawing with a clash isn't released, even if the old rule allowed it" {
  drawing = each(drawing_with(250), drawing_with(304))
  expect Release("Trout 3", "P2", Moment.epoch(), 7, drawing) fails Blocked { clash_count: 1 }
}
