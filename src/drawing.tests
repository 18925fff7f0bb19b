import ./design { Line }
import ./samples { at, design_of, drawing_of, part, square }

fn Drawing.summary(self) -> Text {
  @parts_list().map(row => "{row.number} {row.code} x{row.quantity}").join(", ")
}

test "the lines for one part add up under one number" {
  var design = design_of([part("screw", 100, 100), part("spool", 300, 100)]), register = Register()
  design.assembly.push(Line { part: "screw", quantity: 4 })
  drawing = drawing_of(design, edit register)
  expect drawing.summary() == "1 screw x5, 2 spool x1"
  expect drawing.design() == design
}

test "a retired number waits for its own part" {
  (pawl, spool, spring) =
    (part("pawl", 100, 100), part("spool", 300, 100), part("spring", 500, 100))
  var register = Register()
  expect drawing_of(design_of([spool, spring]), edit register).summary()
    == "1 spool x1, 2 spring x1"
  expect drawing_of(design_of([pawl, spool]), edit register).summary() == "1 spool x1, 3 pawl x1"
  expect drawing_of(design_of([pawl, spring]), edit register).summary() == "2 spring x1, 3 pawl x1"
}

test "a further bubble counts its copies, even on one anchor, and the main one shows the rest" {
  screw = Part { ..part("screw", 100, 100), shapes: [100, 500, 500, 900].map(x => square(x, 100)) }
  var design = design_of([screw]), register = Register()
  design.assembly.push(Line { part: "screw", quantity: 4 })
  design.validate()
  all = [100, 500, 900].map(x => Callout { bubble: at(x, 45), anchors: [at(x, 100)] })
  row = Drawing(design, [Callouts { main: all[0], more: copy all[1..] }], edit register)
    .parts_list()[0]
  expect row.quantity == 8 and row.callouts().map(callout => callout.quantity) == [5, 2, 1]
}

test "a copy with no pointer, or with two, is noticed" {
  screw = Part { ..part("screw", 100, 100), shapes: [100, 500, 500].map(x => square(x, 100)) }
  var design = design_of([screw]), register = Register()
  design.assembly.push(Line { part: "screw", quantity: 4 })
  design.validate()
  count = each(1, 2, 3)
  all = [100, 500, 100].map(x => Callout { bubble: at(x, 45), anchors: [at(x, 100)] })
  drawing = Drawing(design, [Callouts { main: all[0], more: copy all[1..count] }], edit register)
  expect drawing.points_at_every_copy() == (count == 2)
}
