import ./samples { at, design_of, part, square }

// Returns the field that's refused once the edit is made to a good design.
fn refused_field(make_edit: fn(edit Design)) -> Text? {
  var design = design_of([part("spool", 100, 100), part("spring", 200, 100)])
  make_edit(edit design)
  design.validate() catch e { return error.field_of(e) }
  none
}

test "a part may be on several lines, and only some of its copies need be drawn" {
  expect refused_field(design => design.assembly.push(Line { part: "spring", quantity: 11 }))
    is none
}

test "the drawing and the assembly list have to agree" {
  expect refused_field(design => design.assembly.push(Line { part: "pawl", quantity: 1 }))
    == "assembly[2].part"
  expect refused_field(design => design.parts.push(part("pawl", 300, 100))) == "parts[2].code"
  expect refused_field(design => design.parts.push(part("spool", 300, 100))) == "parts[2].code"
  expect refused_field(design => design.assembly.clear()) == "parts[0].code"
  expect refused_field(design => design.parts[1].shapes.push(square(300, 100))) == "parts[1].shapes"
}

test "an outline has to be on the sheet" {
  expect refused_field(design => design.parts[0].shapes[0] = square(990, 590)) is none
  off_sheet = each(square(991, 590), square(990, 591))
  expect refused_field(design => design.parts[0].shapes[0] = off_sheet)
    == "parts[0].shapes[0].outline"
}

test "an anchor has to be on its part" {
  expect refused_field(design => design.parts[0].shapes[0].anchor = at(112, 100)) is none
  expect refused_field(design => design.parts[0].shapes[0].anchor = at(113, 100))
    == "parts[0].shapes[0].anchor"
  expect refused_field(design => design.parts[0].shapes[0] = Shape {
    ..square(990, 100),
    anchor: at(1_001, 100),
  }) == "parts[0].shapes[0].anchor"
}

test "the shapes of all the parts are limited together" {
  var design = design_of([part("ball", 100, 100), part("race", 200, 100)])
  design.assembly[0].quantity = max_shapes
  design.parts[0].shapes = List.filled(max_shapes - 1, square(100, 100))
  design.validate()
  design.parts[0].shapes.push(square(100, 100))
  expect design.validate() fails error.Error { status: 400, .. }
}
