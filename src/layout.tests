import ./samples { at, spool, sheet, square }

fn callout(bubble: Point, anchor: Point) -> Callout { Callout { bubble, anchors: [anchor] } }

// Its pointer runs straight down from (100, 100) to (100, 300).
const upright = Callout { bubble: Point { x: 100, y: 100 }, anchors: [Point { x: 100, y: 300 }] }

fn clash_with_upright(other: Callout) -> ClashKind? {
  expect upright.clash_with(other) == other.clash_with(upright)
  upright.clash_with(other)
}

test "bubbles clash until there's a gap between them" {
  expect clash_with_upright(callout(at(each(100, 139, 140), 100), at(300, 100))) == :bubbles_overlap
  expect clash_with_upright(callout(at(141, 100), at(300, 100))) is none
}

test "pointers clash if they cross, touch, share an anchor or run along each other" {
  expect clash_with_upright(callout(at(200, 200), each(at(50, 200), at(100, 200), at(100, 300))))
    == :pointers_cross
  expect clash_with_upright(callout(at(100, 400), at(100, 290))) == :pointers_cross
}

test "a pointer clashes with an anchor that's within 4 units of its side or its end" {
  expect clash_with_upright(callout(at(200, 200), at(each(101, 104), 200))) == :pointers_cross
  expect clash_with_upright(callout(at(100, 400), at(100, each(301, 304)))) == :pointers_cross
  expect clash_with_upright(callout(at(200, 200), at(105, 200))) is none
  expect clash_with_upright(callout(at(100, 400), each(at(100, 305), at(103, 303)))) is none
}

test "a pointer clashes with a bubble in its way" {
  expect clash_with_upright(callout(at(120, 200), at(300, 200))) == :pointer_through_bubble
  expect clash_with_upright(callout(at(121, 200), at(300, 200))) is none
}

test "every pointer of a group counts" {
  group = Callout { bubble: at(200, 200), anchors: [at(300, 200), each(at(50, 200), at(104, 200))] }
  expect clash_with_upright(group) == :pointers_cross
}

test "each pair that clashes is listed once" {
  callouts = [upright, callout(at(500, 100), at(500, 300)), callout(at(200, 200), at(50, 200))]
  expect clashes(callouts) == [Clash { kind: :pointers_cross, first: 0, second: 2 }]
  expect clashes(callouts[..2]).is_empty()
}

test "the whole bubble has to be on the sheet" {
  expect is_on_sheet(each(at(20, 20), at(980, 580)), sheet)
  expect not is_on_sheet(each(at(19, 20), at(20, 19), at(981, 580), at(980, 581)), sheet)
}

test "a part's callouts are put in the order of their first copies, after the main one" {
  part = Part { ..spool, shapes: [100, 200, 300, 400].map(x => square(x, 300)) }
  ends = Callout { bubble: at(250, 500), anchors: [at(400, 300), at(100, 300)] }
  (second, third) = (callout(at(200, 245), at(200, 300)), callout(at(300, 245), at(300, 300)))
  callouts = each([third, second, ends], [ends, second, third])
  expect Callouts.arrange(part, callouts, at(300, 300)).all() == [third, ends, second]
  expect Callouts.arrange(part, callouts, at(100, 300)).all() == [ends, second, third]
}
