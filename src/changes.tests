import server/scenarios { anonymous }
import ./design { Design, Line, max_shapes, Shape }
import ./geometry { Coordinate, Segment }
import ./numbers { Register }
import ./samples { at, design_of, drawing_of, part, pawl, spool, spring, square }
import ./shop { open_shop, publish, with_server }

// Edits a design that has a spool and a spring.
fn changes_from(make_edit: fn(edit Design)) -> Changes {
  var design = design_of([spool, spring]), register = Register()
  before = drawing_of(design, edit register)
  make_edit(edit design)
  between(before, drawing_of(design, edit register))
}

fn differences_from(make_edit: fn(edit Design)) -> List<Difference> {
  changes = changes_from(make_edit)
  expect changes.added.is_empty() and changes.removed.is_empty()
  changes.changed.flat_map(change => change.differences)
}

test "a part with a new code is added, and the one that it replaces is removed" {
  changes = changes_from(design => design = design_of([pawl, spool]))
  expect changes.added.map(listing => (listing.number, listing.code)) == [(3, "pawl")]
  expect changes.removed.map(listing => (listing.number, listing.code)) == [(2, "spring")]
  expect changes.changed.is_empty()
}

test "each kind of difference is named" {
  expect differences_from(design => design.parts[1].name = "Bail spring") == [:name]
  expect differences_from(design => design.parts[1].revision = "B") == [:revision]
  expect differences_from(design => design.assembly[1].quantity = 2) == [:quantity]
  expect differences_from(design => design.parts[1].shapes[0] = square(500, 300, 11)) == [:outline]
}

test "redrawing the same part isn't a change" {
  expect differences_from(design => design.parts[1] = part("spring", 700, 50)).is_empty()
  expect differences_from(design => design.parts[1].shapes[0].outline.reverse()).is_empty()
  expect differences_from(design => design.parts.reverse()).is_empty()
}

test "a second copy changes only the quantity" {
  changes = changes_from(design => {
    design.parts[1].shapes.push(square(600, 300))
    design.assembly.push(Line { part: "spring", quantity: 1 })
  })

  expect changes.changed.map(change => (change.was.quantity, change.now.quantity)) == [(1, 2)]
  expect changes.changed[0].differences == [:quantity]
}

// No two of these have the same form, though most are the first one turned, mirrored or stretched.
table Figure | corners: List<(Int, Int)> {
  hook       | [(0, 0), (20, 0), (20, 10), (10, 10), (10, 30), (0, 30)]
  mirrored   | [(20, 0), (0, 0), (0, 10), (10, 10), (10, 30), (20, 30)]
  turned     | [(20, 30), (0, 30), (0, 20), (10, 20), (10, 0), (20, 0)]
  longer     | [(0, 0), (20, 0), (20, 10), (10, 10), (10, 31), (0, 31)]
  rejoined   | [(0, 0), (20, 0), (20, 10), (10, 30), (10, 10), (0, 30)]
}

type Position = Int where 0 <= it <= 500
type Corner = Int where 0 <= it < 6

// A corner that's added some tenths of the way along a side, or on the corner at either end.
type Tenths = Int where 0 <= it <= 10
type Padding = List<(Corner, Tenths)> where it.size <= 6

// One copy of a part. Only its figure should matter to a tester.
data Sketch {
  figure: Figure,
  x: Position,
  y: Position,
  first: u8,
  is_reversed: Bool,
  padding: Padding = [],
  is_closed: Bool = false,
}

type Sketches = List<Sketch> where 1 <= it.size <= 4

fn Sketch.shape(self) -> Shape {
  var corners = List<Point>()
  for side, (x, y) in @figure.corners {
    (next_x, next_y) = @figure.corners[(side + 1) % 6]
    steps = (next_x - x).abs().gcd((next_y - y).abs())
    added = @padding.filter(corner => corner.0 == side).map(corner => Int(corner.1))
    for tenths in [0] + added.sorted() {
      step = steps * tenths / 10
      corners.push(at(@x + x + (next_x - x) * step / steps, @y + y + (next_y - y) * step / steps))
    }
  }

  first = @first % corners.size
  outline = corners[first..] + corners[..if @is_closed { first + 1 } else { first }]
  Shape { outline: if @is_reversed { outline.reversed() } else { outline }, anchor: outline[0] }
}

fn redrawn(was: [Shape], now: [Shape]) -> List<Difference> {
  var design = design_of([spool, spring]), register = Register()
  design.assembly[1].quantity = max_shapes
  design.parts[1].shapes = copy was
  before = drawing_of(design, edit register)
  design.parts[1].shapes = copy now
  between(before, drawing_of(design, edit register)).changed.flat_map(change => change.differences)
}

test "an outline has changed just when the figures that are drawn have" (
  was: Sketches,
  now: Sketches,
) {
  gains = Figure.all.map(figure => {
    now.count(sketch => sketch.figure == figure) - was.count(sketch => sketch.figure == figure)
  })

  is_same = Set.of(was.map(sketch => sketch.figure.name))
      == Set.of(now.map(sketch => sketch.figure.name))
    and (gains.all(gain => gain >= 0) or gains.all(gain => gain <= 0))
  differences = redrawn(was.map(sketch => sketch.shape()), now.map(sketch => sketch.shape()))
  expect differences == if is_same { [] } else { [Difference.outline] }
}

test "a change to one copy is reported, whatever the other copies are" (
  others: Sketches,
  was: Sketch,
  now: Sketch,
) {
  shapes = others.map(sketch => sketch.shape())
  differences = redrawn(shapes + [was.shape()], [now.shape()] + shapes)
  expect differences == if was.figure == now.figure { [] } else { [Difference.outline] }
}

test "a figure is the same wherever it is, and whichever way it's traced" (sketch: Sketch) {
  plain = Sketch { figure: sketch.figure, x: 0, y: 0, first: 0, is_reversed: false }
  expect redrawn([plain.shape()], [sketch.shape()]).is_empty()
}

type Offset = Int where -12 <= it <= 40

test "a corner that's added is a change just when it isn't on the side that it's added to" (
  sketch: Sketch,
  after: u8,
  x: Offset,
  y: Offset,
) {
  was = Sketch { ..sketch, x: 100, y: 100 }.shape()
  (side, corner) = (after % was.outline.size, at(100 + x, 100 + y))
  var now = copy was
  now.outline.insert(side + 1, corner)

  Segment { from, to } = geometry.edge(was.outline, side)
  is_on_side = (to.x - from.x) * (corner.y - from.y) == (to.y - from.y) * (corner.x - from.x)
    and min(from, to) <= corner <= max(from, to)
  expect redrawn([was], [now]) == if is_on_side { [] } else { [Difference.outline] }
}

test "an outline with no width keeps its length" {
  (dot, short, long) = (at(100, 100), at(110, 100), at(120, 100))
  traced = [[dot, dot, dot, dot], [dot, short, short, dot], [dot, short, long, short]]
  plain = [[dot, dot, dot], [short, dot, dot], [long, long, dot]]
  (was, now) = (each(0..3), each(0..3))
  differences = redrawn(
    [Shape { outline: copy traced[was][..], anchor: dot }],
    [Shape { outline: copy plain[now][..], anchor: dot }],
  )

  expect differences.is_empty() == (was == now)
}

test "a change to any one copy's outline is reported" {
  copies = List.filled_by(3, nth => square(400 + 50 * nth, 300))
  var changed = copy copies
  nth = each(0..3)
  changed[nth] = square(400 + 50 * nth, 300, each(9, 11))
  expect redrawn(copies, changed) == [:outline] and redrawn(changed, copies) == [:outline]
}

test "a copy that's turned to match another copy is reported" {
  drawn = [Figure.hook, :hook, :turned, :turned].map(figure => {
    Sketch { figure, x: 100, y: 100, first: 0, is_reversed: false }.shape()
  })

  expect redrawn(drawn[..3], drawn[1..]) == [:outline]
}

fn spring_with(corners: [(Coordinate, Coordinate)]) -> Part {
  shape = Shape { outline: corners.map(((x, y)) => at(x, y)), anchor: at(300, 300) }
  Part { ..spring, shapes: [shape] }
}

// What testers are told if a square that repeats its first corner is released with these corners.
fn changes_to_square(corners: [(Coordinate, Coordinate)]) -> scenarios.Reply {
  lead = open_shop()
  publish(lead, "P1", [spring_with([(290, 290), (310, 290), (310, 310), (290, 310), (290, 290)])])
  publish(lead, "P2", [spring_with(corners)])

  // The corners are kept as they were sent.
  expect lead.get("/reels/trout/draft/design").body
    == json.encode(design_of([spring_with(corners)]))
  points = corners.map(((x, y)) => "{x},{y}").join(" ")
  expect anonymous().get("/reels/trout/releases/P2/drawing.svg").body.contains("\"{points}\"")
  anonymous().get("/reels/trout/releases/P2/changes?since=P1")
}

test "corners that repeat or lie along a side aren't a change" with scenarios {
  with_server(() => {
    report = changes_to_square(
      each<List<(Coordinate, Coordinate)>>(
        [(310, 290), (310, 310), (290, 310), (290, 290), (310, 290)],
        [(290, 290), (310, 290), (310, 310), (290, 310)],
        [(290, 290), (310, 290), (310, 290), (310, 310), (290, 310)],
        [(300, 290), (290, 290), (290, 310), (310, 310), (310, 290), (300, 290)],
      )
    )

    expect ["added", "removed", "changed"].all(list => report.json_at(list) == "[]")
  })
}

test "a corner that's just off a side is, and so is a spike along one" with scenarios {
  with_server(() => {
    corner: (Coordinate, Coordinate) = each((300, 289), (320, 290))
    report = changes_to_square([(290, 290), corner, (310, 290), (310, 310), (290, 310)])
    expect report.json_at("changed.0.differences") == `["outline"]`
  })
}
