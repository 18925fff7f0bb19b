import ./design { Design, Line, LineQuantity, max_parts, max_shapes, Part, Sheet, SheetSide }
import ./drawing { Listing }
import ./geometry { Point, Segment }
import ./layout { Callout, Callouts }
import ./names { Code, Name }
import ./numbers { Register }
import ./printed { Printed }
import ./samples { at, design_of, drawing_of, part, pawl, spool, spring, square }

fn image_of(design: Design, title: Str = "Trout") -> Text {
  var register = Register()
  drawing = drawing_of(design, edit register)
  render(drawing, title, drawing.clashes())
}

// What each text element says, with runs of spaces made single.
fn texts(image: Str) -> List<Text> {
  image.split_text("</text>")
    .filter_map(piece => (try piece.cut_last('>').1).words().list().join(" "))
    .filter(text => not text.is_empty())
}

test "the bubbles and the parts list show the same numbers and quantities" {
  var design = design_of([spool, Part { ..spring, revision: "B" }])
  design.assembly.push(Line { part: "spring", quantity: 11 })
  image = image_of(design)
  expect texts(image) == [
    "1",
    "2",
    "×12",
    "Trout",
    "No. Qty Code Rev Name",
    "1 1 spool The spool",
    "No. Qty Code Rev Name",
    "2 12 spring B The spring",
  ]
  expect image.contains(`<line x1="500" y1="245" x2="500" y2="300"`)
  expect image.contains(`<circle cx="500" cy="245" r="19"`)
  expect not image.contains(warning)
}

test "only the callouts that clash are red" {
  image = image_of(design_of([spool, spring, part("shim", 500, 300)]))
  expect image.count("<g fill=\"{warning}\">") == 2 and image.count("<g fill=\"{ink}\">") == 1
  expect Printed(image).bubbles.map(bubble => bubble.color == warning) == [false, true, true]
}

test "of a part's bubbles too" {
  design = design_of([Part { ..spool, shapes: [200, 400, 600].map(x => square(x, 300)) }, pawl])
  design.validate()
  callouts = [
    Callouts { main: callout_to(200, 200), more: [callout_to(400, 400), callout_to(440, 600)] },
    Callouts { main: callout_to(800, 800) },
  ]

  var register = Register()
  drawing = Drawing(design, callouts, edit register)
  printed = Printed(render(drawing, "Trout", drawing.clashes()))
  expect printed.bubbles.map(bubble => bubble.color == warning) == [false, true, true, false]
}

fn callout_to(bubble_x: Int, anchor_x: Int) -> Callout {
  Callout { bubble: at(bubble_x, 100), anchors: [at(anchor_x, 300)] }
}

test "a name can't add markup or a row" {
  image = image_of(design_of([Part { ..spool, name: "<script>\n2  5  pawl" }]), "<b>")
  expect not image.contains("<script>") and not image.contains("<b>")
  expect texts(image).size == 4
}

test "no name can change what's ordered" (name: Name) {
  printed = Printed(image_of(design_of([Part { ..spool, name }, spring]), name))
  expect printed.parts_list().map(listing => (listing.number, listing.code, listing.quantity))
    == [(1, "spool", 1), (2, "spring", 1)]
}

// Draws the design with a pointer to every copy, and compares the image with the design itself. A
// bubble has two copies, if there are that many left. The parts are numbered backward and with
// gaps, so that a position can't pass for a number.
fn expect_faithful_image(design: Design) {
  var register = Register(), numbers = Map<Text, Int>()
  for drawn in design.parts.reversed() {
    _ = register.number_for("retired-{drawn.code.first_bytes(30)}")
    numbers[drawn.code] = register.number_for(drawn.code)
  }

  var callouts = List<Callouts>(), count = 0
  for drawn in design.parts {
    var all = List<Callout>()
    for pair in drawn.shapes.chunks(2) {
      center = at(25 + count % 200 * 45, 25 + count / 200 * 45)
      all.push(Callout { bubble: center, anchors: pair.map(shape => shape.anchor) })
      count += 1
    }

    callouts.push(Callouts { main: all[0], more: copy all[1..] })
  }

  design.validate()
  printed = Printed(render(Drawing(design, callouts, edit register), "Trout"))

  var polygons = List<(List<Point>, Text)>(), pointers = List<Segment>()
  var bubbles = List<(Point, List<Text>)>(), listings = List<Listing>()
  for index, Part { code, name, revision, shapes } in design.parts {
    number = numbers[code]
    quantity = design.assembly.filter(line => line.part == code).sum(line => line.quantity)
    for shape in shapes { polygons.push((shape.outline, "{number}. {name}")) }
    for nth, callout in [callouts[index].main] + callouts[index].more {
      pointers.append(callout.anchors.map(to => Segment { from: callout.bubble, to }))
      shown = callout.anchors.size + if nth == 0 { quantity - shapes.size } else { 0 }
      bubbles.push(
        (callout.bubble, if shown == 1 { ["{number}"] } else { ["{number}", "×{shown}"] })
      )
    }

    listings.push(Listing { number, code, name, revision, quantity })
  }

  expect printed.polygons.map(polygon => (polygon.corners, polygon.title)) == polygons
  expect printed.pointers == pointers and printed.dots == pointers.map(pointer => pointer.to)
  expect printed.bubbles.map(bubble => (bubble.center, bubble.labels)) == bubbles
  expect printed.parts_list() == listings.reversed()
  expect_legible_list(printed, design.sheet)
}

// The font's size is 14, and a character is 0.6 as wide as that.
fn expect_legible_list(printed: Printed, sheet: Sheet) {
  expect printed.width >= sheet.width
  rights = printed.lines.map(line => line.x + (line.text.char_count() * 84).ceil_div(10))
  for index, line in printed.lines {
    expect 0 <= line.x and rights[index] <= printed.width
    expect sheet.height <= line.y - 14 and line.y + 4 <= printed.height
    for earlier, other in printed.lines[..index] {
      expect (line.y - other.y).abs() >= 18 or rights[earlier] < line.x or rights[index] < other.x
    }
  }
}

const sample_names: List<Name> = [
  "Pin",
  "Bail  <arm> & \"clip\"",
  "12 Écrou",
  "No. Qty",
  "n".repeat(80),
]

type NameIndex = Int where 0 <= it < 5
type Copies = Int where 1 <= it <= 4
data Sketch { name: NameIndex, revision: Code?, copies: Copies, undrawn: LineQuantity? }
type Sketches = List<Sketch> where 1 <= it.size <= 60

test "the image has every outline, pointer, bubble and row of any design" (
  sketches: Sketches,
  width: SheetSide,
) {
  var design = design_of(List.filled_by(sketches.size, index => Part {
    code: "part-{index}",
    name: sample_names[sketches[index].name],
    revision: sketches[index].revision,
    shapes: List.filled_by(
      sketches[index].copies,
      nth => square(20 + index, 100 + 30 * nth, 1 + nth),
    ),
  }))

  design.sheet.width = width
  for index, sketch in sketches {
    if sketch.undrawn is some(quantity) {
      design.assembly.push(Line { part: "part-{index}", quantity })
    }
  }

  expect_faithful_image(design)
}

test "the image has all of a design with the most parts" {
  var design = design_of(
    List.filled_by(max_parts, index => part("part-{index}", 10 + index % 100, 200 + index))
  )
  design.sheet = Sheet { width: each(200, 1_000, 10_000), height: 1_000 }
  expect_faithful_image(design)
}

test "the image has all of a part with the most copies and corners" {
  var shapes = List.filled_by(max_shapes, nth => square(10 + nth % 900, 200 + nth / 900))
  shapes[0].outline = List.filled_by(1_000, corner => at(corner, 200 + corner % 2))
  expect_faithful_image(design_of([Part { ..spool, shapes }]))
}
