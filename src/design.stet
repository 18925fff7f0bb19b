// What a designer supplies: the parts as they're drawn, and the assembly list.
import error
import json { Json }
import ./geometry { max_coordinate, Outline, Point }
import ./names { Code, Name }

pub const max_parts = 500
pub const max_shapes = 2_000
pub const max_lines = 2_000

// An anchor that was rounded to whole units may fall just outside a slanted edge.
const anchor_tolerance = 2

// The smallest sheet still has room for a bubble beside any anchor.
pub type SheetSide = Int where 200 <= it <= max_coordinate
pub data Sheet { width: SheetSide, height: SheetSide }

// One drawn copy of a part. A pointer line ends at its anchor.
pub data Shape { outline: Outline, anchor: Point }
pub type Shapes = List<Shape> where 1 <= it.size <= max_shapes

// `revision` marks a change that the outline doesn't show, such as a stiffer wire.
pub data Part { code: Code, name: Name, revision: Code? = none, shapes: Shapes }

// Each anchor once, in the order of the shapes.
pub fn Part.anchors(self) -> List<Point> { Set.of(@shapes.map(shape => shape.anchor)).keys() }

// Copies that share an anchor each count.
pub fn Part.copies_at(self, anchors: [Point]) -> Int {
  claim if any shape in @shapes { anchors.has(shape.anchor) } { result >= 1 }

  @shapes.count(shape => anchors.has(shape.anchor))
}

// A part may be on several lines, one for each place that it's used.
pub data Line { part: Code, quantity: LineQuantity }
pub type LineQuantity = Int where 1 <= it <= 9_999

pub type Parts = List<Part> where 1 <= it.size <= max_parts
pub type Assembly = List<Line> where it.size <= max_lines

pub data Design { sheet: Sheet, parts: Parts, assembly: Assembly }
pub Design is Json

pub fn Design.total_quantity(self, part: Str) -> Int {
  @assembly.sum(line => if line.part == part { line.quantity } else { 0 })
}

// The drawing and the assembly list name the same parts, and no two parts share a code.
pub spec fn Design.is_consistent(self) -> Bool {
  every line in @assembly {
    any part in @parts { part.code == line.part }
  }
    and every part in @parts {
      any line in @assembly { line.part == part.code }
    }
    and every i in 0..@parts.size {
      every j in 0..i { @parts[j].code != @parts[i].code }
    }
}

spec fn Shape.fits(self, sheet: Sheet) -> Bool {
  every corner in @outline { corner.x <= sheet.width and corner.y <= sheet.height }
    and @anchor.x <= sheet.width
    and @anchor.y <= sheet.height
    and geometry.reaches(@outline, anchor_tolerance, @anchor)
}

// There aren't too many shapes, no part is drawn more often than it's listed, and each shape is on
// the sheet with its anchor on it.
spec fn Design.is_well_drawn(self) -> Bool {
  @parts.sum(part => part.shapes.size) <= max_shapes and every part in @parts {
    part.shapes.size <= @assembly.filter(line => line.part == part.code).sum(line => line.quantity)
      and every shape in part.shapes { shape.fits(@sheet) }
  }
}

// Fails with a 400 that names the first field at fault.
pub fn Design.validate(self) {
  claim succeeds == (@is_consistent() and @is_well_drawn())

  if @parts.sum(part => part.shapes.size) > max_shapes {
    fail invalid("parts", "have more than {max_shapes} shapes in all")
  }

  for index, line in @assembly {
    if not @parts.any(part => part.code == line.part) {
      fail invalid("assembly[{index}].part", "isn't drawn, so it can't have a callout")
    }
  }

  for index, part in @parts {
    if @parts[..index].any(earlier => earlier.code == part.code) {
      fail invalid("parts[{index}].code", "is used twice, but copies of a part go in its shapes")
    }

    if not @assembly.any(line => line.part == part.code) {
      fail invalid("parts[{index}].code", "isn't on the assembly list")
    }

    if part.shapes.size > @total_quantity(part.code) {
      fail invalid("parts[{index}].shapes", "has more copies than the assembly list does")
    }

    for position, shape in part.shapes {
      shape.validate(@sheet, "parts[{index}].shapes[{position}]")
    }
  }
}

fn Shape.validate(self, sheet: Sheet, field: Str) {
  claim succeeds == @fits(sheet)

  if not @outline.all(corner => sheet.has(corner)) {
    fail invalid("{field}.outline", "runs off the sheet")
  }

  if not sheet.has(@anchor) { fail invalid("{field}.anchor", "is off the sheet") }
  if not geometry.reaches(@outline, anchor_tolerance, @anchor) {
    fail invalid("{field}.anchor", "isn't on its outline or inside it")
  }
}

fn Sheet.has(self, point: Point) -> Bool { point.x <= @width and point.y <= @height }

fn invalid(field: Str, take reason: error.Sentence) -> error.Error {
  error.with_field(error.bad_request(reason, code: "invalid_design"), field)
}
