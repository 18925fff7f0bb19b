// Builds designs for the tests.
import ./design { Design, Line, Part, Shape, Sheet }
import ./drawing { Drawing }
import ./geometry { Coordinate, Point }
import ./names { Code }
import ./numbers { Register }
import ./placement

pub const sheet = Sheet { width: 1_000, height: 600 }

pub fn at(x: Coordinate, y: Coordinate) -> Point { Point { x, y } }

// A square whose anchor is its center.
pub fn square(x: Coordinate, y: Coordinate, half: Coordinate = 10) -> Shape {
  Shape {
    outline: [
      at(x - half, y - half),
      at(x + half, y - half),
      at(x + half, y + half),
      at(x - half, y + half),
    ],
    anchor: at(x, y),
  }
}

// Its anchor is its center too.
pub fn rectangle(code: Code, width: Int, height: Int, x: Coordinate, y: Coordinate) -> Part {
  (left, top, right, bottom) = (x - width / 2, y - height / 2, x + width / 2, y + height / 2)
  outline = [at(left, top), at(right, top), at(right, bottom), at(left, bottom)]
  Part { code, name: "The {code}", shapes: [Shape { outline: copy outline[..], anchor: at(x, y) }] }
}

// A part that's drawn as a square of 20 by 20 around each anchor.
pub fn copies(code: Code, anchors: [Point]) -> Part {
  Part { code, name: "The {code}", shapes: anchors.map(anchor => square(anchor.x, anchor.y)) }
}

pub fn part(code: Code, x: Coordinate, y: Coordinate) -> Part { copies(code, [at(x, y)]) }

pub const spool = part("spool", 200, 300)
pub const spring = part("spring", 500, 300)
pub const pawl = part("pawl", 800, 300)

// Its assembly list has a line for each shape.
pub fn design_of(parts: [Part]) -> Design {
  assembly = parts.flat_map(drawn => drawn.shapes.map(_ => Line { part: drawn.code, quantity: 1 }))
  Design { sheet, parts: copy parts, assembly }
}

// There often isn't room on this for every bubble to be clear of the parts.
pub fn on_small_sheet(parts: [Part]) -> Design {
  Design { ..design_of(parts), sheet: Sheet { width: 200, height: 200 } }
}

// The spool is number 1. The screw is number 2, and five are listed.
pub fn spool_and_screws(screws: [Point]) -> Design {
  Design {
    sheet: Sheet { width: 2_000, height: 1_000 },
    parts: [part("SPOOL", 1_000, 800), copies("SCREW", screws)],
    assembly: [
      Line { part: "SPOOL", quantity: 1 },
      Line { part: "SCREW", quantity: 2 },
      Line { part: "SCREW", quantity: 3 },
    ],
  }
}

// One screw by itself, and a pair that's far off.
pub const three_screws: List<Point> = [at(200, 200), at(1_700, 200), at(1_780, 200)]

// What `shop.bubbles` gives for the spool and for that pair, when they're first placed.
pub const spool_bubble = "1000,745 x1 to 1000,800"
pub const pair_bubble = "1700,145 x2 to 1700,200 1780,200"

pub fn drawing_of(design: Design, edit register: Register) -> Drawing {
  design.validate()
  Drawing(design, placement.lay_out(design), edit register)
}
