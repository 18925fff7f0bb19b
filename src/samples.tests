// Builds designs for the tests.
import ./design { Design, Line, Part, Shape, Sheet }
import ./drawing { Drawing }
import ./geometry { Coordinate, Point }
import ./names { Code }
import ./numbers { Register }
import ./placement

pub const sheet = Sheet { width: 1_000, height: 600 }

pub fn at(x: Coordinate, y: Coordinate) -> Point { Point { x, y } }

// A square whose anchor is its center.
pub fn square(x: Coordinate, y: Coordinate, half: Coordinate = 10) -> Shape {
  Shape {
    outline: [
      at(x - half, y - half),
      at(x + half, y - half),
      at(x + half, y + half),
      at(x - half, y + half),
    ],
    anchor: at(x, y),
  }
}

// Its anchor is its center too.
pub fn rectangle(code: Code, width: Int, height: Int, x: Coordinate, y: Coordinate) -> Part {
  (left, top, right, bottom) = (x - width / 2, y - height / 2, x + width / 2, y + height / 2)
  outline = [at(left, top), at(right, top), at(right, bottom), at(left, bottom)]
  Part { code, name: "The {code}", shapes: [Shape { outline: copy outline[..], anchor: at(x, y) }] }
}

pub fn part(code: Code, x: Coordinate, y: Coordinate) -> Part {
  Part { code, name: "The {code}", shapes: [square(x, y)] }
}

pub const spool = part("spool", 200, 300)
pub const spring = part("spring", 500, 300)
pub const pawl = part("pawl", 800, 300)

// Its assembly list has a line for each shape.
pub fn design_of(parts: [Part]) -> Design {
  assembly = parts.flat_map(drawn => drawn.shapes.map(_ => Line { part: drawn.code, quantity: 1 }))
  Design { sheet, parts: copy parts, assembly }
}

pub fn drawing_of(design: Design, edit register: Register) -> Drawing {
  design.validate()
  Drawing(design, placement.lay_out(design), edit register)
}
