// Points, segments and outlines. All of the arithmetic is on whole numbers, so no answer depends on
// rounding. As in SVG, x runs to the right and y runs down.
part proofs/crossing, proofs/nearness

import json { Json }

pub const max_coordinate = 10_000

pub type Coordinate = Int where 0 <= it <= max_coordinate

pub data Point { x: Coordinate, y: Coordinate }
pub Point is Json, Ordered

pub fn Point.squared_distance(self, other: Point) -> Int {
  (@x - other.x) * (@x - other.x) + (@y - other.y) * (@y - other.y)
}

// Rounded down.
pub fn Point.distance(self, other: Point) -> Int { @squared_distance(other).isqrt() }

pub fn Point.is_within(self, distance: Coordinate, other: Point) -> Bool {
  @squared_distance(other) <= distance * distance
}

pub data Segment { from: Point, to: Point }

// Positive on one side of the segment's line, negative on the other, and 0 on the line.
fn Segment.side(self, point: Point) -> Int {
  (@to.x - @from.x) * (point.y - @from.y) - (@to.y - @from.y) * (point.x - @from.x)
}

fn Segment.has_on_one_side(self, other: Segment) -> Bool {
  (first, second) = (@side(other.from), @side(other.to))
  (first > 0 and second > 0) or (first < 0 and second < 0)
}

pub fn Segment.bounds(self) -> Bounds {
  Bounds {
    left: min(@from.x, @to.x),
    top: min(@from.y, @to.y),
    right: max(@from.x, @to.x),
    bottom: max(@from.y, @to.y),
  }
}

// Whether the two share any point, even if they only touch or run along each other.
pub fn Segment.meets(self, other: Segment) -> Bool {
  @bounds().meets(other.bounds())
    and not @has_on_one_side(other)
    and not other.has_on_one_side(self)
}

// Whether any point of the segment is `distance` or less from `point`.
pub fn Segment.passes_within(self, distance: Coordinate, point: Point) -> Bool {
  along = (@to.x - @from.x) * (point.x - @from.x) + (@to.y - @from.y) * (point.y - @from.y)
  squared_length = @from.squared_distance(@to)
  if along <= 0 { return @from.is_within(distance, point) }
  if along >= squared_length { return @to.is_within(distance, point) }
  @side(point) * @side(point) <= distance * distance * squared_length
}

// An upright rectangle, including its edges.
pub data Bounds { left: Coordinate, top: Coordinate, right: Coordinate, bottom: Coordinate }

pub fn Bounds.around(points: [Point]) -> Bounds {
  require not points.is_empty()
  claim every point in points { result.left <= point.x and result.top <= point.y }

  var bounds = points[0].bounds()
  for point in points {
    bounds = Bounds {
      left: min(bounds.left, point.x),
      top: min(bounds.top, point.y),
      right: max(bounds.right, point.x),
      bottom: max(bounds.bottom, point.y),
    }
  }

  bounds
}

pub fn Point.bounds(self) -> Bounds { Bounds { left: @x, top: @y, right: @x, bottom: @y } }

// Whether the two would meet if one grew by `margin` on every side.
pub fn Bounds.meets(self, other: Bounds, margin: Coordinate = 0) -> Bool {
  @left <= other.right + margin
    and other.left <= @right + margin
    and @top <= other.bottom + margin
    and other.top <= @bottom + margin
}

// The corners of a closed polygon.
pub type Outline = List<Point> where 3 <= it.size <= 1_000

pub fn edge(outline: [Point], index: Int) -> Segment {
  Segment {
    from: outline[index],
    to: outline[if index + 1 == outline.size { 0 } else { index + 1 }],
  }
}

// The corners where the outline turns or doubles back, in order and without repeats.
pub fn turns(outline: Outline) -> List<Point> {
  claim never panics
  claim every corner in result { outline.has(corner) }

  // No corner is lost that's off the straight line between its neighbors.
  claim every index in 0..outline.size {
    shortcut(outline, index).passes_within(0, outline[index]) or result.has(outline[index])
  }

  // So an outline that has only such corners is left as it is.
  claim result == outline
    or any index in 0..outline.size { shortcut(outline, index).passes_within(0, outline[index]) }

  var corners = List<Point>()
  for index, corner in outline {
    invariant corners == outline[..index] or any earlier in 0..index {
      shortcut(outline, earlier).passes_within(0, outline[earlier])
    }

    Segment { from, to } = shortcut(outline, index)
    if from == corner { continue }
    next = if to == corner { next_other(outline, index) } else { to }
    if not Segment { from, to: next }.passes_within(0, corner) { corners.push(corner) }
  }

  corners
}

// From the corner before the one at `index` to the corner after it.
fn shortcut(outline: Outline, index: Int) -> Segment {
  Segment {
    from: outline[if index == 0 { outline.size - 1 } else { index - 1 }],
    to: edge(outline, index).to,
  }
}

// The first corner after the one at `index` that isn't a repeat of it, if there is one.
fn next_other(outline: Outline, index: Int) -> Point {
  corner = outline[index]
  outline[index..].first_where(other => other != corner)
    else outline.first_where(other => other != corner)
    else corner
}

// Whether `point` is inside the outline, or `distance` or less from its edge. Where an outline
// crosses itself, inside is what SVG fills by default.
pub fn reaches(outline: Outline, distance: Coordinate, point: Point) -> Bool {
  var windings = 0
  for index in 0..outline.size {
    line = edge(outline, index)
    if line.passes_within(distance, point) { return true }
    if line.from.y <= point.y < line.to.y and line.side(point) > 0 { windings += 1 }
    if line.to.y <= point.y < line.from.y and line.side(point) < 0 { windings -= 1 }
  }

  windings != 0
}

pub fn crosses(outline: Outline, line: Segment) -> Bool {
  for index in 0..outline.size {
    if edge(outline, index).meets(line) { return true }
  }

  false
}
