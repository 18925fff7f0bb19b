// Points, segments and outlines. All of the arithmetic is on whole numbers, so no answer depends on
// rounding. As in SVG, x runs to the right and y runs down.
part proofs/nearness

import json { Json }

pub const max_coordinate = 10_000

pub type Coordinate = Int where 0 <= it <= max_coordinate

pub data Point { x: Coordinate, y: Coordinate }
pub Point is Json, Ordered

pub fn Point.squared_distance(self, other: Point) -> Int {
  (@x - other.x) * (@x - other.x) + (@y - other.y) * (@y - other.y)
}

// Rounded down.
pub fn Point.distance(self, other: Point) -> Int { @squared_distance(other).isqrt() }

pub fn Point.is_within(self, distance: Coordinate, other: Point) -> Bool {
  @squared_distance(other) <= distance * distance
}

pub data Segment { from: Point, to: Point }

// Positive on one side of the segment's line, negative on the other, and 0 on the line.
fn Segment.side(self, point: Point) -> Int {
  (@to.x - @from.x) * (point.y - @from.y) - (@to.y - @from.y) * (point.x - @from.x)
}

fn Segment.has_on_one_side(self, other: Segment) -> Bool {
  (first, second) = (@side(other.from), @side(other.to))
  (first > 0 and second > 0) or (first < 0 and second < 0)
}

pub fn Segment.bounds(self) -> Bounds {
  Bounds {
    left: min(@from.x, @to.x),
    top: min(@from.y, @to.y),
    right: max(@from.x, @to.x),
    bottom: max(@from.y, @to.y),
  }
}

// Whether the two share any point, even if they only touch or run along each other.
pub fn Segment.meets(self, other: Segment) -> Bool {
  @bounds().meets(other.bounds())
    and not @has_on_one_side(other)
    and not other.has_on_one_side(self)
}

// Whether any point of the segment is `distance` or less from `point`.
pub fn Segment.passes_within(self, distance: Coordinate, point: Point) -> Bool {
  along = (@to.x - @from.x) * (point.x - @from.x) + (@to.y - @from.y) * (point.y - @from.y)
  squared_length = @from.squared_distance(@to)
  if along <= 0 { return @from.is_within(distance, point) }
  if along >= squared_length { return @to.is_within(distance, point) }
  @side(point) * @side(point) <= distance * distance * squared_length
}

// An upright rectangle, including its edges.
pub data Bounds { left: Coordinate, top: Coordinate, right: Coordinate, bottom: Coordinate }

pub fn Bounds.around(points: [Point]) -> Bounds {
  require not points.is_empty()

  var bounds = points[0].bounds()
  for point in points {
    bounds = Bounds {
      left: min(bounds.left, point.x),
      top: min(bounds.top, point.y),
      right: max(bounds.right, point.x),
      bottom: max(bounds.bottom, point.y),
    }
  }

  bounds
}

pub fn Point.bounds(self) -> Bounds { Bounds { left: @x, top: @y, right: @x, bottom: @y } }

// Whether the two would meet if one grew by `margin` on every side.
pub fn Bounds.meets(self, other: Bounds, margin: Coordinate = 0) -> Bool {
  @left <= other.right + margin
    and other.left <= @right + margin
    and @top <= other.bottom + margin
    and other.top <= @bottom + margin
}

// The corners of a closed polygon.
pub type Outline = List<Point> where 3 <= it.size <= 1_000

pub fn edge(outline: Outline, index: Int) -> Segment {
  Segment {
    from: outline[index],
    to: outline[if index + 1 == outline.size { 0 } else { index + 1 }],
  }
}

// Whether `point` is inside the outline, or `distance` or less from its edge. Where an outline
// crosses itself, inside is what SVG fills by default.
pub fn reaches(outline: Outline, distance: Coordinate, point: Point) -> Bool {
  var windings = 0
  for index in 0..outline.size {
    line = edge(outline, index)
    if line.passes_within(distance, point) { return true }
    if line.from.y <= point.y < line.to.y and line.side(point) > 0 { windings += 1 }
    if line.to.y <= point.y < line.from.y and line.side(point) < 0 { windings -= 1 }
  }

  windings != 0
}

pub fn crosses(outline: Outline, line: Segment) -> Bool {
  for index in 0..outline.size {
    if edge(outline, index).meets(line) { return true }
  }

  false
}

// A coordinate of the point that's `step` of `steps` along a segment, multiplied by `steps`.
spec fn part_way(from: Int, to: Int, step: Int, steps: Int) -> Int {
  from * (steps - step) + to * step
}

spec fn share_point(a: Segment, b: Segment, on_a: Int, on_b: Int, steps: Int) -> Bool {
  steps > 0
    and 0 <= on_a <= steps
    and 0 <= on_b <= steps
    and part_way(a.from.x, a.to.x, on_a, steps) == part_way(b.from.x, b.to.x, on_b, steps)
    and part_way(a.from.y, a.to.y, on_a, steps) == part_way(b.from.y, b.to.y, on_b, steps)
}

// If some point is on both segments, `meets` says so.
pub proof fn no_crossing_is_missed(a: Segment, b: Segment, on_a: Int, on_b: Int, steps: Int) {
  require share_point(a, b, on_a, on_b, steps)
  claim a.meets(b)

  ranges_meet(a.from.x, a.to.x, b.from.x, b.to.x, on_a, on_b, steps)
  ranges_meet(a.from.y, a.to.y, b.from.y, b.to.y, on_a, on_b, steps)

  // Each segment has the shared point, so neither is wholly on one side of the other.
  reaches_line(a, b, on_a, on_b, steps)
  reaches_line(b, a, on_b, on_a, steps)
}

proof fn reaches_line(a: Segment, b: Segment, on_a: Int, on_b: Int, steps: Int) {
  require share_point(a, b, on_a, on_b, steps)
  claim not a.has_on_one_side(b)

  // `side` changes evenly along b, and is 0 at the shared point.
  prove part_way(b.from.x, b.to.x, on_b, steps) - a.from.x * steps == (a.to.x - a.from.x) * on_a
  prove part_way(b.from.y, b.to.y, on_b, steps) - a.from.y * steps == (a.to.y - a.from.y) * on_a
  prove part_way(a.side(b.from), a.side(b.to), on_b, steps)
    == (a.to.x - a.from.x) * (part_way(b.from.y, b.to.y, on_b, steps) - a.from.y * steps)
      - (a.to.y - a.from.y) * (part_way(b.from.x, b.to.x, on_b, steps) - a.from.x * steps)

  stays_between(a.side(b.from), a.side(b.to), on_b, steps)
}

proof fn ranges_meet(
  a_from: Int,
  a_to: Int,
  b_from: Int,
  b_to: Int,
  on_a: Int,
  on_b: Int,
  steps: Int,
) {
  require steps > 0, 0 <= on_a <= steps, 0 <= on_b <= steps
  require part_way(a_from, a_to, on_a, steps) == part_way(b_from, b_to, on_b, steps)
  claim min(a_from, a_to) <= max(b_from, b_to) and min(b_from, b_to) <= max(a_from, a_to)
}

proof fn stays_between(from: Int, to: Int, step: Int, steps: Int) {
  require steps > 0, 0 <= step <= steps
  claim min(from, to) * steps <= part_way(from, to, step, steps) <= max(from, to) * steps
}
