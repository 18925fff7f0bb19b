// Proves that `Segment.meets` is true just when some point is on both segments.
part of geometry

// A coordinate of the point that's `step` of `steps` along a segment, multiplied by `steps`.
spec fn part_way(from: Int, to: Int, step: Int, steps: Int) -> Int {
  from * (steps - step) + to * step
}

spec fn share_point(a: Segment, b: Segment, on_a: Int, on_b: Int, steps: Int) -> Bool {
  steps > 0
    and 0 <= on_a <= steps
    and 0 <= on_b <= steps
    and part_way(a.from.x, a.to.x, on_a, steps) == part_way(b.from.x, b.to.x, on_b, steps)
    and part_way(a.from.y, a.to.y, on_a, steps) == part_way(b.from.y, b.to.y, on_b, steps)
}

// If some point is on both segments, `meets` says so.
pub proof fn no_crossing_is_missed(a: Segment, b: Segment, on_a: Int, on_b: Int, steps: Int) {
  require share_point(a, b, on_a, on_b, steps)
  claim a.meets(b)

  ranges_meet(a.from.x, a.to.x, b.from.x, b.to.x, on_a, on_b, steps)
  ranges_meet(a.from.y, a.to.y, b.from.y, b.to.y, on_a, on_b, steps)

  // Each segment has the shared point, so neither is wholly on one side of the other.
  reaches_line(a, b, on_a, on_b, steps)
  reaches_line(b, a, on_b, on_a, steps)
}

proof fn reaches_line(a: Segment, b: Segment, on_a: Int, on_b: Int, steps: Int) {
  require share_point(a, b, on_a, on_b, steps)
  claim not a.has_on_one_side(b)

  // `side` changes evenly along b, and is 0 at the shared point.
  prove part_way(b.from.x, b.to.x, on_b, steps) - a.from.x * steps == (a.to.x - a.from.x) * on_a
  prove part_way(b.from.y, b.to.y, on_b, steps) - a.from.y * steps == (a.to.y - a.from.y) * on_a
  prove part_way(a.side(b.from), a.side(b.to), on_b, steps)
    == (a.to.x - a.from.x) * (part_way(b.from.y, b.to.y, on_b, steps) - a.from.y * steps)
      - (a.to.y - a.from.y) * (part_way(b.from.x, b.to.x, on_b, steps) - a.from.x * steps)

  stays_between(a.side(b.from), a.side(b.to), on_b, steps)
}

proof fn ranges_meet(
  a_from: Int,
  a_to: Int,
  b_from: Int,
  b_to: Int,
  on_a: Int,
  on_b: Int,
  steps: Int,
) {
  require steps > 0, 0 <= on_a <= steps, 0 <= on_b <= steps
  require part_way(a_from, a_to, on_a, steps) == part_way(b_from, b_to, on_b, steps)
  claim min(a_from, a_to) <= max(b_from, b_to) and min(b_from, b_to) <= max(a_from, a_to)
}

proof fn stays_between(from: Int, to: Int, step: Int, steps: Int) {
  require steps > 0, 0 <= step <= steps
  claim min(from, to) * steps <= part_way(from, to, step, steps) <= max(from, to) * steps
}

spec fn have_common_point(a: Segment, b: Segment) -> Bool {
  any steps: Int {
    any on_a: Int {
      any on_b: Int { share_point(a, b, on_a, on_b, steps) }
    }
  }
}

// If `meets` says so, some point is on both segments. So no release is blocked for nothing.
pub proof fn no_crossing_is_invented(a: Segment, b: Segment) {
  require a.meets(b)
  claim have_common_point(a, b)

  // `turn` is 0 if the segments are parallel. If they aren't, their lines cross at one point.
  turn = a.side(b.to) - a.side(b.from)
  prove turn == b.side(a.from) - b.side(a.to)
  if turn > 0 {
    lines_cross(a, b, 1)
    prove share_point(a, b, b.side(a.from), -a.side(b.from), turn)
  } else if turn < 0 {
    lines_cross(a, b, -1)
    prove share_point(a, b, -b.side(a.from), a.side(b.from), -turn)
  } else if a.from == b.from {
    prove share_point(a, b, 0, 0, 1)
  } else if spans(a, b.from) {
    (step, steps) = position_on(a, b.from)
    prove share_point(a, b, step, 0, steps)
  } else if spans(a, b.to) {
    (step, steps) = position_on(a, b.to)
    prove share_point(a, b, step, steps, steps)
  } else {
    (step, steps) = position_on(b, a.from)
    prove spans(b, a.from)
    prove share_point(a, b, 0, step, steps)
  }
}

proof fn lines_cross(a: Segment, b: Segment, sign: Int) {
  require sign == 1 or sign == -1

  spec (on_a, on_b) = (sign * b.side(a.from), -sign * a.side(b.from))
  spec steps = sign * (a.side(b.to) - a.side(b.from))
  claim part_way(a.from.x, a.to.x, on_a, steps) == part_way(b.from.x, b.to.x, on_b, steps)
  claim part_way(a.from.y, a.to.y, on_a, steps) == part_way(b.from.y, b.to.y, on_b, steps)
}

spec fn is_between(from: Int, to: Int, value: Int) -> Bool {
  from != to and min(from, to) <= value <= max(from, to)
}

// Whether the point is level with some of the segment, across the sheet or down it.
spec fn spans(segment: Segment, point: Point) -> Bool {
  is_between(segment.from.x, segment.to.x, point.x)
    or is_between(segment.from.y, segment.to.y, point.y)
}

// How far along the segment a point on its line is, as a step and a number of steps.
spec fn position_on(segment: Segment, point: Point) -> (Int, Int) {
  claim if segment.side(point) == 0 and spans(segment, point) {
    result.1 > 0
      and 0 <= result.0 <= result.1
      and part_way(segment.from.x, segment.to.x, result.0, result.1) == point.x * result.1
      and part_way(segment.from.y, segment.to.y, result.0, result.1) == point.y * result.1
  }

  if is_between(segment.from.x, segment.to.x, point.x) {
    ((point.x - segment.from.x).abs(), (segment.to.x - segment.from.x).abs())
  } else {
    ((point.y - segment.from.y).abs(), (segment.to.y - segment.from.y).abs())
  }
}
