// Proves that `Segment.passes_within` is true just when some point of the segment is that near.
part of geometry

// The square of a vector's length.
spec fn norm(across: Int, down: Int) -> Int { across * across + down * down }

// Whether the point that's `step` of `steps` along the segment is `distance` or less from `point`.
spec fn is_near_at(segment: Segment, step: Int, steps: Int, distance: Int, point: Point) -> Bool {
  across = part_way(segment.from.x, segment.to.x, step, steps) - point.x * steps
  down = part_way(segment.from.y, segment.to.y, step, steps) - point.y * steps
  steps > 0 and 0 <= step <= steps and norm(across, down) <= distance * distance * steps * steps
}

pub proof fn no_near_pass_is_missed(
  segment: Segment,
  step: Int,
  steps: Int,
  distance: Coordinate,
  point: Point,
) {
  require is_near_at(segment, step, steps, distance, point)
  claim segment.passes_within(distance, point)

  (run, rise) = (segment.to.x - segment.from.x, segment.to.y - segment.from.y)
  (x, y) = (point.x - segment.from.x, point.y - segment.from.y)
  if run * x + rise * y <= 0 {
    start_is_nearest(run, rise, x, y, step, steps, distance)
  } else if run * x + rise * y >= norm(run, rise) {
    start_is_nearest(-run, -rise, x - run, y - rise, steps - step, steps, distance)
  } else {
    line_is_as_near(run, rise, x, y, step, steps, distance)
  }
}

pub proof fn no_near_pass_is_invented(segment: Segment, distance: Coordinate, point: Point) {
  require segment.passes_within(distance, point)
  claim any steps: Int {
    any step: Int { is_near_at(segment, step, steps, distance, point) }
  }

  // The near point is an end of the segment, or else it's level with `point`.
  (run, rise) = (segment.to.x - segment.from.x, segment.to.y - segment.from.y)
  (x, y) = (point.x - segment.from.x, point.y - segment.from.y)
  (along, whole, side) = (run * x + rise * y, norm(run, rise), run * y - rise * x)
  if along <= 0 {
    prove is_near_at(segment, 0, 1, distance, point)
  } else if along >= whole {
    prove is_near_at(segment, 1, 1, distance, point)
  } else {
    across = part_way(segment.from.x, segment.to.x, along, whole) - point.x * whole
    down = part_way(segment.from.y, segment.to.y, along, whole) - point.y * whole
    level_point_is_near(run, rise, side, across, down, whole, distance)
  }
}

// From here on, the segment is from (0, 0) to (run, rise), and the point is (x, y).
proof fn start_is_nearest(
  run: Int,
  rise: Int,
  x: Int,
  y: Int,
  step: Int,
  steps: Int,
  distance: Int,
) {
  require steps > 0, step >= 0, run * x + rise * y <= 0
  require norm(run * step - x * steps, rise * step - y * steps)
    <= distance * distance * steps * steps
  claim norm(x, y) <= distance * distance
}

proof fn line_is_as_near(
  run: Int,
  rise: Int,
  x: Int,
  y: Int,
  step: Int,
  steps: Int,
  distance: Int,
) {
  require steps > 0
  require norm(run * step - x * steps, rise * step - y * steps)
    <= distance * distance * steps * steps
  claim (run * y - rise * x) * (run * y - rise * x) <= distance * distance * norm(run, rise)

  (across, down) = (run * step - x * steps, rise * step - y * steps)
  side = run * y - rise * x

  // The way to the near point has a part that's square to the line, and a part that's along it.
  prove norm(across, down) * norm(run, rise) == norm(side * steps, run * across + rise * down)
  hypotenuse_is_longest(side, steps, run * across + rise * down)
  prove norm(across, down) * norm(run, rise)
    <= distance * distance * steps * steps * norm(run, rise)
}

proof fn hypotenuse_is_longest(side: Int, steps: Int, other: Int) {
  claim side * side * steps * steps <= norm(side * steps, other)
}

proof fn level_point_is_near(
  run: Int,
  rise: Int,
  side: Int,
  across: Int,
  down: Int,
  whole: Int,
  distance: Int,
) {
  require across == rise * side, down == -run * side, whole == norm(run, rise), whole > 0
  require side * side <= distance * distance * whole
  claim norm(across, down) <= distance * distance * whole * whole
}
