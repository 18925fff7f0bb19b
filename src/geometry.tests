// On so small a grid, segments often touch, run along each other or have no length.
type Small = Int where 0 <= it <= 4

fn at(x: Coordinate, y: Coordinate) -> Point { Point { x, y } }

fn small_segment(ends: [Small; 4]) -> Segment {
  Segment { from: at(ends[0], ends[1]), to: at(ends[2], ends[3]) }
}

// The point that's `step` of `steps` along, multiplied by `steps`.
fn Segment.sample(self, step: Int, steps: Int) -> (Int, Int) {
  (@from.x * (steps - step) + @to.x * step, @from.y * (steps - step) + @to.y * step)
}

// On this grid, a point that matters is a fraction of the way along whose denominator is at
// most 32.
const finest = 32

test "segments meet just when they share a point" (first: [Small; 4], second: [Small; 4]) {
  (a, b) = (small_segment(first), small_segment(second))
  var shares_point = false
  for steps in 1..=finest {
    for on_a in 0..=steps {
      for on_b in 0..=steps {
        if a.sample(on_a, steps) == b.sample(on_b, steps) { shares_point = true }
      }
    }
  }

  expect a.meets(b) == shares_point
}

test "a segment passes near a point just when one of its own is near" (
  ends: [Small; 4],
  x: Small,
  y: Small,
  distance: Small,
) {
  segment = small_segment(ends)
  var is_near = false
  for steps in 1..=finest {
    for step in 0..=steps {
      (near_x, near_y) = segment.sample(step, steps)
      if (near_x - x * steps).pow(2) + (near_y - y * steps).pow(2) <= (distance * steps).pow(2) {
        is_near = true
      }
    }
  }

  expect segment.passes_within(distance, at(x, y)) == is_near
}

test "the largest coordinates don't overflow" {
  diagonal = Segment { from: at(0, 0), to: at(10_000, 10_000) }
  expect diagonal.meets(Segment { from: at(10_000, 0), to: at(0, 10_000) })
  expect diagonal.passes_within(7_072, at(10_000, 0))
    and not diagonal.passes_within(7_071, at(10_000, 0))
}

test "an outline reaches its inside and its edge, but not its notch" {
  corners: List<Point> = [
    at(0, 0),
    at(30, 0),
    at(30, 30),
    at(20, 30),
    at(20, 10),
    at(10, 10),
    at(10, 30),
    at(0, 30),
  ]
  outline: Outline = if each(true, false) { corners } else { corners.reversed() }
  expect reaches(outline, 0, each(at(5, 10), at(25, 20), at(15, 10), at(30, 30)))
  expect not reaches(outline, 4, each(at(15, 20), at(15, 30), at(35, 10)))
  expect reaches(outline, 5, at(15, 20))
}
