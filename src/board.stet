// A layout in progress, and how good a callout would be on it.
import ./design { Part }
import ./geometry { Bounds, Outline, Point }
import ./history { History }
import ./layout { bubble_radius, Callout, Clash }

// The white space that a bubble should have around it.
const gap = 6

// How much longer a pointer may be to avoid each of these.
const cost_of_crossing_a_part = 120
const cost_of_crowding = 120
const cost_of_lining_up = 20

// Where some clash can't be avoided, the numbers should stay legible.
const cost_of_obscuring = 500

// The weights that faults start with.
const clash_weight = 2
const hiding_weight = 3

// Roughly how much work these tests are, where comparing two rectangles is 1.
const work_per_edge = 3
const work_per_pair = 60

// Lower is better. `trouble` weighs a callout's clashes and the part that its bubble hides, and
// `cost` only breaks a tie.
pub data Score { trouble: Int = 0, cost: Int = 0 }
pub Score is Ordered

pub fn Score.worst() -> Score { Score { trouble: Int.max_value() } }

// `is_released` means that the last release had this outline in the same place.
type Drawn { part: Int, outline: Outline, anchor: Point, bounds: Bounds, is_released: Bool }
type Placed { callout: Callout, bounds: Bounds, hides_part: Bool }

// A part is known by its position in the design.
pub type Board {
  drawn: List<Drawn>,
  placed: List<Placed?>,
  released_bubbles: Set<Point>,
  // How much trouble it is for each pair of callouts to clash, and for each bubble to hide a part.
  clash_weights: List<List<Int>>,
  hiding_weights: List<Int>,
  // How much work has gone into scoring.
  pub readonly work: Int = 0,
}

pub fn Board.new(parts: [Part], history: History) -> Board {
  var drawn = List<Drawn>()
  for index, part in parts {
    for shape in part.shapes {
      drawn.push(Drawn {
        part: index,
        outline: shape.outline,
        anchor: shape.anchor,
        bounds: Bounds.around(shape.outline),
        is_released: history.released_outlines.has(shape.outline),
      })
    }
  }

  Board {
    drawn,
    placed: List.filled(parts.size, none),
    released_bubbles: history.released_bubbles(),
    clash_weights: List.filled(parts.size, List.filled(parts.size, clash_weight)),
    hiding_weights: List.filled(parts.size, hiding_weight),
  }
}

pub fn Board.callout(self, part: Int) -> Callout {
  @placed[part]?.callout else panic("the part has been given a callout")
}

pub fn Board.callouts(self) -> List<Callout> {
  List.filled_by(@placed.size, part => @callout(part))
}

pub fn Board.put(edit self, part: Int, take callout: Callout) {
  hides_part = @hides_part(callout)
  @placed[part] = Placed { bounds: bounds_of(callout), hides_part, callout }
}

fn bounds_of(callout: Callout) -> Bounds { Bounds.around(callout.anchors + [callout.bubble]) }

// Scores `callout` in place of the one that the part has.
pub fn Board.score(edit self, part: Int, callout: Callout) -> Score {
  @score_below(part, callout, Score.worst()) else panic("no score is that high")
}

// The same, but returns none as soon as the score is sure to reach `limit`.
pub fn Board.score_below(edit self, part: Int, callout: Callout, limit: Score) -> Score? {
  var score = Score { cost: length(callout) }
  bounds = bounds_of(callout)
  @work += @placed.size
  for index, slot in @placed {
    other = slot else continue
    if index == part or not bounds.meets(other.bounds, 2 * bubble_radius + gap) { continue }
    @work += work_per_pair
    if callout.clash_with(other.callout) is some(kind) {
      score.trouble += @clash_weights[part][index]
      if kind is not :pointers_cross { score.cost += cost_of_obscuring }
    }

    if score >= limit { return none }
    if crowds(callout, other.callout) { score.cost += cost_of_crowding }
    if crowds(other.callout, callout) { score.cost += cost_of_crowding }
  }

  if @hides_part(callout) { score.trouble += @hiding_weights[part] }
  for drawn in @drawn {
    if score >= limit { return none }
    if drawn.part == part {
      @work += work_per_pair
      if lines_up(callout, drawn.anchor) { score.cost += cost_of_lining_up }
      continue
    }

    if not bounds.meets(drawn.bounds) { continue }
    @work += work_per_edge * drawn.outline.size
    if callout.anchors.any(anchor => geometry.crosses(drawn.outline, callout.pointer(anchor))) {
      score.cost += cost_of_crossing_a_part
    }
  }

  if score < limit { score } else { none }
}

// Whether the callout is in no trouble, crowds nothing and crosses no other part.
pub fn Board.has_clear_way(edit self, part: Int, callout: Callout) -> Bool {
  @score_below(part, callout, Score { cost: length(callout) + 1 }) is not none
}

// To the nearest 5 units, so that rounding a bubble's place doesn't decide a tie.
fn length(callout: Callout) -> Int {
  (callout.anchors.sum(anchor => callout.bubble.distance(anchor)) + 2) / 5 * 5
}

// What's wrong with a whole layout. Lower is better, and any clash outweighs hidden parts.
pub data Faults { clashes: Int = 0, hiding: Int = 0 }
pub Faults is Ordered

// Counts the faults, and makes each weigh more from now on. So a callout that's stuck in one comes
// to prefer a clash with some other neighbor, which may have room to give way.
pub fn Board.weigh_faults(edit self) -> Faults {
  clashes = layout.clashes(@callouts())
  for Clash { first, second, .. } in clashes {
    @clash_weights[first][second] += 1
    @clash_weights[second][first] += 1
  }

  var hiding = 0
  for part, slot in @placed {
    if slot?.hides_part == true {
      @hiding_weights[part] += 1
      hiding += 1
    }
  }

  Faults { clashes: clashes.size, hiding }
}

// Crowding an outline counts too. A designer may pin a bubble on top of a part, so that's no fault.
// Nor is one that was released that way, since curing it would move bubbles that repairers know.
fn Board.hides_part(edit self, callout: Callout) -> Bool {
  if callout.is_pinned { return false }
  @work += @drawn.size
  for drawn in @drawn {
    if not drawn.bounds.meets(callout.bubble.bounds(), bubble_radius + gap) { continue }
    if drawn.is_released and @released_bubbles.has(callout.bubble) { continue }
    @work += work_per_edge * drawn.outline.size
    if geometry.reaches(drawn.outline, bubble_radius + gap, callout.bubble) { return true }
  }

  false
}

// Whether `a` comes so close to `b`'s bubble or anchors that they're hard to tell apart.
fn crowds(a: Callout, b: Callout) -> Bool {
  a.bubble.is_within(2 * bubble_radius + gap, b.bubble) or a.anchors.any(anchor => {
    pointer = a.pointer(anchor)
    pointer.passes_within(bubble_radius + gap, b.bubble)
      or b.anchors.any(end => pointer.passes_within(gap, end))
  })
}

// Whether a pointer to another copy of the same part would run along one of the callout's.
fn lines_up(callout: Callout, other: Point) -> Bool {
  callout.anchors.any(anchor => {
    anchor != other
      and (callout.pointer(other).passes_within(gap, anchor)
        or callout.pointer(anchor).passes_within(gap, other))
  })
}
