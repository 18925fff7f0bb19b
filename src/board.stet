// A layout in progress, and how good a place on it would be for a bubble.
import ./design { Part }
import ./geometry { Bounds, Outline, Point, Segment }
import ./history { History }
import ./layout { bubble_radius, Callout, dot_clearance }
import ./place { Place }

// The white space that a bubble should have around it.
const gap = 6

// A longer pointer to an extra copy would clutter the sheet more than another bubble does.
pub const max_reach_to_copy = 330

// How much longer a pointer may be to avoid each of these.
const cost_of_crossing_a_part = 120
const cost_of_crowding = 120
const cost_of_lining_up = 20
const cost_of_blocking_an_extra = 250
const cost_of_blocking_a_return = 500

// Where some clash can't be avoided, the numbers should stay legible.
const cost_of_obscuring = 500

// The weights that faults start with.
const clash_weight = 2
const hiding_weight = 3

// Less than any clash weighs.
pub const light_weight = 1

// Roughly how much work these tests are, where comparing two rectangles is 1. Placing stops by this
// count, so a change to what's counted, or to where scoring gives up, can move a crowded sheet's
// bubbles.
const work_per_edge = 3
const work_per_pair = 60

// Lower is better. `trouble` weighs a place's clashes and the part that its bubble hides, and
// `cost` only breaks a tie.
pub data Score { trouble: Int = 0, cost: Int = 0 }
pub Score is Ordered

pub fn Score.worst() -> Score { Score { trouble: Int.max_value() } }

// `is_released` means that the last release had this outline in the same place.
type Drawn { part: Int, outline: Outline, anchor: Point, bounds: Bounds, is_released: Bool }
type Placed { place: Place, bounds: Bounds, hides_part: Bool, is_lifted: Bool = false }

// A pointer to another copy than the one that its bubble was placed for. It gives way to anything,
// since its copy can have another bubble, so it's never in a clash.
type Extra { slot: Int, pointer: Segment, bounds: Bounds }

// A released place that the slot's bubble will go back to if it's left free.
type Reserved { slot: Int, place: Place, bounds: Bounds }

// A part is known by its position in the design, and a bubble by its slot.
pub type Board {
  drawn: List<Drawn>,
  part_in_slot: List<Int> = [],
  placed: List<Placed?> = [],
  extras: List<Extra> = [],
  reserved: List<Reserved> = [],
  released_bubbles: Set<Point>,
  // How much trouble it is for each pair of bubbles to clash, and for each bubble to hide a part.
  // A pair is under its later slot.
  clash_weights: List<List<Int>> = [],
  hiding_weights: List<Int> = [],
  // How much work has gone into scoring.
  pub readonly work: Int = 0,
}

pub fn Board.new(parts: [Part], history: History) -> Board {
  var drawn = List<Drawn>()
  for index, part in parts {
    for shape in part.shapes {
      drawn.push(Drawn {
        part: index,
        outline: shape.outline,
        anchor: shape.anchor,
        bounds: Bounds.around(shape.outline),
        is_released: history.released_outlines.has(shape.outline),
      })
    }
  }

  Board { drawn, released_bubbles: history.released_bubbles() }
}

// Makes room for another of the part's bubbles.
pub fn Board.add_slot(edit self, part: Int) {
  @clash_weights.push(List.filled(@placed.size, clash_weight))
  @hiding_weights.push(hiding_weight)
  @part_in_slot.push(part)
  @placed.push(none)
}

pub fn Board.place(self, slot: Int) -> Place {
  @placed[slot]?.place else panic("the slot has been given a place")
}

pub fn Board.places(self) -> List<Place> { List.filled_by(@placed.size, slot => @place(slot)) }

// Each slot's place, with its extra pointers.
pub fn Board.callouts(self) -> List<Callout> {
  var callouts = @places().map(place => place.callout())
  for extra in @extras { callouts[extra.slot].anchors.push(extra.pointer.to) }
  callouts
}

pub fn Board.put(edit self, slot: Int, place: Place) {
  hides_part = @hides_part(place)
  @placed[slot] = Placed { bounds: place.bounds(), hides_part, place }
}

pub fn Board.reserve(edit self, slot: Int, place: Place) {
  if not @hides_part(place) {
    @reserved.push(Reserved { slot, bounds: place.bounds(), place })
  }
}

// Until the slot is given a place again, scores only count its anchor, which can't move.
pub fn Board.lift(edit self, slot: Int) {
  edit placed = @placed[slot] else panic("the slot has been given a place")
  placed.is_lifted = true
}

// An extra pointer doesn't follow its bubble. So after any have moved, clear them and start again.
pub fn Board.add_extra(edit self, slot: Int, anchor: Point) {
  pointer = Segment { from: @place(slot).bubble, to: anchor }
  @extras.push(Extra { slot, pointer, bounds: pointer.bounds() })
}

pub fn Board.clear_extras(edit self) { @extras.clear() }

// Scores `place` for the slot, as if it didn't have the one that it has.
pub fn Board.score(edit self, slot: Int, place: Place) -> Score {
  @score_below(slot, place, Score.worst()) else panic("no score is that high")
}

// The same, but returns none as soon as the score is sure to reach `limit`.
pub fn Board.score_below(edit self, slot: Int, place: Place, limit: Score) -> Score? {
  var score = Score { cost: length(place) }
  if not @weigh_neighbors(slot, place, limit, edit score) { return none }
  if @hides_part(place) { score.trouble += @hiding_weights[slot] }
  if score >= limit { return none }
  score.cost += @cost_to_extras(slot, place) + @cost_to_returns(slot, place)
  @weigh_outlines(slot, place, limit, edit score)
  if score < limit { score } else { none }
}

// Adds the clashes and the crowding with other bubbles. Returns false if it stopped at `limit`.
fn Board.weigh_neighbors(
  edit self,
  slot: Int,
  place: Place,
  limit: Score,
  edit score: Score,
) -> Bool {
  bounds = place.bounds()
  @work += @placed.size
  for index, placed in @placed {
    other = placed else continue
    if index == slot or not bounds.meets(other.bounds, 2 * bubble_radius + gap) { continue }
    @work += work_per_pair
    if other.is_lifted and not touches(place, other.place.anchor) { continue }
    if place.clash_with(other.place) is some(kind) {
      score.trouble += @clash_weight(slot, index)
      if kind is not :pointers_cross { score.cost += cost_of_obscuring }
    }

    if score >= limit { return false }
    if crowds(place, other.place) { score.cost += cost_of_crowding }
    if crowds(other.place, place) { score.cost += cost_of_crowding }
  }

  true
}

// For the other bubbles' extra pointers that would lose their clear way.
fn Board.cost_to_extras(edit self, slot: Int, place: Place) -> Int {
  bounds = place.bounds()
  var cost = 0
  @work += @extras.size
  for extra in @extras {
    if extra.slot == slot or not bounds.meets(extra.bounds, bubble_radius + gap) { continue }
    @work += work_per_pair
    if blocks(place.pointer(), extra.pointer) { cost += cost_of_blocking_an_extra }
  }

  cost
}

// For the other bubbles that couldn't go back to their reserved places.
fn Board.cost_to_returns(edit self, slot: Int, place: Place) -> Int {
  bounds = place.bounds()
  var cost = 0
  @work += @reserved.size
  for reserved in @reserved {
    if reserved.slot == slot or not bounds.meets(reserved.bounds, 2 * bubble_radius) { continue }
    @work += work_per_pair
    if place.clash_with(reserved.place) is not none { cost += cost_of_blocking_a_return }
  }

  cost
}

// Adds the other parts that the pointer crosses, and its own part's copies that it lines up with.
// It stops at `limit`.
fn Board.weigh_outlines(edit self, slot: Int, place: Place, limit: Score, edit score: Score) {
  (part, bounds) = (@part_in_slot[slot], place.bounds())
  for drawn in @drawn {
    if score >= limit { return }
    if drawn.part == part {
      if not bounds.meets(drawn.bounds, max_reach_to_copy) { continue }
      @work += work_per_pair
      if lines_up(place, drawn.anchor) { score.cost += cost_of_lining_up }
    } else if bounds.meets(drawn.bounds) {
      @work += work_per_edge * drawn.outline.size
      if geometry.crosses(drawn.outline, place.pointer()) { score.cost += cost_of_crossing_a_part }
    }
  }
}

// Whether an extra pointer from the slot's bubble would keep its distance from every other bubble,
// pointer and anchor, and cross no other part.
pub fn Board.has_clear_way(edit self, slot: Int, anchor: Point) -> Bool {
  own = @place(slot).pointer()
  if own.passes_within(gap, anchor) { return false }
  pointer = Segment { from: own.from, to: anchor }
  bounds = pointer.bounds()

  @work += @placed.size + @extras.size + @drawn.size
  for index, placed in @placed {
    other = placed else continue
    if index == slot or not bounds.meets(other.bounds, bubble_radius + gap) { continue }
    @work += work_per_pair
    if blocks(other.place.pointer(), pointer) { return false }
  }

  for extra in @extras {
    if extra.slot == slot or not bounds.meets(extra.bounds, gap) { continue }
    @work += work_per_pair
    if blocks(extra.pointer, pointer) { return false }
  }

  @passes_the_parts(@part_in_slot[slot], pointer)
}

// Whether an extra pointer crosses no other part, and keeps its distance from its own part's
// anchors.
pub fn Board.passes_the_parts(edit self, part: Int, pointer: Segment) -> Bool {
  bounds = pointer.bounds()
  for drawn in @drawn {
    if drawn.part == part {
      if not bounds.meets(drawn.anchor.bounds(), gap) { continue }
      @work += work_per_pair
      if drawn.anchor != pointer.to and pointer.passes_within(gap, drawn.anchor) { return false }
    } else if bounds.meets(drawn.bounds) {
      @work += work_per_edge * drawn.outline.size
      if geometry.crosses(drawn.outline, pointer) { return false }
    }
  }

  true
}

// Whether another bubble or its pointer is in the way of `extra`.
pub fn blocks(other: Segment, extra: Segment) -> Bool {
  extra.meets(other)
    or extra.passes_within(bubble_radius + gap, other.from)
    or extra.passes_within(gap, other.to)
    or other.passes_within(gap, extra.to)
}

// To the nearest 5 units, so that rounding a bubble's place doesn't decide a tie.
fn length(place: Place) -> Int { (place.bubble.distance(place.anchor) + 2) / 5 * 5 }

// What's wrong with a whole layout. Lower is better, and any clash outweighs hidden parts.
// Clashes that no move can cure are left out.
pub data Faults { clashes: Int = 0, hiding: Int = 0 }
pub Faults is Ordered

// Counts the faults, and makes each weigh more from now on. So a bubble that's stuck in one comes
// to prefer a clash with some other neighbor, which may have room to give way.
pub fn Board.weigh_faults(edit self) -> Faults {
  var faults = Faults {}
  for slot in 0..@placed.size {
    for earlier in @clashing_slots(slot, below: slot) {
      @clash_weights[slot][earlier] += 1
      if not must_clash(@place(slot), @place(earlier)) { faults.clashes += 1 }
    }

    if @placed[slot]?.hides_part == true {
      @hiding_weights[slot] += 1
      faults.hiding += 1
    }
  }

  faults
}

// Makes hiding a part weigh less than any clash, for each slot that there is now. Nothing undoes
// it, though `weigh_faults` goes on adding to the weights.
pub fn Board.make_light_of_hiding(edit self) {
  for edit weight in @hiding_weights { weight = light_weight }
}

// Whether two bubbles that clash would do so wherever the unpinned ones were put.
fn must_clash(a: Place, b: Place) -> Bool {
  a.anchor.is_within(dot_clearance, b.anchor)
    or (a.is_pinned and (b.is_pinned or touches(a, b.anchor)))
    or (b.is_pinned and touches(b, a.anchor))
}

fn touches(place: Place, anchor: Point) -> Bool {
  place.bubble.is_within(bubble_radius, anchor)
    or place.pointer().passes_within(dot_clearance, anchor)
}

// The `trouble` in the score of the slot's own place, for much less work than scoring it.
pub fn Board.trouble(edit self, slot: Int) -> Int {
  hiding = if @placed[slot]?.hides_part == true { @hiding_weights[slot] } else { 0 }
  others = @clashing_slots(slot, below: @placed.size)
  hiding + others.sum(other => @clash_weight(slot, other))
}

fn Board.clash_weight(self, a: Int, b: Int) -> Int { @clash_weights[max(a, b)][min(a, b)] }

// The slots that clash with this one, and might not if they moved too.
pub fn Board.rivals(edit self, slot: Int) -> List<Int> {
  others = @clashing_slots(slot, below: @placed.size)
  own = @place(slot)
  others.filter(other => not @place(other).is_pinned and not must_clash(own, @place(other)))
}

pub fn Board.clashing_slots(edit self, slot: Int, below: Int) -> List<Int> {
  own = @placed[slot] else panic("the slot has been given a place")
  var found = List<Int>()
  @work += below
  for index, placed in @placed[..below] {
    other = placed else continue
    if index == slot or not own.bounds.meets(other.bounds, 2 * bubble_radius) { continue }
    @work += work_per_pair
    if own.place.clash_with(other.place) is not none { found.push(index) }
  }

  found
}

// Crowding an outline counts too. A designer may pin a bubble on top of a part, so that's no fault.
// Nor is one that was released that way, since curing it would move bubbles that repairers know.
pub fn Board.hides_part(edit self, place: Place) -> Bool {
  if place.is_pinned { return false }
  @work += @drawn.size
  for drawn in @drawn {
    if not drawn.bounds.meets(place.bubble.bounds(), bubble_radius + gap) { continue }
    if drawn.is_released and @released_bubbles.has(place.bubble) { continue }
    @work += work_per_edge * drawn.outline.size
    if geometry.reaches(drawn.outline, bubble_radius + gap, place.bubble) { return true }
  }

  false
}

// Whether `a` comes so close to `b`'s bubble or anchor that they're hard to tell apart.
fn crowds(a: Place, b: Place) -> Bool {
  a.bubble.is_within(2 * bubble_radius + gap, b.bubble)
    or a.pointer().passes_within(bubble_radius + gap, b.bubble)
    or a.pointer().passes_within(gap, b.anchor)
}

// Whether a pointer to another copy of the same part would run along the place's own.
fn lines_up(place: Place, other: Point) -> Bool {
  place.anchor != other and run_together(Segment { from: place.bubble, to: other }, place.pointer())
}

// For two pointers from one bubble.
pub fn run_together(a: Segment, b: Segment) -> Bool {
  a.passes_within(gap, b.to) or b.passes_within(gap, a.to)
}
