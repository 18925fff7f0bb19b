// A layout in progress, and how good a place on it would be for a bubble.
import ./artwork { Artwork, work_per_edge, work_per_pair }
import ./clearance { crowds, cuts_off, gap, lines_up }
import ./geometry { Bounds, Point }
import ./layout { bubble_radius, Callout, dot_clearance }
import ./place { Place }

// A longer pointer to an extra copy would clutter the sheet more than another bubble does.
pub const max_reach_to_copy = 330

// How much longer a pointer may be to avoid each of these.
const cost_of_crossing_a_part = 120
const cost_of_crowding = 120
const cost_of_lining_up = 20
const cost_of_blocking_an_extra = 250
const cost_of_blocking_a_return = 500

// Where some clash can't be avoided, the numbers should stay legible.
const cost_of_obscuring = 500

// The weights that faults start with.
const clash_weight = 2
const hiding_weight = 3

// Less than any clash weighs.
pub const light_weight = 1

// Lower is better. `trouble` weighs a place's clashes and the part that its bubble hides, and
// `cost` only breaks a tie.
pub data Score { trouble: Int = 0, cost: Int = 0 }
pub Score is Ordered

pub fn Score.worst() -> Score { Score { trouble: Int.max_value() } }

type Placed { place: Place, bounds: Bounds, hides_part: Bool, is_lifted: Bool = false }

// A pointer to another copy than the one that its bubble was placed for. It gives way to anything,
// since its copy can have another bubble, so it's never in a clash.
type Extra { slot: Int, place: Place, bounds: Bounds }

// A released place that the slot's bubble will go back to if it's left free.
type Reserved { slot: Int, place: Place, bounds: Bounds }

// A part is known by its position in the design, and a bubble by its slot.
pub type Board {
  artwork: Artwork,
  part_in_slot: List<Int> = [],
  placed: List<Placed?> = [],
  extras: List<Extra> = [],
  reserved: List<Reserved> = [],
  // How much trouble it is for each pair of bubbles to clash, and for each bubble to hide a part.
  // A pair is under its later slot.
  clash_weights: List<List<Int>> = [],
  hiding_weights: List<Int> = [],
  own_work: Int = 0,
}

pub fn Board.new(take artwork: Artwork) -> Board { Board { artwork } }

// How much work has gone into scoring.
pub fn Board.work(self) -> Int { @own_work + @artwork.work }

// Makes room for another of the part's bubbles.
pub fn Board.add_slot(edit self, part: Int) {
  @clash_weights.push(List.filled(@placed.size, clash_weight))
  @hiding_weights.push(hiding_weight)
  @part_in_slot.push(part)
  @placed.push(none)
}

pub fn Board.place(self, slot: Int) -> Place {
  @placed[slot]?.place else panic("the slot has been given a place")
}

pub fn Board.places(self) -> List<Place> { List.filled_by(@placed.size, slot => @place(slot)) }

// Each slot's place, with its extra pointers.
pub fn Board.callouts(self) -> List<Callout> {
  var callouts = @places().map(place => place.callout())
  for extra in @extras { callouts[extra.slot].anchors.push(extra.place.anchor) }
  callouts
}

pub fn Board.put(edit self, slot: Int, place: Place) {
  hides_part = @artwork.is_hidden_by(place)
  @placed[slot] = Placed { bounds: place.bounds(), hides_part, place }
}

pub fn Board.reserve(edit self, slot: Int, place: Place) {
  if not @artwork.is_hidden_by(place) {
    @reserved.push(Reserved { slot, bounds: place.bounds(), place })
  }
}

// Until the slot is given a place again, scores only count its anchor, which can't move.
pub fn Board.lift(edit self, slot: Int) {
  edit placed = @placed[slot] else panic("the slot has been given a place")
  placed.is_lifted = true
}

// An extra pointer doesn't follow its bubble. So after any have moved, clear them and start again.
pub fn Board.add_extra(edit self, slot: Int, anchor: Point) {
  place = @place(slot).toward(anchor)
  @extras.push(Extra { slot, place, bounds: place.bounds() })
}

pub fn Board.clear_extras(edit self) { @extras.clear() }

// Scores `place` for the slot, as if it didn't have the one that it has.
pub fn Board.score(edit self, slot: Int, place: Place) -> Score {
  @score_below(slot, place, Score.worst()) else panic("no score is that high")
}

// The same, but returns none as soon as the score is sure to reach `limit`.
pub fn Board.score_below(edit self, slot: Int, place: Place, limit: Score) -> Score? {
  var score = Score { cost: length(place) }
  if not @weigh_neighbors(slot, place, limit, edit score) { return none }
  if @artwork.is_hidden_by(place) { score.trouble += @hiding_weights[slot] }
  if score >= limit { return none }
  score.cost += @cost_to_extras(slot, place) + @cost_to_returns(slot, place)
  @weigh_outlines(slot, place, limit, edit score)
  if score < limit { score } else { none }
}

// Adds the clashes and the crowding with other bubbles. Returns false if it stopped at `limit`.
fn Board.weigh_neighbors(
  edit self,
  slot: Int,
  place: Place,
  limit: Score,
  edit score: Score,
) -> Bool {
  bounds = place.bounds()
  @own_work += @placed.size
  for index, placed in @placed {
    other = placed else continue
    if index == slot or not bounds.meets(other.bounds, 2 * bubble_radius + gap) { continue }
    @own_work += work_per_pair
    if other.is_lifted and not touches(place, other.place.anchor) { continue }
    if place.clash_with(other.place) is some(kind) {
      score.trouble += @clash_weight(slot, index)
      if kind is not :pointers_cross { score.cost += cost_of_obscuring }
    }

    if score >= limit { return false }
    if crowds(place, other.place) { score.cost += cost_of_crowding }
    if crowds(other.place, place) { score.cost += cost_of_crowding }
  }

  true
}

// For the other bubbles' extra pointers that would lose their clear way.
fn Board.cost_to_extras(edit self, slot: Int, place: Place) -> Int {
  bounds = place.bounds()
  var cost = 0
  @own_work += @extras.size
  for extra in @extras {
    if extra.slot == slot or not bounds.meets(extra.bounds, bubble_radius + gap) { continue }
    @own_work += work_per_pair
    if cuts_off(place, extra.place) { cost += cost_of_blocking_an_extra }
  }

  cost
}

// For the other bubbles that couldn't go back to their reserved places.
fn Board.cost_to_returns(edit self, slot: Int, place: Place) -> Int {
  bounds = place.bounds()
  var cost = 0
  @own_work += @reserved.size
  for reserved in @reserved {
    if reserved.slot == slot or not bounds.meets(reserved.bounds, 2 * bubble_radius) { continue }
    @own_work += work_per_pair
    if place.clash_with(reserved.place) is not none { cost += cost_of_blocking_a_return }
  }

  cost
}

// Adds the other parts that the pointer crosses, and its own part's copies that it lines up with.
// It stops at `limit`.
fn Board.weigh_outlines(edit self, slot: Int, place: Place, limit: Score, edit score: Score) {
  (part, bounds) = (@part_in_slot[slot], place.bounds())
  for drawn in @artwork.drawn {
    if score >= limit { return }
    if drawn.part == part {
      if not bounds.meets(drawn.bounds, max_reach_to_copy) { continue }
      @own_work += work_per_pair
      if lines_up(place, drawn.anchor) { score.cost += cost_of_lining_up }
    } else if bounds.meets(drawn.bounds) {
      @own_work += work_per_edge * drawn.outline.size
      if geometry.crosses(drawn.outline, place.pointer()) { score.cost += cost_of_crossing_a_part }
    }
  }
}

// Whether the slot's bubble could have an extra pointer to the anchor.
pub fn Board.has_clear_way(edit self, slot: Int, anchor: Point) -> Bool {
  way = @place(slot).toward(anchor)
  if cuts_off(@place(slot), way, is_sibling: true) { return false }
  bounds = way.bounds()

  @own_work += @placed.size + @extras.size + @artwork.drawn.size
  for index, placed in @placed {
    other = placed else continue
    if index == slot or not bounds.meets(other.bounds, bubble_radius + gap) { continue }
    @own_work += work_per_pair
    if cuts_off(other.place, way) { return false }
  }

  // The slot's own extras are already clear of every anchor of its part.
  for extra in @extras {
    if extra.slot == slot or not bounds.meets(extra.bounds, gap) { continue }
    @own_work += work_per_pair
    if cuts_off(extra.place, way) { return false }
  }

  @artwork.lets_pass(@part_in_slot[slot], way)
}

// To the nearest 5 units, so that rounding a bubble's place doesn't decide a tie.
fn length(place: Place) -> Int { (place.bubble.distance(place.anchor) + 2) / 5 * 5 }

// What's wrong with a whole layout. Lower is better, and any clash outweighs hidden parts.
// Clashes that no move can cure are left out.
pub data Faults { clashes: Int = 0, hiding: Int = 0 }
pub Faults is Ordered

// Counts the faults, and makes each weigh more from now on. So a bubble that's stuck in one comes
// to prefer a clash with some other neighbor, which may have room to give way.
pub fn Board.weigh_faults(edit self) -> Faults {
  var faults = Faults {}
  for slot in 0..@placed.size {
    for earlier in @clashing_slots(slot, below: slot) {
      @clash_weights[slot][earlier] += 1
      if not must_clash(@place(slot), @place(earlier)) { faults.clashes += 1 }
    }

    if @placed[slot]?.hides_part == true {
      @hiding_weights[slot] += 1
      faults.hiding += 1
    }
  }

  faults
}

// Makes hiding a part weigh less than any clash, for each slot that there is now. Nothing undoes
// it, though `weigh_faults` goes on adding to the weights.
pub fn Board.make_light_of_hiding(edit self) {
  for edit weight in @hiding_weights { weight = light_weight }
}

// Whether two bubbles that clash would do so wherever the unpinned ones were put.
fn must_clash(a: Place, b: Place) -> Bool {
  a.anchor.is_within(dot_clearance, b.anchor)
    or (a.is_pinned and (b.is_pinned or touches(a, b.anchor)))
    or (b.is_pinned and touches(b, a.anchor))
}

fn touches(place: Place, anchor: Point) -> Bool {
  place.bubble.is_within(bubble_radius, anchor)
    or place.pointer().passes_within(dot_clearance, anchor)
}

// The `trouble` in the score of the slot's own place, for much less work than scoring it.
pub fn Board.trouble(edit self, slot: Int) -> Int {
  hiding = if @placed[slot]?.hides_part == true { @hiding_weights[slot] } else { 0 }
  others = @clashing_slots(slot, below: @placed.size)
  hiding + others.sum(other => @clash_weight(slot, other))
}

fn Board.clash_weight(self, a: Int, b: Int) -> Int { @clash_weights[max(a, b)][min(a, b)] }

// The slots that clash with this one, and might not if they moved too.
pub fn Board.rivals(edit self, slot: Int) -> List<Int> {
  others = @clashing_slots(slot, below: @placed.size)
  own = @place(slot)
  others.filter(other => not @place(other).is_pinned and not must_clash(own, @place(other)))
}

pub fn Board.clashing_slots(edit self, slot: Int, below: Int) -> List<Int> {
  own = @placed[slot] else panic("the slot has been given a place")
  var found = List<Int>()
  @own_work += below
  for index, placed in @placed[..below] {
    other = placed else continue
    if index == slot or not own.bounds.meets(other.bounds, 2 * bubble_radius) { continue }
    @own_work += work_per_pair
    if own.place.clash_with(other.place) is not none { found.push(index) }
  }

  found
}
