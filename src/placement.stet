// Chooses where the bubbles go. This is a heuristic, and may leave clashes on a crowded sheet.
// Nothing relies on it to be right, since a release looks for clashes itself.
import math { tau }
import ./artwork { Artwork }
import ./board { Board, Faults, light_weight, max_reach_to_copy, Score }
import ./design { Design, Sheet }
import ./geometry { Coordinate, Point }
import ./history { History, Homes, Standing }
import ./layout { Callout, Callouts }
import ./place { Place }
import ./returns

// A bubble is tried at these distances from an anchor, in every direction.
const distances = [55, 80, 110, 150, 200, 260, 330, 410, 500, 650, 850, 1_100, 1_500, 2_000]
const direction_count = 32

// Each round of untangling turns the directions by some thirteenths of the angle between them, and
// stretches the distances by some sevenths of a third, which is about the step from one to the
// next. The strides put each round's spots far from the last round's. The numbers of steps are
// prime, so every turn meets every stretch before any round repeats another.
const turn_steps = 13
const turn_stride = 5
const stretch_steps = 7
const stretch_stride = 3

const max_rounds = 300

// Moving two bubbles at once takes no notice of the rival's standing. So it waits until even the
// most patient have had a round in which to move alone, or a new part could push a settled bubble
// away.
const first_round_in_pairs = Standing.unmoved.patience + 1

// A few seconds' worth. After that, each copy that's left takes the first spot that fits the sheet.
// It counts work and not time, so that a busy machine doesn't change a layout.
const usual_max_work = 6_000_000_000

data Direction { across: F64, down: F64 }
data Choice { place: Place, score: Score }

// A bubble that's being placed.
data Slot { part: Int, homes: Homes }

type Placer {
  design: read Design,
  // Each part's anchors, and those of them that have a pointer.
  anchors: List<List<Point>>,
  pointed_at: List<Set<Point>>,
  slots: List<Slot> = [],
  slots_of_part: List<List<Int>>,
  board: Board,
  max_work: Int,
}

// Returns each part's callouts, in the design's order, with one pointer to each of its anchors.
// A bubble stays where it was, unless that would leave a clash or hide a part.
pub fn lay_out(
  design: Design,
  history: History = History {},
  max_work: Int = usual_max_work,
) -> List<Callouts> {
  claim result.size == design.parts.size

  var placer = Placer {
    design,
    anchors: design.parts.map(part => part.anchors()),
    pointed_at: List.filled(design.parts.size, Set()),
    slots_of_part: List.filled(design.parts.size, []),
    board: Board(Artwork(design.parts, history)),
    max_work,
  }

  pasts = design.parts.map(part => {
    var past = history.past_in_draft(part, design.sheet)
    returns.offer_places(edit past, part, design.sheet, history)
    past
  })

  for part, past in pasts {
    for homes in past.bubbles { placer.add_slot(part, homes) }
    if past.bubbles.is_empty() {
      placer.add_slot(part, Homes.new_for(past.main_copies.first() else placer.anchors[part][0]))
    }
  }

  placer.place_all()

  // A bubble that's added can be in another's way, and that can leave more copies over. None is
  // taken away again, so this ends.
  loop {
    placer.settle()
    placer.point_at_copies()
    if not placer.add_bubbles() or placer.is_spent() { break }
  }

  callouts = placer.board.callouts()
  List.filled_by(
    design.parts.size,
    part => placer.callouts_of(part, callouts, pasts[part].main_copies),
  )
}

fn Placer.add_slot(edit self, part: Int, take homes: Homes) {
  @board.add_slot(part)
  for place in homes.reserved { @board.reserve(@slots.size, place) }
  @slots_of_part[part].push(@slots.size)
  @slots.push(Slot { part, homes })
}

fn Placer.place_all(edit self) {
  var kept = List<Int>(), in_trouble = List<Int>()
  for standing in [Standing.pinned, :unmoved, :moved, :returning] {
    for slot in @slots_with(standing) {
      @board.put(slot, @slots[slot].homes.places[0])
      kept.push(slot)
      if @board.trouble(slot) > 0 { in_trouble.push(slot) }
    }
  }

  // Another home only counts as free once all of these are on the board.
  for slot in in_trouble { @board.put(slot, @free_home(slot) else continue) }

  // New bubbles then keep out of the way of the extra pointers too.
  @keep_copies(kept)
  for slot in @slots_with(:new) {
    @board.put(slot, @best_choice(slot, @slots[slot].homes.copies[0]).place)
  }
}

fn Placer.slots_with(self, standing: Standing) -> List<Int> {
  List.filled_by(@slots.size, slot => slot).filter(slot => @slots[slot].homes.standing == standing)
}

// Two pointers to one anchor clash, so this never picks a copy that another bubble is placed for.
fn Placer.free_home(edit self, slot: Int) -> Place? {
  @slots[slot].homes.places.first_where(
    home => @board.score_below(slot, home, Score { trouble: 1 }) is not none
  )
}

fn Placer.score(edit self, slot: Int) -> Score { @board.score(slot, @board.place(slot)) }

fn Placer.is_spent(self) -> Bool { @board.work() >= @max_work }

// The work that will have been done once half of what's left has.
fn Placer.halfway(self) -> Int { (@board.work() + @max_work) / 2 }

fn Placer.is_home(self, slot: Int) -> Bool { @slots[slot].homes.places.has(@board.place(slot)) }

fn Placer.placed_for(self, slot: Int) -> Point { @board.place(slot).anchor }

// This only uses half of the work that's left, so that a clash that can't be resolved leaves some
// for the bubbles that are still to come.
fn Placer.settle(edit self) {
  work_limit = @halfway()
  if @untangle(work_limit).clashes > 0 {
    // A clash blocks release and a covered part doesn't. The new weights last for the rest of
    // placing, so if bubbles are added, the next untangling starts from them too.
    @board.make_light_of_hiding()
    @cover_parts()
  }

  @send_home()
  for slot in 0..@slots.size { @reclaim_home(slot, work_limit) }
  @tidy(work_limit)
  @send_home()
}

// Moves the bubbles that are in trouble, round after round, and ends on the best layout it saw.
// Returns that layout's faults.
fn Placer.untangle(edit self, work_limit: Int) -> Faults {
  var best = @board.places(), fewest = @board.weigh_faults()
  for round in 0..max_rounds {
    if fewest == Faults {} or @board.work() >= work_limit { break }
    for slot in 0..@slots.size {
      standing = @slots[slot].homes.standing
      if standing is :pinned or round < standing.patience or @board.work() >= work_limit {
        continue
      }

      trouble = @board.trouble(slot)
      if trouble == 0 { continue }
      choice = @best_choice(slot, @placed_for(slot), round)
      if choice.score.trouble < trouble { @board.put(slot, choice.place) }
      if round >= first_round_in_pairs { @move_with_rival(slot, round) }
    }

    faults = @board.weigh_faults()
    if faults < fewest { (best, fewest) = (@board.places(), faults) }
  }

  for slot, place in best { @board.put(slot, place) }
  fewest
}

// Once hiding is light, a bubble that's left in a clash covers a part instead, if that's all it
// takes.
fn Placer.cover_parts(edit self) {
  work_limit = @halfway()
  lowest_first = [Standing.new, :returning, :moved, :unmoved]
  for slot in lowest_first.flat_map(standing => @slots_with(standing)) {
    if @board.work() >= work_limit or @board.trouble(slot) <= light_weight { continue }
    choice = @best_choice(slot, @placed_for(slot))
    if choice.score.trouble <= light_weight { @board.put(slot, choice.place) }
  }
}

// Two bubbles can be in each other's way wherever just one of them goes, as when each runs over
// the other's anchor. So this moves both, if that's less trouble.
fn Placer.move_with_rival(edit self, slot: Int, round: Int) {
  rivals = @board.rivals(slot)
  if rivals.is_empty() { return }
  rival = rivals[round % rivals.size]
  (own, theirs) = (@board.place(slot), @board.place(rival))
  trouble = @board.trouble(slot) + @board.trouble(rival)

  @board.lift(rival)
  for mover in [slot, rival] {
    @board.put(mover, @best_choice(mover, @placed_for(mover), round).place)
  }

  if @board.trouble(slot) + @board.trouble(rival) < trouble { return }
  @board.put(slot, own)
  @board.put(rival, theirs)
}

// Untangling can move a bubble that turns out not to be in the way. This gives each one that it has
// moved the best of its earlier places that's free, whether from the draft or the release.
fn Placer.send_home(edit self) {
  loop {
    var has_moved = false
    for slot in 0..@slots.size {
      if @is_home(slot) { continue }
      home = @free_home(slot) else continue
      @board.put(slot, home)
      has_moved = true
    }

    if not has_moved { return }
  }
}

// A bubble goes home after all if the ones that have come into its way can go somewhere else.
fn Placer.reclaim_home(edit self, slot: Int, work_limit: Int) {
  if @is_home(slot) or @board.work() >= work_limit { return }
  home = @slots[slot].homes.places.first() else return
  var earlier: List<(Int, Place)> = [(slot, @board.place(slot))]
  @board.put(slot, home)
  for other in @board.clashing_slots(slot, below: @slots.size) {
    if @is_home(other) { break }
    choice = @best_choice(other, @placed_for(other))
    if choice.score.trouble > 0 { break }
    earlier.push((other, @board.place(other)))
    @board.put(other, choice.place)
  }

  if @board.trouble(slot) == 0 { return }
  for (moved, place) in earlier { @board.put(moved, place) }
}

// Untangling can leave a bubble farther out than it now has to be.
fn Placer.tidy(edit self, work_limit: Int) {
  for slot in 0..@slots.size {
    if @is_home(slot) or @board.work() >= work_limit { continue }
    choice = @best_choice(slot, @placed_for(slot))
    if choice.score.trouble == 0 and choice.score < @score(slot) { @board.put(slot, choice.place) }
  }
}

// Each bubble has the first try at its own copies, and then tries for those that are left.
fn Placer.point_at_copies(edit self) {
  slots = List.filled_by(@slots.size, slot => slot)
  @keep_copies(slots)
  for slot in slots { @gather_copies(slot) }
}

// Starts the extra pointers again, with those from these bubbles to their own copies.
fn Placer.keep_copies(edit self, slots: [Int]) {
  @board.clear_extras()
  for edit anchors in @pointed_at { anchors.clear() }
  for slot in slots { @pointed_at[@slots[slot].part].add(@placed_for(slot)) }
  for slot in slots { @point_at_each(slot, @slots[slot].homes.unmoved_copies) }
  for slot in slots { @point_at_each(slot, @slots[slot].homes.copies) }
}

fn Placer.point_at_each(edit self, slot: Int, anchors: [Point]) {
  bubble = @board.place(slot).bubble
  for anchor in anchors {
    if is_in_reach(bubble, anchor) { _ = @point_at(slot, anchor) }
  }
}

fn Placer.gather_copies(edit self, slot: Int) {
  bubble = @board.place(slot).bubble
  for anchor in @anchors[@slots[slot].part].filter(anchor => is_in_reach(bubble, anchor)) {
    if @is_spent() { return }
    if @point_at(slot, anchor) { @slots[slot].homes.copies.push_unique(anchor) }
  }
}

fn is_in_reach(bubble: Point, anchor: Point) -> Bool {
  bubble.is_within(max_reach_to_copy, anchor) and layout.can_point(bubble, anchor)
}

// Adds an extra pointer, if the anchor has none and there's a clear way to it.
fn Placer.point_at(edit self, slot: Int, anchor: Point) -> Bool {
  part = @slots[slot].part
  if @pointed_at[part].has(anchor) or not @board.has_clear_way(slot, anchor) { return false }
  @board.add_extra(slot, anchor)
  @pointed_at[part].add(anchor)
  true
}

// Gives bubbles to the copies that are left over, and returns whether there were any.
fn Placer.add_bubbles(edit self) -> Bool {
  earlier_count = @slots.size
  for part in 0..@anchors.size {
    for anchor in copy @anchors[part] {
      if @pointed_at[part].has(anchor) { continue }
      slot = @slots.size
      @add_slot(part, Homes.new_for(anchor))
      @board.put(slot, @best_choice(slot, anchor).place)
      @pointed_at[part].add(anchor)
      @gather_copies(slot)
    }
  }

  @slots.size > earlier_count
}

// Picks the part's own out of `callouts`, which has one for each slot.
fn Placer.callouts_of(self, part: Int, callouts: [Callout], main_copies: [Point]) -> Callouts {
  slots = @slots_of_part[part]
  added = slots.filter(slot => @slots[slot].homes.standing is :new)

  // If a new bubble has one of the main one's copies, it's the main one in a new place.
  main_copy = slots.first_where(slot => @slots[slot].homes.is_main).map(slot => @placed_for(slot))
    else main_copies.first_where(anchor => added.any(slot => callouts[slot].anchors.has(anchor)))
    else @anchors[part][0]
  Callouts.arrange(@design.parts[part], slots.map(slot => callouts[slot]), main_copy)
}

fn Placer.best_choice(edit self, slot: Int, anchor: Point, round: Int = 0) -> Choice {
  directions = directions_in(round)
  var best: Choice? = none
  for distance in distances {
    // A pointer costs its length, so nothing farther out can do better.
    if best is some(found) and found.score <= Score { cost: distance } { break }
    for direction in directions {
      if @is_spent() and best is some(found) { return found }
      bubble = bubble_at(anchor, direction, distance, @design.sheet) else continue
      place = Place { bubble, anchor }
      score = @board.score_below(slot, place, best?.score else Score.worst()) else continue
      best = Choice { place, score }
    }
  }

  best else panic("even the smallest sheet has room beside an anchor")
}

// Later rounds find the gaps that earlier ones stepped over. Round 0 is neither turned nor
// stretched.
fn directions_in(round: Int) -> List<Direction> {
  turn = F64(round * turn_stride % turn_steps) / F64(turn_steps)
  stretch = 1.0 + F64(round * stretch_stride % stretch_steps) / F64(3 * stretch_steps)
  directions = List.filled_by(direction_count, step => {
    angle = tau * (F64(step) + turn) / F64(direction_count)
    Direction { across: angle.sin() * stretch, down: -angle.cos() * stretch }
  })

  // Upright pointers come first, so that they win a tie.
  directions.sorted_by(direction => scaled(direction.across.abs(), 1_000))
}

fn bubble_at(anchor: Point, direction: Direction, distance: Int, sheet: Sheet) -> Point? {
  x = try Coordinate.of(anchor.x + scaled(direction.across, distance))
  y = try Coordinate.of(anchor.y + scaled(direction.down, distance))
  bubble = Point { x, y }
  if layout.is_on_sheet(bubble, sheet) { bubble } else { none }
}

fn scaled(fraction: F64, distance: Int) -> Int {
  (fraction * F64(distance)).round().to_int() else panic("a direction is about 1 unit long")
}
