// Chooses where the bubbles go. This is a heuristic, and may leave clashes on a crowded sheet.
// Nothing relies on it to be right, since a release looks for clashes itself.
import math { tau }
import ./board { Board, Faults, Score }
import ./design { Design, Shape, Sheet }
import ./geometry { Coordinate, Point }
import ./history { History, Homes, Standing }
import ./layout { Callout }

// A bubble is tried at these distances from an anchor, in every direction.
const distances = [55, 80, 110, 150, 200, 260, 330, 410, 500, 650, 850, 1_100, 1_500, 2_000]
const direction_count = 32

const max_rounds = 300

// A few seconds' worth. After that, each part that's left takes the first spot that fits the sheet.
// It counts work and not time, so that a busy machine doesn't change a layout.
const usual_max_work = 4_000_000_000

// A longer pointer to a further copy would clutter the sheet more than it helps. A designer who
// wants one can pin the bubble.
const max_reach_to_copy = 330

data Direction { across: F64, down: F64 }
data Choice { callout: Callout, score: Score }

type Placer { design: read Design, homes: List<Homes>, board: Board, max_work: Int }

// Returns a callout for each part, in the design's order. Each stays where it was, unless that
// would leave a clash or hide a part.
pub fn place(
  design: Design,
  history: History = History {},
  max_work: Int = usual_max_work,
) -> List<Callout> {
  claim result.size == design.parts.size

  homes = design.parts.map(part => history.homes(part, design.sheet))
  var placer = Placer { design, homes, board: Board(design.parts, history), max_work }
  placer.place_all()
  placer.untangle()
  placer.send_home()
  placer.tidy()
  placer.send_home()
  placer.point_at_copies()
  List.filled_by(design.parts.size, part => placer.board.callout(part))
}

fn Placer.place_all(edit self) {
  for standing in Standing.all {
    for part in 0..@design.parts.size {
      if @homes[part].standing != standing { continue }
      callout = @free_home(part) else @homes[part].callouts.first() else @best_choice(part).callout
      @board.put(part, callout)
    }
  }
}

fn Placer.free_home(edit self, part: Int) -> Callout? {
  @homes[part].callouts.first_where(
    home => @board.score_below(part, home, Score { trouble: 1 }) is not none
  )
}

fn Placer.score(edit self, part: Int) -> Score { @board.score(part, @board.callout(part)) }

fn Placer.is_spent(self) -> Bool { @board.work >= @max_work }

fn Placer.is_home(self, part: Int) -> Bool { @homes[part].callouts.has(@board.callout(part)) }

// Moves the callouts that are in trouble, round after round, and ends on the best layout it saw.
fn Placer.untangle(edit self) {
  var best = @board.callouts(), fewest = @board.weigh_faults()
  for round in 0..max_rounds {
    if fewest == Faults {} or @is_spent() { break }
    for part in 0..@design.parts.size {
      if round < @homes[part].standing.patience or @is_spent() { continue }
      trouble = @score(part).trouble
      if trouble == 0 { continue }
      choice = @best_choice(part, round)
      if choice.score.trouble < trouble { @board.put(part, choice.callout) }
    }

    faults = @board.weigh_faults()
    if faults < fewest { (best, fewest) = (@board.callouts(), faults) }
  }

  for part, callout in best { @board.put(part, callout) }
}

// Untangling can move a callout that turns out not to be in the way.
fn Placer.send_home(edit self) {
  loop {
    var has_moved = false
    for part in 0..@design.parts.size {
      if @is_home(part) { continue }
      home = @free_home(part) else continue
      @board.put(part, home)
      has_moved = true
    }

    if not has_moved { return }
  }
}

// Untangling can leave a bubble farther out than it now has to be.
fn Placer.tidy(edit self) {
  for part in 0..@design.parts.size {
    if @is_home(part) or @is_spent() { continue }
    choice = @best_choice(part)
    if choice.score.trouble == 0 and choice.score < @score(part) {
      @board.put(part, choice.callout)
    }
  }
}

// Adds a pointer to each other copy of a part that its bubble has a clear way to.
fn Placer.point_at_copies(edit self) {
  for part in 0..@design.parts.size {
    var callout = @board.callout(part)
    for Shape { anchor, .. } in @design.parts[part].shapes {
      if callout.anchors.has(anchor) or not layout.can_point(callout.bubble, anchor) { continue }
      if not callout.is_pinned and not callout.bubble.is_within(max_reach_to_copy, anchor) {
        continue
      }

      if @board.has_clear_way(part, Callout { ..callout, anchors: [anchor] }) {
        callout.anchors.push(anchor)
      }
    }

    @board.put(part, callout)
  }
}

fn Placer.best_choice(edit self, part: Int, round: Int = 0) -> Choice {
  if @homes[part].standing is :pinned { return @best_pointer_from_pin(part) }

  directions = directions_in(round)
  var best: Choice? = none
  for distance in distances {
    // A pointer costs its length, so nothing farther out can do better.
    if best is some(found) and found.score <= Score { cost: distance } { break }
    for shape in @design.parts[part].shapes {
      for direction in directions {
        if @is_spent() and best is some(found) { return found }
        bubble = bubble_at(shape.anchor, direction, distance, @design.sheet) else continue
        callout = Callout { bubble, anchors: [shape.anchor] }
        score = @board.score_below(part, callout, best?.score else Score.worst()) else continue
        best = Choice { callout, score }
      }
    }
  }

  best else panic("even the smallest sheet has room beside an anchor")
}

fn Placer.best_pointer_from_pin(edit self, part: Int) -> Choice {
  choices =
    @homes[part].callouts.map(callout => Choice { callout, score: @board.score(part, callout) })
  choices.min_by(choice => choice.score) else panic("a pin that can't point at its part is dropped")
}

// Each round of untangling turns and stretches the directions a little, so that it finds the gaps
// that earlier rounds stepped over. Round 0 does neither.
fn directions_in(round: Int) -> List<Direction> {
  turn = F64(round * 5 % 13) / 13.0
  stretch = 1.0 + F64(round * 3 % 7) / 21.0
  directions = List.filled_by(direction_count, step => {
    angle = tau * (F64(step) + turn) / F64(direction_count)
    Direction { across: angle.sin() * stretch, down: -angle.cos() * stretch }
  })

  // Upright pointers come first, so that they win a tie.
  directions.sorted_by(direction => scaled(direction.across.abs(), 1_000))
}

fn bubble_at(anchor: Point, direction: Direction, distance: Int, sheet: Sheet) -> Point? {
  x = try Coordinate.of(anchor.x + scaled(direction.across, distance))
  y = try Coordinate.of(anchor.y + scaled(direction.down, distance))
  bubble = Point { x, y }
  if layout.is_on_sheet(bubble, sheet) { bubble } else { none }
}

fn scaled(fraction: F64, distance: Int) -> Int {
  (fraction * F64(distance)).round().to_int() else panic("a direction is about 1 unit long")
}
