import random
import ./design { Part, Sheet }
import ./geometry { Point }
import ./layout { Callout }
import ./numbers { Register }
import ./pins
import ./samples { at, copies, design_of, on_small_sheet, part, rectangle }

// A reel's draft and its latest release, edited as the routes do.
type Reel { register: Register, draft: Drawing, release: Drawing? = none }

fn Reel.new(design: Design) -> Reel {
  design.validate()
  var register = Register()
  draft = Drawing(design, Base {}.lay_out_design(design), edit register)
  Reel { register, draft }
}

fn Reel.base(self) -> Base { Base { draft: @draft, release: @release } }

fn Reel.save(edit self, design: Design) {
  design.validate()
  @draft = Drawing(design, @base().lay_out_design(design), edit @register)
}

// Pins the bubble of the copy at `anchor`, or with no `bubble` unpins it.
fn Reel.set_pin(edit self, code: Str, anchor: Point, bubble: Point?) {
  var own = copy @draft.callouts_by_part()[code]
  match bubble {
    some(spot) => pins.pin(edit own, anchor, spot, @draft.sheet)
    none => pins.unpin(edit own, anchor)
  }

  design = @draft.design()
  @draft = Drawing(design, @base().lay_out_pins(design, code, own), edit @register)
}

fn Reel.callouts(self, code: Str) -> List<Callout> { @draft.callouts_by_part()[code].all() }

// Eight parts of one to three copies, on a grid that leaves room for every trial.
fn released_reel(seed: u64, has_pin: Bool = false) -> Reel {
  var cells = List.filled_by(7 * 4, cell => at(250 + cell % 7 * 70, 200 + cell / 7 * 65))
  var rng = random.new(seed)
  rng.shuffle(edit cells)
  parts = List.filled_by(8, i => copies("part-{i}", cells[3 * i..][..1 + i % 3]))
  var reel = Reel(design_of(parts))
  if has_pin {
    reel.set_pin("part-2", cells[6], reel.callouts("part-2")[0].bubble)
  }

  expect reel.draft.clashes().is_empty()
  reel.release = reel.draft
  reel
}

type Nth = Int where 0 <= it < 8
type Stride = Int where -2 <= it <= 2

type Trial =
  | shift_all(Stride, Stride)
  | shift(Nth, Stride, Stride)
  | drop_part(Nth)
  | drop_copy(Nth)
  | cover_bubble(Nth)
  | pin(Nth, Stride)

type Trials = List<Trial> where 1 <= it.size <= 3

fn shifted(drawn: Part, across: Int, down: Int) -> Part {
  copies(
    drawn.code,
    drawn.anchors().map(anchor => at(anchor.x + 35 * across, anchor.y + 27 * down)),
  )
}

fn Reel.try_out(edit self, trial: Trial) {
  var parts = copy @draft.design().parts[..]
  match trial {
    :shift_all(across, down) => for edit drawn in parts {
      if drawn.code.starts_with("part") { drawn = shifted(drawn, across, down) }
    }
    :shift(nth, across, down) => parts[nth % 5] = shifted(parts[nth % 5], across, down)
    :drop_part(nth) => _ = parts.remove(nth % parts.size)
    :drop_copy(nth) => {
      edit drawn = parts[nth % parts.size]
      if drawn.shapes.size > 1 { drawn.shapes = copy drawn.shapes[1..] }
    }
    :cover_bubble(nth) => {
      bubble = @draft.items[nth % parts.size].callouts().main.bubble
      parts.push(copies("cover-{@register.parts.size}", [bubble]))
    }
    :pin(nth, across) => {
      drawn = parts[nth % 2]
      return @set_pin(drawn.code, drawn.shapes[0].anchor, at(300 + 100 * across, 580))
    }
  }

  @save(design_of(parts))
}

// Takes out the pins that the trials put in.
fn Reel.take_out_trial_pins(edit self) {
  for item in copy @draft.items {
    for callout in item.callouts()
        .all()
        .filter(callout => callout.is_pinned and callout.bubble.y == 580) {
      @set_pin(item.part.code, callout.placed_for(), none)
    }
  }
}

fn pinned_spots(drawing: Drawing) -> List<Point> {
  drawing.callouts().filter(callout => callout.is_pinned).map(callout => callout.bubble)
}

test "whatever was tried, the released design and pins give the released drawing" (
  seed: u64,
  has_pin: Bool,
  trials: Trials,
) {
  var reel = released_reel(seed, has_pin)
  released = reel.draft
  for trial in trials { reel.try_out(trial) }
  reel.take_out_trial_pins()
  if pinned_spots(reel.draft) != pinned_spots(released) { return }
  reel.save(released.design())
  expect reel.draft == released
}

test "the bubbles go back too if a new part comes with the released ones" (
  seed: u64,
  trials: Trials,
) {
  var reel = released_reel(seed)
  released = reel.draft
  for trial in trials { reel.try_out(trial) }
  reel.take_out_trial_pins()
  reel.save(design_of(released.design().parts + [part("knob", 980, 20)]))
  for item in released.items {
    expect Set.of(reel.callouts(item.part.code)) == Set.of(item.callouts().all())
  }
}

// Whether the callout is well clear of every part, and of every other callout but `own`.
fn has_room(callout: Callout, own: Callout, drawing: Drawing) -> Bool {
  drawing.outlines().all(outline => not geometry.reaches(outline, 26, callout.bubble))
    and drawing.callouts().all(other => {
      other == own
        or (callout.clash_with(other) is none and other.anchors.all(anchor => {
          not other.pointer(anchor).passes_within(26, callout.bubble)
            and not other.pointer(anchor).passes_within(6, callout.placed_for())
            and not callout.pointer(callout.placed_for()).passes_within(6, anchor)
        }))
    })
}

test "after any edit, no bubble is away from a released place that has room for it" (
  seed: u64,
  trials: [Trial; 3],
) {
  var reel = released_reel(seed)
  released = reel.draft
  for trial in trials {
    reel.try_out(trial)
    for item in reel.draft.items {
      was = released.item(item.number) else continue
      for now in item.callouts().all().filter(callout => not callout.is_pinned) {
        place =
          was.callouts().all().first_where(callout => callout.anchors == now.anchors) else continue
        if now.anchors.size == 1 and has_room(place, now, reel.draft) { expect now == place }
      }
    }
  }
}

// A is released, and its bubble is then pushed from (300, 245) to (300, 355).
fn reel_with_displaced_bubble() -> Reel {
  var reel = Reel(design_of([part("A", 300, 300)]))
  reel.release = reel.draft
  reel.save(design_of([part("A", 300, 300), part("cover", 300, 245)]))
  expect reel.callouts("A")[0].bubble == at(300, 355)
  reel
}

test "a bubble pushes no other away to go back, and goes as soon as that one has moved" {
  var reel = reel_with_displaced_bubble()
  parts = [part("A", 300, 300), part("B", 400, 245)]
  reel.save(design_of(parts + [part("cover", 300, 245)]))
  reel.set_pin("B", at(400, 245), at(339, 245))
  reel.save(design_of(parts))
  reel.set_pin("B", at(400, 245), none)
  reel.save(design_of(parts))
  expect ["A", "B"].map(code => reel.callouts(code)[0].bubble) == [at(300, 355), at(339, 245)]

  reel.save(design_of(parts + [part("cover", 360, 235)]))
  expect reel.callouts("A")[0].bubble == at(300, 245) and reel.draft.clashes().is_empty()
}

test "the bubble of a part that comes back pushes no other away either" {
  var reel = Reel(design_of([part("A", 300, 300)]))
  reel.release = reel.draft
  reel.save(design_of([part("B", 330, 300)]))
  reel.save(design_of([part("B", each(330, 335), 300), part("A", 300, 300)]))
  expect reel.callouts("B")[0].bubble == at(330, 245) and reel.draft.clashes().is_empty()
}

test "a new part's bubble leaves a released place free" {
  var reel = reel_with_displaced_bubble()
  reel.save(design_of([part("B", 330, 300), part("A", 300, 300)]))
  expect reel.callouts("A")[0].bubble == at(300, 245) and reel.draft.clashes().is_empty()
}

test "a bubble stays where it is if one of its copies has moved, or its place is off the sheet" {
  var reel = reel_with_displaced_bubble()
  reel.save(design_of([part("A", 301, 300)]))
  expect reel.callouts("A")[0].bubble == at(300, 355)

  reel = Reel(design_of([part("A", 300, 300)]))
  reel.set_pin("A", at(300, 300), at(900, 300))
  reel.release = reel.draft
  reel.set_pin("A", at(300, 300), at(400, 300))
  reel.save(Design { ..reel.draft.design(), sheet: Sheet { width: 600, height: 600 } })
  reel.set_pin("A", at(300, 300), none)
  expect reel.callouts("A")[0].bubble == at(400, 300)
}

test "a pin that's put in a released pin's place for another copy keeps that copy" {
  (near, far) = (at(100, 300), at(900, 300))
  design = design_of([copies("screw", [near, far])])
  var reel = Reel(design)
  reel.set_pin("screw", near, at(500, 100))
  reel.release = reel.draft
  reel.set_pin("screw", near, at(100, 200))
  reel.set_pin("screw", near, none)
  reel.set_pin("screw", far, at(500, 100))
  reel.save(design)
  expect reel.callouts("screw")
    .has(Callout { bubble: at(500, 100), anchors: [far], is_pinned: true })
}

type Rectangles = [(Int, Int, Int, Int); 6]

// The first four are released, and then all six are saved. Each is a width, a height and a center.
const crowded_reels: List<Rectangles> = [
  [
    (20, 50, 50, 100),
    (50, 80, 150, 50),
    (20, 80, 100, 100),
    (50, 80, 150, 150),
    (50, 50, 50, 150),
    (80, 20, 100, 150),
  ],
  [
    (50, 80, 50, 150),
    (50, 50, 100, 150),
    (50, 20, 100, 50),
    (80, 80, 150, 50),
    (50, 20, 50, 50),
    (20, 50, 150, 100),
  ],
]

// Placing these takes more steps than a scene allows.
test "saving a clear design again leaves it clear, even if its bubbles cover parts" {
  rectangles = crowded_reels[each(0, 1)]
  parts = List.filled_by(6, i => {
    (width, height, x, y) = rectangles[i]
    rectangle("part-{i}", width, height, x, y)
  })

  var reel = Reel(on_small_sheet(parts[..4]))
  expect reel.draft.clashes().is_empty()
  reel.release = reel.draft
  for _ in 0..4 {
    reel.save(on_small_sheet(parts))
    expect reel.draft.clashes().is_empty()
  }
}

type Side = Int where 0 <= it <= 2

test "on a packed sheet, pinning a bubble where it is never adds a clash" (
  sides: [(Side, Side); 6],
  seed: u64,
) {
  set_time_limit(120s)
  var cells = List.filled_by(9, cell => at(50 + cell % 3 * 50, 50 + cell / 3 * 50))
  var rng = random.new(seed)
  rng.shuffle(edit cells)
  parts = List.filled_by(6, i => {
    rectangle("part-{i}", 20 + 30 * sides[i].0, 20 + 30 * sides[i].1, cells[i].x, cells[i].y)
  })

  var reel = Reel(on_small_sheet(parts[..4]))
  if reel.draft.clashes().is_empty() { reel.release = reel.draft }
  reel.save(on_small_sheet(parts))
  before = reel.draft.clashes().size
  reel.set_pin("part-0", cells[0], reel.callouts("part-0")[0].bubble)
  expect reel.draft.clashes().size <= before
}
