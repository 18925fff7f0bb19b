import random
import ./design { Part, Shape }
import ./samples { at, copies, design_of, on_small_sheet, part, square }

fn all_of(placed: [Callouts]) -> List<Callout> { placed.flat_map(own => own.all()) }

// For designs whose parts need only one bubble each.
fn place_single(design: Design, history: History = History {}) -> List<Callout> {
  placed = lay_out(design, history)
  expect placed.all(own => own.more.is_empty())
  all_of(placed)
}

fn is_readable(design: Design, callouts: [Callout]) -> Bool {
  shapes = design.parts.flat_map(drawn => drawn.shapes)
  layout.clashes(callouts).is_empty() and callouts.all(callout => {
    shapes.all(shape => not geometry.reaches(shape.outline, layout.bubble_radius, callout.bubble))
  })
}

// Parts in random cells of a grid, so that none is on top of another.
fn scattered(count: Int, seed: u64) -> Design {
  var cells = List.filled_by(24 * 10, cell => cell), rng = random.new(seed)
  rng.shuffle(edit cells)
  design_of(
    cells[..count].map(cell => part("part-{cell}", 155 + cell % 24 * 30, 165 + cell / 24 * 30))
  )
}

test "a lone part gets a short pointer from above" {
  expect place_single(design_of([part("spool", 500, 300)]))
    == [Callout { bubble: at(500, 245), anchors: [at(500, 300)] }]
}

test "a tight stack of washers on one axis is readable" {
  (across, down) = each((22, 0), (0, 22), (22, 22))
  design = design_of(List.filled_by(24, i => part("washer-{i}", 200 + i * across, 40 + i * down)))
  expect is_readable(design, place_single(design))
}

test "sixty scattered parts are readable" {
  design = scattered(60, u64(each(0..10)))
  expect is_readable(design, place_single(design))
}

test "a bubble is moved off a large part" {
  design = design_of([
    Part { ..part("body", 500, 300), shapes: [square(500, 300, 200)] },
    part("pin", 520, 300),
  ])
  expect is_readable(design, place_single(design))
}

test "where it can't get off a large part without a clash, it stays on it" {
  plate = Part {
    ..part("plate", 10, 10),
    shapes: [Shape { ..square(290, 290, 230), anchor: at(60, 60) }],
  }

  grid = List.filled_by(25, i => part("pin-{i}", 110 + i % 5 * 80, 110 + i / 5 * 80))
  design = Design { ..design_of(grid + [plate]), sheet: Sheet { width: 560, height: 560 } }
  expect layout.clashes(all_of(lay_out(design, max_work: 50_000_000))).is_empty()
}

test "parts that share an anchor get callouts that clash" {
  callouts = place_single(design_of([part("spool", 500, 300), part("spring", 500, 300)]))
  expect layout.clashes(callouts).map(clash => clash.kind) == [:pointers_cross]
}

type OnSmallSheet = Int where 0 <= it <= 200

test "however crowded the sheet, each bubble is on it and points at its part" (
  anchors: List<(OnSmallSheet, OnSmallSheet)>,
) {
  var parts: List<Part> = [part("first", 10, 10)]
  for index, (x, y) in anchors.first_items(12) {
    parts.push(Part { ..part("part-{index}", 10, 10), shapes: [square(x, y, 0)] })
  }

  design = on_small_sheet(parts)
  for index, callout in place_single(design) {
    expect layout.is_on_sheet(callout.bubble, design.sheet)
    expect callout.anchors == [parts[index].shapes[0].anchor]
      and layout.can_point(callout.bubble, callout.anchors[0])
  }
}

fn by_code(design: Design, placed: [Callouts]) -> Map<Text, Callouts> {
  Map.of_pairs(List.filled_by(placed.size, i => (design.parts[i].code, placed[i])))
}

fn only(callout: Callout) -> Callouts { Callouts { main: callout } }

// The history of a draft with a spool at (500, 300).
fn spool_bubble_at(x: Coordinate, y: Coordinate, is_pinned: Bool = false) -> History {
  History {
    draft: Map.of_pairs([
      ("spool", only(Callout { bubble: at(x, y), anchors: [at(500, 300)], is_pinned })),
    ]),
  }
}

test "removing and reordering parts moves no bubble" {
  design = scattered(50, u64(each(0..5)))
  before = by_code(design, lay_out(design))
  fewer = design_of(design.parts[each(0, 10)..].reversed())
  for code, callout in by_code(fewer, lay_out(fewer, History { draft: before })) {
    expect callout == before[code]
  }
}

test "adding parts to a busy sheet moves few bubbles" {
  more = scattered(50, u64(each(0..10)))
  design = design_of(more.parts[..47])
  before = place_single(design)
  after = place_single(more, History { draft: by_code(design, before.map(only)) })
  expect is_readable(more, after)
  expect before.count(callout => not after.has(callout)) <= 6
}

test "a bubble stays while its part moves a little, and follows it when it moves far" {
  history = spool_bubble_at(400, 300)
  expect place_single(design_of([part("spool", 650, 300)]), history)[0]
    == Callout { bubble: at(400, 300), anchors: [at(650, 300)] }
  expect place_single(design_of([part("spool", 651, 300)]), history)[0].bubble == at(651, 245)
}

test "a bubble makes way for a new part, unless it's pinned" {
  design = design_of([
    part("spool", 500, 300),
    Part { ..part("body", 400, 300), shapes: [square(340, 300, 70)] },
  ])
  expect is_readable(design, place_single(design, spool_bubble_at(400, 300)))
  expect place_single(design, spool_bubble_at(400, 300, is_pinned: true))[0].bubble == at(400, 300)
}

test "of two bubbles that now clash, the one whose part moved gives way" {
  var history = spool_bubble_at(400, 300)
  history.draft["pawl"] = only(Callout { bubble: at(450, 200), anchors: [at(450, 260)] })
  design = design_of([part("pawl", 450, 340), part("spool", 500, 300)])
  callouts = place_single(design, history)
  expect is_readable(design, callouts) and callouts[1] == history.draft["spool"].main
}

type Spacing = Int where 5 <= it <= 80
type Step = Int where -1 <= it <= 1
type StackSize = Int where 2 <= it <= 5

// Neighboring parts are `spacing` apart on a line, which runs any of eight ways.
test "however a stack is rearranged on a roomy sheet, nothing clashes and a far bubble stays" (
  size: StackSize,
  spacing: Spacing,
  way: (Step, Step),
  seed: u64,
) {
  (across, down) = if way == (0, 0) { (0, 1) } else { way }
  var rng = random.new(seed), places = List.filled_by(5, i => (i - 2) * spacing)
  var history = History {}
  for _ in 0..4 {
    rng.shuffle(edit places)
    stack =
      List.filled_by(size, i => part("part-{i}", 300 + places[i] * across, 300 + places[i] * down))
    design = design_of([part("spool", 900, 300)] + stack)
    callouts = place_single(design, history)
    expect is_readable(design, callouts) and callouts[0].bubble == at(900, 245)
    history.draft = by_code(design, callouts.map(only))
  }
}

// Neither pointer touches the other's anchor, but each pens it in against the edge.
test "two parts can swap places at the edge of the sheet" {
  var history = History {}
  history.draft["washer"] = only(Callout { bubble: at(21, 178), anchors: [at(10, 239)] })
  history.draft["spring"] = only(Callout { bubble: at(21, 325), anchors: [at(10, 278)] })
  design = design_of([part("washer", 10, 278), part("spring", 10, 239)])
  expect is_readable(design, place_single(design, history))
}

test "a part that comes back returns to its released place, without its pin" {
  history = History { release: spool_bubble_at(400, 300, is_pinned: true).draft }
  expect place_single(design_of([part("spool", 500, 300)]), history)
    == [Callout { bubble: at(400, 300), anchors: [at(500, 300)] }]
}

test "a released bubble may stay over an outline only if it was released there without a pin" {
  body = Part { ..part("body", 340, 300), shapes: [square(340, 300, 70)] }
  (was_there, was_pinned) = each((true, false), (true, true), (false, false))
  history = History {
    ..spool_bubble_at(400, 300),
    release: spool_bubble_at(400, 300, was_pinned).draft,
    released_outlines: Set.of([square(if was_there { 340 } else { 240 }, 300, 70).outline]),
  }

  bubble = place_single(design_of([part("spool", 500, 300), body]), history)[0].bubble
  expect (bubble == at(400, 300)) == (was_there and not was_pinned)
}

test "a pin is dropped once it's off the sheet or on top of its anchor" {
  history = spool_bubble_at(900, 300, is_pinned: true)
  smaller = Design {
    ..design_of([part("spool", 500, 300)]),
    sheet: Sheet { width: 800, height: 600 },
  }

  design = each(smaller, design_of([part("spool", 890, 300)]))
  callouts = place_single(design, history)
  expect is_readable(design, callouts) and not callouts[0].is_pinned
}

test "identical parts share a bubble, which points at each copy that it has a clear way to" {
  anchors = [at(500, 300), at(540, 300), at(950, 300), at(500, 400)]
  design = design_of([copies("screw", anchors), part("washer", 500, 350)])
  placed = lay_out(design)
  expect is_readable(design, all_of(placed)) and placed[0].main.anchors == anchors[..2]
  expect placed[0].more.map(further => further.anchors) == [[anchors[2]], [anchors[3]]]
}

test "a design with groups is readable, and placing it again changes nothing" {
  loose = scattered(80, u64(each(0..5))).parts
  design = design_of(List.filled_by(40, i => Part {
    ..loose[i],
    shapes: loose[i].shapes + loose[i + 40].shapes,
  }))

  placed = lay_out(design)
  expect is_readable(design, all_of(placed))
  expect lay_out(design, History { draft: by_code(design, placed) }) == placed
}

test "a bubble reaches other copies up to 330 units away, even if it's pinned" {
  (x, is_pinned) = (each(830, 831), each(false, true))
  design = design_of([copies("spool", [at(500, 300), at(x, 100)])])
  placed = lay_out(design, spool_bubble_at(500, 100, is_pinned))[0]
  expect placed.main.bubble == at(500, 100)
  expect placed.all().map(callout => callout.anchors.size) == if x == 830 { [2] } else { [1, 1] }
}

test "a new part's main bubble points at its first copy, even if that's the hardest to get at" {
  body = Part { ..part("body", 420, 300), shapes: [square(500, 300, 100)] }
  design = design_of([copies("screw", [at(520, 320), at(900, 500)]), body])
  placed = lay_out(design)
  expect is_readable(design, all_of(placed)) and placed[0].main.anchors[0] == at(520, 320)
}

test "a bubble leaves white space beside an outline" {
  body = Part { ..part("body", 500, 300), shapes: [square(500, 300, 33)] }
  expect place_single(design_of([body]))[0].bubble == at(500, 220)
}

test "when the work runs out, every part still gets a callout, and placing again carries on" {
  design = scattered(40, 1)
  hurried = all_of(lay_out(design, max_work: 0))
  expect hurried.map(callout => callout.anchors[0])
    == design.parts.map(drawn => drawn.shapes[0].anchor)
  expect not is_readable(design, hurried)
  expect is_readable(design, place_single(design, History {
    draft: by_code(design, hurried.map(only)),
  }))
}

test "pointers to copies that are in a column fan out" {
  anchors = [at(500, 300), at(500, 360)]
  callout = place_single(design_of([copies("screw", anchors)]))[0]
  expect callout.anchors.sorted() == anchors and callout.bubble.x != 500
}

type SmallPoint = (OnSmallSheet, OnSmallSheet)
type Copies = List<SmallPoint> where 1 <= it.size <= 3

// This holds however crowded the sheet is.
fn expect_well_formed(placed: Callouts, drawn: Part, sheet: Sheet) {
  own = drawn.shapes.map(shape => shape.anchor)
  pointed_at = placed.all().flat_map(callout => copy callout.anchors[..])
  expect own.all(anchor => pointed_at.count(end => end == anchor) == 1)
  for Callout { bubble, anchors, .. } in placed.all() {
    expect 20 <= bubble.x <= sheet.width - 20 and 20 <= bubble.y <= sheet.height - 20
    expect anchors.all(anchor => own.has(anchor) and anchor.squared_distance(bubble) > 20 * 20)
    expect anchors[1..].all(anchor => anchor.squared_distance(bubble) <= 330 * 330)
  }

  expect placed.more
    .map(further => own.find_where(anchor => further.anchors.has(anchor)) else -1)
    .is_sorted()
}

test "whenever the work runs out, every copy still gets one pointer" {
  design = design_of(scattered(24, 1).parts
    .chunks(6)
    .map(group => Part { ..group[0], shapes: group.flat_map(drawn => copy drawn.shapes[..]) }))

  for index, placed in lay_out(design, max_work: each(0, 20_000, 200_000, 600_000)) {
    expect_well_formed(placed, design.parts[index], design.sheet)
  }
}

// A part, and where its bubble was in the last draft and the last release.
data Veteran { anchors: Copies, in_draft: SmallPoint?, is_pinned: Bool, in_release: SmallPoint? }
type Veterans = List<Veteran> where 1 <= it.size <= 4

test "whatever came before, each callout is on the sheet, points at its part and keeps its pin" (
  veterans: Veterans,
) {
  var parts = List<Part>(), history = History {}
  for index, Veteran { anchors, in_draft, is_pinned, in_release } in veterans {
    code = "part-{index}"
    parts.push(Part { code, name: "A part", shapes: anchors.map(((x, y)) => square(x, y, 0)) })
    if in_draft is some((x, y)) {
      history.draft[code] = only(Callout { bubble: at(x, y), anchors: [at(100, 100)], is_pinned })
    }

    if in_release is some((x, y)) {
      history.release[code] =
        only(Callout { bubble: at(x, y), anchors: [at(0, 0)], is_pinned: true })
    }
  }

  design = on_small_sheet(parts)
  for index, placed in lay_out(design, history) {
    expect_well_formed(placed, parts[index], design.sheet)
    own = parts[index].shapes.map(shape => shape.anchor)
    Callout { bubble, is_pinned, .. } = placed.main

    holds_pin = history.draft.get(parts[index].code)?.main is some(earlier)
      and earlier.is_pinned
      and 20 <= earlier.bubble.x <= 180
      and 20 <= earlier.bubble.y <= 180
      and own.any(anchor => anchor.squared_distance(earlier.bubble) > 20 * 20)
    expect is_pinned == holds_pin
    if holds_pin {
      expect bubble == history.draft[parts[index].code].main.bubble
    }
  }
}

fn place_screws(places: [Point], history: History = History {}) -> Callouts {
  lay_out(design_of([copies("screw", places)]), history)[0]
}

fn screws_were(placed: Callouts) -> Map<Text, Callouts> { Map.of_pairs([("screw", placed)]) }

fn centers(placed: Callouts) -> List<Point> { placed.all().map(callout => callout.bubble) }

const left = at(100, 300)
const middle = at(500, 300)
const right = at(900, 300)

test "each of a part's bubbles stays while its copies move a little" {
  before = place_screws([left, middle, right])
  after =
    place_screws([at(880, 340), at(130, 300), at(500, 420)], History { draft: screws_were(before) })
  expect after.main == Callout { bubble: before.main.bubble, anchors: [at(130, 300)] }
  expect centers(after).sorted() == centers(before)
}

test "a bubble stays for its other copy when the one that it was placed for goes" {
  before = place_screws([left, at(400, 300)])
  after = place_screws([at(400, 300)], History { draft: screws_were(before) })
  expect after == only(Callout { bubble: before.main.bubble, anchors: [at(400, 300)] })
}

test "a main bubble that has to move is still the main one" {
  history = History { draft: screws_were(place_screws([left, right])) }
  expect place_screws([right, at(100, 580)], history).main.anchors == [at(100, 580)]

  covered =
    lay_out(design_of([copies("screw", [right, left]), part("washer", 100, 240)]), history)[0]
  expect covered.main.anchors == [left] and covered.main.bubble != at(100, 245)
}

test "a copy that's moved far joins a bubble that's there, and the first copy's takes over" {
  history = History { draft: screws_were(place_screws([left, middle, right])) }
  after = place_screws([middle, at(960, 300), right], history)
  expect after.all().map(callout => callout.anchors) == [[middle], [right, at(960, 300)]]
}

test "a further bubble that was lost in one draft returns to its released place" {
  released = Callouts {
    main: Callout { bubble: at(200, 200), anchors: [left] },
    more: [Callout { bubble: at(800, 400), anchors: [right] }],
  }

  var history = History { draft: screws_were(released), release: screws_were(released) }
  mistake =
    each(copy [left][..], [left, at(150, 300)], [left, at(500, 50)], [at(900, 20), at(500, 50)])
  history.draft = screws_were(place_screws(mistake, history))
  expect place_screws([left, right], history) == released
}

test "a part that comes back has all of its released bubbles, and the same main one" {
  released = place_screws([left, middle, at(560, 300), right])
  after =
    place_screws([right, at(560, 300), middle, left], History { release: screws_were(released) })
  expect after == Callouts { ..released, more: released.more.reversed() }
}

test "a new bubble keeps out of the way of a pointer to another copy" {
  before = place_screws([at(500, 300), at(780, 300)])
  design = design_of([part("washer", 640, 330), copies("screw", [at(500, 300), at(780, 300)])])
  expect lay_out(design, History { draft: screws_were(before) })[1] == before
}

test "where two pointers would now cross, the copy that hasn't moved keeps its bubble" {
  nuts = copies("nut", [at(300, 100), at(450, 400)])
  steady = only(Callout { bubble: at(300, 300), anchors: [at(200, 300), at(600, 300)] })
  var history = History { draft: screws_were(steady) }
  history.draft["nut"] =
    only(Callout { bubble: at(450, 150), anchors: [at(300, 100), at(450, 260)] })
  placed = lay_out(design_of([nuts, copies("screw", steady.main.anchors)]), history)
  expect placed[1] == steady and placed[0].more.size == 1
}

// Twelve parts of one to four copies, on a grid that's loose enough to have no clash.
fn reel_with_groups(edit rng: random.Rng) -> List<Part> {
  var cells = List.filled_by(12 * 6, cell => at(80 + cell % 12 * 75, 100 + cell / 12 * 80))
  rng.shuffle(edit cells)
  List.filled_by(12, i => copies("part-{i}", cells[4 * i..][..1 + i % 4]))
}

test "reordering shapes and taking copies out moves no bubble, and regroups no copy" (seed: u64) {
  var rng = random.new(seed), parts = reel_with_groups(edit rng)
  before = by_code(design_of(parts), lay_out(design_of(parts)))
  expect is_readable(design_of(parts), all_of(before.values()))

  rng.shuffle(edit parts)
  for edit drawn in parts {
    var shapes = copy drawn.shapes[..]
    rng.shuffle(edit shapes)
    drawn.shapes = copy shapes[rng.below(min(shapes.size, 2))..]
  }

  for index, placed in lay_out(design_of(parts), History { draft: before }) {
    (drawn, was) = (parts[index], before[parts[index].code])
    expect_well_formed(placed, drawn, samples.sheet)
    for callout in placed.all() {
      expect was.all().any(earlier => {
        earlier.bubble == callout.bubble
          and callout.anchors.all(anchor => earlier.anchors.has(anchor))
      })
    }

    if drawn.shapes.any(shape => was.main.anchors.has(shape.anchor)) {
      expect placed.main.bubble == was.main.bubble
    } else {
      expect placed.main.anchors.has(drawn.shapes[0].anchor)
    }
  }
}

// A coarse grid, so that copies often stay put, share an anchor or land under a bubble.
type Cell = Int where 0 <= it < 16
type Cells = List<Cell> where 1 <= it.size <= 4
data Revision { parts: [Cells; 2], has_pin: Bool, is_released: Bool }

test "over any run of designs, pins and releases, every copy has one pointer" (run: [Revision; 4]) {
  var history = History {}
  for revision in run {
    design = design_of(List.filled_by(2, i => {
      copies(
        "part-{i}",
        revision.parts[i].map(cell => at(100 + cell % 4 * 150, 100 + cell / 4 * 55)),
      )
    }))

    placed = lay_out(design, history, max_work: 2_000_000)
    for index, own in placed { expect_well_formed(own, design.parts[index], design.sheet) }
    history.draft = by_code(design, placed)
    if revision.is_released { history.release = history.draft }
    if revision.has_pin { history.draft["part-0"].main.is_pinned = true }
  }
}
