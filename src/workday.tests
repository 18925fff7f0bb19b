// Runs generated days of work on the real server, and compares all that it publishes with a plain
// list of the designs that were released.
import json
import server/scenarios { TestClient, anonymous, kill, start }
import ./design { Design, Line, Part, Shapes }
import ./drawing { Listing }
import ./geometry { Point, Segment }
import ./printed { Printed }
import ./samples { at, design_of, square }
import ./shop {
  callouts_in, delete_pin, open_shop, post_release, put_design, put_pin, rename, rows_in,
  with_server,
}

with scenarios

type Few = Int where 0 <= it <= 2

// With so few choices, parts often come back, and land on each other or on a pinned bubble.
data Sketch { code: Few, name: Few, column: Few, extra_copies: Few, undrawn: Few, is_revised: Bool }
type Sketches = List<Sketch> where 1 <= it.size <= 4

type Action =
  | save(Sketches)
  | undo
  | pin(index: Few, nth: Few?, column: Few)
  | unpin(index: Few, nth: Few?)
  | rename(name: Few)
  | release
  | crash

type Actions = List<Action> where it.size <= 12

fn design_from(sketches: [Sketch]) -> Design {
  var parts = List<Part>(), undrawn = List<Line>()
  for sketch in sketches {
    code = "part-{sketch.code}"
    if parts.any(earlier => earlier.code == code) { continue }
    parts.push(Part {
      code,
      name: "Name {sketch.name}",
      revision: if sketch.is_revised { "B" } else { none },
      shapes: List.filled_by(
        1 + sketch.extra_copies,
        nth => square(300 + 100 * sketch.column, 300 + 60 * nth),
      ),
    })

    if sketch.undrawn > 0 { undrawn.push(Line { part: code, quantity: sketch.undrawn }) }
  }

  var design = design_of(parts)
  design.assembly.append(undrawn)
  design
}

// `codes` has every part that was ever saved, in the order of their numbers. A pin is under its
// part's number and the copy that it was put there for.
type Model {
  name: Text = "Trout 3",
  codes: List<Text> = [],
  version: Int = 0,
  draft: Design? = none,
  pins: Map<(Int, Int), Point> = Map(),
  releases: List<Published> = [],
}

data Published { design: Design, pins: Map<(Int, Int), Point>, body: Text, image: Text }

fn Model.parts_list(self, design: Design) -> List<Listing> {
  var listings = List<Listing>()
  for index, code in @codes {
    Part { name, revision, .. } = design.parts.first_where(part => part.code == code) else continue
    quantity = design.assembly.filter(line => line.part == code).sum(line => line.quantity)
    listings.push(Listing { number: index + 1, code, name, revision, quantity })
  }

  listings
}

// How many copies of the part the draft has.
fn Model.copy_count(self, number: Int) -> Int {
  (design, code) = (@draft else return 0, @codes.get(number - 1) else return 0)
  design.parts.first_where(part => part.code == code)?.shapes.size else 0
}

// Which of its part's shapes has the anchor.
fn copy_at(anchor: Point) -> Int { (anchor.y - 300) / 60 }

// The copies that share a bubble with this one, or with none the main bubble's. The model leaves it
// to the server to group them.
fn group_of(draft: Str, number: Int, nth: Int?) -> List<Int> {
  row = rows_in(draft).first_where(row => row.number == number) else return []
  groups = row.callouts().map(callout => callout.anchors.map(copy_at))
  groups.first_where(group => group.has(nth else group[0])) else []
}

fn Model.act(edit self, lead: TestClient, action: Action) {
  match action {
    :save(sketches) => @save(lead, design_from(sketches))
    :undo => @save(lead, @releases.last()?.design else return)
    :pin(index, nth, column) => @set_pin(lead, index + 1, nth, at(300 + 100 * column, 100))
    :unpin(index, nth) => @set_pin(lead, index + 1, nth, none)
    :rename(name) => @rename(lead, "Trout {name}")
    :release => @release(lead)
    :crash => {
      kill()
      start([])
    }
  }
}

// The name that a code last went out under, unless the latest release has it.
fn Model.retired_name(self, code: Str) -> Text? {
  names =
    @releases.map(published => published.design.parts.first_where(part => part.code == code)?.name)
  if (try names.last()) is not none { return none }
  try names.last_where(name => name is not none)
}

fn shapes_by_code(design: Design) -> Map<Text, Shapes> {
  Map.of(design.parts, part => (part.code, part.shapes))
}

// Whether the design draws what the release did, while the draft has its pins. A pin that has been
// put there for another bubble's copy isn't the release's, unless the part's copies are moving.
fn Model.is_back_at(self, published: Published, design: Design) -> Bool {
  (was, now) = (shapes_by_code(@draft else return false), shapes_by_code(design))
  pins = @pins.filter(((number, _), _) => now.has(@codes[number - 1]))
  now == shapes_by_code(published.design)
    and pins.size == published.pins.size
    and published.pins.all(((number, nth), bubble) => {
      code = @codes[number - 1]
      group = group_of(published.body, number, nth)
      pins.any(((owner, target), spot) => {
        owner == number and spot == bubble and (was[code] != now[code] or group.has(target))
      })
    })
}

fn Model.save(edit self, lead: TestClient, design: Design) {
  before = lead.get("/reels/trout/draft").body
  reply = put_design(lead, design)
  for index, part in design.parts {
    old_name = @retired_name(part.code) else continue
    if old_name == part.name { continue }
    expect reply.status() == 409 and reply.text_at("error") == "retired_code"
    expect reply.text_at("field") == "parts[{index}].code"
    expect reply.text_at("message").contains(old_name)
    return
  }

  expect reply.status() == 200
  for part in design.parts { @codes.push_unique(part.code) }
  is_undone = @releases.last() is some(published) and @is_back_at(published, design)
  (@draft, @version) = (design, @version + 1)
  if is_undone and @releases.last() is some(published) {
    expect callouts_in(reply.body) == callouts_in(published.body)
    @pins = published.pins
    return
  }

  // A pin whose copy has gone passes to another of its bubble's, or goes too.
  for (number, nth), bubble in copy @pins {
    if nth < @copy_count(number) { continue }
    _ = @pins.swap_remove((number, nth))
    heir = group_of(before, number, nth).first_where(other => other < @copy_count(number))
    @pins[(number, heir else continue)] = bubble
  }
}

fn Model.set_pin(edit self, lead: TestClient, number: Int, nth: Int?, bubble: Point?) {
  before = lead.get("/reels/trout/draft").body
  query = nth.map(index => "?copy={index}") else ""
  reply = match bubble {
    some(point) => put_pin(lead, number, point.x, point.y, query)
    none => delete_pin(lead, number, query)
  }

  is_there = (nth else 0) < @copy_count(number)
  expect reply.status() == if is_there { 200 } else { 404 }
  if not is_there { return }
  @version += 1
  group = group_of(before, number, nth)
  for other in group { _ = @pins.swap_remove((number, other)) }

  // Pins are above the parts, so the first of a group is the nearest.
  @pins[(number, nth else group.min() else panic("a bubble has a copy"))] = bubble else return
}

fn Model.rename(edit self, lead: TestClient, name: Str) {
  before = @draft.map(_ => lead.get("/reels/trout/draft").json_at("parts"))
  expect rename(lead, name).status() == 200
  expect @draft.map(_ => lead.get("/reels/trout/draft").json_at("parts")) == before
  @name = name
}

fn Model.release(edit self, lead: TestClient) {
  prototype = "P{@releases.size}"
  reply = post_release(lead, prototype, @version)
  design = @draft else {
    expect reply.status() == 404
    return
  }

  draft = lead.get("/reels/trout/draft")
  expect reply.status() == if draft.int_at("clash_count") == 0 { 201 } else { 409 }
  if reply.status() != 201 { return }
  expect reply.json_at("parts") == draft.json_at("parts")
  image = anonymous().get("/reels/trout/releases/{prototype}/drawing.svg").body
  @expect_shown(design, reply.body, image)
  expect Printed(image).title == "{@name}, prototype {prototype}"
  @releases.push(Published { design, pins: @pins, body: reply.body, image })
}

// The JSON and the image both have the design's parts list, and they have the same callouts.
fn Model.expect_shown(self, design: Design, body: Str, image: Str) {
  (rows, printed) = (rows_in(body), Printed(image))
  expect json.parse(body).at("name").text() == @name and printed.title.starts_with("{@name}, ")
  expect printed.parts_list() == @parts_list(design)
  expect json.decode<List<Listing>>(json.encode(rows)) == @parts_list(design)
  expect printed.polygons.map(polygon => polygon.corners)
    == design.parts.flat_map(part => part.shapes.map(shape => copy shape.outline[..]))
  expect printed.bubbles.size == rows.sum(row => row.callouts().size)
  expect printed.pointers.size == design.parts.sum(part => part.shapes.size)
  for row in rows {
    for callout in row.callouts() {
      labels = ["{row.number}", "×{callout.quantity}"].first_items(min(callout.quantity, 2))
      expect printed.bubbles.any(
        bubble => bubble.center == callout.bubble and bubble.labels == labels
      )
      expect callout.anchors.all(to => printed.pointers.has(Segment { from: callout.bubble, to }))
      pins = callout.anchors.filter_map(anchor => @pins.get((row.number, copy_at(anchor))))
      expect pins == [callout.bubble].filter(_ => callout.is_pinned)
    }

    part = design.parts.first_where(drawn => drawn.code == row.code) else panic("it's listed")
    expect row.callouts().flat_map(callout => copy callout.anchors[..]).sorted()
      == part.shapes.map(shape => shape.anchor).sorted()
    expect row.more_callouts.all(further => further.quantity == further.anchors.size)
    expect row.callouts().sum(callout => callout.quantity) == row.quantity
  }
}

fn Model.expect_served(self, lead: TestClient) {
  expect lead.get("/drafts").text_at("items.0.name") == @name
  if not @releases.is_empty() {
    expect anonymous().get("/reels").text_at("items.0.name") == @name
  }

  if @draft is some(design) {
    draft = lead.get("/reels/trout/draft")
    expect draft.int_at("version") == @version
    @expect_shown(design, draft.body, lead.get("/reels/trout/draft/drawing.svg").body)
  }

  for index, published in @releases {
    path = "/reels/trout/releases/P{index}"
    expect anonymous().get(path).body == published.body
    expect anonymous().get("{path}/drawing.svg").body == published.image
  }

  for number in 1..=3 { @expect_found(number) }
}

fn Model.expect_found(self, number: Int) {
  reply = anonymous().get("/reels/trout/numbers/{number}")
  for index, published in reverse @releases {
    listing = @parts_list(published.design).first_where(row => row.number == number) else continue
    expect json.decode<Listing>(reply.body) == listing and reply.text_at("prototype") == "P{index}"
    expect reply.json_at("is_retired") == "{index < @releases.size - 1}"
    return
  }

  expect reply.status() == 404
}

fn work_through(actions: [Action]) {
  with_server(() => {
    lead = open_shop()
    var model = Model {}
    for action in actions {
      model.act(lead, action)
      model.expect_served(lead)
    }
  })
}

test "over any day's work, the server publishes what a plain list of designs says" (
  first: Sketches,
  actions: Actions,
) {
  set_time_limit(120s)
  work_through([Action.save(first), :release] + actions + [Action.release])
}

// A day has too few releases to retire many codes. Here each part has its own column, so that no
// clash holds a release back.
test "so it does over a run of prototypes whose parts come, go and change their names" (
  run: [Sketches; 6],
) {
  set_time_limit(120s)
  work_through(run.flat_map(sketches => {
    [Action.save(sketches.map(sketch => Sketch { ..sketch, column: sketch.code })), :release]
  }))
}
