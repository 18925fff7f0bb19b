// The routes for a reel's draft, which is the drawing that its designers are working on.
import error
import json { Json }
import server/http { Request, Response }
import server/verbs { Verbs }
import ./access { Designer }
import ./changes { Changes }
import ./design { Design, Sheet }
import ./drawing { Drawing, Row }
import ./edits { Base }
import ./geometry { Point }
import ./layout { bubble_radius, Callouts, ClashKind }
import ./names { Code, Name }
import ./numbers { max_number, Number, OutOfNumbers }
import ./pins
import ./retired
import ./state { database, Draft, latest, State }
import ./svg

const max_design_bytes = 4_000_000

// Every pair of 2,000 callouts can clash, which is more than anyone would read.
const max_clashes_shown = 200

pub fn add_routes(edit router: http.Router<Text>) {
  router.read("GET /reels/:reel/draft", show)
  router.read("GET /reels/:reel/draft/design", show_design)
  router.read("GET /reels/:reel/draft/drawing.svg", show_image)
  router.read("GET /reels/:reel/draft/changes", show_changes)

  // These lay the sheet out, which takes seconds if it's large and crowded.
  router.with(http.Options { max_body: max_design_bytes, time_limit: 120s }, group => {
    group.write("PUT /reels/:reel/draft/design", put_design)
    group.write("PUT /reels/:reel/draft/pins/:number", pin)
    group.write("DELETE /reels/:reel/draft/pins/:number", unpin)
  })
}

data ClashView { kind: ClashKind, numbers: (Number, Number) }

data DraftView is Json {
  reel: Code,
  name: Name,
  version: Int,
  sheet: Sheet,
  bubble_radius: Int,
  parts: List<Row>,
  clash_count: Int,
  clashes: List<ClashView>,
}

fn view(state: State, reel: Code) -> DraftView {
  Draft { version, drawing } = state.draft(reel)
  (clashes, numbers) = (drawing.clashes(), drawing.bubble_numbers())
  DraftView {
    reel,
    name: state.reel(reel).name,
    version,
    sheet: drawing.sheet,
    bubble_radius,
    parts: drawing.parts_list(),
    clash_count: clashes.size,
    clashes: clashes.first_items(max_clashes_shown).map(clash => ClashView {
      kind: clash.kind,
      numbers: (numbers[clash.first], numbers[clash.second]),
    }),
  }
}

fn show(_: Designer, request: Request, reel: Code) -> DraftView {
  database.read(request, state => view(state, reel))
}

fn show_design(_: Designer, request: Request, reel: Code) -> Design {
  database.read(request, state => state.draft(reel).drawing.design())
}

fn show_image(_: Designer, request: Request, reel: Code) -> Response {
  svg.respond(database.read(request, state => {
    Draft { version, drawing } = state.draft(reel)
    svg.render(
      drawing,
      "{state.reel(reel).name}, DRAFT {version}, not for ordering",
      drawing.clashes(),
    )
  }))
}

data Since is http.Query { since: Code = latest }

// What testers would be told if the draft were released.
fn show_changes(_: Designer, request: Request, reel: Code, query: Since) -> Changes {
  database.read(
    request,
    state => changes.between(state.release(reel, query.since).drawing, state.draft(reel).drawing),
  )
}

// With `?replaces=3`, an edit is refused unless the draft is still at version 3.
data Expected { replaces: Size? = none }
Expected is http.Query { null_is_none = false }

fn put_design(
  caller: Designer,
  request: Request,
  reel: Code,
  expected: Expected,
  design: Design,
) -> Response {
  base = database.read(request, state => base_of(state, reel))
  design.validate()
  callouts = request.compute(() => base.lay_out_design(design))
  database.write(request, caller, (state, _) => {
    save_design(edit state, reel, base.version, expected, design, callouts)
    http.json_of(200, view(state, reel))
  })
}

// With `?copy=2`, a pin acts on the bubble that points at the third of the part's shapes.
data WhichCopy { index: Int? = none }

WhichCopy is http.Query {
  index as "copy"
  null_is_none = false
}

fn pin(
  caller: Designer,
  request: Request,
  reel: Code,
  number: Number,
  which: WhichCopy,
  expected: Expected,
  bubble: Point,
) -> Response {
  change_pins(caller, request, reel, number, which, expected, (own, target, sheet) => {
    pins.pin(edit own, target, bubble, sheet)
  })
}

fn unpin(
  caller: Designer,
  request: Request,
  reel: Code,
  number: Number,
  which: WhichCopy,
  expected: Expected,
) -> Response {
  change_pins(caller, request, reel, number, which, expected, (own, target, _) => {
    pins.unpin(edit own, target)
  })
}

fn change_pins(
  caller: Designer,
  request: Request,
  reel: Code,
  number: Number,
  which: WhichCopy,
  expected: Expected,
  change: fn(edit Callouts, Point?, Sheet) fails error.Error,
) -> Response {
  base = database.read(request, state => base_of(state, reel))
  drawing = error.found(base.draft)
  item = error.found(drawing.item(number))
  target = which.index.map(index => error.found(item.part.shapes.get(index)?.anchor))
  var own = item.callouts()
  change(edit own, target, drawing.sheet)

  design = drawing.design()
  callouts = request.compute(() => base.lay_out_pins(design, item.part.code, own))
  database.write(request, caller, (state, _) => {
    save_draft(edit state, reel, base.version, expected, design, callouts)
    http.json_of(200, view(state, reel))
  })
}

// Placing callouts is too slow to do while other writers wait. So an edit reads its base and is
// laid out first, and the result is saved only if the draft is still at the base's version.
fn base_of(state: State, reel: Code) -> Base {
  _ = state.reel(reel)
  Draft { version, drawing } = state.drafts.get(reel) else return Base {}
  Base { version, draft: drawing, release: state.find_release(reel, latest)?.drawing }
}

// The edit has seen the draft that it replaces.
spec fn is_current(state: State, reel: Text, base_version: Int, expected: Expected) -> Bool {
  version = state.drafts.row(reel)?.version else 0
  version == base_version and version == (expected.replaces else version)
}

spec fn has_spare_numbers(state: State, reel: Text, design: Design) -> Bool {
  state.reels.row(reel) is some(saved)
    and saved.register.parts.size + design.parts.size <= max_number
}

fn check_version(state: State, reel: Code, base_version: Int, expected: Expected) {
  version = state.drafts.get(reel)?.version else 0
  if version != base_version or version != (expected.replaces else version) {
    fail error.conflict("the draft is now at version {version}", code: "draft_changed")
  }
}

// `save_draft` for a design that was sent, whose names have to be checked. A pin's change isn't
// refused for the parts that are already in the draft.
fn save_design(
  edit state: State,
  reel: Code,
  base_version: Int,
  expected: Expected,
  design: Design,
  callouts: [Callouts],
) {
  proved require design.is_consistent()
  require callouts.size == design.parts.size

  // No design renames a retired code. Otherwise it's saved just as any other edit is.
  spec is_allowed = is_current(old state, reel, base_version, expected)
    and every part in design.parts { not retired.reuses_code(old state, reel, part) }
  claim if succeeds { is_allowed }
  claim if is_allowed and has_spare_numbers(old state, reel, design) { succeeds }
  claim if fails { identical(state, old state) }
  claim if succeeds {
    state.drafts.row(reel) is some(draft) and draft.drawing.shows(design, callouts)
  }

  // `draft_changed` comes before `retired_code`.
  check_version(state, reel, base_version, expected)
  retired.check_names(state, reel, design.parts)
  save_draft(edit state, reel, base_version, expected, design, callouts)
}

// `base_version` is the version that the callouts were worked out from.
fn save_draft(
  edit state: State,
  reel: Code,
  base_version: Int,
  expected: Expected,
  design: Design,
  callouts: [Callouts],
) {
  proved require design.is_consistent()
  require callouts.size == design.parts.size

  // No edit overwrites one that it hasn't seen. Nothing else stops it while there are numbers.
  spec is_allowed = is_current(old state, reel, base_version, expected)
  claim if succeeds { is_allowed }
  claim if is_allowed and has_spare_numbers(old state, reel, design) { succeeds }

  // An edit that's refused takes no numbers, and leaves the draft as it was.
  claim if fails { identical(state, old state) }

  // The draft is then the design that was sent.
  claim if succeeds {
    state.drafts.row(reel) is some(draft) and draft.drawing.shows(design, callouts)
  }

  check_version(state, reel, base_version, expected)
  var saved = state.reel(reel)
  drawing = Drawing(design, callouts, edit saved.register) catch OutOfNumbers(_) {
    fail error.conflict("a reel has only {max_number} numbers to give", code: "out_of_numbers")
  }

  state.reels.put(reel, saved)
  state.drafts.put(reel, Draft { version: base_version + 1, drawing })
}
