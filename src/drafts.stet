// The routes for a reel's draft, which is the drawing that its designers are working on.
import error
import json { Json }
import server/http { Request, Response }
import server/verbs { Verbs }
import ./access { Designer }
import ./changes { Changes }
import ./design { Design, Sheet }
import ./drawing { Drawing, Row }
import ./edits { Base, EditKind }
import ./geometry { Point }
import ./layout { bubble_radius, Callouts, ClashKind }
import ./names { Code, Name }
import ./numbers { max_number, Number, OutOfNumbers }
import ./pins
import ./retired
import ./state { database, Draft, latest, State }
import ./svg

const max_design_bytes = 4_000_000

// Every pair of 2,000 callouts can clash, which is more than anyone would read.
const max_clashes_shown = 200

pub fn add_routes(edit router: http.Router<Text>) {
  router.read("GET /reels/:reel/draft", show)
  router.read("GET /reels/:reel/draft/design", show_design)
  router.read("GET /reels/:reel/draft/drawing.svg", show_image)
  router.read("GET /reels/:reel/draft/changes", show_changes)

  // These lay the sheet out, which takes seconds if it's large and crowded.
  router.with(http.Options { max_body: max_design_bytes, time_limit: 120s }, group => {
    group.write("PUT /reels/:reel/draft/design", put_design)
    group.write("PUT /reels/:reel/draft/pins/:number", pin)
    group.write("DELETE /reels/:reel/draft/pins/:number", unpin)
  })
}

data ClashView { kind: ClashKind, numbers: (Number, Number) }

data DraftView is Json {
  reel: Code,
  name: Name,
  version: Int,
  sheet: Sheet,
  bubble_radius: Int,
  parts: List<Row>,
  clash_count: Int,
  clashes: List<ClashView>,
}

fn view(state: State, reel: Code) -> DraftView {
  Draft { version, drawing } = state.draft(reel)
  (clashes, numbers) = (drawing.clashes(), drawing.bubble_numbers())
  DraftView {
    reel,
    name: state.reel(reel).name,
    version,
    sheet: drawing.sheet,
    bubble_radius,
    parts: drawing.parts_list(),
    clash_count: clashes.size,
    clashes: clashes.first_items(max_clashes_shown).map(clash => ClashView {
      kind: clash.kind,
      numbers: (numbers[clash.first], numbers[clash.second]),
    }),
  }
}

fn show(_: Designer, request: Request, reel: Code) -> DraftView {
  database.read(request, state => view(state, reel))
}

fn show_design(_: Designer, request: Request, reel: Code) -> Design {
  database.read(request, state => state.draft(reel).drawing.design())
}

fn show_image(_: Designer, request: Request, reel: Code) -> Response {
  svg.respond(database.read(request, state => {
    Draft { version, drawing } = state.draft(reel)
    svg.render(
      drawing,
      "{state.reel(reel).name}, DRAFT {version}, not for ordering",
      drawing.clashes(),
    )
  }))
}

data Since is http.Query { since: Code = latest }

// What testers would be told if the draft were released.
fn show_changes(_: Designer, request: Request, reel: Code, query: Since) -> Changes {
  database.read(
    request,
    state => changes.between(state.release(reel, query.since).drawing, state.draft(reel).drawing),
  )
}

// With `?replaces=3`, an edit is refused unless the draft is still at version 3.
data Expected { replaces: Size? = none }
Expected is http.Query { null_is_none = false }

fn put_design(
  caller: Designer,
  request: Request,
  reel: Code,
  expected: Expected,
  design: Design,
) -> Response {
  base = database.read(request, state => base_of(state, reel))
  design.validate()
  lay_out(caller, request, reel, expected, base, :new_design, design)
}

// With `?copy=2`, a pin acts on the bubble that points at the third of the part's shapes.
data WhichCopy { index: Int? = none }

WhichCopy is http.Query {
  index as "copy"
  null_is_none = false
}

fn pin(
  caller: Designer,
  request: Request,
  reel: Code,
  number: Number,
  which: WhichCopy,
  expected: Expected,
  bubble: Point,
) -> Response {
  change_callout(caller, request, reel, number, which, expected, (own, target, sheet) => {
    pins.pin(edit own, target, bubble, sheet)
  })
}

fn unpin(
  caller: Designer,
  request: Request,
  reel: Code,
  number: Number,
  which: WhichCopy,
  expected: Expected,
) -> Response {
  change_callout(caller, request, reel, number, which, expected, (own, target, _) => {
    pins.unpin(edit own, target)
  })
}

// Lays the draft out again, so that the other callouts make way for the one that changed.
fn change_callout(
  caller: Designer,
  request: Request,
  reel: Code,
  number: Number,
  which: WhichCopy,
  expected: Expected,
  change: fn(edit Callouts, Point?, Sheet) fails error.Error,
) -> Response {
  (drawing, current) =
    database.read(request, state => (state.draft(reel).drawing, base_of(state, reel)))
  part = error.found(drawing.item(number)).part
  target = which.index.map(index => error.found(part.shapes.get(index)?.anchor))
  var base = current
  change(edit base.history.draft[part.code], target, drawing.sheet)
  lay_out(caller, request, reel, expected, base, :pin_change, drawing.design())
}

fn base_of(state: State, reel: Code) -> Base {
  _ = state.reel(reel)
  draft = state.drafts.get(reel) else return Base {}
  Base(draft.version, draft.drawing, state.find_release(reel, latest)?.drawing)
}

// Placing callouts is too slow to do while other writers wait, so it's done first, and the result
// is saved only if the draft hasn't changed meanwhile.
fn lay_out(
  caller: Designer,
  request: Request,
  reel: Code,
  expected: Expected,
  base: Base,
  kind: EditKind,
  design: Design,
) -> Response {
  proved require design.is_consistent()

  callouts = request.compute(() => base.lay_out(kind, design))
  database.write(request, caller, (state, _) => {
    save(edit state, reel, base.version, expected, kind, design, callouts)
    http.json_of(200, view(state, reel))
  })
}

// `base_version` is the version that the callouts were worked out from.
fn save(
  edit state: State,
  reel: Code,
  base_version: Int,
  expected: Expected,
  kind: EditKind,
  design: Design,
  callouts: [Callouts],
) {
  proved require design.is_consistent()
  require callouts.size == design.parts.size

  // No edit overwrites one that it hasn't seen, and no design renames a retired code. Nothing else
  // stops it while there are numbers.
  spec current = (old state).drafts.row(reel)?.version else 0
  spec is_current = current == base_version and current == (expected.replaces else current)
  spec keeps_names = kind is :pin_change
    or every part in design.parts { not retired.reuses_code(old state, reel, part) }
  claim if succeeds { is_current and keeps_names }
  claim if is_current
      and keeps_names
      and (old state).reels.row(reel) is some(earlier)
      and earlier.register.parts.size + design.parts.size <= max_number {
    succeeds
  }

  // An edit that's refused takes no numbers, and leaves the draft as it was.
  claim if fails { identical(state, old state) }

  // The draft is then the design that was sent.
  claim if succeeds {
    state.drafts.row(reel) is some(draft) and draft.drawing.shows(design, callouts)
  }

  version = state.drafts.get(reel)?.version else 0
  if version != base_version or version != (expected.replaces else version) {
    fail error.conflict("the draft is now at version {version}", code: "draft_changed")
  }

  // A pin's change isn't refused for the parts that are already in the draft.
  if kind is :new_design { retired.check_names(state, reel, design.parts) }
  var saved = state.reel(reel)
  drawing = Drawing(design, callouts, edit saved.register) catch OutOfNumbers(_) {
    fail error.conflict("a reel has only {max_number} numbers to give", code: "out_of_numbers")
  }

  state.reels.put(reel, saved)
  state.drafts.put(reel, Draft { version: version + 1, drawing })
}
