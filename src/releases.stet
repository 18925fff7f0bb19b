// The routes for releasing a draft, and for reading releases, which anyone may do.
import error
import format
import json { Json }
import server/http { Anyone, Created, Reply, Request, Response }
import server/verbs { Verbs }
import ./access { Lead }
import ./changes { Changes }
import ./design { Sheet }
import ./drawing { Row }
import ./layout { bubble_radius }
import ./names { Code, Name }
import ./paging { Page, Wanted }
import ./release { Blocked, Release }
import ./retired
import ./state { database, Draft, latest, State }
import ./svg

pub fn add_routes(edit router: http.Router<Text>) {
  router.write("POST /reels/:reel/releases", create)
  router.read("GET /reels/:reel/releases", list)
  router.read("GET /reels/:reel/releases/:prototype", show)
  router.read("GET /reels/:reel/releases/:prototype/drawing.svg", show_image)
  router.read("GET /reels/:reel/releases/:prototype/changes", show_changes)
}

pub data ReleaseView is Json {
  reel: Code,
  name: Name,
  prototype: Code,
  released_at: Moment,
  sheet: Sheet,
  bubble_radius: Int,
  parts: List<Row>,
}

fn view(state: State, reel: Code, release: Release) -> ReleaseView {
  ReleaseView {
    reel,
    name: state.reel(reel).name_on(release),
    prototype: release.prototype,
    released_at: release.released_at,
    sheet: release.drawing.sheet,
    bubble_radius,
    parts: release.drawing.parts_list(),
  }
}

// The lead names the version that they reviewed, so that a later edit can't go out unseen.
data NewRelease is Json { prototype: Code, draft_version: Int }

fn create(lead: Lead, request: Request, reel: Code, new: NewRelease) -> Response {
  database.write(request, lead.caller, (state, tx) => {
    release = release_draft(edit state, reel, new, tx.now)
    Created(view(state, reel, release)).respond()
  })
}

fn release_draft(edit state: State, reel: Code, new: NewRelease, now: Moment) -> Release {
  // Just the drafts that may go out do.
  claim succeeds
    == ((old state).drafts.row(reel) is some(draft)
      and draft.version == new.draft_version
      and every item in draft.drawing.items { not retired.reuses_code(old state, reel, item.part) }
      and draft.drawing.has_one_pointer_per_copy()
      and layout.is_clash_free(draft.drawing.callouts())
      and new.prototype != latest
      and every place: Int {
        (old state).releases.row((reel, place))?.prototype != new.prototype
      })

  // What goes out is the version that the lead named, under the name that they gave it.
  claim if succeeds {
    (old state).drafts.row(reel) == Draft { version: new.draft_version, drawing: result.drawing }
      and result.prototype == new.prototype
      and state.releases.row((reel, (old state).releases.count_in(:under(reel)) + 1)) == result
  }

  // It has the name that its reel has now.
  claim if succeeds { result.reel_name == (old state).reels.row(reel)?.name }

  // No retired number comes back under another name.
  claim if succeeds and (old state).has_stable_numbers() {
    (old state).keeps_retired_names(reel, result.drawing)
  }

  if new.prototype == latest {
    fail error.with_field(error.bad_request("always means the newest release"), "prototype")
  }

  Draft { version, drawing } = state.draft(reel)
  if version != new.draft_version {
    fail error.conflict("the draft is now at version {version}", code: "draft_changed")
  }

  // An older build may have saved the draft without these checks.
  retired.check_names(state, reel, drawing.design().parts)
  proof retired.numbers_keep_their_names(state, reel)
  if not drawing.points_at_every_copy() {
    fail error.conflict(
      "a drawn copy has no pointer, so save the design again",
      code: "unpointed_copy",
    )
  }

  name = state.reels.get(reel)?.name else panic("a draft's reel is never removed")
  release = Release(name, new.prototype, now, version, drawing) catch Blocked(blocked) {
    fail error.conflict("pairs of callouts that clash: {blocked.clash_count}", code: "blocked")
  }

  if state.find_release(reel, new.prototype) is not none {
    fail error.conflict("that prototype already has a release", code: "taken")
  }

  state.releases.insert((reel, state.releases.count_under(reel) + 1), release)
  release
}

pub data Summary is Json { prototype: Code, released_at: Moment }

// These routes are public. Each only passes its inputs to a function that src/privacy.stet covers,
// so put any new logic there.
fn list(_: Anyone, request: Request, reel: Code, wanted: Wanted) -> Page<Summary> {
  database.read(request, state => summaries(state, reel, wanted))
}

fn show(_: Anyone, request: Request, reel: Code, prototype: Code) -> ReleaseView {
  database.read(request, state => view_of(state, reel, prototype))
}

fn show_image(_: Anyone, request: Request, reel: Code, prototype: Code) -> Response {
  svg.respond(database.read(request, state => image_of(state, reel, prototype)))
}

data Since is http.Query { since: Code }

fn show_changes(
  _: Anyone,
  request: Request,
  reel: Code,
  prototype: Code,
  query: Since,
) -> ChangesView {
  database.read(request, state => changes_since(state, reel, query.since, prototype))
}

// Newest first. To the public, a reel with no release doesn't exist yet.
pub fn summaries(state: State, reel: Code, wanted: Wanted) -> Page<Summary> {
  if state.releases.count_under(reel) == 0 { fail error.not_found() }
  page = state.releases.all()
    .under(reel)
    .reversed()
    .page(wanted.from, wanted.limit, (_, release) => {
      Summary { prototype: release.prototype, released_at: release.released_at }
    })

  Page { items: page.items, next: page.next }
}

pub fn view_of(state: State, reel: Code, prototype: Code) -> ReleaseView {
  view(state, reel, state.release(reel, prototype))
}

pub fn image_of(state: State, reel: Code, prototype: Code) -> Text {
  release = state.release(reel, prototype)
  svg.render(release.drawing, "{state.reel(reel).name_on(release)}, prototype {release.prototype}")
}

pub data ChangesView is Json { since: Code, prototype: Code, changes: format.Flat<Changes> }

pub fn changes_since(state: State, reel: Code, since: Code, prototype: Code) -> ChangesView {
  (before, after) = (state.release(reel, since), state.release(reel, prototype))
  ChangesView {
    since: before.prototype,
    prototype: after.prototype,
    changes: format.Flat(changes.between(before.drawing, after.drawing)),
  }
}
