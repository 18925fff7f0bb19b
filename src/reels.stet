// The routes for the shop's reels.
import error
import format
import json { Json }
import server/http { Anyone, Created, Reply, Request, Response }
import server/verbs { Verbs }
import ./access { Designer, Lead }
import ./drawing { Listing }
import ./names { Code, Name }
import ./numbers { Number }
import ./paging { Page, Wanted }
import ./state { database, Reel, State }

pub fn add_routes(edit router: http.Router<Text>) {
  router.write("POST /reels", create)
  router.write("PUT /reels/:reel/name", put_name)
  router.read("GET /reels", list_published)
  router.read("GET /drafts", list_all)
  router.read("GET /reels/:reel/numbers/:number", look_up)
}

data ReelView is Json { id: Code, name: Name }

fn create(caller: Designer, request: Request, new: ReelView) -> Response {
  database.write(request, caller, (state, _) => {
    if state.reels.has(new.id) { fail error.conflict("a reel has that id", code: "taken") }
    state.reels.insert(new.id, Reel { name: new.name })
    Created(new).respond()
  })
}

data NewName is Json { name: Name }

fn put_name(lead: Lead, request: Request, reel: Code, new: NewName) -> Response {
  database.write(request, lead.caller, (state, _) => {
    rename(edit state, reel, new.name)
    http.json_of(200, ReelView { id: reel, name: new.name })
  })
}

pub fn rename(edit state: State, id: Code, name: Name) {
  // Any reel that exists can be given any name, and a refusal changes nothing.
  claim succeeds == ((old state).reels.row(id) is not none)
  claim if succeeds { state.reels.row(id)?.name == name } else { identical(state, old state) }

  // No number changes, no bubble moves, and no other reel is touched.
  claim identical(state.reels.row(id)?.register, (old state).reels.row(id)?.register)
  claim identical(state.drafts, (old state).drafts)
    and identical(state.releases, (old state).releases)
  claim every other: Text {
    if other != id {
      identical(state.reels.row(other), (old state).reels.row(other))
    }
  }

  reel = state.reel(id)
  state.reels.put(id, Reel { ..reel, name, created_as: reel.first_name() })
}

pub data PublishedReel is Json { id: Text, name: Name, latest_prototype: Code }

fn list_published(_: Anyone, request: Request, wanted: Wanted) -> Page<PublishedReel> {
  database.read(request, state => published(state, wanted))
}

pub fn published(state: State, wanted: Wanted) -> Page<PublishedReel> {
  page = latest_prototypes(state, wanted)
  items = page.items.map(((id, latest_prototype)) => {
    name = state.reels.get(id)?.name else panic("a reel is never removed")
    PublishedReel { id, name, latest_prototype }
  })

  Page { items, next: page.next }
}

// This goes by the releases, so that the public's list never looks at a reel that has none.
fn latest_prototypes(state: State, wanted: Wanted) -> Page<(Text, Code)> {
  claim every item in result.items { state.releases.count_in(:under(item.0)) > 0 }

  page = state.releases
    .all_by(it => it.first)
    .page(wanted.from, wanted.limit, ((id, _), _) => { (id, try state.latest_prototype(id)) })

  Page { items: page.items, next: page.next }
}

// `draft_version` is 0 until the reel has a design.
data ReelInProgress is Json { id: Text, name: Name, draft_version: Int, latest_prototype: Code? }

fn list_all(_: Designer, request: Request, wanted: Wanted) -> Page<ReelInProgress> {
  database.read(request, state => {
    page = state.reels.all().page(wanted.from, wanted.limit, (id, reel) => ReelInProgress {
      id,
      name: reel.name,
      draft_version: state.drafts.read(id, draft => draft.version) else 0,
      latest_prototype: state.latest_prototype(id),
    })

    Page { items: page.items, next: page.next }
  })
}

// The part as it was in `prototype`, the last release that had it.
pub data NumberView is Json { part: format.Flat<Listing>, prototype: Code, is_retired: Bool }

fn look_up(_: Anyone, request: Request, reel: Code, number: Number) -> NumberView {
  database.read(request, state => part_numbered(state, reel, number))
}

// For a repairer with an old drawing. A number that was never released gets 404.
pub fn part_numbered(state: State, reel: Code, number: Number) -> NumberView {
  var is_retired = false
  for row in state.releases.all().under(reel).reversed() {
    release = row.value()
    if release.drawing.item(number) is some(item) {
      return NumberView {
        part: format.Flat(item.listing()),
        prototype: release.prototype,
        is_retired,
      }
    }

    is_retired = true
  }

  fail error.not_found()
}
