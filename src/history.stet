// Where a reel's callouts were before, and which of those places a changed part can still use.
import ./design { Part, Sheet }
import ./drawing { Drawing }
import ./geometry { Outline, Point }
import ./layout { Callout, Callouts }
import ./moves
import ./place { Place }

// A bubble is left behind once keeping it would make its pointer this much longer.
const max_stretch = 150

// The callouts of the last draft and the last release, by part code. The release is there so that a
// part that was dropped or displaced in one draft can go back to where repairers know it.
pub data History {
  draft: Map<Text, Callouts> = Map(),
  release: Map<Text, Callouts> = Map(),
  // An older release may have copies that none of its callouts points at.
  released_anchors: Map<Text, List<Point>> = Map(),
  released_outlines: Set<Outline> = Set(),
}

pub fn History.new(draft: Drawing?, release: Drawing?) -> History {
  var history = History { draft: draft?.callouts_by_part() else Map() }
  if release is some(released) {
    history.release = released.callouts_by_part()
    history.released_anchors = Map.of(released.items, item => (item.part.code, item.part.anchors()))
    history.released_outlines = released.outlines()
  }

  history
}

// Pins are left out, so that a bubble that was pinned over a part moves off once unpinned.
pub fn History.released_bubbles(self) -> Set<Point> {
  callouts = @release.values().flat_map(own => own.all())
  Set.of(callouts.filter(callout => not callout.is_pinned).map(callout => callout.bubble))
}

// The higher a callout's standing, the longer it holds out when it's in another's way.
pub table Standing | patience: Int {
  pinned           | 0  // It never moves.
  unmoved          | 8
  moved            | 4
  returning        | 2  // The last release had it, and the last draft didn't.
  new              | 0
}

// What one bubble starts from. `places` are the earlier ones that it can use, best first. `copies`
// are the anchors that it has first claim to, and `unmoved_copies` are those that it pointed at in
// the last draft. `reserved` are released places that others should leave free for it.
pub data Homes {
  standing: Standing,
  places: List<Place>,
  copies: List<Point>,
  unmoved_copies: List<Point> = [],
  reserved: List<Place> = [],
  is_main: Bool = false,
}

pub fn Homes.new_for(anchor: Point) -> Homes {
  Homes { standing: :new, places: [], copies: [anchor] }
}

// `bubbles` are those of a part's that still have a copy and a place, and no two share a copy.
// `main_copies` are what's left of the main one's copies, in case it has to go somewhere new.
pub data Past { bubbles: List<Homes>, main_copies: List<Point> }

// What the last draft leaves the part. `returns.offer_places` adds what the release does.
pub fn History.past_in_draft(self, part: Part, sheet: Sheet) -> Past {
  anchors = part.anchors()
  draft = Earlier(@draft.get(part.code), anchors)
  Past { bubbles: draft.kept_bubbles(anchors, sheet), main_copies: draft.main_copies() }
}

// A part's callouts in an earlier drawing, with the main one first, and where their anchors are
// now.
pub type Earlier { pub readonly callouts: List<Callout>, moves: Map<Point, Point> }

pub fn Earlier.new(own: Callouts?, anchors: [Point]) -> Earlier {
  callouts = own?.all() else []
  Earlier {
    moves: moves.follow(callouts.flat_map(callout => copy callout.anchors[..]), anchors),
    callouts,
  }
}

fn Earlier.copies_of(self, callout: Callout) -> List<Point> {
  callout.anchors.filter_map(anchor => @moves.get(anchor))
}

pub fn Earlier.main_copies(self) -> List<Point> { @copies_of(@callouts.first() else return []) }

fn Earlier.kept_bubbles(self, anchors: [Point], sheet: Sheet) -> List<Homes> {
  taken = Set.of(@moves.values())
  var unclaimed = anchors.filter(anchor => not taken.has(anchor)), bubbles = List<Homes>()
  for index, callout in @callouts {
    var places = @places(callout, sheet), copies = places.map(place => place.anchor)
    var standing = Standing.moved
    if @pinned_anchor(callout, unclaimed, sheet) is some(anchor) {
      (standing, places) = (:pinned, [Place { bubble: callout.bubble, anchor, is_pinned: true }])
      copies.push_unique(anchor)
      unclaimed.retain(other => other != anchor)
    } else if callout.anchors.has(copies.first() else continue) {
      standing = :unmoved
    }

    unmoved_copies = copies.filter(anchor => callout.anchors.has(anchor))
    bubbles.push(Homes { standing, places, copies, unmoved_copies, is_main: index == 0 })
  }

  bubbles
}

// What the callout points at if its pin holds. That's the same copy as before, however far off,
// unless it's gone or the bubble now covers it.
fn Earlier.pinned_anchor(self, callout: Callout, unclaimed: [Point], sheet: Sheet) -> Point? {
  if not callout.is_pinned or not layout.is_on_sheet(callout.bubble, sheet) { return none }
  (@copies_of(callout) + unclaimed).first_where(anchor => layout.can_point(callout.bubble, anchor))
}

// The same bubble without a pin, and with a pointer to each of its copies in turn.
pub fn Earlier.places(self, callout: Callout, sheet: Sheet) -> List<Place> {
  bubble = callout.bubble
  if not layout.is_on_sheet(bubble, sheet) { return [] }
  callout.anchors.filter_map(was => {
    now = try @moves.get(was)
    is_stretched = bubble.distance(now) > bubble.distance(was) + max_stretch
    if is_stretched or not layout.can_point(bubble, now) { return none }
    Place { bubble, anchor: now }
  })
}
