// Where a reel's callouts were before, and which of those places a changed part can still use.
import ./design { Part, Sheet }
import ./geometry { Outline, Point }
import ./layout { Callout }

// A bubble is left behind once keeping it would make its pointer this much longer.
const max_stretch = 150

// The callouts of the last draft and the last release, by part code. The release is there so that a
// part that was dropped or displaced in one draft can go back to where repairers know it.
pub data History {
  draft: Map<Text, Callout> = Map(),
  release: Map<Text, Callout> = Map(),
  released_outlines: Set<Outline> = Set(),
}

// Pins are left out, so that a bubble that was pinned over a part moves off once unpinned.
pub fn History.released_bubbles(self) -> Set<Point> {
  Set.of(@release.values().filter(callout => not callout.is_pinned).map(callout => callout.bubble))
}

// The higher a callout's standing, the longer it holds out when it's in another's way.
pub table Standing | patience: Int {
  pinned           | 0  // It only ever changes which copy it points at.
  unmoved          | 8
  moved            | 4
  new              | 0
}

// `callouts` are the earlier places that a part can use, best first.
pub data Homes { standing: Standing, callouts: List<Callout> }

pub fn History.homes(self, part: Part, sheet: Sheet) -> Homes {
  if @draft.get(part.code) is some(earlier) and earlier.is_pinned {
    pins = repointed(earlier, part, sheet)
    if not pins.is_empty() { return Homes { standing: :pinned, callouts: pins } }
  }

  var callouts = List<Callout>()
  for remembered in [@draft.get(part.code), @release.get(part.code)] {
    earlier = remembered else continue
    for callout in repointed(Callout { ..earlier, is_pinned: false }, part, sheet) {
      if length(callout) <= length(earlier) + max_stretch { callouts.push(callout) }
    }
  }

  first = callouts.first() else return Homes { standing: :new, callouts }
  is_unmoved = @draft.get(part.code) is some(earlier)
    and (earlier.bubble, earlier.anchors[0]) == (first.bubble, first.anchors[0])
  Homes { standing: if is_unmoved { :unmoved } else { :moved }, callouts }
}

// The same bubble with a pointer to each of the part's anchors in turn, starting with the nearest
// to where it used to point.
fn repointed(earlier: Callout, part: Part, sheet: Sheet) -> List<Callout> {
  if not layout.is_on_sheet(earlier.bubble, sheet) { return [] }
  part.shapes
    .map(shape => shape.anchor)
    .filter(anchor => layout.can_point(earlier.bubble, anchor))
    .sorted_by(anchor => anchor.squared_distance(earlier.anchors[0]))
    .map(anchor => Callout { ..earlier, anchors: [anchor] })
}

fn length(callout: Callout) -> Int { callout.bubble.distance(callout.anchors[0]) }
