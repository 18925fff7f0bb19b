// The parts as they're drawn, and whether they leave room for a bubble or a pointer.
import ./clearance { gap }
import ./design { Part }
import ./geometry { Bounds, Outline, Point }
import ./history { History }
import ./layout { bubble_radius }
import ./place { Place }

// Roughly how much work a test is, where comparing two rectangles is 1. Placing stops by this
// count, so a change to what's counted, or to where a test gives up, can move a crowded sheet's
// bubbles.
pub const work_per_edge = 3
pub const work_per_pair = 60

// One copy of a part, which is known by its position in the design. `is_released` means that the
// last release had this outline in the same place.
pub data Drawn { part: Int, outline: Outline, anchor: Point, bounds: Bounds, is_released: Bool }

pub type Artwork {
  pub readonly drawn: List<Drawn>,
  released_bubbles: Set<Point>,
  pub readonly work: Int = 0,
}

pub fn Artwork.new(parts: [Part], history: History) -> Artwork {
  var drawn = List<Drawn>()
  for index, part in parts {
    for shape in part.shapes {
      drawn.push(Drawn {
        part: index,
        outline: shape.outline,
        anchor: shape.anchor,
        bounds: Bounds.around(shape.outline),
        is_released: history.released_outlines.has(shape.outline),
      })
    }
  }

  Artwork { drawn, released_bubbles: history.released_bubbles() }
}

// Crowding an outline counts too. A designer may pin a bubble on top of a part, so that's no fault.
// Nor is one that was released that way, since curing it would move bubbles that repairers know.
pub fn Artwork.is_hidden_by(edit self, place: Place) -> Bool {
  if place.is_pinned { return false }
  @work += @drawn.size
  for drawn in @drawn {
    if not drawn.bounds.meets(place.bubble.bounds(), bubble_radius + gap) { continue }
    if drawn.is_released and @released_bubbles.has(place.bubble) { continue }
    @work += work_per_edge * drawn.outline.size
    if geometry.reaches(drawn.outline, bubble_radius + gap, place.bubble) { return true }
  }

  false
}

// Whether an extra pointer crosses no other part, and keeps its distance from its own part's other
// anchors.
pub fn Artwork.lets_pass(edit self, part: Int, extra: Place) -> Bool {
  (pointer, bounds) = (extra.pointer(), extra.bounds())
  for drawn in @drawn {
    if drawn.part == part {
      if not bounds.meets(drawn.anchor.bounds(), gap) { continue }
      @work += work_per_pair
      if drawn.anchor != extra.anchor and pointer.passes_within(gap, drawn.anchor) { return false }
    } else if bounds.meets(drawn.bounds) {
      @work += work_per_edge * drawn.outline.size
      if geometry.crosses(drawn.outline, pointer) { return false }
    }
  }

  true
}
