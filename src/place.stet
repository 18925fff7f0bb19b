// Where one bubble might go, while a layout is being worked out.
import ./geometry { Bounds, Point, Segment }
import ./layout { bubble_radius, Callout, ClashKind, dot_clearance }

// A bubble with just one pointer, to the copy that it's placed for. It becomes a callout once it
// has been given its extra pointers.
pub data Place { bubble: Point, anchor: Point, is_pinned: Bool = false }

pub fn Place.pointer(self) -> Segment { Segment { from: @bubble, to: @anchor } }

// Those of the pointer. The bubble sticks out by its radius.
pub fn Place.bounds(self) -> Bounds { @pointer().bounds() }

// The same bubble, with a pointer to another copy in place of its own.
pub fn Place.toward(self, anchor: Point) -> Place { Place { ..self, anchor } }

pub fn Place.callout(self) -> Callout {
  Callout { bubble: @bubble, anchors: [@anchor], is_pinned: @is_pinned }
}

// Placing asks this millions of times, so it doesn't build the two callouts.
pub fn Place.clash_with(self, other: Place) -> ClashKind? {
  claim result == @callout().clash_with(other.callout())

  (mine, theirs) = (@pointer(), other.pointer())
  if @bubble.is_within(2 * bubble_radius, other.bubble) { return :bubbles_overlap }
  if mine.meets(theirs)
      or mine.passes_within(dot_clearance, other.anchor)
      or theirs.passes_within(dot_clearance, @anchor) {
    return :pointers_cross
  }

  if mine.passes_within(bubble_radius, other.bubble)
      or theirs.passes_within(bubble_radius, @bubble) {
    return :pointer_through_bubble
  }

  none
}
