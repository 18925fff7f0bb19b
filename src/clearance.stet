// The white space that placing keeps between callouts, beyond what it takes to avoid a clash.
import ./geometry { Point }
import ./layout { bubble_radius }
import ./place { Place }

pub const gap = 6

// An extra pointer has a clear way if no other pointer cuts it off, and `Artwork.lets_pass` it.
// `is_sibling` means that the two are from one bubble, where they're bound to meet.
pub fn cuts_off(other: Place, extra: Place, is_sibling: Bool = false) -> Bool {
  if other.pointer().passes_within(gap, extra.anchor) { return true }
  line = extra.pointer()
  not is_sibling
    and (line.meets(other.pointer())
      or line.passes_within(bubble_radius + gap, other.bubble)
      or line.passes_within(gap, other.anchor))
}

// Whether `a` comes so close to `b`'s bubble or anchor that they're hard to tell apart.
pub fn crowds(a: Place, b: Place) -> Bool {
  a.bubble.is_within(2 * bubble_radius + gap, b.bubble)
    or a.pointer().passes_within(bubble_radius + gap, b.bubble)
    or a.pointer().passes_within(gap, b.anchor)
}

// Whether a pointer to another copy of the same part would run along the place's own.
pub fn lines_up(place: Place, other: Point) -> Bool {
  place.anchor != other
    and (place.toward(other).pointer().passes_within(gap, place.anchor)
      or place.pointer().passes_within(gap, other))
}
