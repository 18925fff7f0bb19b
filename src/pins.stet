// What a pin does to a part's callouts, before the draft is laid out again. `target` is the anchor
// of the copy that the designer named. With none, a pin acts on the main bubble.
import error
import ./design { Sheet }
import ./geometry { Point }
import ./layout { Callout, Callouts }

// The copy that the bubble is pinned for comes first. The layout decides which others it can keep.
pub fn pin(edit own: Callouts, target: Point?, bubble: Point, sheet: Sheet) {
  if not layout.is_on_sheet(bubble, sheet) { fail invalid("the bubble would run off the sheet") }

  choices = if target is some(anchor) { copy [anchor][..] } else { own.main.anchors }
  first = choices
      .filter(anchor => layout.can_point(bubble, anchor))
      .min_by(anchor => anchor.squared_distance(bubble))
    else fail invalid("the bubble would cover its anchor")

  pinned = Callout { bubble, anchors: [first], is_pinned: true }
  edit callout = own.pointing_at(first) else {
    // In an older draft, the copy may have no bubble yet.
    own.more.push(pinned)
    return
  }

  callout = Callout {
    ..pinned,
    anchors: [first] + callout.anchors.filter(anchor => anchor != first),
  }
}

pub fn unpin(edit own: Callouts, target: Point?) {
  if edit own.pointing_at(target else own.main.placed_for()) is some(callout) {
    callout.is_pinned = false
  }
}

fn invalid(take reason: error.Sentence) -> error.Error {
  error.bad_request(reason, code: "invalid_pin")
}
