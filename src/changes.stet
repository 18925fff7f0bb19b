// What's different between two drawings of a reel, for someone who has the earlier one in hand.
import json { Json }
import ./design { Part }
import ./drawing { Drawing, Item, Listing }
import ./geometry { Bounds, Outline, Point }

pub type Difference = name | revision | quantity | outline
pub data Changed { differences: List<Difference>, was: Listing, now: Listing }

// Each list is in the order of the numbers.
pub data Changes { added: List<Listing>, removed: List<Listing>, changed: List<Changed> }
pub Changes is Json

spec fn lists(drawing: Drawing, code: Str) -> Bool {
  any line in drawing.assembly { line.part == code }
}

pub fn between(before: Drawing, after: Drawing) -> Changes {
  // Every part that came or went is reported, and no other is reported as having done so.
  claim every line in after.assembly {
    lists(before, line.part) or any listing in result.added { listing.code == line.part }
  }

  claim every line in before.assembly {
    lists(after, line.part) or any listing in result.removed { listing.code == line.part }
  }

  claim every listing in result.added {
    lists(after, listing.code) and not lists(before, listing.code)
  }

  claim every listing in result.removed {
    lists(before, listing.code) and not lists(after, listing.code)
  }

  // So is every part whose name, revision or quantity changed.
  claim every was in before.items {
    every now in after.items {
      if was.part.code == now.part.code
          and (was.part.name != now.part.name
            or was.part.revision != now.part.revision
            or was.quantity != now.quantity) {
        any change in result.changed { change.now.code == now.part.code }
      }
    }
  }

  Changes {
    added: only_in(after, before),
    removed: only_in(before, after),
    changed: after.items
      .filter_map(now => change_to(now, before))
      .sorted_by(change => change.now.number),
  }
}

fn only_in(drawing: Drawing, other: Drawing) -> List<Listing> {
  drawing.items
    .filter(item => not other.items.any(theirs => theirs.part.code == item.part.code))
    .map(item => item.listing())
    .sorted_by(listing => listing.number)
}

fn change_to(now: Item, before: Drawing) -> Changed? {
  was = try before.items.first_where(item => item.part.code == now.part.code)
  var differences = List<Difference>()
  if was.part.name != now.part.name { differences.push(:name) }
  if was.part.revision != now.part.revision { differences.push(:revision) }
  if was.quantity != now.quantity { differences.push(:quantity) }
  if forms(was.part) != forms(now.part) { differences.push(:outline) }
  if differences.is_empty() { return none }
  Changed { differences, was: was.listing(), now: now.listing() }
}

// An outline's edges, in a way that doesn't depend on where it is on the sheet, which corner comes
// first or which way round it goes.
type Form = List<(Point, Point)>

// Drawing one more copy of the same form isn't a change to the part.
fn forms(part: Part) -> List<Form> {
  var distinct = part.shapes.map(shape => form_of(shape.outline)).sorted()
  distinct.dedup()
  distinct
}

fn form_of(outline: Outline) -> Form {
  bounds = Bounds.around(outline)
  moved: Outline =
    outline.map(corner => Point { x: corner.x - bounds.left, y: corner.y - bounds.top })
  List
    .filled_by(moved.size, index => {
      edge = geometry.edge(moved, index)
      if edge.from < edge.to { (edge.from, edge.to) } else { (edge.to, edge.from) }
    })
    .sorted()
}
