// What's different between two drawings of a reel, for someone who has the earlier one in hand.
import json { Json }
import ./design { Part }
import ./drawing { Drawing, Item, Listing }
import ./geometry { Bounds, Outline, Point }

pub type Difference = name | revision | quantity | outline
pub data Changed { differences: List<Difference>, was: Listing, now: Listing }

pub data Changes { added: List<Listing>, removed: List<Listing>, changed: List<Changed> }
pub Changes is Json

spec fn lists(drawing: Drawing, code: Str) -> Bool {
  any line in drawing.assembly { line.part == code }
}

spec fn differs_in(difference: Difference, was: Item, now: Item) -> Bool {
  match difference {
    :name => was.part.name != now.part.name
    :revision => was.part.revision != now.part.revision
    :quantity => was.quantity != now.quantity
    :outline => is_redrawn(was.part, now.part)
  }
}

// A form came or went, or one is drawn less often while another is drawn more often.
spec fn is_redrawn(was: Part, now: Part) -> Bool {
  lacks_a_form_of(was, now)
    or lacks_a_form_of(now, was)
    or (lacks_a_copy_of(was, now) and lacks_a_copy_of(now, was))
}

spec fn lacks_a_form_of(part: Part, other: Part) -> Bool {
  any form: Form { copies_with(form, part) == 0 < copies_with(form, other) }
}

spec fn lacks_a_copy_of(part: Part, other: Part) -> Bool {
  any form: Form { copies_with(form, part) < copies_with(form, other) }
}

spec fn copies_with(form: Form, part: Part) -> Int {
  part.shapes.count(shape => form_of(shape.outline) == form)
}

spec fn has_changed(was: Item, now: Item) -> Bool {
  differs_in(:name, was, now)
    or differs_in(:revision, was, now)
    or differs_in(:quantity, was, now)
    or differs_in(:outline, was, now)
}

// It shows one part as it was and as it is, and names just the ways in which the two differ.
spec fn Changed.describes(self, was: Item, now: Item) -> Bool {
  was.part.code == now.part.code
    and has_changed(was, now)
    and @was.describes(was)
    and @now.describes(now)
    and every difference: Difference {
      @differences.count_of(difference) == if differs_in(difference, was, now) { 1 } else { 0 }
    }
}

pub fn between(before: Drawing, after: Drawing) -> Changes {
  // Every part that came or went is reported, and no other is reported as having done so.
  claim every line in after.assembly {
    lists(before, line.part) or any listing in result.added { listing.code == line.part }
  }

  claim every line in before.assembly {
    lists(after, line.part) or any listing in result.removed { listing.code == line.part }
  }

  claim every listing in result.added {
    not lists(before, listing.code) and any item in after.items { listing.describes(item) }
  }

  claim every listing in result.removed {
    not lists(after, listing.code) and any item in before.items { listing.describes(item) }
  }

  // So is every part that changed, and no other.
  claim every was in before.items {
    every now in after.items {
      if was.part.code == now.part.code and has_changed(was, now) {
        any change in result.changed { change.now.code == now.part.code }
      }
    }
  }

  claim every change in result.changed {
    any was in before.items {
      any now in after.items { change.describes(was, now) }
    }
  }

  // Each list is in the order of the numbers, and has no part twice.
  claim every i in 1..result.added.size { result.added[i - 1].number < result.added[i].number }
  claim every i in 1..result.removed.size {
    result.removed[i - 1].number < result.removed[i].number
  }

  claim every i in 1..result.changed.size {
    result.changed[i - 1].now.number < result.changed[i].now.number
  }

  Changes {
    added: only_in(after, before),
    removed: only_in(before, after),
    changed: changed_in(after, before),
  }
}

fn changed_in(after: Drawing, before: Drawing) -> List<Changed> {
  claim every i in 1..result.size { result[i - 1].now.number < result[i].now.number }

  found = after.items.filter_map(now => change_to(now, before))
  prove every i in 0..found.size {
    every j in 0..i { found[j].now.number != found[i].now.number }
  }

  found.sorted_by(change => change.now.number)
}

fn only_in(drawing: Drawing, other: Drawing) -> List<Listing> {
  claim every i in 1..result.size { result[i - 1].number < result[i].number }

  drawing.items
    .filter(item => not other.items.any(theirs => theirs.part.code == item.part.code))
    .map(item => item.listing())
    .sorted_by(listing => listing.number)
}

fn change_to(now: Item, before: Drawing) -> Changed? {
  claim if result is some(change) { change.now.number == now.number }
  claim if result is some(change) {
    any earlier in before.items { change.describes(earlier, now) }
  } else {
    every earlier in before.items {
      earlier.part.code != now.part.code or not has_changed(earlier, now)
    }
  }

  was = try before.items.first_where(item => item.part.code == now.part.code)
  var differences = List<Difference>()
  if was.part.name != now.part.name { differences.push(:name) }
  if was.part.revision != now.part.revision { differences.push(:revision) }
  if was.quantity != now.quantity { differences.push(:quantity) }
  if not have_same_forms(was.part, now.part) { differences.push(:outline) }
  if differences.is_empty() { return none }
  Changed { differences, was: was.listing(), now: now.listing() }
}

// An outline's edges, in a way that doesn't depend on where it is on the sheet, which corner comes
// first, which way round it goes or what corners it has along its sides.
type Form = List<(Point, Point)>

// Designers needn't draw every copy, so only drawing more of them, or only fewer, isn't a change.
fn have_same_forms(a: Part, b: Part) -> Bool {
  claim result == not is_redrawn(a, b)

  (mine, theirs) = (form_counts(a), form_counts(b))
  mine.all((form, _) => theirs.has(form))
    and theirs.all((form, _) => mine.has(form))
    and (is_within(mine, theirs) or is_within(theirs, mine))
}

fn is_within(counts: Map<Form, Int>, limits: Map<Form, Int>) -> Bool {
  counts.all((form, count) => count <= (limits.get(form) else 0))
}

fn form_counts(part: Part) -> Map<Form, Int> {
  claim every form: Form { (result.get(form) else 0) == copies_with(form, part) }
  claim every _, count in result { count > 0 }

  var counts = Map<Form, Int>()
  for shape in part.shapes { counts.increment(form_of(shape.outline)) }
  counts
}

spec fn is_moved(from: Point, to: Point, across: Int, down: Int) -> Bool {
  to.x == from.x + across and to.y == from.y + down
}

// Whether the outline's edge from corner `index` would join the two ends, if it were moved.
spec fn joins(outline: [Point], index: Int, ends: (Point, Point), across: Int, down: Int) -> Bool {
  from = outline.get(index) else return false
  to = outline.get(index + 1) else outline[0]
  (is_moved(from, ends.0, across, down) and is_moved(to, ends.1, across, down))
    or (is_moved(from, ends.1, across, down) and is_moved(to, ends.0, across, down))
}

fn form_of(outline: Outline) -> Form {
  claim never panics

  // It's the edges between the outline's own turns, all moved together. So two outlines that have
  // one form differ only in where they are, and in corners where they don't turn.
  spec box = Bounds.around(outline)
  spec corners = geometry.turns(outline)
  claim every index in 0..corners.size {
    any ends in result { joins(corners, index, ends, -box.left, -box.top) }
  }

  claim every ends in result {
    any index in 0..corners.size { joins(corners, index, ends, -box.left, -box.top) }
  }

  bounds = Bounds.around(outline)
  moved = geometry.turns(outline)
    .map(corner => Point { x: corner.x - bounds.left, y: corner.y - bounds.top })
  List
    .filled_by(moved.size, index => {
      edge = geometry.edge(moved, index)
      if edge.from < edge.to { (edge.from, edge.to) } else { (edge.to, edge.from) }
    })
    .sorted()
}
