// Callouts, and the clashes between them that block a release.
import json { Json }
import ./design { Part, Sheet }
import ./geometry { Point, Segment }

pub const bubble_radius = 20

// An anchor is printed as a dot, so a pointer that comes this near looks joined to it.
pub const dot_clearance = 4

pub type Anchors = List<Point> where it.size >= 1

// A bubble, with a pointer line from its center to each anchor. Nearby copies of a part share one
// callout. A pinned one is where a designer put it.
//
// The first anchor is that of the copy which the bubble was placed or pinned for, and it points
// there from any distance. Its pointers to the others are extra, and last only while they have a
// clear way.
pub data Callout { bubble: Point, anchors: Anchors, is_pinned: Bool = false }

pub fn Callout.placed_for(self) -> Point { @anchors[0] }

pub fn Callout.pointer(self, anchor: Point) -> Segment { Segment { from: @bubble, to: anchor } }

pub fn Callout.pointers_to(self, anchor: Point) -> Int { @anchors.count(end => end == anchor) }

// All of one part's callouts. `more` are in the order of their first copies.
pub data Callouts { main: Callout, more: List<Callout> = [] }

// Puts the part's callouts in order, with the one that points at `main_copy` as the main one.
// Between them, they have to point at each of its anchors.
pub fn Callouts.arrange(part: Part, callouts: [Callout], main_copy: Point) -> Callouts {
  var owners = Map<Point, Int>()
  for index, callout in callouts {
    for anchor in callout.anchors { owners[anchor] = index }
  }

  main = owners[main_copy]
  order = Set.of(part.shapes.map(shape => owners[shape.anchor])).keys()
  Callouts {
    main: callouts[main],
    more: order.filter(index => index != main).map(index => callouts[index]),
  }
}

// The main one comes first.
pub fn Callouts.all(self) -> List<Callout> { [@main] + @more }

pub fn Callouts.pointing_at(self, anchor: Point) -> edit Callout? {
  if @main.anchors.has(anchor) { return @main }
  @more.first_where(further => further.anchors.has(anchor))
}

pub fn is_on_sheet(bubble: Point, sheet: Sheet) -> Bool {
  bubble_radius <= bubble.x <= sheet.width - bubble_radius
    and bubble_radius <= bubble.y <= sheet.height - bubble_radius
}

// A bubble that covered its anchor would hide its own pointer.
pub fn can_point(bubble: Point, anchor: Point) -> Bool {
  not bubble.is_within(bubble_radius, anchor)
}

pub type ClashKind = bubbles_overlap | pointers_cross | pointer_through_bubble
pub ClashKind is Json

// Touching counts as clashing.
pub fn Callout.clash_with(self, other: Callout) -> ClashKind? {
  claim (result is none) == are_clash_free(self, other)

  if @bubble.is_within(2 * bubble_radius, other.bubble) { return :bubbles_overlap }
  if @crosses(other) or @meets_dot_of(other) or other.meets_dot_of(self) { return :pointers_cross }
  if @runs_through(other) or other.runs_through(self) { return :pointer_through_bubble }
  none
}

fn Callout.crosses(self, other: Callout) -> Bool {
  @anchors.any(mine => other.anchors.any(theirs => @pointer(mine).meets(other.pointer(theirs))))
}

fn Callout.meets_dot_of(self, other: Callout) -> Bool {
  @anchors.any(mine => other.anchors.any(dot => @pointer(mine).passes_within(dot_clearance, dot)))
}

fn Callout.runs_through(self, other: Callout) -> Bool {
  @anchors.any(anchor => @pointer(anchor).passes_within(bubble_radius, other.bubble))
}

// The rule from before a pointer had to miss other bubbles' dots. It's all that an older release
// keeps.
pub spec fn are_clash_free_by_old_rule(a: Callout, b: Callout) -> Bool {
  (across, down) = (a.bubble.x - b.bubble.x, a.bubble.y - b.bubble.y)
  across * across + down * down > 4 * bubble_radius * bubble_radius
    and every mine in a.anchors {
      every theirs in b.anchors {
        not Segment { from: a.bubble, to: mine }.meets(Segment { from: b.bubble, to: theirs })
      }
    }
    and every mine in a.anchors {
      not Segment { from: a.bubble, to: mine }.passes_within(bubble_radius, b.bubble)
    }
    and every theirs in b.anchors {
      not Segment { from: b.bubble, to: theirs }.passes_within(bubble_radius, a.bubble)
    }
}

pub spec fn is_clash_free_by_old_rule(callouts: [Callout]) -> Bool {
  every second in 0..callouts.size {
    every first in 0..second {
      are_clash_free_by_old_rule(callouts[first], callouts[second])
    }
  }
}

// No pointer of `a` comes within 4 units of an anchor of `b`.
pub spec fn misses_dots(a: Callout, b: Callout) -> Bool {
  every mine in a.anchors {
    every theirs in b.anchors {
      not Segment { from: a.bubble, to: mine }.passes_within(4, theirs)
    }
  }
}

// Today's rule, under which a repairer can tell which pointers are whose.
pub spec fn are_clash_free(a: Callout, b: Callout) -> Bool {
  are_clash_free_by_old_rule(a, b) and misses_dots(a, b) and misses_dots(b, a)
}

// What a new release needs.
pub spec fn is_clash_free(callouts: [Callout]) -> Bool {
  every second in 0..callouts.size {
    every first in 0..second { are_clash_free(callouts[first], callouts[second]) }
  }
}

// `first` and `second` are positions in the list of callouts.
pub data Clash { kind: ClashKind, first: Int, second: Int }

// Returns one clash for each pair of callouts that has any.
pub fn clashes(callouts: [Callout]) -> List<Clash> {
  claim result.is_empty() == is_clash_free(callouts)

  // A designer is shown every pair that they have to resolve, and no other.
  claim every clash in result {
    0 <= clash.first < clash.second < callouts.size
      and not are_clash_free(callouts[clash.first], callouts[clash.second])
  }

  claim every j in 0..callouts.size {
    every i in 0..j {
      are_clash_free(callouts[i], callouts[j])
        or any clash in result { clash.first == i and clash.second == j }
    }
  }

  var found = List<Clash>()
  for second in 0..callouts.size {
    for first in 0..second {
      if callouts[first].clash_with(callouts[second]) is some(kind) {
        found.push(Clash { kind, first, second })
      }
    }
  }

  found
}
