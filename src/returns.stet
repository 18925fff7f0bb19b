// How bubbles get back to where the latest release had them. There are three steps, in this order.
//
// 1. `as_released` comes before placing, and stands in for it if the design that's saved and the
//    pins are the release's own. That makes an undo exact, which the other steps can't: they don't
//    undo a change of main bubble, or of the copy that a pin points at.
// 2. `offer_places` comes as placing starts. Placing keeps a bubble where the draft had it, so a
//    released place is only a fallback, for one that has to move or that the draft lacks.
//    `Placer.send_home` and `reclaim_home` try those as they do any earlier place. The places that
//    step 3 will want are reserved, so that `Board` charges other bubbles for taking them.
// 3. `go_back` comes after placing, and moves the bubbles that were fine where they were. It comes
//    last so that it pushes no other away, and goes pointer by pointer, so that it can merge and
//    split them.
import ./artwork { Artwork }
import ./clearance { cuts_off }
import ./design { Design, Part, Sheet }
import ./drawing { Drawing, Item }
import ./geometry { Bounds, Point }
import ./history { Earlier, History, Homes, Past }
import ./layout { Callout, Callouts }
import ./place { Place }

// The release's callouts, if the design and the draft's pins are its own and it could go out today.
pub fn as_released(design: Design, draft: Drawing?, release: Drawing?) -> List<Callouts>? {
  claim if result is some(callouts) { callouts.size == design.parts.size }

  released = try release
  callouts = try released.callouts_for(design)
  in_draft = (try draft).callouts_by_part()
  has_its_pins = released.items.all(item => {
    has_pins_of(item, in_draft.get(item.part.code)?.all() else [])
  })

  if has_its_pins and released.clashes().is_empty() { callouts } else { none }
}

// A pin follows its copy by guesswork, so while copies are on the move only its place counts.
fn has_pins_of(released: Item, draft: [Callout]) -> Bool {
  has_moved =
    Set.of(draft.flat_map(callout => copy callout.anchors[..])) != Set.of(released.part.anchors())
  was = released.callouts().all().filter(callout => callout.is_pinned)
  now = draft.filter(callout => callout.is_pinned)
  was.size == now.size and was.all(pin => now.any(kept => {
    kept.bubble == pin.bubble and (has_moved or pin.anchors.has(kept.placed_for()))
  }))
}

// Adds the part's released places to what the draft left it. Each is there for the draft's bubble
// that has its copy. If the draft has none for any of its copies, the released bubble comes back.
pub fn offer_places(edit past: Past, part: Part, sheet: Sheet, history: History) {
  release = Earlier(history.release.get(part.code) else return, part.anchors())
  if not history.draft.has(part.code) { past.main_copies = release.main_copies() }

  taken = Set.of(past.bubbles.map(homes => homes.places[0].bubble))
  var owners = Map<Point, Int>()
  for index, homes in past.bubbles {
    for anchor in homes.copies { owners[anchor] = index }
  }

  for released in release.callouts {
    places = release.places(released, sheet)
    for place in places {
      owner = owners.get(place.anchor) else continue
      offer(edit past.bubbles[owner], place, is_unmoved: released.anchors.has(place.anchor))
    }

    is_missing =
      not taken.has(released.bubble) and not places.any(place => owners.has(place.anchor))
    if is_missing and not places.is_empty() { bring_back(edit past, places) }
  }
}

// `is_unmoved` means that the place's copy is where it was released, so `go_back` will want it.
fn offer(edit homes: Homes, place: Place, is_unmoved: Bool) {
  if homes.standing is :pinned { return }
  homes.places.push(place)
  if is_unmoved and place.bubble != homes.places[0].bubble { homes.reserved.push(place) }
}

fn bring_back(edit past: Past, take places: List<Place>) {
  copies = places.map(place => place.anchor)
  is_main = not past.bubbles.any(homes => homes.is_main)
    and copies.any(anchor => past.main_copies.has(anchor))
  past.bubbles.push(Homes { standing: :returning, places, copies, is_main })
}

// `part` is a position in the design. A bubble's first pointer is the only one that isn't extra.
data Pointer { part: Int, place: Place, bounds: Bounds, is_extra: Bool }

fn Pointer.new(part: Int, bubble: Point, anchor: Point, is_extra: Bool) -> Pointer {
  place = Place { bubble, anchor }
  Pointer { part, place, bounds: place.bounds(), is_extra }
}

// A copy's pointer as it is now, and as it was released.
data Trip { now: Pointer, back: Pointer, is_on: Bool = true }

// No bubble is moved to anywhere but its released place, and none that goes there has a clash.
pub fn go_back(design: Design, placed: [Callouts], history: History) -> List<Callouts> {
  require placed.size == design.parts.size
  claim result.size == placed.size

  if history.release.is_empty() { return copy placed }
  var trips = List<Trip>(), staying = List<Pointer>()
  for index, part in design.parts {
    own = trips_for(index, part.code, placed[index], history)
    leaving = Set.of(own.map(trip => trip.now.place.anchor))
    staying.append(
      pointers_of(index, placed[index]).filter(now => not leaving.has(now.place.anchor))
    )
    trips.append(own)
  }

  // They all set off together, so that bubbles which are in each other's places can go.
  var artwork = Artwork(design.parts, history)
  for edit trip in trips {
    trip.is_on = trip.back.fits(design.sheet, edit artwork)
    if not trip.is_on { staying.push(trip.now) }
  }

  call_off(edit trips, staying)

  // An older release's own pointers may clash today.
  for index in 0..trips.size {
    Trip { now, back, is_on } = trips[index]
    if is_on and trips[..index].any(other => other.is_on and are_in_the_way(back, other.back)) {
      trips[index].is_on = false
      call_off(edit trips, [now])
    }
  }

  List.filled_by(placed.size, index => {
    arrivals = trips.filter(trip => trip.is_on and trip.back.part == index).map(trip => trip.back)
    regroup(design.parts[index], placed[index], arrivals, history)
  })
}

fn pointers_of(part: Int, own: Callouts) -> List<Pointer> {
  own.all().flat_map(callout => {
    callout.anchors.map(
      anchor => Pointer(part, callout.bubble, anchor, anchor != callout.placed_for())
    )
  })
}

// For the part's unpinned bubbles whose copies are all where they were released.
fn trips_for(part: Int, code: Str, own: Callouts, history: History) -> List<Trip> {
  was = history.release.get(code)?.all() else return []
  unmoved = Set.of(history.released_anchors[code])
  free = Set.of(
    own.all()
      .filter(callout => not callout.is_pinned and not was.has(callout))
      .filter(callout => callout.anchors.all(anchor => unmoved.has(anchor)))
      .flat_map(callout => copy callout.anchors[..])
  )

  now = Map.of(pointers_of(part, own), pointer => (pointer.place.anchor, pointer))
  var trips = List<Trip>()
  for Callout { bubble, anchors, .. } in was {
    held = anchors.filter(anchor => free.has(anchor) or now.get(anchor)?.place.bubble == bubble)
    for index, anchor in held {
      if not free.has(anchor) { continue }
      trips.push(Trip { now: now[anchor], back: Pointer(part, bubble, anchor, index > 0) })
    }
  }

  trips
}

// Whether the sheet and the parts leave room for it.
fn Pointer.fits(self, sheet: Sheet, edit artwork: Artwork) -> Bool {
  layout.is_on_sheet(@place.bubble, sheet)
    and not artwork.is_hidden_by(@place)
    and (not @is_extra or artwork.lets_pass(@part, @place))
}

// Calls off the trips that these pointers are in the way of, and so on for the ones that then stay.
fn call_off(edit trips: List<Trip>, staying: [Pointer]) {
  var unchecked = copy staying
  while unchecked.pop() is some(pointer) {
    for edit trip in trips {
      if trip.is_on and are_in_the_way(trip.back, pointer) {
        trip.is_on = false
        unchecked.push(trip.now)
      }
    }
  }
}

// Whether the two can't both stay, because they clash or an extra one would be cut off.
fn are_in_the_way(a: Pointer, b: Pointer) -> Bool {
  if not a.bounds.meets(b.bounds, 2 * layout.bubble_radius) { return false }

  // A bubble's own pointers don't clash, but only one of them can be its first.
  is_sibling = a.part == b.part and a.place.bubble == b.place.bubble
  is_clash = if is_sibling {
    not (a.is_extra or b.is_extra)
  } else {
    a.place.clash_with(b.place) is not none
  }

  is_clash
    or (a.is_extra and cuts_off(b.place, a.place, is_sibling))
    or (b.is_extra and cuts_off(a.place, b.place, is_sibling))
}

// The part's callouts, with `arrivals` in place of the pointers that their copies had.
fn regroup(part: Part, own: Callouts, arrivals: [Pointer], history: History) -> Callouts {
  if arrivals.is_empty() { return own }
  arrived = Set.of(arrivals.map(pointer => pointer.place.anchor))
  var callouts = own.all().filter_map(callout => {
    anchors = try layout.Anchors.of(callout.anchors.filter(anchor => not arrived.has(anchor)))
    Callout { ..callout, anchors }
  })

  for pointer in arrivals {
    edit callout = callouts.first_where(there => there.bubble == pointer.place.bubble) else {
      callouts.push(pointer.place.callout())
      continue
    }

    callout.anchors.insert(
      if pointer.is_extra { callout.anchors.size } else { 0 },
      pointer.place.anchor,
    )
  }

  // If the main bubble's copies have parted, it's the one that was the main one in the release.
  main_copy = history.release[part.code].main.anchors.first_where(
    anchor => own.main.anchors.has(anchor)
  ) else own.main.placed_for()
  Callouts.arrange(part, callouts, main_copy)
}
