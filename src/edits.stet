// Lays out an edit of a draft, from the reel's last draft and its latest release.
import ./design { Design }
import ./drawing { Drawing }
import ./history { History }
import ./layout { Callout, Callouts }
import ./placement
import ./returns

// What a new layout is worked out from. `version` is the draft's, or 0 if there's none.
pub data Base { version: Int = 0, draft: Drawing? = none, release: Drawing? = none }

// Returns each part's callouts, in the design's order.
pub fn Base.lay_out_design(self, design: Design) -> List<Callouts> {
  claim result.size == design.parts.size

  // Saving the same design again never adds to the clashes, unless it has pointers to add.
  claim if @draft is some(draft) and draft.has_one_pointer_per_copy() {
    every before: List<Callouts> {
      if draft.shows(design, before) { clash_count(result) <= clash_count(before) }
    }
  }

  // So it never blocks a draft that could have been released.
  claim if @draft is some(draft) and draft.has_one_pointer_per_copy() {
    every before: List<Callouts> {
      if draft.shows(design, before) and layout.is_clash_free(all_of(before)) {
        layout.is_clash_free(all_of(result))
      }
    }
  }

  placed =
    returns.as_released(design, @draft, @release) else place(design, History(@draft, @release))

  // Moving a bubble off a part can leave a clash, which is worse.
  kept = @draft?.callouts_for(design) else return placed
  if placed == kept or clash_count(placed) <= clash_count(kept) { placed } else { kept }
}

// Lays the draft's own `design` out again, so that the other bubbles make way for a part whose pins
// have changed. `own` are that part's callouts after the change.
pub fn Base.lay_out_pins(self, design: Design, code: Str, own: Callouts) -> List<Callouts> {
  claim result.size == design.parts.size

  var history = History(@draft, @release)
  history.draft[code] = own
  place(design, history)
}

fn place(design: Design, history: History) -> List<Callouts> {
  returns.go_back(design, placement.lay_out(design, history), history)
}

fn clash_count(placed: [Callouts]) -> Size {
  claim (result == 0) == layout.is_clash_free(all_of(placed))

  layout.clashes(placed.flat_map(own => own.all())).size
}

spec fn all_of(placed: [Callouts]) -> List<Callout> {
  placed.flat_map(own => [own.main] + own.more)
}
