// Lays out an edit of a draft, from the reel's last draft and its latest release.
import ./design { Design }
import ./drawing { Drawing }
import ./history { History }
import ./layout { Callouts }
import ./placement

// What a new layout is worked out from. A pin's change is made to the callouts in `history`.
pub data Base { version: Int = 0, history: History = History {} }

pub fn Base.new(version: Int, draft: Drawing, release: Drawing?) -> Base {
  var history = History { draft: draft.callouts_by_part() }
  if release is some(released) {
    history.release = released.callouts_by_part()
    history.released_outlines = released.outlines()
  }

  Base { version, history }
}

// Returns each part's callouts, in the design's order.
pub fn Base.lay_out(self, design: Design) -> List<Callouts> {
  claim result.size == design.parts.size

  placement.place(design, @history)
}
