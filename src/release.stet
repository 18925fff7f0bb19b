// A drawing that has been published for a prototype.
import server/store
import ./drawing { Drawing }
import ./layout
import ./names { Code, Name }

pub type Release {
  pub readonly prototype: Code,
  pub readonly released_at: Moment,
  pub readonly draft_version: Int,
  pub readonly drawing: Drawing,
  // What the reel was called at the time. It's none in a release from before reels were renamed.
  pub readonly reel_name: Name? = none,
}
  // No bubbles overlap, no pointer lines cross, and none runs through another's bubble. This is
  // tested on each release that's read back, so a stricter rule belongs in `State.rules`.
  claim layout.is_clash_free_by_old_rule(@drawing.callouts())

pub Release is store.Row, Equal

pub data Blocked { clash_count: Int }

pub fn Release.new(
  reel_name: Name?,
  prototype: Code,
  now: Moment,
  draft_version: Int,
  drawing: Drawing,
) -> Release {
  claim succeeds == layout.is_clash_free(drawing.callouts())
  claim if succeeds {
    identical(result.drawing, drawing)
      and result.draft_version == draft_version
      and result.reel_name == reel_name
  }

  clashes = drawing.clashes()
  if not clashes.is_empty() { fail Blocked { clash_count: clashes.size } }
  Release { prototype, released_at: now, draft_version, drawing, reel_name }
}
