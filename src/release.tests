// Releases a drawing as a build did before a pointer had to miss other bubbles' dots.
pub fn as_before(now: Moment, draft_version: Int, drawing: Drawing) -> Release {
  Release { prototype: "P1", released_at: now, draft_version, drawing }
}
