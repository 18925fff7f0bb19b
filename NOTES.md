# Notes

## Open questions
None.

## Rules that must always hold
1. Every part on the assembly list has a callout, and only one number.
2. The quantity that a drawing shows for a part is exactly what the assembly list adds up to.
   Its bubbles add up to that too, and none shows less than 1.
3. A part keeps its number, and a number is never given to a different part, even once it's retired.
   A part is known by its code, and while that's retired by its name too (rule 9).
4. Nothing is released while bubbles overlap or pointer lines cross, even those of one part. No new
   release has a pointer within 4 units of an anchor that another bubble points at.
5. Only the shop lead releases. What goes out is the draft that they reviewed, layout and parts list
   together, and it never changes afterward. Nor does the reel's name on it.
6. A tester is told of every part that was added, removed or changed since their prototype.
7. Only designers and the lead see or change a draft.
8. The shop is never left without a lead.
9. No new release brings a retired number back under another name than it last had, however saves
   and releases are ordered or overlap. A part that comes back under its old code and name gets its
   old number.
10. A refused design leaves the draft and the reel's numbers as they were.
11. In every new release, each drawn copy has exactly one pointer, from a bubble with its part's
    number.
12. Only a lead changes a reel's name.
13. A rename changes no part's number, and moves no bubble.
14. Saving the same design again never raises `clash_count`, unless an older draft is getting its
    missing pointers. So it never gives a clash to a draft that could be released.

## Other rules
- Anyone may read a release, with no account.
- Numbers belong to one reel, and are given in the design's order when a draft is saved. So a part
  that's never released still uses one up.
- Codes and names are compared exactly, including their case.
- `retired_code` comes after a 400 and `draft_changed`, and before `out_of_numbers`. A release is
  then refused with `unpointed_copy`, `blocked` or `taken`, in that order.
- A stored draft may already have a retired code under another name. It can be read and pinned, but
  not released, and its design is refused if it's sent again. A release that already has such a part
  stands, and the name there counts like any other.
- A design is refused if a listed part isn't drawn, a drawn part isn't listed, more copies are drawn
  than are listed, an outline leaves the sheet, or an anchor is over 2 units outside its outline.
- A pointer line that runs through another bubble blocks release.
- Touching counts as overlapping or crossing.
- A bubble that covers a part, or a pointer that crosses one, is avoided but doesn't block release.
  A clash is always the worse, so a bubble covers a part if that gets it out of one.
- At every edit, an unpinned bubble whose copies are where the latest release had them goes back to
  its place in that release, if it may stay there. It pushes no other bubble away, and cuts off no
  other's pointer. New bubbles leave such a place free if they can.
- Copies go back to the bubbles that they were released with, so bubbles may merge or split. A copy
  that has no clear way there keeps the bubble that it has.
- Saving the latest release's design, while the draft has that release's pins, gives the release's
  callouts exactly, unless they'd be refused today. Names, revisions, quantities and the order of
  the parts may differ. A pin that's in the same place but for another bubble's copy isn't the
  release's, unless that save also moves the part's copies.
- Any other bubble stays where it was in the last draft, or failing that in the last release. It moves if
  it would clash, come within 6 units of an outline, leave the sheet, or need a pointer more than
  150 units longer. New parts give way first, then those that come back, and then those that have
  moved. Two that are in each other's way both move if need be. On a crowded sheet, making room for
  one can move many others.
- A bubble that the last release had on or near an outline, without a pin, may stay there while that
  outline does. So after a release, no bubble moves until a part or a copy is added or redrawn, the
  sheet shrinks, or a pin changes.
- A pin holds until it's taken out, its bubble is left with no copy, or a new design puts the bubble
  off the sheet or over all of its copies' anchors. Taking one out sends the bubble back to its
  released place, or failing that leaves it there if it may stay.
- A pinned bubble goes on pointing at the copy that it was pinned for, even if another would avoid
  a clash. With no copy named, that's the nearest of the main bubble's own that it doesn't cover, and
  a pin that covers them all gets `invalid_pin`.
- A `copy` below 0 gets 404, and one that's empty or isn't a number gets 400.
- A bubble always points at one copy of its part. It points at others that it has a clear way to
  within 330 units, pinned or not. Copies that are left over get further bubbles, even if those
  clash. Copies that share an anchor share a pointer, and each counts.
- A way is clear if the pointer would cross no other part or pointer, and stay over 6 units from
  every other bubble and anchor.
- A new part's main bubble is the one that points at its first copy, and it stays the main one while
  it lasts. A bubble that's left with no copy goes. If it was the main one, the bubble of the part's
  first copy takes over.
- A copy that hasn't moved keeps its bubble while that may stay and has a clear way to it, unless it
  goes back to its released one. Reordering `shapes` moves no bubble.
- A copy is known by its anchor. Those that have moved are matched with the new anchors, all by one
  shift if that fits, and otherwise nearest first. If a copy's bubble can't stay, the copy joins
  another of its part's that has a clear way to it, or else the bubble moves.
- A copy that's taken out while another of its part is added in the same save has moved.
- In an older draft, pinning a copy that has no pointer gives it a further bubble there. The bubbles
  that an edit adds are placed like a new part's, so on a crowded sheet they can move others.
- Placing stops after a few seconds' work, and saves what it has. Saving again starts from there, so
  it can move bubbles in an unreleased layout that still has a clash or covers a part. It may also
  find nothing better, and if it only finds more clashes, the layout stays as it was.
- A clash is a pair of bubbles, so it may have one number twice. A draft lists its first 200, and
  `clash_count` counts them all.
- Of two edits to a draft that overlap in time, one may get 409 `draft_changed`.
- Moving a part on the sheet isn't a change for testers, and nor is how its copies are shared among
  bubbles. Turning or mirroring its outline is.
  So is drawing fewer copies one way and more another. Only drawing more copies, or only fewer,
  isn't, as long as the part has the same outlines as before.
- Nor is a corner that repeats the one before it, closes the outline, or lies exactly on the straight
  line between its neighbors, even in releases that have gone out. A corner that's off that line by
  any amount is, and so is a spike along it. Designs and drawings keep the corners that were sent.
- A prototype has one release, so a correction needs a new name, such as P2b. None is named `latest`.
- A release has the name that its reel has at that moment, even if the reel was renamed after the
  lead reviewed the draft. The public's list of reels shows a new name at once.
- A rename with a bad name gets 400 even if the reel doesn't exist. Of two that overlap, both get
  200, and the one that's saved last stands.
- A reel's id and a prototype's name can't be changed. Reels and releases can't be deleted, and they
  stay when their author's account is deleted.
- Leads can't change their own role or delete their own account. Another lead has to change their
  role first.
