# Notes

## Open questions
None.

## Rules that must always hold
1. Every part on the assembly list has a callout, and only one number.
2. The quantity that a drawing shows for a part is exactly what the assembly list adds up to.
   Its bubbles add up to that too, and none shows less than 1.
3. A part keeps its number, and a number is never given to a different part, even once it's retired.
   A part is known by its code.
4. Nothing is released while two bubbles clash, even those of one part. They clash if they overlap,
   their pointers cross, or one's pointer runs through the other, and touching counts. In a new
   release, they also clash if one's pointer comes within 4 units, inclusive, of the other's anchor.
5. Only the shop lead releases. What goes out is the draft that they reviewed, layout and parts list
   together, and it never changes afterward. Nor does the reel's name on it.
6. A tester is told of every part that was added, removed or changed since their prototype.
7. Only designers and the lead see or change a draft.
8. The shop is never left without a lead.
9. No new release brings a retired number back under another name than it last had, however saves
   and releases are ordered or overlap. A part that comes back under its old code and name gets its
   old number.
10. A refused design leaves the draft and the reel's numbers as they were.
11. In every new release, each drawn copy has exactly one pointer, from a bubble with its part's
    number.
12. Only a lead changes a reel's name.
13. A rename changes no part's number, and moves no bubble.
14. Saving the same design again never raises `clash_count`, unless an older draft is getting its
    missing pointers. So it never gives a clash to a draft that could be released.

## Other rules

### Where a bubble goes
At every edit, a bubble takes the first of these places that it can.
1. **Its pin.** A pin holds until it's taken out, its bubble is left with no copy, or a new design
   puts the bubble off the sheet or over all of its copies' anchors.
2. **Its place in the latest release,** if its copies are where they were then. It pushes no other
   bubble away to get there, and cuts off no other's pointer. Copies go back to the bubbles that
   they were released with, so bubbles may merge or split. A copy with no clear way back keeps its
   bubble.
3. **Its place in the last draft,** or failing that in the latest release, even if its copies have
   moved.
4. **A new place.** If it can, that covers no part, has a pointer that crosses none, and leaves
   other bubbles' released places free. None of those blocks release, so it covers a part sooner
   than clash.

An unpinned bubble can't have an earlier place where it would clash, come within 6 units of an
outline, leave the sheet, or need a pointer more than 150 units longer. But one that was released on
or near an outline, without a pin, may stay while that outline does. So after a release, no bubble
moves until a part or a copy is added or redrawn, the sheet shrinks, or a pin changes.

- Where bubbles are in each other's way, new parts give way first, then those that come back, and
  then those that have moved. Both move if need be, and on a crowded sheet many others may too.
- Saving the latest release's design, while the draft has that release's pins, gives the release's
  callouts exactly, unless they'd be refused today. Names, revisions, quantities and the order of
  the parts may differ. A pin that's in the same place but for another bubble's copy isn't the
  release's, unless that save also moves the part's copies.
- Placing stops after a few seconds' work, and saves what it has. Saving again starts from there, so
  it can move bubbles in an unreleased layout that still has a clash or covers a part.

### Which copies a bubble points at
- A bubble always points at one copy of its part. It points at others that it has a clear way to
  within 330 units, pinned or not. A way is clear if the pointer would cross no other part or
  pointer, and stay over 6 units from every other bubble and anchor. Copies that are left over get
  further bubbles, even if those clash. Copies that share an anchor share a pointer, and each
  counts.
- A copy is known by its anchor, so reordering `shapes` moves no bubble. Copies that have moved are
  matched with the new anchors, all by one shift if that fits, and otherwise nearest first.
- A copy keeps its bubble while that may stay and has a clear way to it, unless it goes back to its
  released one. Otherwise it joins another of its part's that has a clear way, or the bubble moves.
- A new part's main bubble is the one that points at its first copy, and it stays the main one while
  it lasts. A bubble that's left with no copy goes. If it was the main one, the bubble of the part's
  first copy takes over. `more_callouts` are in the order of their first copies in `shapes`.
- A pinned bubble goes on pointing at the copy that it was pinned for, even if another would avoid
  a clash. With no copy named, that's the nearest of the main bubble's own that it doesn't cover.

### What testers are told
- Moving a part on the sheet isn't a change, and nor is how its copies are shared among bubbles, or
  a new name for the reel.
- Turning or mirroring an outline is a change. So is drawing fewer copies one way and more another.
  Only drawing more copies, or only fewer, isn't, as long as the part has the same outlines as
  before.
- A corner that repeats the one before it, closes the outline, or lies exactly on the straight line
  between its neighbors isn't a change, in any release. A corner that's off that line by any amount
  is, and so is a spike along it. Designs and drawings keep the corners that were sent.

### Refusals
- A design gets 400 if a listed part isn't drawn, a drawn part isn't listed, more copies are drawn
  than are listed, an outline leaves the sheet, or an anchor is over 2 units outside its outline.
- A save or a release gets any 400 first, then `draft_changed`, and then `retired_code`. After
  those, a save gets `out_of_numbers`, and a release `unpointed_copy`, `blocked` or `taken`, in that
  order.
- The `field` of a `retired_code` is `parts[N].code`, for the first such part in the design's order,
  and the message gives its number and old name.
- A pin gets 400 `invalid_pin` if it's off the sheet or covers the named copy's anchor, or with no
  copy named, all of the main bubble's. A `copy` that the part doesn't have gets 404, even below 0,
  and one that's empty or isn't a number gets 400.
- A rename with a bad name gets 400 even if the reel doesn't exist.
- Of two edits to a draft that overlap in time, one may get 409 `draft_changed`. Two renames that
  overlap both get 200, and the one that's saved last stands.

### Names, releases and accounts
- Codes and names are compared exactly, including their case.
- A save numbers its new parts in the design's order.
- A clash is a pair of bubbles, so it may have one number twice. A pointer that's too near another
  bubble's anchor is listed as `pointers_cross`.
- No prototype is named `latest`.
- Two reels may share a name. Both lists of reels and the draft show a new name at once, and the
  draft's version doesn't go up. A release has the name that its reel has at that moment, even if
  the reel was renamed after the lead reviewed the draft.
- A reel's id and a prototype's name can't be changed. Reels and releases can't be deleted, and they
  stay when their author's account is deleted.
- Leads can't change their own role or delete their own account. Another lead has to change their
  role first.

### Data that an older build saved
A release stands even if today's rules would refuse it, and the names in it count like any others.
Such a draft can be read and pinned, but not released.
- If a copy has no pointer, the release gets 409 `unpointed_copy`. Any edit adds the missing
  bubbles, which are placed like a new part's. Pinning such a copy gives it a further bubble there.
- If a pointer is too near another bubble's anchor, the draft lists the clash until an edit clears
  it.
- If a retired code has another name, the design is refused if it's sent again.
