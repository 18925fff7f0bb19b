# Reviews

The three bugs below have since been fixed, and so have the second look's first two points for the
owner. A bubble now covers a part sooner than clash, and the owner has settled that a release keeps
its name.

## 2027-01-09, of b47c39c

### What was tried
All of it was against the built server.
- About 170,000 random saves, pins and releases, checking pointers, quantities, pins, and that
  bubbles stay after a release.
- Odd names, read back from the SVG by an XML parser. Odd queries and prototype names, and paging.
- Strangers, visitors and designers on closed routes, repeated requests, racing saves and releases,
  and two leads demoting each other.
- Kills while busy, a second server on the same data, and a data file cut short. No confirmed release
  was lost, and the server refused to start on the damaged journal.
- 400 reels saved by the build from before further bubbles, then renamed, edited and released.
- The largest designs, spread out and piled up. No save took over about 5 seconds.

### Bugs
**1. Testers are told that a part has changed when its outline was only traced from another corner,
if the outline repeats its first corner at the end.** Many drawing tools export polygons that way,
and the service accepts them. This is minor: it's a false alarm, and no real change was missed.
- Input: a sheet of 1000 by 600, with one SPRING whose anchor is (300, 300). Release P1 with the
  outline (290, 290), (310, 290), (310, 310), (290, 310), (290, 290). Release P2 with the same square
  as (310, 290), (310, 310), (290, 310), (290, 290), (310, 290). Get `releases/P2/changes?since=P1`.
- Right answer: no changes. README.md says that an outline "traced from another corner or the other
  way round" isn't a change, and that's the answer if neither outline repeats its first corner.
- What it did: listed SPRING under `changed`, with `"differences": ["outline"]`. It does the same if
  P2 only adds the closing corner, or a corner in the middle of a straight side.

### For the owner to decide
README.md or NOTES.md allows each of these, so none counts as a bug. Each was seen, and could hurt.
1. **A different part can take over a number, if it takes over the code.** P1 has code S as "Drag
   spring", number 2. P2 has S as "Pawl", with another outline. It's released, and `numbers/2` then
   says "Pawl", not retired, so a repairer with P1 orders the wrong part. Testers do see a changed
   name and outline. A retired number also goes to a different part that has its old code and name.
2. **Parts that are drawn inside a large one get clashes that a simple layout wouldn't have.** On a
   sheet of 780 by 780, draw 64 parts, each 20 by 20, in a grid of 8 by 8 from (110, 110), 80 apart.
   Add a PLATE from (60, 60) to (720, 720), anchored at (60, 60). The draft has 5 clashes, and its
   release gets 409 `blocked`. Save it without the plate and then with it, and the same design has no
   clash and is released. A grid of 20 by 20, 100 apart, had 83 clashes, and still 83 after three more
   saves. Covering a part doesn't block a release, so should avoiding it ever cost a clash?
3. **After a rename, the releases that have gone out keep the old name,** even `latest`, while
   `GET /reels` has the new one. The ticket asks for the new name "in its releases". This is NOTES.md's
   open question.
4. **Two parts with the same anchor can't be released,** such as a washer that's drawn on its gear's
   center. They clash until the designer moves an anchor.
5. **A pin is lost without warning** if its part is left out of one save, as by a typo in its code.
   The part gets its number back, but not its pin.
6. **Drafts use up numbers for good.** After 19 saves of 500 new codes each, with no release, the next
   got `out_of_numbers`. It would take an export that makes up new codes each time.

## 2027-01-09, a second look, of 6eb55ca

### What was tried
All of it was against the built server, and is what the review above left out.
- About 245,000 random steps, checking that edits which should change nothing don't: the same design
  again, another order, a larger sheet, and a needless pin or unpin. Also swapped and shifted parts.
- Accounts: a stranger who takes the lead's name first, odd names, and a restart after the first lead
  is demoted or has left. Nobody gained a role.
- Misspelled, repeated and fractional JSON fields, and bodies that are cut short or sent twice.
- Idempotency keys after a restart, after a demotion, and on another request.
- A data folder behind a link, one replaced while in use, and a data file that can't grow. Writes
  were refused where they had to be, and no confirmed release was lost.
- 62 releases of a 3.9 MB design, with 40 readers at once, and 12 heavy saves at once. None failed.

### Bugs
Both block a release that should go out. Neither lets a wrong drawing out.

**1. If two parts on one upright axis swap places, their pointers stay crossed, even on an empty
sheet.** Putting a washer on the other side of its spring is an ordinary change.
- Input: a sheet of 1000 by 600, with WASHER at (300, 300) and then SPRING at (300, 340). Each is a
  square of 20 by 20, anchored at its center. Save it. Save it again with WASHER at (300, 340) and
  SPRING at (300, 300), and release that.
- Right answer: no clash, and 201. NOTES.md says that a bubble "moves if it would clash". Neither is
  pinned, there's room on every side, and the second design has no clash on a new reel.
- What it did: left the bubbles at (300, 245) and (300, 395), with each pointer running over the
  other's anchor. The draft had `pointers_cross`, and the release got 409 `blocked`. Three more saves
  changed nothing. Pinning WASHER at (400, 340) cleared it. The same clash came with the parts 21 to
  80 apart, but not 100 apart or side by side.

**2. Saving the same design again can give a clear draft a clash that blocks its release.** It was
only seen on crowded sheets, after a release: in 12 of about 1,750 small ones that were packed full.
- Input: a sheet of 200 by 200, with rectangles anchored at their centers. A is 20 wide and 50 high
  at (50, 100), B is 50 by 80 at (150, 50), C is 20 by 80 at (100, 100), and D is 50 by 80 at
  (150, 150). Save and release those. Add E, 50 by 50 at (50, 150), and F, 80 by 20 at (100, 150), and
  save. That's version 2, which has no clash and can be released. Send the same design again.
- Right answer: still no clash. NOTES.md lets another save move bubbles that cover a part, or "find
  nothing better". But covering a part doesn't block release and a clash does, so this is worse.
- What it did: moved B's bubble from (166, 103) to (98, 32), on top of D's at (98, 24). The release
  got 409 `blocked`, and four more saves didn't bring the clear layout back.

### For the owner to decide
README.md or NOTES.md allows each of these, or says nothing of it. Each was seen, and could hurt.
1. **Undoing a trial edit doesn't put a released bubble back.** Release A at (300, 300), with its
   bubble at (300, 245). Save a new part on that spot, and then the released design again. The bubble
   stays at (300, 355), so the next release moves it for no reason that a repairer can see.
2. **A pointer may run through another part's dot, and be released.** Put A at (300, 300) and B at
   (301, 400), and pin them at (200, 300) and (301, 100). B's line passes 1 unit from A's anchor, whose
   dot is 6 across, so on paper the pointers touch. There's no clash.
3. **Shifting a row of copies by its own spacing mixes up their pins.** Copies at (100, 500) and
   (500, 500) are each pinned 80 above. Move both 400 to the right. The first bubble now points past
   the second, at (900, 500), and they clash until a pin is changed.
4. **A part that moves a little at a time leaves its bubble behind.** After six saves that each moved
   it 130, a lone part's pointer had grown from 55 units to over 780.
5. **A misspelled `?replaces` is ignored,** so `?replace=1` overwrote version 3 with no warning.
   A misspelled field in a body gets 400.
