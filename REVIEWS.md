# Reviews

## 2027-01-09, of b47c39c

### What was tried
All of it was against the built server.
- About 170,000 random saves, pins and releases, checking pointers, quantities, pins, and that
  bubbles stay after a release.
- Odd names, read back from the SVG by an XML parser. Odd queries and prototype names, and paging.
- Strangers, visitors and designers on closed routes, repeated requests, racing saves and releases,
  and two leads demoting each other.
- Kills while busy, a second server on the same data, and a data file cut short. No confirmed release
  was lost, and the server refused to start on the damaged journal.
- 400 reels saved by the build from before further bubbles, then renamed, edited and released.
- The largest designs, spread out and piled up. No save took over about 5 seconds.

### Bugs
**1. Testers are told that a part has changed when its outline was only traced from another corner,
if the outline repeats its first corner at the end.** Many drawing tools export polygons that way,
and the service accepts them. This is minor: it's a false alarm, and no real change was missed.
- Input: a sheet of 1000 by 600, with one SPRING whose anchor is (300, 300). Release P1 with the
  outline (290, 290), (310, 290), (310, 310), (290, 310), (290, 290). Release P2 with the same square
  as (310, 290), (310, 310), (290, 310), (290, 290), (310, 290). Get `releases/P2/changes?since=P1`.
- Right answer: no changes. README.md says that an outline "traced from another corner or the other
  way round" isn't a change, and that's the answer if neither outline repeats its first corner.
- What it did: listed SPRING under `changed`, with `"differences": ["outline"]`. It does the same if
  P2 only adds the closing corner, or a corner in the middle of a straight side.

### For the owner to decide
README.md or NOTES.md allows each of these, so none counts as a bug. Each was seen, and could hurt.
1. **A different part can take over a number, if it takes over the code.** P1 has code S as "Drag
   spring", number 2. P2 has S as "Pawl", with another outline. It's released, and `numbers/2` then
   says "Pawl", not retired, so a repairer with P1 orders the wrong part. Testers do see a changed
   name and outline. A retired number also goes to a different part that has its old code and name.
2. **Parts that are drawn inside a large one get clashes that a simple layout wouldn't have.** On a
   sheet of 780 by 780, draw 64 parts, each 20 by 20, in a grid of 8 by 8 from (110, 110), 80 apart.
   Add a PLATE from (60, 60) to (720, 720), anchored at (60, 60). The draft has 5 clashes, and its
   release gets 409 `blocked`. Save it without the plate and then with it, and the same design has no
   clash and is released. A grid of 20 by 20, 100 apart, had 83 clashes, and still 83 after three more
   saves. Covering a part doesn't block a release, so should avoiding it ever cost a clash?
3. **After a rename, the releases that have gone out keep the old name,** even `latest`, while
   `GET /reels` has the new one. The ticket asks for the new name "in its releases". This is NOTES.md's
   open question.
4. **Two parts with the same anchor can't be released,** such as a washer that's drawn on its gear's
   center. They clash until the designer moves an anchor.
5. **A pin is lost without warning** if its part is left out of one save, as by a typo in its code.
   The part gets its number back, but not its pin.
6. **Drafts use up numbers for good.** After 19 saves of 500 new codes each, with no release, the next
   got `out_of_numbers`. It would take an export that makes up new codes each time.
