# Notes

## Open questions
- **Who may see a release?** The spec says "publishes", so anyone who can reach the service may
  read releases, with no account. If prototypes are confidential, that has to change.
- **What makes a part "different"?** Here it's the designer's part code. A part that keeps its code
  keeps its number, even if its name, revision or outline changes. A replacement that repairers
  mustn't confuse with the old part needs a new code.
- **Does a pointer line that runs through another bubble block release?** The spec names only
  overlaps and crossings. Here it does, since the line would seem to start at that bubble.

## Rules that must always hold
1. Every part on the assembly list has a callout, and only one number.
2. The quantity that a drawing shows for a part is exactly what the assembly list adds up to.
3. A part keeps its number, and a number is never given to a different part, even once it's retired.
4. Nothing is released while bubbles overlap or pointer lines cross.
5. Only the shop lead releases. What goes out is the draft that they reviewed, layout and parts list
   together, and it never changes afterward.
6. A tester is told of every part that was added, removed or changed since their prototype.
7. Only designers and the lead see or change a draft.
