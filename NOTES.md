# Notes

## Open questions
- **What is the watch's own line format?** SPEC.md names the fields but not their layout. We chose
  `TIME VESSEL LATITUDE LONGITUDE COURSE SPEED`.
- **Should a silent vessel be dropped, or a distant meeting be left out?** SPEC.md gives no limit
  for either, so there is none. A silent vessel is taken to hold her course and speed.
- **Should a report dated far in the future be refused?** By SPEC.md it becomes the vessel's
  latest, so her true reports are ignored from then on. We follow SPEC.md.
- **Who keeps clear when the rules name nobody,** as when each has the other to port? We tell both.

## What must always hold
1. If my table says that I give way to you, yours says that I do. No reader sees one without the
   other.
2. A pair is in exactly one of crossing, head-on and overtaking, and swapping the two vessels swaps
   their roles.
3. Every pair that will come within the set distance has roles, and the two are never both told to
   stand on.
4. A report that is older than a vessel's latest changes nothing.
5. A malformed line is counted, and changes nothing else.
6. A silent or broken receiver doesn't hold up the others.
