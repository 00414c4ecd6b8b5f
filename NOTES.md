# Notes

## What must always hold
1. If my table says that I give way to you, yours says that I do. No reader sees one without the
   other.
2. A pair is in exactly one of crossing, head-on and overtaking, and swapping the two vessels swaps
   their roles.
3. Every pair that will come within the set distance has the roles that its latest reports call
   for, and the two are never both told to stand on. A vessel that's coming up on the other's stern
   is always told to keep clear. Rule 9 is an exception, and so are the pairs that `--watch` leaves
   out.
4. A report that is older than a vessel's latest changes nothing.
5. Each line is counted once. A malformed one changes nothing else.
6. A silent or broken receiver doesn't hold up the others. One that restarts on its named pipe is
   heard again while any other feed is going.
7. A line dated more than 5 minutes after this machine's clock, when it's read, is malformed.
8. No overtaking is held unless it was seen on two reports at most 3 minutes apart. A vessel whose
   overtaking is held keeps clear, hampered or not.
9. Two vessels that are both under 0.5 knots are never in each other's tables. No moving vessel is
   told to stand on for one under 0.5 knots.

With `--watch MINUTES`, where a pair's time is that of its later report:

10. Two vessels, neither lost and at least one moving, have roles whenever their latest reports put
    them within the distance in the MINUTES after the pair's time.
11. A pair never ends just because one of its vessels is lost. A vessel's report never ends her pair
    with a lost vessel, if they'd have stayed paired with nobody lost.
12. Both tables always show a pair with the same figures, and neither is seen renewed without the
    other.

With `--hampered VESSEL`:

13. Naming a vessel never changes which pairs have roles.
14. It never changes the roles or the figures of a pair that she isn't in.

## Other rules
- A line is `TIME VESSEL LATITUDE LONGITUDE COURSE SPEED`. One of more than 64 KiB, with its ending,
  is malformed.
- A report with the same time as a vessel's latest replaces it. Times are read to the microsecond,
  and a leap second counts as the second after it.
- Any line that isn't a report is malformed, even a blank one. So is one that was cut off, which is
  why a speed needs its decimal place. The summary gives each feed's first, and the reason.
  That's `the time is in the future` only if the line has no other fault.
- Files are merged in order of time, with a tie going to the one named first. A pipe's lines are
  applied as they arrive.
- A file is read up to the size that it had at the start. To follow one that grows, pipe it from
  `tail -f`.
- A named pipe is going until its first writer has left, and then whenever it has a writer, even a
  silent one. Its counts and line numbers run on from one writer to the next.
- Once a writer is seen to have left, its unfinished line counts as a line. If the next writer comes
  before that, the two run together.
- A named pipe that fails, or can't be opened again, is a failed feed and isn't heard again. One
  that has been removed or renamed just ends, even if another is made in its place.
- `-` ends with its first writer, even when it's redirected from a named pipe.
- A byte-order mark is dropped from each writer's first line. But if a new writer was still silent
  when the last other feed ended, its mark makes that line malformed.
- A feed can't be named twice, even by two names such as `-` and `/dev/stdin`.
- A feed that fails is reported at once on standard error, and again in the summary. If nobody is
  reading standard error, the summary waits for that or for a signal, and if the feed was a file,
  so do the other files. Pipes carry on.
- Files wait for the display, so a replay shows every change. Pipes don't, so when they outrun it,
  one update covers several changes, even ones that cancel out.
- A vessel's table is printed when she's first heard and when her roles change, and not for every
  report. `--watch` also prints it for new figures and for lost vessels.
- Without `--watch`, a silent vessel is never dropped, and no meeting is too far ahead. She's taken
  to hold her course and speed.
- A pair is judged at the later of its two reports, with the other vessel run on to that time. The
  chart is flat, so it's less exact for vessels far apart or near a pole.
- A pair keeps having roles while it's within the distance, even if it's drawing apart.
- Roles follow the latest bearings, except that an overtaking which has begun is held until the
  pair ends (rule 13(d)) or turns head-on. It begins once the range is falling, on two reports at
  most 3 minutes apart, and then goes on however far apart they are. Before that, an overtaking by
  the bearings has its roles, and isn't held.
- An overtaking vessel is past and clear when the pair ends. So if the vessel that she passed comes
  up on her stern before then, both keep clear. That's a new overtaking, so it too is held
  only once it's seen on reports at most 3 minutes apart.
- A pair also ends between reports, if the old tracks have taken the two past and clear by the next
  one, and that doesn't put them within the distance. Their next meeting is judged afresh.
- In a crossing, a vessel that has the other dead ahead gives way if she's on that vessel's port
  side, and stands on if she's on its starboard side.
- Where the rules name nobody, both vessels keep clear, as a crossing. That's when each has the
  other on the same side, or each is abaft the other's beam. Two at the very same spot count as
  head-on.
- A pair ends, and any hold with it, when both vessels' latest speeds are under 0.5 knots. When
  either moves again, it's judged afresh.
- Every vessel counts as power-driven, unless she's named as hampered. Even at no speed, her
  situation, her own duty and any hold go by her reported course.
- After a signal, the summary gets 5 seconds to be written. It leaves out a report that was still
  waiting its turn.

With `--watch MINUTES`:
- A new pair begins only if neither vessel is lost, and the two are within the distance or will be
  in the MINUTES after the pair's time.
- It then lasts as it would without `--watch` at a distance a quarter wider, or until both are lost.
  If it ends between reports, it may begin again at the next one, with new figures and no hold,
  even if the other vessel is lost.
- Its figures are set when it begins. At either vessel's report, they're renewed just if the roles
  that are shown change, or the least range is below the figure by more than a quarter of the
  distance (before rounding), or the pair's time is at least 3 minutes later than when they were
  set. Setting them prints both tables, even if they read the same.
- A vessel is lost when another's report is applied that's dated more than 10 minutes after her
  latest, before that report's pairs are judged. Any applied report of her own brings her back,
  however old it is. Either prints her table, with those of the vessels that she's paired with.
- If one report brings a vessel back and loses the one that she's paired with, their pair goes on.

With `--hampered VESSEL`:
- She stands on and the other vessel keeps clear, whatever the rules above say. But the pair has
  the roles that it would have with nobody named when both are hampered, when she's overtaking by
  the bearings with the range falling, and while her own overtaking is held. And under rule 9, if
  she's moving, she always keeps clear of a vessel that's under 0.5 knots.
- A pair's situation, and any hold, are as they would be with nobody named. So a row may say
  `overtaking` although the vessel that keeps clear is the one ahead.
- Only a change in the roles or the situation that are shown prints her pair or renews its figures.
- An id may begin with `-`, so the argument after `--hampered` is always taken as the id.
