# Notes

## What must always hold
1. Both vessels' tables show a pair mirrored, with the same figures. No reader sees one side changed
   without the other.
2. A pair is in exactly one of crossing, head-on and overtaking, and swapping the two vessels swaps
   their roles.
3. Two vessels that will come within the distance have the roles that their latest reports call for,
   unless both are under 0.5 knots, when they have none. With `--watch`, that holds if neither is
   lost and they'll be within it in the MINUTES after the pair's time.
4. The two vessels of a pair are never both told to stand on. Hampered or not, a vessel keeps clear
   if she's coming up on the other's stern, if her overtaking is held, or if the other is under
   0.5 knots.
5. No overtaking is held unless it was seen on two reports at most 3 minutes apart.
6. A pair never ends just because one of its vessels is lost. A vessel's report never ends her pair
   with a lost vessel, if they'd have stayed paired with nobody lost.
7. Naming a vessel as hampered never changes which pairs have roles, nor the roles or the figures of
   a pair that she isn't in.
8. Each line is counted once. One that's malformed, or older than its vessel's latest, changes
   nothing else.
9. A line dated more than 5 minutes after this machine's clock, when it's read, is malformed.
10. A silent or broken receiver doesn't hold up the others. One that restarts on its named pipe is
    heard again while any other feed is going.

## Other rules

Lines:
- A blank line is malformed, and so is one of more than 64 KiB with its ending. So is one that was
  cut off, which is why a speed needs its decimal place.
- The summary gives each feed's first malformed line, and the reason. That's
  `the time is in the future` only if the line has no other fault.
- A report with the same time as a vessel's latest replaces it. Times are read to the microsecond,
  and a leap second counts as the second after it.
- A line may end with LF or CR LF, and the last needs no ending. A byte-order mark is dropped from a
  file's or a writer's first line. But if a new writer was still silent when the last other feed
  ended, its mark makes that line malformed.

Feeds:
- When files are merged, a tie goes to the one named first.
- A file is read up to the size that it had at the start. To follow one that grows, pipe it from
  `tail -f`.
- A feed can't be named twice, even by two names such as `-` and `/dev/stdin`.
- A named pipe is going until its first writer has left, and then whenever it has a writer, even a
  silent one. Its counts and line numbers run on from one writer to the next.
- Once a writer is seen to have left, its unfinished line counts as a line. If the next writer comes
  before that, the two run together.
- A named pipe that fails, or can't be opened again, is a failed feed and isn't heard again. One
  that has been removed or renamed just ends.
- A feed that fails is reported at once on standard error, and again in the summary. If nobody is
  reading standard error, the summary waits for that or for a signal, and if the feed was a file,
  so do the other files. Pipes carry on.

Output:
- Files wait for the display, so a replay shows every change. Pipes don't, so when they outrun it,
  one update covers several changes.
- After a signal, the summary gets 5 seconds to be written.

Pairs and roles:
- A pair is judged at the later of its two reports, with the other vessel run on to that time.
- A pair keeps having roles while it's within the distance, even if it's drawing apart.
- A pair also ends between reports, if the old tracks have taken the two past and clear by the next
  one, and that doesn't put them within the distance. It may begin again at that same report.
- However a pair has ended, its next meeting is judged afresh, with new figures and no old hold.
- In a crossing, a vessel that has the other dead ahead gives way if she's on that vessel's port
  side, and stands on if she's on its starboard side.
- Where the rules name nobody, both vessels keep clear, as a crossing. That's when each has the
  other on the same side, or each is abaft the other's beam. Two at the very same spot count as
  head-on.
- Every vessel counts as power-driven, unless she's named as hampered. Even at no speed, her
  situation, her own duty and any hold go by her reported course.
- A vessel's being hampered or still changes no situation and no hold. So a row may say `overtaking`
  although the vessel that keeps clear is the one ahead.
- An id may begin with `-`, so the argument after `--hampered` is always taken as the id.

With `--watch`:
- To renew figures, the least range is compared before rounding, and their age goes by the pair's
  time. A change of roles counts only if it shows, as a new duty or a new situation.
- Setting a pair's figures prints both tables, even if they read the same.
- A report loses vessels before its own pairs are judged. But if it brings a vessel back and loses
  the one that she's paired with, their pair goes on.
