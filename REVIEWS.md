# Reviews

## 2027-01-07, at 197a2ea

**No bug found.** The gaps below follow the tickets or NOTES.md, but could hurt a watch.

### What I tried
- The 23 given cases, and 1,500 generated replays against a model that I wrote from the rules. They
  had up to three files, repeated and late reports, the date line, `--watch` and `--hampered`. Every
  table in their 72,000 updates and their summaries matched.
- The ends of each field's range, odd times and numbers, CR LF, byte-order marks, cut-off lines,
  lines around 64 KiB, odd options and file names, and the program's own output as a feed.
- Files that were cut short, replaced, rewritten, removed or extended while being read, and links.
  A terminal, a socket, 300 silent pipes, 900 files, and a flooding pipe beside a quiet one or a
  file. Signals, and output that's stalled, closed or full.
- A harbour of 20,000 moored vessels, which took under 2 seconds, or 3 with a ship passing through.

### For the owner to decide
I saw each of these, worst first. The lines are on 2025-03-01, which is left out.

1. **A vessel is called `clear` while she's heading for a lost one that she was paired with.** With
   `--watch 20`:

       09:00:00Z BIRCH 50.000 -1.0 090.0 0.0
       09:01:00Z ALDER 49.970 -1.0 000.0 20.0
       09:11:00Z ALDER 49.975 -1.0 000.0 10.0

   ALDER is 1.5 miles off and heading straight for BIRCH, but her row for BIRCH goes and she's
   `clear`. Her old track had taken her past, so this counts as a new meeting. If BIRCH's line is
   dated 09:01:00, she isn't lost, and the row stays, with `0.0 miles at 09:20`. Should such a pair
   go on? Should any vessel be called clear while she's heading for a lost one?

2. **A hampered vessel is told to stand on into one that isn't moving.** With `--hampered TUG`:

       09:00:00Z MOORED 50.0 -1.00 180.0 0.0
       09:00:00Z TUG 50.0 -0.98 270.0 5.0

   MOORED gives way and TUG stands on, so nobody acts. Naming both doesn't cure it: if MOORED's
   course is `000.0`, she's hampered and at rest, and is still the only one told to give way. Should
   a vessel that's moving always keep clear of one under 0.5 knots?

3. **A hampered vessel that's overtaking swaps roles at close quarters, and can do so at every
   report.** With `--hampered TUG`:

       09:00:00Z YACHT 50.0000 -1.0 000.0 5.0
       09:00:00Z TUG 49.9980 -1.0 000.0 5.1
       09:00:10Z TUG 49.9982 -1.0 000.0 5.0
       09:00:20Z TUG 49.9985 -1.0 000.0 5.1

   TUG is about 0.1 miles dead astern. She gives way, then YACHT does, then TUG again, on a tenth of
   a knot. When she's passing, the swap comes at 22.5° abaft YACHT's beam, before she's level.
   NOTES.md asks whether she should keep clear until she's past, which would end both. It also asks
   about her giving way at all here, which the ticket says that she never does.

4. **One wrong date in the past hides a vessel for the rest of a replay.** With `--watch 20`:

       09:00:00Z ALDER 50.000 -1.000 000.0 10.0
       09:00:05Z BIRCH 50.050 -0.920 270.0 10.0
       09:00:10Z ALDER 50.000 -1.000 000.0 10.0    (dated 2026-03-01)
       09:00:20Z ALDER 50.001 -1.000 000.0 10.0
       09:00:25Z BIRCH 50.050 -0.921 270.0 10.0

   Both end as `clear`, though they'll pass within 0.1 miles. The line also loses every other vessel
   at once. Should a line that's far ahead of all the feeds be refused?

5. **Two vessels on a receiver that lags by over 10 minutes may never be paired.** Send ALDER's and
   BIRCH's first lines from 4, each after another vessel's line dated 09:11. Each is printed as
   `clear` in turn, as the other is lost just then. Should the lag be reported?

6. **One stray course turns a crossing into a held overtaking.** With no options:

       09:00:00Z ALDER 50.0000 -1.00 000.0 3.0
       09:00:00Z BIRCH 50.0150 -0.92 270.0 10.0
       09:00:10Z ALDER 50.0001 -1.00 320.0 3.0
       09:00:20Z ALDER 50.0003 -1.00 000.0 3.0

   ALDER gives way at first. After one yaw, 3 miles off, she's told to stand on for the rest of the
   meeting, with BIRCH on her starboard bow. Should a hold need more than one report?

7. **A row can show a near miss for a collision, for up to 3 minutes.** With `--watch 20`:

       09:00:00Z BIRCH 50.0000 -1.0 090.0 0.0
       09:00:00Z ALDER 49.9900 -1.0 022.0 10.0
       09:00:10Z ALDER 49.9904 -1.0 000.0 10.0
       09:02:50Z ALDER 49.9979 -1.0 000.0 10.0

   It still reads `0.2 miles at 09:03`, under a minute before they hit, as the least range fell by
   less than a quarter of the distance. Should a fall to nearly nothing always renew the figures?

8. **The flat chart can miss a collision sooner than four hours off.** At 25 knots, on steady
   courses, it missed some 4 hours off at 50°N, 3 hours at 60°N and 2.5 hours at 70°N. Is that near
   enough for `--watch 720`?
