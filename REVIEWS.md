# Reviews

## 2027-01-07, at 6af0384

**One bug, of speed.** I found no wrong answer. The six gaps below follow the tickets or NOTES.md,
and are numbered on from the earlier review's eight.

### What I tried
I looked where the earlier review didn't, mostly with the release build.
- Answers that are known beforehand: 832 meetings that are due on a whole minute, from 0° to 70°N.
  Each had the right figures. A pair that reaches the distance at exactly MINUTES may not begin
  until its next report, by rounding.
- 1,000 replays that were each given twice, spread over overlapping receivers, put in mixed time
  zones, moved to the date line and turned into the southern hemisphere. No table changed.
- 150 runs of three pipes and a file, with lines that came a few bytes at a time, a slow reader,
  non-blocking streams, and stops and continues. Every update left the tables mirrored, and the
  updates added up to the summary.
- 60,000 lines with random damage, which were all counted. 12 million lines on a pipe, in 2 MB.
- Closed, half-read and redirected standard streams, errors and output in one file, pipes whose
  writers had left or came back, and repeated options.
- Replays of up to two weeks, in which ships come and go.

### Bug: a long replay with `--watch` takes minutes, where seconds would do
This prints two weeks of one shipping lane, with a new ship every 4 minutes. Each reports every
10 seconds for 2 hours, so only 30 are there at once, and no two are ever a pair.

    import time
    for t in range(0, 14 * 86400, 10):
        at = time.strftime('%FT%TZ', time.gmtime(1740787200 + t))
        for i in range(max(0, t // 240 - 29), t // 240 + 1):
            print(at, f'S{i}', f'{50 + (t - i * 240) / 12000:.5f} -1.0 000.0 18.0')

| `role-ledger --watch 20 FILE` on | Lines | Vessels | Time |
|-|-|-|-|
| the first day | 0.25 million | 360 | 1.6 s |
| the first week | 1.8 million | 2,520 | 72 s |
| both weeks | 3.6 million | 5,040 | **388 s** |
| both weeks, with `S{i % 60}` as the id | 3.6 million | 60 | 12 s |

Two weeks should take about 14 times as long as a day, or some 20 seconds. The traffic is the same
each day, and a ship that has left is lost, so no pair with her can begin. It took 240 times as
long, with under 1 MB of output. README.md does say that a report is compared even with lost
vessels. I count it as a bug all the same, as this is an ordinary log of a lightly used lane.

### For the owner to decide
I saw each of these, worst first. The lines are on 2025-03-01, which is left out.

9. **A receiver that restarts is never heard again, and nothing says so.** Run it on two named
   pipes, `north` and `south`. Keep `south` open, and send each `north` line by its own `echo`, half
   a second apart:

       north: 09:00:00Z ALDER 50.00 -1.00 180.0 10.0
       south: 09:00:05Z BIRCH 50.05 -0.92 270.0 10.0
       north: 09:00:30Z ALDER 50.00 -1.00 000.0 10.0

   The last write succeeds, but is never read or counted, so both stay `clear` on a collision
   course. Once the pipe is full, the receiver blocks. Standard error is empty, the summary has no
   fault, and the exit code is 0. NOTES.md says that a pipe ends with its last writer. Should that
   be reported at once while other feeds go on? Should a named pipe wait for its next writer?

10. **One wrong date in the past holds back the rest of its file.** Unlike gap 4, this hides
    vessels whose own lines are all right, and needs no `--watch`. With two files:

        north: 09:00:00Z CEDAR 51.00 -3.00 000.0 0.0
        north: 09:00:01Z CEDAR 51.00 -3.00 000.0 0.0    (dated 2025-03-02)
        north: 09:00:05Z ALDER 50.00 -1.00 000.0 10.0
        south: 09:00:10Z BIRCH 50.05 -0.92 270.0 10.0
        south: 09:40:00Z BIRCH 50.05 -1.09 270.0 10.0

    ALDER isn't read until `south` has ended, so her crossing with BIRCH is never shown, and no line
    is out of date or malformed. Without CEDAR's second line, she gives way. Should the summary say
    when a file isn't in order of time?

11. **Logs that are replayed through pipes lose their meetings.** Take an hour of reports, 10
    seconds apart. One log has just ALDER, going north from 50.0 at 10 knots. The other has BIRCH,
    coming south at her from 50.2, and nine moored vessels far off. As files, with `--watch 20`,
    they show the head-on meeting. As `<(zcat a.gz) <(zcat b.gz)` they never did, in five runs, as
    the shorter log runs ahead. Should there be a way to merge pipes by time, or a warning in
    README.md?

12. **A row can put a collision half an hour off, when it's seconds away.** With `--watch 20`:

        09:00:00Z BIRCH 50.0000 -1.0 180.0 0.0
        09:00:00Z ALDER 49.9900 -1.0 000.0 1.0
        09:00:10Z ALDER 49.9905 -1.0 000.0 15.0
        09:02:20Z ALDER 49.9995 -1.0 000.0 15.0

    It still reads `0.0 miles at 09:36`, 7 seconds before they hit. Gap 7's cure wouldn't help, as
    the least range hasn't changed. Should a meeting that comes much sooner renew the figures?

13. **With MINUTES under 10, two silent vessels can collide while they read `clear`.** With
    `--watch 5`:

        09:00:00Z ALDER 50.00 -1.00 000.0 10.0
        09:00:00Z BIRCH 50.05 -1.00 180.0 10.0
        09:09:00Z CEDAR 51.00 -1.00 180.0 10.0

    ALDER and BIRCH meet at 09:09, and neither is paired or lost yet. Should a vessel be lost after
    MINUTES, when that's less than 10?

14. **When the give-way vessel does the right thing, the other is told to give way too.** With no
    options:

        09:00:00Z ALDER 50.000 -1.000 000.0 10.0
        09:00:00Z BIRCH 50.017 -0.974 270.0 10.0
        09:00:20Z ALDER 50.001 -1.000 060.0 10.0

    ALDER gives way, and turns to starboard to pass astern. Each then has the other to port, so both
    keep clear, where BIRCH should hold her course and speed. Should a crossing keep its roles until
    the two are clear, as an overtaking does?

## 2027-01-07, at 197a2ea

**No bug found.** The gaps below follow the tickets or NOTES.md, but could hurt a watch.

### What I tried
- The 23 given cases, and 1,500 generated replays against a model that I wrote from the rules. They
  had up to three files, repeated and late reports, the date line, `--watch` and `--hampered`. Every
  table in their 72,000 updates and their summaries matched.
- The ends of each field's range, odd times and numbers, CR LF, byte-order marks, cut-off lines,
  lines around 64 KiB, odd options and file names, and the program's own output as a feed.
- Files that were cut short, replaced, rewritten, removed or extended while being read, and links.
  A terminal, a socket, 300 silent pipes, 900 files, and a flooding pipe beside a quiet one or a
  file. Signals, and output that's stalled, closed or full.
- A harbour of 20,000 moored vessels, which took under 2 seconds, or 3 with a ship passing through.

### For the owner to decide
I saw each of these, worst first. The lines are on 2025-03-01, which is left out.

1. **A vessel is called `clear` while she's heading for a lost one that she was paired with.** With
   `--watch 20`:

       09:00:00Z BIRCH 50.000 -1.0 090.0 0.0
       09:01:00Z ALDER 49.970 -1.0 000.0 20.0
       09:11:00Z ALDER 49.975 -1.0 000.0 10.0

   ALDER is 1.5 miles off and heading straight for BIRCH, but her row for BIRCH goes and she's
   `clear`. Her old track had taken her past, so this counts as a new meeting. If BIRCH's line is
   dated 09:01:00, she isn't lost, and the row stays, with `0.0 miles at 09:20`. Should such a pair
   go on? Should any vessel be called clear while she's heading for a lost one?

2. **A hampered vessel is told to stand on into one that isn't moving.** With `--hampered TUG`:

       09:00:00Z MOORED 50.0 -1.00 180.0 0.0
       09:00:00Z TUG 50.0 -0.98 270.0 5.0

   MOORED gives way and TUG stands on, so nobody acts. Naming both doesn't cure it: if MOORED's
   course is `000.0`, she's hampered and at rest, and is still the only one told to give way. Should
   a vessel that's moving always keep clear of one under 0.5 knots?

3. **A hampered vessel that's overtaking swaps roles at close quarters, and can do so at every
   report.** With `--hampered TUG`:

       09:00:00Z YACHT 50.0000 -1.0 000.0 5.0
       09:00:00Z TUG 49.9980 -1.0 000.0 5.1
       09:00:10Z TUG 49.9982 -1.0 000.0 5.0
       09:00:20Z TUG 49.9985 -1.0 000.0 5.1

   TUG is about 0.1 miles dead astern. She gives way, then YACHT does, then TUG again, on a tenth of
   a knot. When she's passing, the swap comes at 22.5° abaft YACHT's beam, before she's level.
   NOTES.md asks whether she should keep clear until she's past, which would end both. It also asks
   about her giving way at all here, which the ticket says that she never does.

4. **One wrong date in the past hides a vessel for the rest of a replay.** With `--watch 20`:

       09:00:00Z ALDER 50.000 -1.000 000.0 10.0
       09:00:05Z BIRCH 50.050 -0.920 270.0 10.0
       09:00:10Z ALDER 50.000 -1.000 000.0 10.0    (dated 2026-03-01)
       09:00:20Z ALDER 50.001 -1.000 000.0 10.0
       09:00:25Z BIRCH 50.050 -0.921 270.0 10.0

   Both end as `clear`, though they'll pass within 0.1 miles. The line also loses every other vessel
   at once. Should a line that's far ahead of all the feeds be refused?

5. **Two vessels on a receiver that lags by over 10 minutes may never be paired.** Send ALDER's and
   BIRCH's first lines from 4, each after another vessel's line dated 09:11. Each is printed as
   `clear` in turn, as the other is lost just then. Should the lag be reported?

6. **One stray course turns a crossing into a held overtaking.** With no options:

       09:00:00Z ALDER 50.0000 -1.00 000.0 3.0
       09:00:00Z BIRCH 50.0150 -0.92 270.0 10.0
       09:00:10Z ALDER 50.0001 -1.00 320.0 3.0
       09:00:20Z ALDER 50.0003 -1.00 000.0 3.0

   ALDER gives way at first. After one yaw, 3 miles off, she's told to stand on for the rest of the
   meeting, with BIRCH on her starboard bow. Should a hold need more than one report?

7. **A row can show a near miss for a collision, for up to 3 minutes.** With `--watch 20`:

       09:00:00Z BIRCH 50.0000 -1.0 090.0 0.0
       09:00:00Z ALDER 49.9900 -1.0 022.0 10.0
       09:00:10Z ALDER 49.9904 -1.0 000.0 10.0
       09:02:50Z ALDER 49.9979 -1.0 000.0 10.0

   It still reads `0.2 miles at 09:03`, under a minute before they hit, as the least range fell by
   less than a quarter of the distance. Should a fall to nearly nothing always renew the figures?

8. **The flat chart can miss a collision sooner than four hours off.** At 25 knots, on steady
   courses, it missed some 4 hours off at 50°N, 3 hours at 60°N and 2.5 hours at 70°N. Is that near
   enough for `--watch 720`?
