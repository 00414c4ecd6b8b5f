# role-ledger

role-ledger is for a coastal traffic watch. It merges position reports from several receivers, and
finds each pair of vessels that are within a set distance, or will be if they hold course and speed.
For each vessel, it keeps a table of whom she gives way to and who gives way to her.

## An example

These commands build the program, and replay the logs of two receivers:

    stet release -o out/role-ledger
    echo '2025-03-01T09:00:00Z ALDER 50.00 -1.00 000.0 10.0' > north.txt
    echo '2025-03-01T09:00:05Z BIRCH 50.05 -0.92 270.0 10.0' > south.txt
    echo '2025-03-01T09:00:09Z CEDAR 50.05 -1.08 090.0 10.0' >> south.txt
    out/role-ledger north.txt south.txt

As roles change, it prints an `== Update` with the new table of each vessel concerned, and a blank
line to end it. When the feeds end, or at Ctrl-C or SIGTERM, it prints the summary:

    == Summary: 3 vessels, 3 pairs
    ALDER, last report 2025-03-01T09:00:00.000Z
      gives way to: BIRCH (crossing)
      owed way by:  CEDAR (crossing)
    BIRCH, last report 2025-03-01T09:00:05.000Z
      gives way to: CEDAR (head-on)
      owed way by:  ALDER (crossing), CEDAR (head-on)
    CEDAR, last report 2025-03-01T09:00:09.000Z
      gives way to: ALDER (crossing), BIRCH (head-on)
      owed way by:  BIRCH (head-on)

    Feed north.txt: 1 applied, 0 out of date, 0 malformed
    Feed south.txt: 2 applied, 0 out of date, 0 malformed
    All feeds: 3 applied, 0 out of date, 0 malformed

A vessel stands on for any other that's only under "owed way by". If the other is on both lines,
both keep clear.

## Running it

    out/role-ledger [--distance MILES] [--watch MINUTES] [--hampered VESSEL]... FEED...

A feed is a file, a pipe, or `-` for standard input. The distance is in nautical miles, and is 1
unless you set it. Each line of a feed has six fields, with spaces or tabs between them:

| Field | Example | |
|-|-|-|
| Time | `2025-03-01T09:00:00Z` | RFC 3339, at most 5 minutes ahead of this machine's clock |
| Vessel | `ALDER` | letters, digits, `-` and `_` |
| Latitude | `50.25` | degrees north, -90 to 90 |
| Longitude | `-1.5` | degrees east, -180 to 180 |
| Course | `045.0` | degrees true, 0.0 to 359.9, with exactly one decimal place |
| Speed | `12.5` | knots, with exactly one decimal place |

Any other line is malformed, and a report that's older than its vessel's latest is out of date. Both
are counted and skipped.

Files are merged in order of time, and a pipe's lines are applied as they arrive. A receiver on a
named pipe may restart. While any other feed is going, the pipe is heard again from each new writer,
as the same feed. The run ends once every feed has ended and none has a new writer, so a lone pipe
ends with its writer.

The program exits with 0 even if lines were malformed, 1 if a feed failed partway, 2 for a wrong
command line or a feed that can't be opened, and 3 if its output was lost. After a signal, it ends
by that signal.

## Who keeps clear

These rules apply in turn, so a later one can change what an earlier one gave. NOTES.md has the
finer points.

1. **The bearings** give the situation. It's head-on when each vessel sees the other within 6° of
   her bow, and then both keep clear. It's overtaking when just one is more than 22.5° abaft the
   other's beam, and then she keeps clear. Otherwise it's crossing, and a vessel with the other on
   her starboard bow or beam keeps clear.
2. **An overtaking is held.** A vessel is *coming up* when she's overtaking with the range falling.
   Once that's seen on two reports at most 3 minutes apart, she's the overtaking vessel until the
   pair ends or turns head-on, whatever the bearings. If the other comes up on her meanwhile, both
   keep clear.
3. **A hampered vessel stands on,** and the other keeps clear, unless both are hampered, or she's
   coming up, or her own overtaking is held.
4. **A moving vessel keeps clear of a still one,** which is one under 0.5 knots. A feed can't tell
   moored from merely stopped, so the still vessel also keeps any duty that she has. Two still
   vessels have no roles, however close they lie.

## Hampered vessels

The feeds can't say that a vessel is at anchor, trawling or towing, so name her with `--hampered`.
Give the option once for each vessel. Her id is matched exactly, case included. With the files
above:

    out/role-ledger --hampered BIRCH north.txt south.txt

Her table in the summary is then:

    BIRCH, last report 2025-03-01T09:00:05.000Z, hampered
      owed way by:  ALDER (crossing), CEDAR (head-on)

## Watch mode

On a busy strait, `--watch MINUTES` shows just what's near, how near, and who is lost. MINUTES is a
whole number from 1 to 720. With the files above:

    echo '2025-03-01T09:11:00Z ALDER 50.03 -1.00 000.0 10.0' >> north.txt
    out/role-ledger --watch 20 north.txt south.txt

Its summary begins:

    == Summary: 3 vessels, 2 pairs
    ALDER, last report 2025-03-01T09:11:00.000Z
      gives way to: BIRCH (crossing, 0.0 miles at 09:18, lost)
      owed way by:  CEDAR (crossing, 0.1 miles at 09:18, lost)
    BIRCH, last report 2025-03-01T09:00:05.000Z, lost
      owed way by:  ALDER (crossing, 0.0 miles at 09:18)
    CEDAR, last report 2025-03-01T09:00:09.000Z, lost
      gives way to: ALDER (crossing, 0.1 miles at 09:18)

- **What's near.** A pair's time is that of its later report. It begins only if the two are within
  the distance, or will be in the MINUTES after that. It then lasts at a distance a quarter wider,
  however far off the meeting is.
- **How near.** A row gives the least range in the 12 hours from the pair's time, and when that is,
  in UTC. If the range isn't falling, it gives the present range and the pair's time. At a report,
  these figures are renewed if the roles change, if the least range is lower by more than a quarter
  of the distance, or if they're 3 minutes old.
- **Who is lost.** A vessel is lost once another's report is dated more than 10 minutes after her
  latest, and is back with her next report that's applied. Meanwhile her pairs go on, with her
  reckoned to hold course and speed, unless the other vessel is lost too. She's never called clear,
  and no new pair begins with her.

## Limits

- Logs on pipes aren't merged by time, so a replay needs files.
- A pipe that's removed and made again isn't heard, and `-` ends with its first writer.
- If this machine's clock is slow, true reports are refused. A wrong date that has already passed is
  believed, and can hide its vessel or hold back the rest of its file.
- One stray course can begin a held overtaking. A crossing's roles can change when a vessel turns to
  give way.
- A vessel is hampered for the whole run, even if she weighs anchor or hauls her nets.
- The chart is flat, so a distant collision can be missed until the two are nearer. At 25 knots,
  that's one four hours off at 50° of latitude, or two and a half at 70°.
- Without `--watch` no vessel is ever dropped, so a long log with many vessels is slow.

With `--watch`:
- Figures can be up to 3 minutes old, even when the meeting has become closer or much sooner.
- Two vessels on a receiver that lags by over 10 minutes keep being lost, and may never be paired.
- With MINUTES under 10, two silent vessels can meet while they read `clear`.
- A vessel may read `clear` while heading for a lost one that she wasn't paired with.
- Nobody is lost while every feed is silent, as the machine's clock plays no part.

## What's proved

The rules rest on the *plot*, which works out from two vessels' reports whether and when they'll
come close, their bearings, whether the range is falling, and whether they passed clear between
reports. The plot is only tested. What's proved is that the tables follow it, whenever they're read.
The proofs are about calls that return, so they don't rule out a crash.

**The tables**
- Each pair is in both vessels' tables, mirrored and with the same figures, or in neither.
- A pair has exactly one situation, and its roles follow the four rules under "Who keeps clear".
  Someone always keeps clear, no hold begins in any other way, and swapping the two vessels swaps
  what each rule gives.
- Without `--watch`, two vessels that aren't both still have roles exactly when they're within the
  distance or will be, by their latest reports. No vessel is ever marked lost.
- A report is refused exactly when it's out of date, and then changes nothing. Any other becomes its
  vessel's latest. It changes no other vessel's report, and no pair that she isn't in, except to end
  one whose vessels are now both lost.
- On the same reports in the same order, naming a vessel as hampered never changes which pairs have
  roles, or their situations, nor the roles or the figures of a pair that she isn't in.

**Watch mode**
- Two vessels, neither lost and at least one moving, have roles whenever their latest reports put
  them within the distance in MINUTES. No other new pair begins.
- A pair ends just when both vessels are still, both are lost, or the plot has them clear at a
  distance a quarter wider, now or between reports.
- A vessel's report leaves her pair with a lost vessel just as it would with nobody lost, even if it
  ends and begins again.
- Vessels are lost and back, and figures are renewed, just when "Watch mode" above says.

**The updates**
- An update has the table of every vessel that's new or whose roles or figures have changed since
  the last one, even if they have changed back. It also has each vessel that has been lost or come
  back, and those that she was paired with, and no other. So the two sides of a pair come together.
- Each table in an update has just its vessel's present pairs, each once. It says rightly who is
  lost, and whether she's hampered.
- Each update goes to the output in one call, before the next is taken.

**The feeds**
- A line that isn't too long is accepted exactly when it has the six fields, each in its range, by
  the clock when it's read. The report has those fields' values.
- The report that's recorded is the one that its line gave, and it's recorded once.
- Each line that's read is counted exactly once, as applied, out of date or malformed, apart from a
  feed's last report if a signal comes before it's recorded. Reading a line changes no table.

## What's only tested

- The plot and its figures are compared with sailing it out, with the plot from the other vessel,
  and with the globe up to 70° of latitude, for vessels within 10 miles. That its numbers are finite
  is checked at run time.
- Examples check who keeps clear in a crossing where neither has the other on her starboard bow or
  beam.
- A replay's whole output, with the summary and its counts, is compared with a plain model's, on
  generated files, with and without `--watch` and `--hampered`. That also checks that the options
  are the ones on the command line.
- Runs of several feeds are simulated in many orders. The ledger is compared with the model at every
  step, and the updates have to be mirrored as an officer reads them.
- Tests check that files are merged in order of time and that updates come without delay. They check
  that a feed isn't held up by a silent pipe, a failed feed or an endless line, nor a pipe by a
  stalled reader of the output or of standard error.
- Restarts, and the end of a run, are tried on real pipes, with writers that come and go at random.
- Examples check how a feed is split into lines, how long one may be, where each field's range ends,
  and the reason that's given for a malformed line. Stet's library reads the times and numbers.
- Examples also check the signals, the exit codes, and that a feed can't be named twice.
- A script checks that vessels who are lost and in no pair don't slow a replay.

## Speed

Each report is compared with every known vessel, except those that are lost and in no pair. So with
`--watch`, a replay of steady traffic takes time in proportion to its length: about a second for
each day of a lane with 30 ships at once. With 1,000 vessels spread along a coast, it was measured
at about 18,000 reports a second, in 4 MB, with or without `--watch`. A harbour of 20,000 moored
vessels takes under two seconds. A crowd that's moving prints far more, as each newcomer changes
every table: 400 within a mile, all at 0.5 knots, print 500 MB, and about twice that with `--watch`.

## Finding your way in the code

A report passes through the modules of src/ in this order:

| Modules | Job |
|-|-|
| `feeds`, `sources`, `named_pipes` | run the feeds at once, merge the files, and hear new writers |
| `feed`, `raw_lines`, `report` | read, parse and count one feed's lines |
| `board` | shares the ledger between the feeds and the display |
| `ledger`, `fleet`, `tables` | apply a report to the vessels and to their tables |
| `pairs`, `approach` | decide whether two vessels are a pair, from their plot |
| `encounter`, `rules` | decide who keeps clear: rule 1, and then rules 2 to 4 |
| `display` | prints the updates and the summary |

src/scenes/ tests the whole program, with a file for each group of rules, and src/model.tests is the
plain model. The scripts in test/ try the built program. `sh .ci/run` runs every proof and test.
