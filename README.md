# role-ledger

Merges position reports from several receivers, and keeps a table for each vessel of whom she gives
way to and who gives way to her. A pair has roles while the two are within a set distance, or will
be if they hold course and speed.

Two vessels that are both under 0.5 knots have no roles, however close they lie. That's a deliberate
exception to SPEC.md's "every pair", and to the rule that a vessel coming up astern always keeps
clear. [Watch mode](#watch-mode) makes more such exceptions.

A vessel at 0.5 knots or more always keeps clear of a paired one that's under 0.5, whoever is
hampered. A feed can't tell moored from merely stopped, so the still vessel keeps whatever duty the
other rules give her, and then both are told to give way.

## Running it

`stet release -o out/role-ledger` builds it.

    out/role-ledger [--distance MILES] [--watch MINUTES] [--hampered VESSEL]... FEED...

A feed is a file, a pipe, or `-` for standard input. The distance is in nautical miles, and is 1
unless you set it. Each line of a feed has six fields, with spaces or tabs between them:

| Field | Example | |
|-|-|-|
| Time | `2027-01-07T09:00:00Z` | RFC 3339 |
| Vessel | `ALDER` | letters, digits, `-` and `_` |
| Latitude | `50.25` | degrees north, -90 to 90 |
| Longitude | `-1.5` | degrees east, -180 to 180 |
| Course | `045.0` | degrees true, 0.0 to 359.9, with exactly one decimal place |
| Speed | `12.5` | knots, with exactly one decimal place |

A receiver on a named pipe may restart. While any other feed is going, the pipe is heard again from
each new writer, as the same feed. The run ends once every feed has ended and none has a new writer,
so a lone pipe ends with its writer.

A line dated more than 5 minutes after this machine's clock, when it's read, is malformed. So the
clock must be right: if it's slow, true reports are refused. A wrong date that has already passed
is still believed.

For example:

    echo '2027-01-07T09:00:00Z ALDER 50.00 -1.00 000.0 10.0' > north.txt
    echo '2027-01-07T09:00:05Z BIRCH 50.05 -0.92 270.0 10.0' > south.txt
    echo '2027-01-07T09:00:09Z CEDAR 50.05 -1.08 090.0 10.0' >> south.txt
    out/role-ledger north.txt south.txt

As roles change, it prints an `== Update` with the new table of each vessel concerned, and a blank
line to end it. When the feeds end, or at Ctrl-C or SIGTERM, it prints the summary:

    == Summary: 3 vessels, 3 pairs
    ALDER, last report 2027-01-07T09:00:00.000Z
      gives way to: BIRCH (crossing)
      owed way by:  CEDAR (crossing)
    BIRCH, last report 2027-01-07T09:00:05.000Z
      gives way to: CEDAR (head-on)
      owed way by:  ALDER (crossing), CEDAR (head-on)
    CEDAR, last report 2027-01-07T09:00:09.000Z
      gives way to: ALDER (crossing), BIRCH (head-on)
      owed way by:  BIRCH (head-on)

    Feed north.txt: 1 applied, 0 out of date, 0 malformed
    Feed south.txt: 2 applied, 0 out of date, 0 malformed
    All feeds: 3 applied, 0 out of date, 0 malformed

A vessel stands on for any other that's only under "owed way by". One that's on both lines means
that both keep clear.

It exits with 0 even if lines were malformed, 1 if a feed failed partway, 2 for a wrong command
line or a feed that can't be opened, and 3 if its output was lost. After a signal, it ends by that
signal. NOTES.md has the finer rules.

## Watch mode

On a busy strait, `--watch MINUTES` shows just what's near, how near, and who is lost. MINUTES is a
whole number from 1 to 720. With the files above:

    echo '2027-01-07T09:11:00Z ALDER 50.03 -1.00 000.0 10.0' >> north.txt
    out/role-ledger --watch 20 north.txt south.txt

Its summary begins:

    == Summary: 3 vessels, 2 pairs
    ALDER, last report 2027-01-07T09:11:00.000Z
      gives way to: BIRCH (crossing, 0.0 miles at 09:18, lost)
      owed way by:  CEDAR (crossing, 0.1 miles at 09:18, lost)
    BIRCH, last report 2027-01-07T09:00:05.000Z, lost
      owed way by:  ALDER (crossing, 0.0 miles at 09:18)
    CEDAR, last report 2027-01-07T09:00:09.000Z, lost
      gives way to: ALDER (crossing, 0.1 miles at 09:18)

- **What's near.** A pair's time is that of its later report. It begins only if the two are within
  the distance, or will be in the MINUTES after that. It then lasts at a distance a quarter wider,
  however far off the meeting is.
- **How near.** A row gives the least range in the 12 hours from the pair's time, and when that is,
  in UTC. If the range isn't falling, it gives the present range and the pair's time. At a report,
  these figures are renewed if the roles change, if the least range is lower by more than a quarter
  of the distance, or if they're 3 minutes old.
- **Who is lost.** A vessel is lost once another's report is dated more than 10 minutes after her
  latest, and is back with her next report that's applied. Meanwhile her pairs go on, with her
  reckoned to hold course and speed, unless the other vessel is lost too. She's never called clear.
  If a report finds that a pair of hers ended between reports, it may begin again at that report,
  just as if she weren't lost.

Its limits:
- Nobody is lost while every feed is silent, as the machine's clock plays no part.
- A receiver that lags by over 10 minutes keeps losing its vessels.
- No other pair begins with a lost vessel, so one that wasn't paired with her may read `clear`
  while heading for her.

## Hampered vessels

The feeds can't say that a vessel is at anchor, trawling or towing, so name her with
`--hampered VESSEL`. She stands on and the other vessel keeps clear, even head-on or from her
starboard side. Each row still names the situation. With the files of the first example:

    out/role-ledger --hampered BIRCH north.txt south.txt

Her table in the summary is then:

    BIRCH, last report 2027-01-07T09:00:05.000Z, hampered
      owed way by:  ALDER (crossing), CEDAR (head-on)

Give the option once for each vessel, with or without `--watch`. VESSEL is one id, matched exactly,
case included. A vessel is hampered for the whole run, even if she weighs anchor or hauls her nets.

She still keeps clear of a vessel that's under 0.5 knots. And a pair keeps its usual roles in three
cases, so she may be told to give way there too:
- Both vessels are hampered, as the two are never both told to stand on.
- She's coming up on the other's stern: more than 22.5° abaft her beam, with the range falling.
- Her overtaking is held, as it is once that's seen on two reports at most 3 minutes apart. She then
  keeps clear until she's past and clear, or the two turn head-on. Without a hold, she stands on as
  soon as she's no longer coming up.

## What's proved

The rules rest on the *plot*, which works out from two vessels' reports whether and when they'll
come close, their bearings, whether the range is falling, and whether they passed clear between
reports. The plot is only tested. What's proved is that the tables follow it, whenever they're read.

**From two bearings,** before allowing for a held overtaking, or a hampered or still vessel
- There's exactly one situation. It's head-on when each vessel sees the other within 6° of her bow,
  overtaking when just one is more than 22.5° abaft the other's beam, and otherwise crossing.
  Swapping the two bearings swaps the roles.
- Both vessels keep clear when head-on. An overtaking vessel keeps clear, and so does any vessel
  with the other on her starboard bow or beam. Someone always does.

**The tables**
- Each pair is in both vessels' tables, mirrored, or in neither.
- Two vessels that are both under 0.5 knots are never in each other's tables.
- Without `--watch`, any other pair has roles exactly when it's within the distance or will be, by
  its latest reports. No vessel is ever marked lost.
- A vessel that's coming up on the stern of one that she's paired with is always told to keep clear,
  even if she's hampered or has just been overtaken herself.
- Once that's seen on two reports at most 3 minutes apart, the overtaking is *held*: she keeps clear
  until the pair ends or turns head-on, whatever the bearings, and even if she's hampered. No hold
  begins in any other way.
- Otherwise, a pair's roles are those of its latest bearings. A hampered vessel is an exception, as
  below.
- On top of all that, a moving vessel always keeps clear of a paired one that's under 0.5 knots,
  whoever is hampered. That changes no situation or hold, nor the still vessel's own duty.
- A report is refused exactly when it's older than its vessel's latest, and then changes nothing.
  Any other becomes her latest. It changes no other vessel's report, and no pair that she isn't in,
  except to end one whose vessels are now both lost.

**Watch mode**
- Two vessels, neither lost and at least one moving, have roles whenever their latest reports put
  them within the distance in MINUTES. No other pair begins, except again with a lost vessel, as
  below.
- A pair ends just when both vessels are under 0.5 knots, both are lost, or the plot has them clear
  at a distance a quarter wider, now or between reports.
- A vessel's report leaves her pair with a lost vessel just as it would with nobody lost, even if it
  ends and begins again. So she keeps the row whenever she'll be within the distance in MINUTES,
  unless both are under 0.5 knots.
- A vessel becomes lost just when a report is applied that's over 10 minutes after her latest, and
  is back just when one of her own is applied.
- Both tables have the same figures for a pair. They're set when it begins, and renewed in just the
  three cases under "How near". So they're always less than 3 minutes older than the pair's time.

**Hampered vessels**
- If just one vessel of a pair is hampered, she stands on and the other keeps clear, unless she's
  coming up on the other's stern or her own overtaking is held. Then, or if both are hampered, the
  pair has its usual roles. She always keeps clear of a vessel that's under 0.5 knots.
- On the same reports in the same order, naming a vessel never changes which pairs have roles, or
  their situations, nor the roles or the figures of a pair that she isn't in.

**The updates**
- An update has the table of every vessel that's new or whose roles or figures have changed since
  the last one, even if they have changed back. It also has each vessel that has been lost or come
  back, and those that she was paired with, and no other. So the two sides of a pair come together.
- Each table in an update has just its vessel's present pairs, each once. It says rightly who is
  lost, and whether she's hampered.
- Each update goes to the output in one call, before the next is taken. Its text is only tested.

**The feeds**
- A line that isn't too long is accepted exactly when it has the six fields, each in its range, and
  is dated at most 5 minutes after the clock when it's read. The report has those fields' values.
  Reading a time or a number is left to Stet's library. Where each field's range ends, and the
  reason that's given for a malformed line, are only tested.
- The report that's recorded is the one that its line gave, and it's recorded once.
- Each line that's read is counted exactly once, as applied, out of date or malformed, apart from a
  feed's last report if a signal comes before it's recorded. Reading a line changes no table.

The proofs are about calls that return, so they don't rule out a crash. That a plot's numbers are
finite is checked at run time.

## What's only tested

- The plot, the figures that come from it, and that it's the same from either vessel. It's compared
  with sailing it out, and with the globe up to 70° of latitude, for vessels within 10 miles. A
  distant collision can be missed until the two are nearer: at 25 knots, one that's four hours off
  at 50° of latitude, or two and a half at 70°.
- Who keeps clear in a crossing where neither has the other on her starboard bow or beam.
- The printed text, the summary with its counts, and that the distance, MINUTES and hampered vessels
  are those on the command line. A replay's whole output is compared with a plain model's, on
  generated files, with and without `--watch` and `--hampered`.
- That updates are printed without delay, and are mirrored as an officer reads them. Runs of several
  feeds are simulated in many orders, and the ledger is compared with the model at every step.
- That files are merged in order of time, and that a feed isn't held up by a silent pipe, a failed
  feed or an endless line, nor a pipe by a stalled reader of the output or of standard error.
- That a named pipe is heard from each new writer, and that the run ends with the last. That's tried
  on real pipes, with writers that come and go at random.
- Splitting a feed into lines, and the limit on their length.
- That a feed can't be named twice, signals and exit codes.
- That vessels who are lost and in no pair don't slow a replay.

Each report is compared with every known vessel, except those that are lost and in no pair. So with
`--watch`, a replay of steady traffic takes time in proportion to its length: about a second for
each day of a lane with 30 ships at once. With 1,000 vessels spread along a coast, it was measured
at about 18,000 reports a second, in 4 MB, with or without `--watch`. A harbour of 20,000 moored
vessels takes under two seconds. A crowd that's moving prints far more, as each newcomer changes
every table: 400 within a mile, all at 0.5 knots, print 500 MB, and about twice that with `--watch`.
