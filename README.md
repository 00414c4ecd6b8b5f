# role-ledger

Merges position reports from several receivers, and keeps a table for each vessel of whom she gives
way to and who gives way to her. A pair has roles while the two are within a set distance, or will
be if they hold course and speed.

## Running it

`stet release -o out/role-ledger` builds it.

    out/role-ledger [--distance MILES] FEED...

A feed is a file, a pipe, or `-` for standard input. The distance is in nautical miles, and is 1
unless you set it. Each line of a feed has six fields, with spaces or tabs between them:

| Field | Example | |
|-|-|-|
| Time | `2027-01-07T09:00:00Z` | RFC 3339 |
| Vessel | `ALDER` | letters, digits, `-` and `_` |
| Latitude | `50.25` | degrees north, -90 to 90 |
| Longitude | `-1.5` | degrees east, -180 to 180 |
| Course | `045.0` | degrees true, 0.0 to 359.9, with exactly one decimal place |
| Speed | `12.5` | knots, with exactly one decimal place |

For example:

    echo '2027-01-07T09:00:00Z ALDER 50.00 -1.00 000.0 10.0' > north.txt
    echo '2027-01-07T09:00:05Z BIRCH 50.05 -0.92 270.0 10.0' > south.txt
    echo '2027-01-07T09:00:09Z CEDAR 50.05 -1.08 090.0 10.0' >> south.txt
    out/role-ledger north.txt south.txt

As roles change, it prints an `== Update` with the new table of each vessel concerned, and a blank
line to end it. When the feeds end, or at Ctrl-C or SIGTERM, it prints the summary:

    == Summary: 3 vessels, 3 pairs
    ALDER, last report 2027-01-07T09:00:00.000Z
      gives way to: BIRCH (crossing)
      owed way by:  CEDAR (crossing)
    BIRCH, last report 2027-01-07T09:00:05.000Z
      gives way to: CEDAR (head-on)
      owed way by:  ALDER (crossing), CEDAR (head-on)
    CEDAR, last report 2027-01-07T09:00:09.000Z
      gives way to: ALDER (crossing), BIRCH (head-on)
      owed way by:  BIRCH (head-on)

    Feed north.txt: 1 applied, 0 out of date, 0 malformed
    Feed south.txt: 2 applied, 0 out of date, 0 malformed
    All feeds: 3 applied, 0 out of date, 0 malformed

A vessel stands on for any other that's only under "owed way by". One that's on both lines means
that both keep clear.

It exits with 0 even if lines were malformed, 1 if a feed failed partway, 2 for a wrong command
line or a feed that can't be opened, and 3 if its output was lost. After a signal, it ends by that
signal. NOTES.md has the finer rules.

## What's proved

- In the ledger, each pair is in both vessels' tables, mirrored, or in neither. Setting one pair's
  roles changes no other pair's.
- Any two bearings give exactly one situation. It's head-on when each vessel sees the other within
  6° of her bow, overtaking when just one is more than 22.5° abaft the other's beam, and otherwise
  crossing. Swapping the two bearings swaps the roles.
- From those bearings, both vessels keep clear when head-on, an overtaking vessel keeps clear, and
  so does any vessel with the other on her starboard bow or beam. Someone always does.
- An overtaking that has begun keeps its roles whatever the bearings do, unless they turn head-on.
- A report is refused exactly when it's older than its vessel's latest, and then changes nothing in
  the ledger.
- A line that the parser refuses is counted as malformed, and reading a line doesn't touch the
  ledger.

## What's only tested

- Which lines the parser accepts, and the values that it reads.
- Finding the pairs that will come close, their bearings, and when an overtaking begins and ends.
- That the tables fit the latest reports at every step of a run with several feeds, and that the
  printed tables are mirrored after every update. Both are simulated in many orders.
- That files are merged in order of time, and that neither a silent pipe nor a stalled reader of
  the output holds up another pipe.
- The summary, signals and exit codes.

Each report is compared with every known vessel. With 1,000 vessels, that was measured at about
10,000 reports a second, in 7 MB.
