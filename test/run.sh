#!/bin/sh
# Runs the built program, $PROGRAM, on real files.
set -eu

echo '2027-01-07T09:00:00Z ALDER 50.0 -1.0 000.0 10.0' > north
echo '2027-01-07T09:00:00Z BIRCH 50.1 -1.0 180.0 10.0' > south
"$PROGRAM" north - < south > out
sed -n '/^== Summary/,$p' out > summary
diff - summary <<'END'
== Summary: 2 vessels, 1 pair
ALDER, last report 2027-01-07T09:00:00.000Z
  gives way to: BIRCH (head-on)
  owed way by:  BIRCH (head-on)
BIRCH, last report 2027-01-07T09:00:00.000Z
  gives way to: ALDER (head-on)
  owed way by:  ALDER (head-on)

Feed north: 1 applied, 0 out of date, 0 malformed
Feed -: 1 applied, 0 out of date, 0 malformed
All feeds: 2 applied, 0 out of date, 0 malformed
END
