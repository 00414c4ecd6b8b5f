#!/bin/sh
# Runs the built program, $PROGRAM, on 400 moored vessels within a mile of each other.
set -eu

awk 'BEGIN {
  for (v = 0; v < 400; v++)
    printf "2025-03-01T09:00:00Z V%d %.4f %.4f %d.0 0.%d\n", v,
      50 + v % 20 / 2000, -1 + int(v / 20) / 2000, v * 37 % 360, v % 5
}' > harbour

# This is plenty for the right output, and keeps a wrong one from filling the disk.
{ timeout 60 "$PROGRAM" harbour; echo $? > code; } | head -c 1000000 > out

# Each is clear in one update, and in the summary.
test "$(cat code)" = 0
grep -qx '== Summary: 400 vessels, 0 pairs' out
test "$(grep -c '^== Update$' out)" = 400
test "$(grep -c ', last report ' out)" = 800
test "$(grep -cx '  clear' out)" = 800
