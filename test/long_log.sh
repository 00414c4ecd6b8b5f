#!/bin/sh
# Runs the built program, $PROGRAM, with --watch on long logs, in which most vessels end up lost.
set -eu

# Runs a command, and prints the milliseconds of processor time that it took. Unlike the time on the
# clock, that hardly depends on what else the machine is doing.
cost() {
  ("$@"; times > "times.$1")
  awk -F '[ms ]+' 'NR == 2 { printf "%d\n", ($1 + $3) * 60000 + ($2 + $4) * 1000 }' "times.$1"
}

# Prints $1 days of a lane that a ship enters every 4 minutes. She reports every 10 seconds for
# 2 hours, so 30 are there at once.
lane() {
  awk -v days="$1" 'BEGIN {
    for (t = 0; t < days * 86400; t += 10) {
      at = sprintf("2025-03-%02dT%02d:%02d:%02dZ",
        1 + t / 86400, t / 3600 % 24, t / 60 % 60, t % 60)
      newest = int(t / 240)
      for (v = newest < 29 ? 0 : newest - 29; v <= newest; v++)
        printf "%s S%d %.5f -1.0 000.0 18.0\n", at, v, 50 + (t - v * 240) / 12000
    }
  }'
}

lane 1 > day
lane 7 > week
seven_days() { for _ in 1 2 3 4 5 6 7; do timeout 100 "$PROGRAM" --watch 20 day > day.out; done; }
one_week() { timeout 200 "$PROGRAM" --watch 20 week > week.out; }

# A week takes about as long as seven days. They're run side by side, to meet the same load.
cost seven_days > days.ms &
cost one_week > week.ms
wait $!
echo "seven days took $(cat days.ms) ms, and a week $(cat week.ms) ms"
grep -qx '== Summary: 2,520 vessels, 0 pairs' week.out
test "$(cksum < week.out)" = '1409829758 433408'  # the output, which no gain in speed may change
test "$(cat week.ms)" -le $((2 * $(cat days.ms)))

# Prints 20,000 vessels on one spot that are each heard once, 11 minutes apart, and so are all lost.
# Half of them are moored.
departed() {
  awk 'BEGIN {
    for (v = 0; v < 20000; v++)
      printf "2024-%02d-%02dT%02d:%02d:00Z GONE%d 50.0 -1.0 %d.0 %d.0\n",
        1 + v / 3360, 1 + v / 120 % 28, v / 5 % 24, v % 5 * 11, v, v % 360, v % 2 * 10
  }'
}

# Draws reports of every kind near that spot. Vessels meet, stop, are lost, come back and lag.
traffic() {
  awk 'BEGIN {
    srand(1)
    for (t = 0; t < 100000; t++) {
      v = int(rand() * rand() * rand() * 40)
      s = 1000 + int(t * 0.8) - (v % 7 == 3 ? 900 : 0) - (rand() < 0.05 ? 60 : 0)
      printf "2025-03-01T%02d:%02d:%02dZ V%d %.3f -1.0 %d.0 %.1f\n", s / 3600, s / 60 % 60, s % 60,
        v, 50 + v / 100, (v * 40 + int(t / 5000) * 90) % 360, (v + int(t / 9000)) % 3 * 4
    }
  }'
}

departed > before
traffic > after
replay() { timeout 200 "$PROGRAM" --watch 20 --hampered V1 --hampered GONE1 "$@" > replay.out; }

# Whatever a report does, vessels that are lost and aren't paired with hers add nothing to its cost.
apart=$(($(cost replay before) + $(cost replay after)))
together=$(cost replay before after)
echo "the lost vessels and the traffic took $apart ms apart, and $together ms together"
grep -q '^== Summary: 20,0.. vessels, [1-9]' replay.out
test "$together" -le $((3 * apart))
