#!/bin/sh
# Runs the built program, $PROGRAM, on a busy coast: 1,000 vessels on a file and two pipes.
set -eu

# Prints ten rounds of reports for every third vessel, beginning with vessel $1.
reports() {
  awk -v first="$1" 'BEGIN {
    for (minute = 0; minute < 10; minute++) for (v = first; v < 1000; v += 3)
      printf "2027-01-07T09:%02d:00Z V%d %.4f %.4f %d.0 %d.5\n", minute, v,
        50 + v % 32 / 32, -2 + v / 500, (v * 37 + minute) % 360, v % 20
  }'
}

reports 0 > file
reports 1 > one.lines
reports 2 > two.lines
mkfifo one two

# Nobody reads the output until both pipes are written, so a stalled display mustn't block them.
run() {
  { timeout 100 "$PROGRAM" "$@" file one two; echo $? > code; } | {
    timeout 60 sh -c 'cat one.lines > one & cat two.lines > two; wait'
    cat > out
  }

  test "$(cat code)" = 0
  grep -q '^== Summary: 1,000 vessels' out
  grep -qx 'All feeds: 10000 applied, 0 out of date, 0 malformed' out
}

run
run --watch 20

# Every other vessel is hampered, and is marked in the summary.
run --watch 20 $(awk 'BEGIN { for (v = 0; v < 1000; v += 2) print "--hampered V" v }')
test "$(sed -n '/^== Summary/,$p' out | grep -c ', hampered')" = 500

# One late report loses all of them at once, and that ends every pair.
echo '2027-01-07T09:19:01Z LATE 50.5 -1.0 000.0 10.0' > late
timeout 100 "$PROGRAM" --watch 720 file one.lines two.lines late > out
grep -qx '== Summary: 1,001 vessels, 0 pairs' out
test "$(grep -c ', lost$' out)" = 2000
