#!/bin/sh
# Runs the built program, $PROGRAM, with standard input under a second name.
set -eu

echo '2027-01-07T09:00:00Z ALDER 50.0 -1.0 000.0 10.0' > north

# Expects these feeds to be refused before anything is printed.
refused() {
  code=0
  timeout 30 "$PROGRAM" "$@" > out 2> errors || code=$?
  test "$code" = 2
  test ! -s out
  grep -q 'is named twice$' errors
}

cat north | refused - /dev/stdin
cat north | refused /dev/fd/0 -
cat north | refused /dev/stdin /dev/fd/0
refused - north < north

mkfifo pipe
refused - pipe 0<> pipe

# Another pipe is another feed.
cat north | { cat north | timeout 30 "$PROGRAM" - /dev/fd/3 > out; } 3<&0
grep -qx 'All feeds: 2 applied, 0 out of date, 0 malformed' out
