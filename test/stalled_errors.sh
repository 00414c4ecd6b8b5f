#!/bin/sh
# Runs the built program, $PROGRAM, with a feed that fails while nobody reads standard error.
set -eu

mkdir folder
mkfifo errors busy
exec 3<> errors
timeout 1 cat /dev/zero > errors || true  # This fills the pipe.

# Starts the program, and expects the other feed to be read and shown.
start() {
  timeout -k 10 60 "$PROGRAM" folder busy > "$1" 2> errors &
  ledger=$!
  timeout 20 sh -c 'yes "2027-01-07T09:00:00Z ALDER 50.0 -1.0 000.0 10.0" | head -n 20000 > busy'
  timeout 20 sh -c "until grep -q ALDER $1; do sleep 0.05; done"
}

# A signal still gets the summary.
start signaled
kill "$ledger"
code=0
wait "$ledger" || code=$?
test "$code" = 143
grep -qx "  failed: \"folder\": it's a folder" signaled

# The message isn't lost by waiting.
start drained
timeout 20 head -n 1 errors | tr -d '\0' > message
grep -qx "role-ledger: \"folder\": it's a folder" message
code=0
wait "$ledger" || code=$?
test "$code" = 1
grep -qx 'All feeds: 20000 applied, 0 out of date, 0 malformed' drained
