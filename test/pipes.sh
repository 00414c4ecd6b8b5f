#!/bin/sh
# Runs the built program, $PROGRAM, on named pipes. One of them stays silent meanwhile.
set -eu

mkfifo silent busy
timeout 60 "$PROGRAM" silent busy > out &
ledger=$!

# This is far more than a pipe holds, so it only ends if the program reads past the silent one.
timeout 30 sh -c 'yes "2027-01-07T09:00:00Z ALDER 50.0 -1.0 000.0 10.0" | head -n 20000 > busy'

timeout 30 sh -c 'echo "2027-01-07T09:00:00Z BIRCH 50.1 -1.0 180.0 10.0" > silent'
wait "$ledger"
grep -qx '== Summary: 2 vessels, 1 pair' out
grep -qx 'All feeds: 20001 applied, 0 out of date, 0 malformed' out

# A signal ends a feed that's still open, and the summary is written.
timeout 60 "$PROGRAM" silent busy > out &
ledger=$!
timeout 30 sh -c 'echo "2027-01-07T09:00:00Z ALDER 50.0 -1.0 000.0 10.0" > busy'
timeout 30 sh -c 'until grep -q ALDER out; do sleep 0.05; done'
kill "$ledger"
code=0
wait "$ledger" || code=$?
test "$code" = 143
grep -qx 'All feeds: 1 applied, 0 out of date, 0 malformed' out
if grep failed out; then exit 1; fi

# A receiver that never ends its line holds up neither another feed nor a signal.
timeout 60 "$PROGRAM" /dev/zero busy > endless &
ledger=$!
timeout 30 sh -c 'echo "2027-01-07T09:00:00Z ALDER 50.0 -1.0 000.0 10.0" > busy'
timeout 30 sh -c 'until grep -q ALDER endless; do sleep 0.05; done'
kill "$ledger"
code=0
wait "$ledger" || code=$?
test "$code" = 143
grep -qx 'All feeds: 1 applied, 0 out of date, 0 malformed' endless
