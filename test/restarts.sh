#!/bin/sh
# Runs the built program, $PROGRAM, on named pipes whose writers come and go.
set -eu

mkfifo north south
ledger=
trap 'kill $ledger 2> /dev/null || true' EXIT

start() {
  : > out
  timeout 100 "$PROGRAM" "$@" > out &
  ledger=$!
}

await() { timeout 20 sh -c 'until grep -q "$0" out; do sleep 0.01; done' "$1"; }

# Expects the run to end by itself, with these lines in its summary.
finish() {
  wait "$ledger"
  ledger=
  for line; do sed -n '/^== Summary/,$p' out | grep -qx "$line"; done
}

# A receiver that restarts is heard again. The pause lets the program see that it has left.
start north south
exec 4> south
echo '2025-03-01T09:00:00Z ALDER 50.00 -1.00 180.0 10.0' > north
echo '2025-03-01T09:00:05Z BIRCH 50.05 -0.92 270.0 10.0' >&4
await ALDER
await BIRCH
sleep 0.5
echo '2025-03-01T09:00:30Z ALDER 50.00 -1.00 000.0 10.0' > north
await 'gives way to: BIRCH'
exec 4>&-
finish '  gives way to: BIRCH (crossing)' 'Feed north: 2 applied, 0 out of date, 0 malformed'

# A lone pipe ends with its writer.
start north
echo '2025-03-01T09:00:00Z ALDER 50.00 -1.00 180.0 10.0' > north
finish 'Feed north: 1 applied, 0 out of date, 0 malformed'
