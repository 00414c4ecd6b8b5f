#!/bin/sh
# Runs the built program, $PROGRAM, with a feed that fails while nobody reads standard error.
set -eu
. "$(dirname "$0")/helpers.sh"

mkdir folder
mkfifo errors busy
exec 3<> errors
timeout 1 cat /dev/zero > errors || true  # This fills the pipe.

# Starts the program, and expects the other feed to be read and shown.
start_stalled() {
  start folder busy 2> errors
  send busy '2027-01-07T09:00:00Z ALDER 50.0 -1.0 000.0 10.0' 20000
  await ALDER
}

# A signal still gets the summary.
start_stalled
terminate "  failed: \"folder\": it's a folder"

# The message isn't lost by waiting.
start_stalled
timeout 20 head -n 1 errors | tr -d '\0' > message
grep -qx "role-ledger: \"folder\": it's a folder" message
finish 1 'All feeds: 20000 applied, 0 out of date, 0 malformed'
