#!/bin/sh
# Runs the built program, $PROGRAM, on named pipes. One of them stays silent meanwhile.
set -eu
. "$(dirname "$0")/helpers.sh"

alder='2027-01-07T09:00:00Z ALDER 50.0 -1.0 000.0 10.0'
mkfifo silent busy

# This is far more than a pipe holds, so it only ends if the program reads past the silent one.
start silent busy
send busy "$alder" 20000
send silent '2027-01-07T09:00:00Z BIRCH 50.1 -1.0 180.0 10.0'
finish 0 '== Summary: 2 vessels, 1 pair' 'All feeds: 20001 applied, 0 out of date, 0 malformed'

# A receiver that's silent, or that never ends its line, holds up neither another feed nor a signal.
for endless in silent /dev/zero; do
  start "$endless" busy
  send busy "$alder"
  await ALDER
  terminate 'All feeds: 1 applied, 0 out of date, 0 malformed'
  if grep failed out; then exit 1; fi
done
