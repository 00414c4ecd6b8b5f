# For the scripts that run the built program, $PROGRAM, in the background. This has no #! line, so
# that it isn't run as a test.

ledger=
trap 'kill $ledger 2> /dev/null || true' EXIT

# Starts the program with these arguments. Its output goes to the file `out`.
start() {
  : > out
  timeout -k 10 60 "$PROGRAM" "$@" > out &
  ledger=$!
}

# Writes line $2 to pipe $1, once or else $3 times. Fails if the program doesn't read them.
send() { timeout 20 sh -c 'yes "$1" | head -n "$2" > "$0"' "$1" "$2" "${3:-1}"; }

# Waits until a line of the output matches $1.
await() { timeout 20 sh -c 'until grep -q "$0" out; do sleep 0.01; done' "$1"; }

# Expects the run to end with exit code $1, and to have the other arguments as lines of its summary.
finish() {
  code=0
  wait "$ledger" || code=$?
  ledger=
  test "$code" = "$1"
  shift
  for line; do sed -n '/^== Summary/,$p' out | grep -qx "$line"; done
}

# Sends SIGTERM, and expects the run to end by it, with these lines in its summary.
terminate() {
  kill "$ledger"
  finish 143 "$@"
}
