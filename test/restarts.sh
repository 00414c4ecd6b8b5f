#!/bin/sh
# Runs the built program, $PROGRAM, on named pipes whose writers come and go.
set -eu
. "$(dirname "$0")/helpers.sh"

mkfifo north south pipe4 pipe5 pipe6

# A receiver that restarts is heard again. The pause lets the program see that it has left.
start north south
exec 4> south
echo '2025-03-01T09:00:00Z ALDER 50.00 -1.00 180.0 10.0' > north
echo '2025-03-01T09:00:05Z BIRCH 50.05 -0.92 270.0 10.0' >&4
await ALDER
await BIRCH
sleep 0.5
echo '2025-03-01T09:00:30Z ALDER 50.00 -1.00 000.0 10.0' > north
await 'gives way to: BIRCH'
exec 4>&-
finish 0 '  gives way to: BIRCH (crossing)' 'Feed north: 2 applied, 0 out of date, 0 malformed'

# A lone pipe ends with its writer.
start north
echo '2025-03-01T09:00:00Z ALDER 50.00 -1.00 180.0 10.0' > north
finish 0 'Feed north: 1 applied, 0 out of date, 0 malformed'

# No line is lost, and no writer killed, however fast they come. The last is cut off.
start north south
exec 4> south
for _ in $(seq 5000); do echo '2025-03-01T09:00:00Z ALDER 50.0 -1.0 000.0 10.0' > north; done
printf '2025-03-01T09:00:00Z ALDER 50.0 -1.0 000.0 1' > north
exec 4>&-
finish 0 'Feed north: 5000 applied, 0 out of date, 1 malformed' '  first malformed: line 5001: .*'

# A pipe that has been removed just ends, and a file that takes its name isn't read.
echo junk > junk
for replace in : 'cp junk gone'; do
  mkfifo gone
  start gone south
  exec 4> south 5> gone
  rm gone
  $replace
  printf '2025-03-01T09:00:00Z ALDER 50.0 -1.0 000.0 10.0' >&5
  exec 5>&-
  await ALDER
  exec 4>&-
  finish 0 'Feed gone: 1 applied, 0 out of date, 0 malformed'
done

# Pipes with no writer, named or not, take under a second of processor time while another goes on.
sleep 3 > south &
: > north &
: | (ulimit -t 1; exec timeout 100 "$PROGRAM" north south /dev/stdin > out)

# Draws a run, as commands, in which writers on descriptors 4 to 6 come, write and leave. A line may
# lack its ending, if it's its writer's last. Some pipe has a writer until the end, and a silent one
# stays until the program has shown that it's still there.
draw_run() {
  awk -v seed="$1" 'function send(fd, ending) {
    printf "printf \"2025-03-01T09:00:00Z V%d 50.0 -1.0 000.0 0.0%s\" >&%d\n", ++sent, ending, fd
    lines[fd]++
  }
  function arrive(fd, way) { printf "exec %d%s pipe%d\n", fd, way, fd; is_open[fd] = 1; writers++ }
  function leave(fd) {
    printf "exec %d>&-\n", fd; is_open[fd] = 0; writers--
    heard -= was_heard[fd]; was_heard[fd] = 0
  }
  BEGIN {
    srand(seed)
    for (fd = 4; fd <= 6; fd++) arrive(fd, ">")
    for (step = 0; step < 60; step++) {
      fd = 4 + int(rand() * 3)
      choice = rand()
      if (!is_open[fd]) {
        arrive(fd, "<>")  # With ">", this would hang if the program had ended.
      } else if (choice < 0.3 || writers == 1 || !heard) {
        send(fd, "\\n"); printf "await ^V%d,\n", sent
        heard += !was_heard[fd]; was_heard[fd] = 1
      } else if (choice < 0.6) {
        send(fd, ""); leave(fd); printf "await ^V%d,\n", sent
      } else {
        leave(fd); print "sleep 0.03"
      }
    }

    printf "exec 4>&- 5>&- 6>&-\nfinish 0"
    for (fd = 4; fd <= 6; fd++)
      printf " \"Feed pipe%d: %d applied, 0 out of date, 0 malformed\"", fd, lines[fd]
    print ""
  }'
}

# Each line is heard at once and counted for its own feed, and the run ends with its last writer.
for seed in 1 2 3 4 5 6 7 8; do
  echo "run $seed"
  draw_run "$seed" > run
  start pipe4 pipe5 pipe6
  . ./run
done
