// Simulated runs of several feeds at once, beside the display.
import clock { FakeClock }
import sim
import system { FakeDisk, FakeStdin, FakeStdout }
import ./approach { Miles }
import ./board { Board }
import ./feed { Counts }
import ./ledger { Ledger }
import ./model {
  Distance, Line, Lines, Model, Named, Step, Vessel, Watch, feed_text, figures_text, ids,
}
import ./pairs { Minutes }

with Fs, Disk, FileInfo, FileControl = FakeDisk.new()
with Stdin = FakeStdin.new([]), Stdout, Console = FakeStdout.new()

// A line of a vessel's table names another vessel, and their situation with any figures.
data Role { vessel: Text, label: Text, other: Text, situation: Text }

fn roles_in_ledger() -> Set<Role> {
  board = Board.snapshot()
  var roles = Set<Role>()
  for vessel, _ in board.fleet.tracks {
    for row in board.tables.rows(vessel, board.fleet.lost) {
      (other, ruling) = (row.other, row.pair.ruling)
      situation = ruling.situation.label + figures_text(row.pair.figures)
      role = Role { vessel, label: "gives way to", other, situation }
      if ruling.gives_way() { roles.add(role) }
      if ruling.is_owed_way() { roles.add(Role { ..role, label: "owed way by" }) }
    }
  }

  roles
}

// The ledger has just the tracks, the lost vessels and the mirrored roles that the model has, after
// the same reports in the same order.
fn is_consistent(distance: Miles, watch: Minutes?, hampered: [Vessel]) -> Bool {
  var expected = Model.new(distance, watch, hampered), roles = Set<Role>()
  for call in Board.accept.calls { _ = expected.hear(call.args.report) }
  for own, _ in expected.tracks {
    for other, _ in expected.tracks {
      why = expected.duty(own, other) else continue
      situation = why.label + expected.figures_of(own, other)
      roles.add(Role { vessel: own, label: "gives way to", other, situation })
      roles.add(Role { vessel: other, label: "owed way by", other: own, situation })
    }
  }

  board = Board.snapshot()
  board.fleet.tracks == expected.tracks
    and board.fleet.lost == expected.lost
    and roles_in_ledger() == roles
}

// Reads the output as an officer would, keeping the newest table of each vessel. Returns their
// roles and who is lost. At the end of each update, it checks that the roles are mirrored with the
// same figures, and that each row agrees with the heading of the vessel that it names.
fn read_display(output: Str) -> (Set<Role>, Set<Text>) {
  var seen = Map<Role, Bool>(), lost = Set<Text>(), vessel = ""
  for line in output.lines() {
    if line.trim().cut(':') is (label, some(entries)) and line.starts_with("  ") {
      for entry in entries.trim().trim_suffix(")").split_text("), ") {
        (other, some(bracketed)) = entry.cut_text(" (") else panic("no situation in {line}")
        role = Role { vessel, label, other, situation: bracketed.trim_suffix(", lost") }
        seen[role] = bracketed.ends_with(", lost")
      }
    } else if line.cut(',') is (name, some(_)) {
      vessel = name
      seen.retain((role, _) => role.vessel != vessel)
      if line.ends_with(", lost") { lost.add(vessel) } else { lost.swap_remove(vessel) }
    } else if line.is_empty() {
      for role, is_marked_lost in seen {
        opposite = if role.label == "gives way to" { "owed way by" } else { "gives way to" }
        expect seen.has(Role { ..role, vessel: role.other, label: opposite, other: role.vessel })
        expect is_marked_lost == lost.has(role.other)
      }
    }
  }

  (Set.of(seen.keys()), lost)
}

// Runs two files and a pipe in many orders, checking the ledger at every step.
fn check_run(
  first: [Line],
  second: [Line],
  piped: [Line],
  distance: Miles,
  watch: Minutes? = none,
  hampered: [Vessel] = [],
) {
  Fs.files["first"] = feed_text(first)
  Fs.files["second"] = feed_text(second)
  for at, line in piped { Stdin.after(1ms * at, line.text()) }
  var feeds = Feeds.new()
  feeds.open("first", "first")
  feeds.open("-", none)
  feeds.open("second", "second")

  outcomes = sim.always(
    () => is_consistent(distance, watch, hampered),
    () => simulate(only: [], () => feeds.follow()),
  )

  for at, lines in [first, piped, second] {
    counts = outcomes[at].counts
    expect counts.malformed == lines.count(line => line.is_malformed)
    expect counts.applied + counts.out_of_date == lines.count(line => not line.is_malformed)
  }

  tracks = Board.snapshot().fleet.tracks
  for vessel in Vessel.all {
    sound = (first + second + piped).filter(line => line.vessel == vessel and not line.is_malformed)
    expect tracks.get(vessel.name)?.time == sound.map(line => line.time()).max()
  }

  expect read_display(Stdout.out.utf8_lossy()) == (roles_in_ledger(), Board.snapshot().fleet.lost)
}

data Drawn { first: Lines, second: Lines, piped: Lines, distance: Distance }

fn check_drawn_run(drawn: Drawn, watch: Minutes? = none, hampered: [Vessel] = []) {
  with Board = Ledger.new(drawn.distance.miles, watch, ids(hampered)) {
    check_run(drawn.first, drawn.second, drawn.piped, drawn.distance.miles, watch, hampered)
  }
}

// A test is given only so many runs, so each mode has its own.
test "roles are mirrored at every step of any run" (drawn: Drawn) { check_drawn_run(drawn) }

test "roles, figures and lost vessels agree at every step of any watched run" (
  drawn: Drawn,
  mode: Watch,
) {
  check_drawn_run(drawn, mode.minutes)
}

test "roles are mirrored at every step of any run with hampered vessels" (
  drawn: Drawn,
  mode: Watch?,
  hampered: Named,
) {
  check_drawn_run(drawn, mode?.minutes, hampered)
}

// Reports of one vessel as she turns right round on the spot.
fn turning(vessel: Vessel, north: Step, east: Step) -> List<Line> {
  steps: List<Step> = [0, 1, 2, 3]
  steps.map(step => Line { vessel, second: step, north, east, heading: step })
}

test "roles are mirrored at every step while three close vessels turn"
    with Board = Ledger.new(1.0) {
  check_run(turning(:a, 0, 0), turning(:b, 1, 0), turning(:c, 0, 1) + turning(:a, 1, 1), 1.0)
  expect not roles_in_ledger().is_empty()
}

test "a vessel is lost and comes back while other feeds report" with Board = Ledger.new(2.0, 720) {
  // These two are slow, so that they're still close after the silence.
  first = Line { vessel: :a, second: 0, north: 0, east: 0, heading: 0, is_slow: true }
  second = Line { ..first, vessel: :c, east: 1 }
  ahead = [first, Line { ..first, second: 1, is_much_later: true }]
  behind = [second, Line { ..second, second: 2, is_much_later: true }]
  check_run(ahead, behind, turning(:b, 1, 0), 2.0, 720)
  expect Stdout.out.contains("\nc, last report 1970-01-01T00:00:00.000Z, lost\n  ")
  expect not Board.snapshot().fleet.lost.has("c")
}

test "an overtaking is held at every step while another feed reports" with Board = Ledger.new(1.0) {
  slow = Line { vessel: :a, second: 0, north: 1, east: 0, heading: 0 }
  astern = Line { ..slow, vessel: :c, north: 0 }
  to_starboard = Line { ..astern, second: 1, north: 1, east: 1, heading: 3 }
  check_run([slow], [astern, to_starboard], [Line { ..slow, vessel: :b, north: 3, east: 3 }], 1.0)
  expect roles_in_ledger()
    .has(Role { vessel: "c", label: "gives way to", other: "a", situation: "overtaking" })
}

// How far a line's time is ahead of the clock.
table Lead     | time: Duration | is_believed: Bool {
  long_past    | -24h * 20_000  | true
  just_now     | 0s             | true
  at_limit     | 5m             | true
  beyond_limit | 5m + 1us       | false
  centuries    | 24h * 70_000   | false
}

type Dated = List<(Vessel, Lead)> where it.size <= 6

// Reads the lines from a file or from a pipe, into a ledger of their own.
fn read_dated(lines: [(Vessel, Lead)], is_piped: Bool) -> (Ledger, Counts) {
  text =
    lines.map(((vessel, lead)) => "{Clock.now() + lead.time} {vessel.name} 0 0 0.0 10.0\n").join("")
  if is_piped { Stdin.input = text.into_bytes() } else { Fs.files["dated"] = text.into_bytes() }
  var feeds = Feeds.new()
  if is_piped { feeds.open("-", none) } else { feeds.open("dated", "dated") }

  with Board = Ledger.new(1.0) {
    outcomes = feeds.follow()
    (Board.snapshot(), outcomes[0].counts)
  }
}

test "lines over 5 minutes ahead of the clock are counted, and change nothing else" (
  lines: Dated,
  is_piped: Bool,
) with Clock = FakeClock { frozen: true } {
  believed = lines.filter(line => line.1.is_believed)
  (board, counts) = read_dated(lines, is_piped)
  (expected_board, expected_counts) = read_dated(believed, is_piped: false)
  expect board == expected_board
  expect counts == Counts { ..expected_counts, malformed: lines.size - believed.size }
  expect expected_counts.malformed == 0
}
