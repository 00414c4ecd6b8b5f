// Simulated runs of several feeds at once, beside the display.
import sim
import system { FakeDisk, FakeStdin, FakeStdout }
import ./approach
import ./display
import ./encounter
import ./ledger { Board, Ledger }

with Board = Ledger.new(1.0), Fs, Disk, FileInfo, FileControl = FakeDisk.new()
with Stdin = FakeStdin.new([]), Stdout, Console = FakeStdout.new()

// With so few vessels, spots and times, the feeds often report the same vessel, and pairs often
// begin, change and end.
type Vessel = a | b | c
type Step = Int where 0 <= it <= 3
data Line { vessel: Vessel, second: Step, north: Step, east: Step, heading: Step, is_cut: Bool }
type Lines = List<Line> where it.size <= 6

fn Line.time(self) -> Moment { Moment.from_seconds(@second) }

fn Line.text(self) -> Text {
  speed = if @is_cut { "1" } else { "{10 + Int(@vessel)}.0" }
  "{@time()} {@vessel.name} 0.0{@north} 0.0{@east} {@heading * 90}.0 {speed}\n"
}

fn feed_text(lines: [Line]) -> List<u8> { lines.map(line => line.text()).join("").into_bytes() }

// Every pair is mirrored, and has the roles that the latest tracks call for.
fn is_consistent() -> Bool {
  board = Board.snapshot()
  for own, own_track in board.tracks {
    for other, other_track in board.tracks {
      if own == other { continue }
      match (
        board.tables.ruling(own, other),
        board.tables.ruling(other, own),
        approach.assess(own_track, other_track, 1.0),
      ) {
        (none, none, none) => {}
        (some(ours), some(theirs), some(near)) => {
          fresh = encounter.classify(near.own_bearing, near.other_bearing)
          if ours.situation != theirs.situation { return false }
          if ours.gives_way() != theirs.is_owed_way() { return false }
          if not ours.is_held and ours != fresh { return false }
        }
        else => return false
      }
    }
  }

  true
}

// Reads the output as an officer would, keeping the newest table of each vessel. Returns them as
// (vessel, label, other) after checking, at the end of each update, that they're mirrored.
fn read_display(output: Str) -> Set<(Text, Text, Text)> {
  var seen = Set<(Text, Text, Text)>(), vessel = ""
  for line in output.lines() {
    if line.trim().cut(':') is (label, some(others)) and line.starts_with("  ") {
      for other in others.split(',') { seen.add((vessel, label, other.trim().cut(' ').0)) }
    } else if line.cut(',') is (name, some(_)) {
      vessel = name
      seen.retain(row => row.0 != vessel)
    } else if line.is_empty() {
      for (own, label, other) in seen {
        opposite = if label == "gives way to" { "owed way by" } else { "gives way to" }
        expect seen.has((other, opposite, own))
      }
    }
  }

  seen
}

fn roles_in_ledger() -> Set<(Text, Text, Text)> {
  board = Board.snapshot()
  var roles = Set<(Text, Text, Text)>()
  for vessel, _ in board.tracks {
    for (other, ruling) in board.tables.rows(vessel) {
      if ruling.gives_way() { roles.add((vessel, "gives way to", other)) }
      if ruling.is_owed_way() { roles.add((vessel, "owed way by", other)) }
    }
  }

  roles
}

// Runs two files and a pipe in many orders, checking the ledger at every step.
fn check_run(first: [Line], second: [Line], piped: [Line]) {
  Fs.files["first"] = feed_text(first)
  Fs.files["second"] = feed_text(second)
  for at, line in piped { Stdin.after(1ms * at, line.text()) }
  var feeds = Feeds.new()
  feeds.open("first", "first")
  feeds.open("-", none)
  feeds.open("second", "second")

  (outcomes, _) = sim.always(
    is_consistent,
    () => simulate(
      only: [],
      () => tasks.all(() => {
        ended = feeds.read_all()
        tasks.cancel_siblings()
        ended
      }, display.show_updates),
    ),
  )

  for at, lines in [first, piped, second] {
    counts = outcomes[at].counts
    expect counts.malformed == lines.count(line => line.is_cut)
    expect counts.applied + counts.out_of_date == lines.count(line => not line.is_cut)
  }

  tracks = Board.snapshot().tracks
  for vessel in Vessel.all {
    whole = (first + second + piped).filter(line => line.vessel == vessel and not line.is_cut)
    expect tracks.get(vessel.name)?.time == whole.map(line => line.time()).max()
  }

  expect read_display(Stdout.out.utf8_lossy()) == roles_in_ledger()
}

test "roles are mirrored at every step of any run" (first: Lines, second: Lines, piped: Lines) {
  check_run(first, second, piped)
}

// Reports of one vessel as she turns right round on the spot.
fn turning(vessel: Vessel, north: Step, east: Step) -> List<Line> {
  steps: List<Step> = [0, 1, 2, 3]
  steps.map(step => Line { vessel, second: step, north, east, heading: step, is_cut: false })
}

test "roles are mirrored at every step while three close vessels turn" {
  check_run(turning(:a, 0, 0), turning(:b, 1, 0), turning(:c, 0, 1) + turning(:a, 1, 1))
  expect not roles_in_ledger().is_empty()
}
