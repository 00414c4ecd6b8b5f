// These tests run the real main on a simulated machine. scenes/ has a file for each group of rules.
import server/scenarios { CommandResult, becomes_true, run_command, start_command }
import ./model { Distance, Line, Lines, Model, Named, Vessel, Watch, feed_text }
import ./report

const north = """
  2027-01-07T09:00:00Z ALDER 0 0 0.0 10.0
  2027-01-07T09:00:20Z ALDER 0 0 180.0
  2027-01-07T09:00:00Z DAMSON 1 1 45.0 8.0
  """

const south = """
  2027-01-07T09:00:00Z BIRCH 0.1 0.1 270.0 10.0
  2027-01-07T09:00:00Z CEDAR -0.05 0 0.0 14.0
  2027-01-07T08:59:00Z ALDER 0 0 180.0 10.0
  """

const both_updates = """
  == Update
  ALDER, last report 2027-01-07T09:00:00.000Z
    clear

  == Update
  DAMSON, last report 2027-01-07T09:00:00.000Z
    clear

  == Update
  ALDER, last report 2027-01-07T09:00:00.000Z
    gives way to: BIRCH (crossing)
  BIRCH, last report 2027-01-07T09:00:00.000Z
    owed way by:  ALDER (crossing)

  == Update
  ALDER, last report 2027-01-07T09:00:00.000Z
    gives way to: BIRCH (crossing)
    owed way by:  CEDAR (overtaking)
  BIRCH, last report 2027-01-07T09:00:00.000Z
    owed way by:  ALDER (crossing), CEDAR (crossing)
  CEDAR, last report 2027-01-07T09:00:00.000Z
    gives way to: ALDER (overtaking), BIRCH (crossing)


  """

const both_summary = """
  == Summary: 4 vessels, 3 pairs
  ALDER, last report 2027-01-07T09:00:00.000Z
    gives way to: BIRCH (crossing)
    owed way by:  CEDAR (overtaking)
  BIRCH, last report 2027-01-07T09:00:00.000Z
    owed way by:  ALDER (crossing), CEDAR (crossing)
  CEDAR, last report 2027-01-07T09:00:00.000Z
    gives way to: ALDER (overtaking), BIRCH (crossing)
  DAMSON, last report 2027-01-07T09:00:00.000Z
    clear

  Feed north: 2 applied, 0 out of date, 1 malformed
    first malformed: line 2: expected TIME VESSEL LATITUDE LONGITUDE COURSE SPEED
  Feed south: 2 applied, 1 out of date, 0 malformed
  All feeds: 4 applied, 1 out of date, 1 malformed

  """

// Runs a scene on a machine that has the tool and these files, by name and contents.
pub fn with_files(files: [(Str, [u8])], scene: fn()) {
  scenarios.run(main, autostart: false, files: files, scene)
}

// Runs a scene with the sample files.
pub fn with_tool(scene: fn()) {
  files: List<(Str, [u8])> = [
    ("north", north),
    ("south", south),
    ("odd", "2027-01-07T09:00:01Z A 0 0 0.0 0.0\n2027-01-07T09:00:03Z A 0 0 0.0 0.0\n"),
    ("even", "2027-01-07T09:00:02Z A 0 0 0.0 0.0\r\n2027-01-07T09:00:04Z A 0 0 0.0 0.0\r\n"),
    ("folder/file", ""),
  ]

  with_files(files, scene)
}

test "a replay shows each change, and then every table and every feed's counts" with scenarios {
  with_tool(() => {
    expect run_command("north south") == CommandResult { stdout: both_updates + both_summary }
  })
}

// The well-formed lines of two files as they're merged, each with the number of its file.
fn merged(first: [Line], second: [Line]) -> List<(Int, Line)> {
  var left = [first, second].map(lines => lines.filter(line => not line.is_malformed))
  var order = List<(Int, Line)>()
  while left.any(lines => not lines.is_empty()) {
    is_first =
      left[1].is_empty() or (left[0].first() is some(line) and line.time() <= left[1][0].time())
    file = if is_first { 0 } else { 1 }
    order.push((file, left[file].remove(0)))
  }

  order
}

data Drawn { first: Lines, second: Lines, distance: Distance }

// All that a replay of the files feed0 and feed1 has to print.
fn model_output(drawn: Drawn, minutes: Minutes?, hampered: [Vessel]) -> Text {
  (first, second, distance) = (drawn.first, drawn.second, drawn.distance.miles)
  var now = Model.new(distance, minutes, hampered), text = "", applied = [0, 0], ignored = [0, 0]
  for (file, line) in merged(first, second) {
    before = now
    if now.hear(report.parse(line.text())) { applied[file] += 1 } else { ignored[file] += 1 }
    changed = now.tables_since(before)
    if not changed.is_empty() { text.add("== Update\n{changed}\n") }
  }

  vessels = now.tracks.size.with_noun("vessel", "vessels")
  text.add("== Summary: {vessels}, {now.pair_count().with_noun("pair", "pairs")}\n")
  text.add("{now.tables_since(Model.new(distance, minutes, hampered))}\n")
  for file, lines in [first, second] {
    bad = lines.count(line => line.is_malformed)
    text.add(
      "Feed feed{file}: {applied[file]} applied, {ignored[file]} out of date, {bad} malformed\n"
    )
    if lines.find_where(line => line.is_malformed) is some(at) {
      text.add("  first malformed: line {at + 1}: {lines[at].fault.reason.message}\n")
    }
  }

  all_bad = (first + second).count(line => line.is_malformed)
  text + "All feeds: {applied.sum()} applied, {ignored.sum()} out of date, {all_bad} malformed\n"
}

fn check_replay(drawn: Drawn, minutes: Minutes? = none, hampered: [Vessel] = []) {
  var options = hampered.map(vessel => "--hampered {vessel.name}")
  if minutes is some(ahead) { options.push("--watch {ahead}") }
  with_files([], () => {
    scenarios.write_file("feed0", feed_text(drawn.first))
    scenarios.write_file("feed1", feed_text(drawn.second))
    expect run_command("-d {drawn.distance.miles} {options.join(" ")} feed0 feed1")
      == CommandResult { stdout: model_output(drawn, minutes, hampered) }
  })
}

// A test is given only so many runs, so each mode has its own.
test "a replay prints just what the model does" (drawn: Drawn) with scenarios {
  check_replay(drawn)
}

test "a replay with --watch prints just what the model does" (drawn: Drawn, mode: Watch)
    with scenarios {
  check_replay(drawn, mode.minutes)
}

test "a replay with --hampered prints just what the model does" (
  drawn: Drawn,
  mode: Watch?,
  hampered: Named,
) with scenarios {
  check_replay(drawn, mode?.minutes, hampered)
}

test "naming a vessel that never reports changes nothing" with scenarios {
  with_tool(() => {
    expect run_command("--hampered {each("GHOST", "alder", "ALDE")} north south")
      == CommandResult { stdout: both_updates + both_summary }
  })
}
