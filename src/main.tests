// These tests run the real main on a simulated machine.
import server/scenarios { CommandResult, becomes_true, run_command, start_command }
import ./model { Distance, Line, Lines, Model, Named, Vessel, Watch, feed_text }
import ./report

const north = """
  2027-01-07T09:00:00Z ALDER 0 0 0.0 10.0
  2027-01-07T09:00:20Z ALDER 0 0 180.0
  2027-01-07T09:00:00Z DAMSON 1 1 45.0 8.0
  """

const south = """
  2027-01-07T09:00:00Z BIRCH 0.1 0.1 270.0 10.0
  2027-01-07T09:00:00Z CEDAR -0.05 0 0.0 14.0
  2027-01-07T08:59:00Z ALDER 0 0 180.0 10.0
  """

const both_updates = """
  == Update
  ALDER, last report 2027-01-07T09:00:00.000Z
    clear

  == Update
  DAMSON, last report 2027-01-07T09:00:00.000Z
    clear

  == Update
  ALDER, last report 2027-01-07T09:00:00.000Z
    gives way to: BIRCH (crossing)
  BIRCH, last report 2027-01-07T09:00:00.000Z
    owed way by:  ALDER (crossing)

  == Update
  ALDER, last report 2027-01-07T09:00:00.000Z
    gives way to: BIRCH (crossing)
    owed way by:  CEDAR (overtaking)
  BIRCH, last report 2027-01-07T09:00:00.000Z
    owed way by:  ALDER (crossing), CEDAR (crossing)
  CEDAR, last report 2027-01-07T09:00:00.000Z
    gives way to: ALDER (overtaking), BIRCH (crossing)


  """

const both_summary = """
  == Summary: 4 vessels, 3 pairs
  ALDER, last report 2027-01-07T09:00:00.000Z
    gives way to: BIRCH (crossing)
    owed way by:  CEDAR (overtaking)
  BIRCH, last report 2027-01-07T09:00:00.000Z
    owed way by:  ALDER (crossing), CEDAR (crossing)
  CEDAR, last report 2027-01-07T09:00:00.000Z
    gives way to: ALDER (overtaking), BIRCH (crossing)
  DAMSON, last report 2027-01-07T09:00:00.000Z
    clear

  Feed north: 2 applied, 0 out of date, 1 malformed
    first malformed: line 2: expected TIME VESSEL LATITUDE LONGITUDE COURSE SPEED
  Feed south: 2 applied, 1 out of date, 0 malformed
  All feeds: 4 applied, 1 out of date, 1 malformed

  """

// Runs a scene on a machine that has the tool and these files, by name and contents.
pub fn with_files(files: [(Str, [u8])], scene: fn()) {
  scenarios.run(main, autostart: false, files: files, scene)
}

fn with_tool(scene: fn()) {
  files: List<(Str, [u8])> = [
    ("north", north),
    ("south", south),
    ("odd", "2027-01-07T09:00:01Z A 0 0 0.0 0.0\n2027-01-07T09:00:03Z A 0 0 0.0 0.0\n"),
    ("even", "2027-01-07T09:00:02Z A 0 0 0.0 0.0\r\n2027-01-07T09:00:04Z A 0 0 0.0 0.0\r\n"),
    ("folder/file", ""),
  ]

  with_files(files, scene)
}

test "a replay shows each change, and then every table and every feed's counts" with scenarios {
  with_tool(() => {
    expect run_command("north south") == CommandResult { stdout: both_updates + both_summary }
  })
}

// The well-formed lines of two files as they're merged, each with the number of its file.
fn merged(first: [Line], second: [Line]) -> List<(Int, Line)> {
  var left = [first, second].map(lines => lines.filter(line => not line.is_malformed))
  var order = List<(Int, Line)>()
  while left.any(lines => not lines.is_empty()) {
    is_first =
      left[1].is_empty() or (left[0].first() is some(line) and line.time() <= left[1][0].time())
    file = if is_first { 0 } else { 1 }
    order.push((file, left[file].remove(0)))
  }

  order
}

// All that a replay of the files feed0 and feed1 has to print.
fn replay(
  first: [Line],
  second: [Line],
  distance: Miles,
  minutes: Minutes? = none,
  hampered: [Vessel] = [],
) -> Text {
  var now = Model.new(distance, minutes, hampered), text = "", applied = [0, 0], ignored = [0, 0]
  for (file, line) in merged(first, second) {
    before = now
    if now.hear(report.parse(line.text())) { applied[file] += 1 } else { ignored[file] += 1 }
    changed = now.tables_since(before)
    if not changed.is_empty() { text.add("== Update\n{changed}\n") }
  }

  vessels = now.tracks.size.with_noun("vessel", "vessels")
  text.add("== Summary: {vessels}, {now.pair_count().with_noun("pair", "pairs")}\n")
  text.add("{now.tables_since(Model.new(distance, minutes, hampered))}\n")
  for file, lines in [first, second] {
    bad = lines.count(line => line.is_malformed)
    text.add(
      "Feed feed{file}: {applied[file]} applied, {ignored[file]} out of date, {bad} malformed\n"
    )
    if lines.find_where(line => line.is_malformed) is some(at) {
      text.add("  first malformed: line {at + 1}: {lines[at].fault.reason.message}\n")
    }
  }

  all_bad = (first + second).count(line => line.is_malformed)
  text + "All feeds: {applied.sum()} applied, {ignored.sum()} out of date, {all_bad} malformed\n"
}

test "a replay prints just what the model does" (first: Lines, second: Lines, distance: Distance)
    with scenarios {
  with_tool(() => {
    scenarios.write_file("feed0", feed_text(first))
    scenarios.write_file("feed1", feed_text(second))
    expect run_command("-d {distance.miles} feed0 feed1")
      == CommandResult { stdout: replay(first, second, distance.miles) }
  })
}

test "a replay with --watch prints just what the model does" (
  first: Lines,
  second: Lines,
  distance: Distance,
  mode: Watch,
) with scenarios {
  with_tool(() => {
    scenarios.write_file("feed0", feed_text(first))
    scenarios.write_file("feed1", feed_text(second))
    expect run_command("-d {distance.miles} --watch {mode.minutes} feed0 feed1")
      == CommandResult { stdout: replay(first, second, distance.miles, mode.minutes) }
  })
}

test "a replay with --hampered prints just what the model does" (
  first: Lines,
  second: Lines,
  distance: Distance,
  mode: Watch?,
  hampered: Named,
) with scenarios {
  var options = hampered.map(vessel => "--hampered {vessel.name}")
  if mode is some(watch) { options.push("--watch {watch.minutes}") }
  with_tool(() => {
    scenarios.write_file("feed0", feed_text(first))
    scenarios.write_file("feed1", feed_text(second))
    expect run_command("-d {distance.miles} {options.join(" ")} feed0 feed1")
      == CommandResult { stdout: replay(first, second, distance.miles, mode?.minutes, hampered) }
  })
}

test "files are merged in order of time" with scenarios {
  with_tool(() => {
    expect run_command("even odd").stdout
      .ends_with("All feeds: 4 applied, 0 out of date, 0 malformed\n")
  })
}

test "the distance decides which pairs have roles" with scenarios {
  with_tool(() => {
    expect run_command("--distance 0.1 north south").stdout
      .contains("== Summary: 4 vessels, 2 pairs\n")
  })
}

test "the distance is 1 mile unless it's set" with scenarios {
  with_tool(() => {
    // B is 0.996 miles north of A, and C is 1.002 miles south. All three keep station.
    input = """
      2027-01-07T09:00:00Z A 0 0 0.0 10.0
      2027-01-07T09:00:00Z B 0.0166 0 0.0 10.0
      2027-01-07T09:00:00Z C -0.0167 0 0.0 10.0
      """
    expect run_command("-", input: input).stdout.contains("== Summary: 3 vessels, 1 pair\n")
  })
}

test "a feed that fails is reported, and the others are still read" with scenarios {
  with_tool(() => {
    result = run_command("folder odd")
    expect result.exit_code == 1 and result.stderr == "role-ledger: \"folder\": it's a folder\n"
    expect result.stdout.contains("  failed: \"folder\": it's a folder\nFeed odd: 2 applied")
  })
}

test "a wrong command line is refused before anything is read" with scenarios {
  with_tool(() => {
    expect run_command("north x")
      == CommandResult { exit_code: 2, stderr: "role-ledger: \"x\": no such file or folder\n" }
    expect run_command(each("", "-d 0 north", "-d nan north", "-d inf north")).exit_code == 2
  })
}

test "--watch takes a whole number of minutes from 1 to 720" with scenarios {
  with_tool(() => {
    expect run_command("north --watch {each(1, 720)}").exit_code == 0
    refused = run_command("north --watch {each("0", "721", "-1", "1.5", "20.0", "20m", "x", "")}")
    expect refused.exit_code == 2 and refused.stdout == "" and refused.stderr.contains("watch")
  })
}

test "--hampered takes one id, as in a feed" with scenarios {
  with_tool(() => {
    wrong = each("ALDER,BIRCH", "'ALDER BIRCH'", "' ALDER'", "''", "ÅLDER", "A.1", "--watch=5", "")
    refused = run_command("north --hampered {wrong}")
    expect refused.exit_code == 2 and refused.stdout == "" and refused.stderr.contains("hampered")
  })
}

test "naming a vessel that never reports changes nothing" with scenarios {
  with_tool(() => {
    expect run_command("--hampered {each("GHOST", "alder", "ALDE")} north south")
      == CommandResult { stdout: both_updates + both_summary }
  })
}

test "a quarter wider than the largest distance is no trouble" with scenarios {
  with_tool(() => {
    expect run_command("-d 1.7e308 --watch 1 north south").stdout
      .contains("== Summary: 4 vessels, 6 pairs\n")
  })
}

test "a feed can't be named twice" with scenarios {
  with_tool(() => {
    expect run_command("- north -")
      == CommandResult { exit_code: 2, stderr: "role-ledger: the feed - is named twice\n" }
    expect run_command("north south ./north").exit_code == 2
  })
}

test "a pipe is read beside the files, until it ends" with scenarios {
  with_tool(() => {
    process = start_command("- odd")
    expect process.wait_for_exit(1h) is none
    process.type_text("2027-01-07T09:00:02Z A 0 0 0.0 0.0\n2027-01-07T09:00:05Z A 0 0 0.0 1")
    process.close_input()
    expect process.wait_for_exit(1m) == 0
    expect process.stdout().contains("Feed -: 0 applied, 1 out of date, 1 malformed\n")
  })
}

// A report with spaces after it, so that it has this many bytes with its newline.
fn padded_line(vessel: Str, size: Size) -> Text {
  "2027-01-07T09:00:00Z {vessel} 0 0 0.0 0.0".pad_end(size - 1) + "\n"
}

test "a line that's too long counts once as malformed, and the next is read" with scenarios {
  with_tool(() => {
    too_long = padded_line("B", each(65_537, 200_000))
    input = padded_line("A", 65_536) + too_long + padded_line("C", 40) + "x".repeat(70_000)
    scenarios.write_file("long", input)
    feed = each("long", "-")
    output = run_command(feed, input: input).stdout
    expect output.contains("Feed {feed}: 2 applied, 0 out of date, 2 malformed\n")
    expect output.contains("  first malformed: line 2: the line is longer than 64 KiB\n")
    expect output.contains("\nC, last report") and not output.contains("\nB, last report")
  })
}

test "tables are shown as they change, while a feed is still open" with scenarios {
  with_tool(() => {
    process = start_command("- north")
    expect becomes_true(1s, () => process.stdout().contains("DAMSON"))
    process.type_text("2027-01-07T09:00:00Z BIRCH 0.1 0.1 270.0 10.0\n")
    expect becomes_true(1s, () => process.stdout().ends_with("owed way by:  ALDER (crossing)\n\n"))

    // A report that changes no role prints nothing.
    shown = process.stdout()
    process.type_text("2027-01-07T09:00:01Z BIRCH 0.1 0.1 270.0 10.0\n")
    expect process.wait_for_exit(1m) is none and process.stdout() == shown

    process.type_text("2027-01-07T09:00:02Z BIRCH 0.1 0.1 90.0 10.0\n")
    cleared = """
      == Update
      ALDER, last report 2027-01-07T09:00:00.000Z
        clear
      BIRCH, last report 2027-01-07T09:00:02.000Z
        clear


      """
    expect becomes_true(1s, () => process.stdout() == shown + cleared)
  })
}

test "an overtaking that begins with no change of roles prints nothing" with scenarios {
  with_tool(() => {
    process = start_command("-")
    process.type_text(
      "2027-01-07T09:00:00Z B 0 0 0.0 15.0\n2027-01-07T09:00:00Z A -0.01 0 0.0 5.0\n"
    )
    expect becomes_true(1s, () => process.stdout().ends_with("owed way by:  A (overtaking)\n\n"))

    shown = process.stdout()
    process.type_text("2027-01-07T09:00:01Z A -0.01 0 0.0 20.0\n")
    expect process.wait_for_exit(1m) is none and process.stdout() == shown

    // It has begun all the same, so A doesn't stand on when she comes from B's starboard side.
    process.type_text("2027-01-07T09:00:02Z A 0.005 0.005 270.0 20.0\n")
    expect process.wait_for_exit(1m) is none and process.stdout() == shown
  })
}

test "Ctrl-C ends the feeds, drops half a line and still writes the summary" with scenarios {
  with_tool(() => {
    process = start_command("-")
    process.type_text("2027-01-07T09:00:00Z A 0 0 0.0 0.0\n2027-01-07T09:00:00Z B 0 0")
    expect becomes_true(1s, () => process.stdout().contains("clear"))
    process.signal(:int)
    expect process.wait_for_exit(1s) == 130 and process.stderr() == ""
    expect process.stdout().ends_with("All feeds: 1 applied, 0 out of date, 0 malformed\n")
  })
}

test "output that can't be written is reported" with scenarios {
  with_tool(() => {
    process = start_command(each("north", "north -"))
    process.close_output()
    expect process.wait_for_exit(1m) == 3
  })
}

// Runs the tool on these files, by name and contents, and expects just this output.
fn expect_replay(files: [(Str, [u8])], printed: Str, options: Str = "") {
  scenarios.run(main, autostart: false, files: files, () => {
    expect run_command("{options} {files.map(file => file.0).join(" ")}")
      == CommandResult { stdout: printed }
  })
}

test "a line that's dated in the future doesn't hide its vessel" with scenarios {
  north_lines = """
    2025-03-01T09:00:00Z ALDER 50.00 -1.00 180.0 10.0
    2205-03-01T09:00:10Z ALDER 50.00 -1.00 180.0 10.0
    2025-03-01T09:01:00Z BIRCH 50.05 -0.92 270.0 10.0
    2025-03-01T09:02:00Z ALDER 50.00 -1.00 000.0 10.0
    """
  printed = """
    == Update
    ALDER, last report 2025-03-01T09:00:00.000Z
      clear

    == Update
    BIRCH, last report 2025-03-01T09:01:00.000Z
      clear

    == Update
    ALDER, last report 2025-03-01T09:02:00.000Z
      gives way to: BIRCH (crossing)
    BIRCH, last report 2025-03-01T09:01:00.000Z
      owed way by:  ALDER (crossing)

    == Summary: 2 vessels, 1 pair
    ALDER, last report 2025-03-01T09:02:00.000Z
      gives way to: BIRCH (crossing)
    BIRCH, last report 2025-03-01T09:01:00.000Z
      owed way by:  ALDER (crossing)

    Feed north.txt: 3 applied, 0 out of date, 1 malformed
      first malformed: line 2: the time is in the future
    All feeds: 3 applied, 0 out of date, 1 malformed

    """
  expect_replay([("north.txt", north_lines)], printed)
}

test "a future date keeps no file back, and isn't the reason if there's another" with scenarios {
  north_lines = """
    2205-03-01T09:00:00Z GHOST 50.02 -1.00 180.0 10.0
    2025-03-01T09:00:00Z ALDER 50.00 -1.00 000.0 10.0
    """
  south_lines = """
    2205-03-01T09:00:00Z BIRCH 50.05 -0.92 360.0 10.0
    2025-03-01T09:00:05Z BIRCH 50.05 -0.92 270.0 10.0
    2025-03-01T09:00:30Z ALDER 50.0014 -1.00 000.0 10.0
    """
  printed = """
    == Update
    ALDER, last report 2025-03-01T09:00:00.000Z
      clear

    == Update
    ALDER, last report 2025-03-01T09:00:00.000Z
      gives way to: BIRCH (crossing)
    BIRCH, last report 2025-03-01T09:00:05.000Z
      owed way by:  ALDER (crossing)

    == Summary: 2 vessels, 1 pair
    ALDER, last report 2025-03-01T09:00:30.000Z
      gives way to: BIRCH (crossing)
    BIRCH, last report 2025-03-01T09:00:05.000Z
      owed way by:  ALDER (crossing)

    Feed north.txt: 1 applied, 0 out of date, 1 malformed
      first malformed: line 1: the time is in the future
    Feed south.txt: 2 applied, 0 out of date, 1 malformed
      first malformed: line 1: the course isn't from 0.0 to 359.9, with one decimal place
    All feeds: 3 applied, 0 out of date, 2 malformed

    """
  expect_replay([("north.txt", north_lines), ("south.txt", south_lines)], printed)
}

test "a pipe's line is judged by the clock when it comes, however long the wait" with scenarios {
  with_tool(() => {
    process = start_command("-")
    due = Clock.now() + 1h
    process.type_text("{due} EARLY 0 0 0.0 10.0\n")
    expect process.wait_for_exit(1h) is none

    process.type_text("{due} TIMELY 0 0 0.0 10.0\n")
    process.close_input()
    expect process.wait_for_exit(1m) == 0
    expect process.stdout().contains("== Summary: 1 vessel, 0 pairs\nTIMELY, ")
    expect process.stdout().contains("  first malformed: line 1: the time is in the future\n")
  })
}
