// Which lines are reports, and how the others are counted.
import server/scenarios { CommandResult, run_command, start_command }
import /src/main { with_files, with_tool }
import ./replays { expect_replay }

test "a line may have a byte-order mark, tabs, spaces, any time zone and any ending"
    with scenarios {
  north = "\u{feff}2025-03-01T10:00:00+01:00\tALDER\t50.00\t-1.00\t000.0\t10.0\r\n"
    + "  2025-03-01T09:00:05.250Z  BIRCH 50.05 -0.92 270.0 10.0"
  printed = """
    == Update
    ALDER, last report 2025-03-01T09:00:00.000Z
      clear

    == Update
    ALDER, last report 2025-03-01T09:00:00.000Z
      gives way to: BIRCH (crossing)
    BIRCH, last report 2025-03-01T09:00:05.250Z
      owed way by:  ALDER (crossing)

    == Summary: 2 vessels, 1 pair
    ALDER, last report 2025-03-01T09:00:00.000Z
      gives way to: BIRCH (crossing)
    BIRCH, last report 2025-03-01T09:00:05.250Z
      owed way by:  ALDER (crossing)

    Feed north.txt: 2 applied, 0 out of date, 0 malformed
    All feeds: 2 applied, 0 out of date, 0 malformed

    """
  with_files([("north.txt", north)], () => {
    expect run_command("north.txt") == CommandResult { stdout: printed }
  })
}

test "a line that's blank, out of range or cut off is counted, and changes nothing" with scenarios {
  expect_replay("", [
    :report("09:00:00 ALDER 50.00 -1.00 000.0 10.0"),
    :malformed("", "expected TIME VESSEL LATITUDE LONGITUDE COURSE SPEED"),
    :malformed(
      "2025-03-01T09:00:10Z ALDER 90.1 -1.00 180.0 10.0",
      "the latitude isn't from -90 to 90",
    ),
    :file("empty.txt"),
    :file("south.txt"),
    :report("09:00:05 BIRCH 50.05 -0.92 270.0 10.0"),
    :gives_way("ALDER", "BIRCH", "crossing"),
    :malformed(
      "2025-03-01T09:00:20Z BIRCH 50.05 -0.92 090.0 1",
      "the speed isn't 0.0 or more, with one decimal place",
    ),
  ])
}

// A report with spaces after it, so that it has this many bytes with its newline.
fn padded_line(vessel: Str, size: Size) -> Text {
  "2027-01-07T09:00:00Z {vessel} 0 0 0.0 0.0".pad_end(size - 1) + "\n"
}

test "a line that's too long counts once as malformed, and the next is read" with scenarios {
  with_tool(() => {
    too_long = padded_line("B", each(65_537, 200_000))
    input = padded_line("A", 65_536) + too_long + padded_line("C", 40) + "x".repeat(70_000)
    scenarios.write_file("long", input)
    feed = each("long", "-")
    output = run_command(feed, input: input).stdout
    expect output.contains("Feed {feed}: 2 applied, 0 out of date, 2 malformed\n")
    expect output.contains("  first malformed: line 2: the line is longer than 64 KiB\n")
    expect output.contains("\nC, last report") and not output.contains("\nB, last report")
  })
}

const in_future = "the time is in the future"

test "a line that's dated in the future doesn't hide its vessel" with scenarios {
  expect_replay("", [
    :report("09:00:00 ALDER 50.00 -1.00 180.0 10.0"),
    :malformed("2205-03-01T09:00:10Z ALDER 50.00 -1.00 180.0 10.0", in_future),
    :report("09:01:00 BIRCH 50.05 -0.92 270.0 10.0"),
    :report("09:02:00 ALDER 50.00 -1.00 000.0 10.0"),
    :gives_way("ALDER", "BIRCH", "crossing"),
  ])
}

test "a future date keeps no file back, and isn't the reason if there's another" with scenarios {
  expect_replay("", [
    :malformed("2205-03-01T09:00:00Z GHOST 50.02 -1.00 180.0 10.0", in_future),
    :report("09:00:00 ALDER 50.00 -1.00 000.0 10.0"),
    :file("south.txt"),
    :malformed(
      "2205-03-01T09:00:00Z BIRCH 50.05 -0.92 360.0 10.0",
      "the course isn't from 0.0 to 359.9, with one decimal place",
    ),
    :report("09:00:05 BIRCH 50.05 -0.92 270.0 10.0"),
    :gives_way("ALDER", "BIRCH", "crossing"),
    :report("09:00:30 ALDER 50.0014 -1.00 000.0 10.0"),
  ])
}

test "a pipe's line is judged by the clock when it comes, however long the wait" with scenarios {
  with_tool(() => {
    process = start_command("-")
    due = Clock.now() + 1h
    process.type_text("{due} EARLY 0 0 0.0 10.0\n")
    expect process.wait_for_exit(1h) is none

    process.type_text("{due} TIMELY 0 0 0.0 10.0\n")
    process.close_input()
    expect process.wait_for_exit(1m) == 0
    expect process.stdout().contains("== Summary: 1 vessel, 0 pairs\nTIMELY, ")
    expect process.stdout().contains("  first malformed: line 1: the time is in the future\n")
  })
}
