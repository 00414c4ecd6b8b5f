// How several feeds are read together, and how a run ends. test/ has the named pipes.
import server/scenarios { CommandResult, becomes_true, run_command, start_command }
import /src/main { with_files, with_tool }
import ./replays { expect_replay }

test "files are merged in order of time" with scenarios {
  with_tool(() => {
    expect run_command("even odd").stdout
      .ends_with("All feeds: 4 applied, 0 out of date, 0 malformed\n")
  })
}

test "a tie goes to the file named first, and the later report replaces it" with scenarios {
  expect_replay("", [
    :file("south.txt"),
    :report("09:00:00 BIRCH 50.05 -0.92 270.0 10.0"),
    :report("09:00:10 ALDER 50.00 -1.00 180.0 10.0"),
    :file("north.txt"),
    :report("09:00:10 ALDER 50.00 -1.00 000.0 10.0"),
    :gives_way("ALDER", "BIRCH", "crossing"),
    :out_of_date("09:00:09 ALDER 50.00 -1.00 180.0 10.0"),
  ])
}

test "a pipe is read beside the files, until it ends" with scenarios {
  with_tool(() => {
    process = start_command("- odd")
    expect process.wait_for_exit(1h) is none
    process.type_text("2027-01-07T09:00:02Z A 0 0 0.0 0.0\n2027-01-07T09:00:05Z A 0 0 0.0 1")
    process.close_input()
    expect process.wait_for_exit(1m) == 0
    expect process.stdout().contains("Feed -: 0 applied, 1 out of date, 1 malformed\n")
  })
}

test "tables are shown as they change, while a feed is still open" with scenarios {
  with_tool(() => {
    process = start_command("- north")
    expect becomes_true(1s, () => process.stdout().contains("DAMSON"))
    process.type_text("2027-01-07T09:00:00Z BIRCH 0.1 0.1 270.0 10.0\n")
    expect becomes_true(1s, () => process.stdout().ends_with("owed way by:  ALDER (crossing)\n\n"))

    // A report that changes no role prints nothing.
    shown = process.stdout()
    process.type_text("2027-01-07T09:00:01Z BIRCH 0.1 0.1 270.0 10.0\n")
    expect process.wait_for_exit(1m) is none and process.stdout() == shown

    process.type_text("2027-01-07T09:00:02Z BIRCH 0.1 0.1 90.0 10.0\n")
    cleared = """
      == Update
      ALDER, last report 2027-01-07T09:00:00.000Z
        clear
      BIRCH, last report 2027-01-07T09:00:02.000Z
        clear


      """
    expect becomes_true(1s, () => process.stdout() == shown + cleared)
  })
}

test "a feed that fails is reported, and the others are still read" with scenarios {
  with_tool(() => {
    result = run_command("folder odd")
    expect result.exit_code == 1 and result.stderr == "role-ledger: \"folder\": it's a folder\n"
    expect result.stdout.contains("  failed: \"folder\": it's a folder\nFeed odd: 2 applied")
  })
}

test "a folder is a failed feed, with no lines" with scenarios {
  north = "2025-03-01T09:00:00Z ALDER 50.00 -1.00 000.0 10.0\n"
  printed = """
    == Update
    ALDER, last report 2025-03-01T09:00:00.000Z
      clear

    == Summary: 1 vessel, 0 pairs
    ALDER, last report 2025-03-01T09:00:00.000Z
      clear

    Feed logs: 0 applied, 0 out of date, 0 malformed
      failed: "logs": it's a folder
    Feed north.txt: 1 applied, 0 out of date, 0 malformed
    All feeds: 1 applied, 0 out of date, 0 malformed

    """
  with_files([("logs/old.txt", ""), ("north.txt", north)], () => {
    stderr = "role-ledger: \"logs\": it's a folder\n"
    expect run_command("logs north.txt") == CommandResult { exit_code: 1, stdout: printed, stderr }
  })
}

test "Ctrl-C ends the feeds, drops half a line and still writes the summary" with scenarios {
  with_tool(() => {
    process = start_command("-")
    process.type_text("2027-01-07T09:00:00Z A 0 0 0.0 0.0\n2027-01-07T09:00:00Z B 0 0")
    expect becomes_true(1s, () => process.stdout().contains("clear"))
    process.signal(:int)
    expect process.wait_for_exit(1s) == 130 and process.stderr() == ""
    expect process.stdout().ends_with("All feeds: 1 applied, 0 out of date, 0 malformed\n")
  })
}

test "output that can't be written is reported" with scenarios {
  with_tool(() => {
    process = start_command(each("north", "north -"))
    process.close_output()
    expect process.wait_for_exit(1m) == 3
  })
}
