// Vessels that --hampered names. still_vessels.tests has their meetings with moored ones.
import server/scenarios { CommandResult, run_command }
import /src/main { with_files }
import ./replays { Step, expect_replay }

// ALDER would give way here, if she weren't hampered.
const alder_stands_on: List<Step> = [
  :report("09:00:00 ALDER 50.00 -1.00 000.0 10.0"),
  :report("09:00:05 BIRCH 50.05 -0.92 270.0 10.0"),
  :gives_way("BIRCH", "ALDER", "crossing"),
]

test "a hampered vessel stands on with the other on her starboard bow" with scenarios {
  expect_replay("--hampered ALDER", alder_stands_on)
}

test "--hampered matches ids exactly, and may name a vessel twice or one that never reports"
    with scenarios {
  expect_replay(
    "--hampered ALDER --hampered birch --hampered DREDGE-2 --hampered ALDER --hampered GHOST",
    alder_stands_on + [:report("09:00:20 DREDGE-2 49.50 -1.00 180.0 2.0")],
  )
}

test "a hampered vessel stands on in a head-on meeting, and other pairs are as before"
    with scenarios {
  expect_replay("--hampered BIRCH", [
    :file("north.txt"),
    :report("09:00:00 ALDER 50.00 -1.00 000.0 10.0"),
    :file("south.txt"),
    :report("09:00:05 BIRCH 50.05 -0.92 270.0 10.0"),
    :gives_way("ALDER", "BIRCH", "crossing"),
    :report("09:00:09 CEDAR 50.05 -1.08 090.0 10.0"),
    :gives_way("CEDAR", "ALDER", "crossing"),
    :gives_way("CEDAR", "BIRCH", "head-on"),
  ])
}

test "two hampered vessels have their usual roles, and a third keeps clear of both" with scenarios {
  expect_replay("--hampered TUG --hampered TRAWLER", [
    :report("09:00:00 TUG 50.00 -1.00 000.0 5.0"),
    :report("09:00:00 TRAWLER 50.05 -1.00 180.0 3.0"),
    :both_give_way("TRAWLER", "TUG", "head-on"),
    :report("09:00:10 YACHT 50.025 -0.95 270.0 6.0"),
    :gives_way("YACHT", "TRAWLER", "crossing"),
    :gives_way("YACHT", "TUG", "crossing"),
  ])
}

test "a hampered vessel that's overtaking keeps clear as her speed wavers" with scenarios {
  expect_replay("--hampered TUG", [
    :report("09:00:00 YACHT 50.0000 -1.0 000.0 5.0"),
    :report("09:00:00 TUG 49.9980 -1.0 000.0 5.1"),
    :gives_way("TUG", "YACHT", "overtaking"),
    :report("09:00:10 TUG 49.9982 -1.0 000.0 5.0"),
    :report("09:00:20 TUG 49.9985 -1.0 000.0 5.1"),
  ])
}

test "a hampered vessel that's overtaking keeps clear until she's past and clear" with scenarios {
  expect_replay("--hampered TUG", [
    :report("09:00:00 TUG 50.0000 -1.0000 000.0 8.0"),
    :report("09:00:00 YACHT 50.0250 -0.9948 000.0 4.0"),
    :gives_way("TUG", "YACHT", "overtaking"),
    :report("09:22:30 TUG 50.0500 -1.0000 000.0 8.0"),
    :report("09:22:30 YACHT 50.0500 -0.9948 000.0 4.0"),
    :report("09:30:00 TUG 50.0667 -1.0000 000.0 8.0"),
    :report("09:45:00 TUG 50.1000 -1.0000 000.0 8.0"),
    :no_roles("TUG", "YACHT"),
  ])
}

test "a hampered vessel whose overtaking isn't held stands on once she drops back" with scenarios {
  expect_replay("--hampered TUG", [
    :report("09:00:00 YACHT 50.0000 -1.0 000.0 5.0"),
    :report("09:04:00 TUG 50.0000 -1.0 000.0 6.0"),
    :gives_way("TUG", "YACHT", "overtaking"),
    :report("09:04:10 TUG 50.0003 -1.0 000.0 4.0"),
    :gives_way("YACHT", "TUG", "overtaking"),
  ])
}

test "a hampered vessel's swing prints nothing until the situation changes" with scenarios {
  expect_replay("--hampered BIRCH", [
    :report("09:00:00 BIRCH 50.00 -1.00 030.0 0.0"),
    :report("09:00:10 ALDER 50.00 -0.92 270.0 10.0"),
    :gives_way("ALDER", "BIRCH", "crossing"),
    :report("09:01:00 BIRCH 50.00 -1.00 150.0 0.0"),
    :report("09:02:00 BIRCH 50.00 -1.00 090.0 0.0"),
    :gives_way("ALDER", "BIRCH", "head-on"),
  ])
}

// This one is written out, to show every mark that a table can have.
test "a hampered vessel's swing renews no figures, and she can be lost" with scenarios {
  roads_lines = """
    2025-03-01T09:00:00Z BIRCH 50.00 -1.00 030.0 0.0
    2025-03-01T09:00:10Z ALDER 50.005 -0.92 270.0 10.0
    2025-03-01T09:01:00Z BIRCH 50.00 -1.00 150.0 0.0
    2025-03-01T09:12:10Z ALDER 50.005 -0.972 270.0 10.0
    """
  printed = """
    == Update
    BIRCH, last report 2025-03-01T09:00:00.000Z, hampered
      clear

    == Update
    ALDER, last report 2025-03-01T09:00:10.000Z
      gives way to: BIRCH (crossing, 0.3 miles at 09:18)
    BIRCH, last report 2025-03-01T09:00:00.000Z, hampered
      owed way by:  ALDER (crossing, 0.3 miles at 09:18)

    == Update
    ALDER, last report 2025-03-01T09:12:10.000Z
      gives way to: BIRCH (crossing, 0.3 miles at 09:18, lost)
    BIRCH, last report 2025-03-01T09:01:00.000Z, hampered, lost
      owed way by:  ALDER (crossing, 0.3 miles at 09:18)

    == Summary: 2 vessels, 1 pair
    ALDER, last report 2025-03-01T09:12:10.000Z
      gives way to: BIRCH (crossing, 0.3 miles at 09:18, lost)
    BIRCH, last report 2025-03-01T09:01:00.000Z, hampered, lost
      owed way by:  ALDER (crossing, 0.3 miles at 09:18)

    Feed roads.txt: 4 applied, 0 out of date, 0 malformed
    All feeds: 4 applied, 0 out of date, 0 malformed

    """
  with_files([("roads.txt", roads_lines)], () => {
    expect run_command("--watch 20 --hampered BIRCH roads.txt") == CommandResult { stdout: printed }
  })
}

test "a hampered vessel's heading says so, ahead of saying that she's lost" with scenarios {
  with_files([], () => {
    id = each("A", "Dredge-2_b", "-A", "--watch", "-", "7")
    input = "2027-01-07T09:00:00Z {id} 0 0 0.0 0.0\n2027-01-07T09:11:00Z Z 9 9 0.0 0.0\n"
    scenarios.write_file("feed", input)
    output = run_command("--hampered {id} --watch 5 feed").stdout
    heading = "\n{id}, last report 2027-01-07T09:00:00.000Z, hampered"
    expect output.starts_with("== Update{heading}\n  clear\n")
    expect output.count("{heading}, lost\nZ, last report 2027-01-07T09:11:00.000Z\n") == 2
  })
}
