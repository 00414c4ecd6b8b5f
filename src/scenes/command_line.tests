// The options, and the command lines that are refused.
import server/scenarios { CommandResult, run_command }
import /src/main { with_tool }

test "the distance decides which pairs have roles" with scenarios {
  with_tool(() => {
    expect run_command("--distance 0.1 north south").stdout
      .contains("== Summary: 4 vessels, 2 pairs\n")
  })
}

test "the distance is 1 mile unless it's set" with scenarios {
  with_tool(() => {
    // B is 0.996 miles north of A, and C is 1.002 miles south. All three keep station.
    input = """
      2027-01-07T09:00:00Z A 0 0 0.0 10.0
      2027-01-07T09:00:00Z B 0.0166 0 0.0 10.0
      2027-01-07T09:00:00Z C -0.0167 0 0.0 10.0
      """
    expect run_command("-", input: input).stdout.contains("== Summary: 3 vessels, 1 pair\n")
  })
}

test "a quarter wider than the largest distance is no trouble" with scenarios {
  with_tool(() => {
    expect run_command("-d 1.7e308 --watch 1 north south").stdout
      .contains("== Summary: 4 vessels, 6 pairs\n")
  })
}

test "a wrong command line is refused before anything is read" with scenarios {
  with_tool(() => {
    expect run_command("north x")
      == CommandResult { exit_code: 2, stderr: "role-ledger: \"x\": no such file or folder\n" }
    expect run_command(each("", "-d 0 north", "-d nan north", "-d inf north")).exit_code == 2
  })
}

test "--watch takes a whole number of minutes from 1 to 720" with scenarios {
  with_tool(() => {
    expect run_command("north --watch {each(1, 720)}").exit_code == 0
    refused = run_command("north --watch {each("0", "721", "-1", "1.5", "20.0", "20m", "x", "")}")
    expect refused.exit_code == 2 and refused.stdout == "" and refused.stderr.contains("watch")
  })
}

test "--hampered takes one id, as in a feed" with scenarios {
  with_tool(() => {
    wrong = each("ALDER,BIRCH", "'ALDER BIRCH'", "' ALDER'", "''", "ÅLDER", "A.1", "--watch=5", "")
    refused = run_command("north --hampered {wrong}")
    expect refused.exit_code == 2 and refused.stdout == "" and refused.stderr.contains("hampered")
  })
}

test "a feed can't be named twice" with scenarios {
  with_tool(() => {
    expect run_command("- north -")
      == CommandResult { exit_code: 2, stderr: "role-ledger: the feed - is named twice\n" }
    expect run_command("north south ./north").exit_code == 2
    expect run_command("north ./north")
      == CommandResult { exit_code: 2, stderr: "role-ledger: the feed ./north is named twice\n" }
  })
}
