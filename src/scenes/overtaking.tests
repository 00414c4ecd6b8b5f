// When an overtaking is held, and what ends the hold.
import server/scenarios { becomes_true, start_command }
import /src/main { with_tool }
import ./replays { Step, expect_replay }

test "an overtaking that was only reckoned isn't held" with scenarios {
  expect_replay("", [
    :report("09:00:00 ALDER 49.90 -1.00 000.0 15.0"),
    :report("09:20:00 BIRCH 50.00 -1.00 000.0 10.0"),
    :gives_way("ALDER", "BIRCH", "overtaking"),
    :report("09:21:00 ALDER 50.02 -0.96 270.0 15.0"),
    :gives_way("BIRCH", "ALDER", "crossing"),
  ])
}

// ALDER comes up on BIRCH, who is heard just once, and draws level on her starboard side.
fn overtaking(birch_heard_at: Str) -> List<Step> {
  [
    :report("09:00:00 ALDER 49.985 -0.99 000.0 20.0"),
    :report("{birch_heard_at} BIRCH 50.01 -1.00 000.0 10.0"),
    :gives_way("ALDER", "BIRCH", "overtaking"),
    :report("09:07:00 ALDER 50.0238 -0.99 350.0 20.0"),
  ]
}

test "an overtaking that's seen on reports 3 minutes apart is held" with scenarios {
  expect_replay("", overtaking("09:03:00"))
}

test "an overtaking that's seen on reports a second further apart isn't held" with scenarios {
  expect_replay("", overtaking("09:03:01") + [:gives_way("BIRCH", "ALDER", "crossing")])
}

test "a hold can begin at a later report" with scenarios {
  expect_replay("", [
    :report("09:00:00 ALDER 49.985 -0.99 000.0 20.0"),
    :report("09:03:30 BIRCH 50.0114 -1.00 000.0 10.0"),
    :gives_way("ALDER", "BIRCH", "overtaking"),
    :report("09:03:40 ALDER 50.0054 -0.99 000.0 20.0"),
    :report("09:07:00 ALDER 50.0238 -0.99 350.0 20.0"),
  ])
}

test "an overtaking that begins with no change of roles prints nothing" with scenarios {
  with_tool(() => {
    process = start_command("-")
    process.type_text(
      "2027-01-07T09:00:00Z B 0 0 0.0 15.0\n2027-01-07T09:00:00Z A -0.01 0 0.0 5.0\n"
    )
    expect becomes_true(1s, () => process.stdout().ends_with("owed way by:  A (overtaking)\n\n"))

    shown = process.stdout()
    process.type_text("2027-01-07T09:00:01Z A -0.01 0 0.0 20.0\n")
    expect process.wait_for_exit(1m) is none and process.stdout() == shown

    // It has begun all the same, so A doesn't stand on when she comes from B's starboard side.
    process.type_text("2027-01-07T09:00:02Z A 0.005 0.005 270.0 20.0\n")
    expect process.wait_for_exit(1m) is none and process.stdout() == shown
  })
}

test "an overtaken vessel that comes up astern keeps clear too, and head-on ends the hold"
    with scenarios {
  expect_replay("", [
    :report("09:00:00 BIRCH 50.0000 -1.000 000.0 5.0"),
    :report("09:00:00 ALDER 49.9900 -0.999 000.0 15.0"),
    :gives_way("ALDER", "BIRCH", "overtaking"),
    :report("09:08:00 BIRCH 50.0111 -1.000 000.0 5.0"),
    :report("09:08:00 ALDER 50.0230 -0.999 000.0 1.0"),
    :both_give_way("ALDER", "BIRCH", "overtaking"),
    :report("09:09:00 ALDER 50.0230 -0.999 180.0 5.0"),
    :both_give_way("ALDER", "BIRCH", "head-on"),
  ])
}
