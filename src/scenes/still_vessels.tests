// Vessels that are under 0.5 knots.
import server/scenarios
import ./replays { Step, expect_replay }

test "two vessels under 0.5 knots have no roles, and one at 0.5 has" with scenarios {
  expect_replay("", [
    :report("09:00:00 ALDER 50.000 -1.000 000.0 0.0"),
    :report("09:00:01 BIRCH 50.005 -0.990 270.0 0.4"),
    :report("09:00:02 CEDAR 50.005 -1.010 100.0 0.5"),
    :gives_way("CEDAR", "ALDER", "crossing"),
    :both_give_way("BIRCH", "CEDAR", "crossing"),
  ])
}

// ALDER comes up on BIRCH, who is at anchor, stops beside her, and moves off from her starboard
// side.
const stop_and_go: List<Step> = [
  :report("09:00:00 BIRCH 50.000 -1.000 000.0 0.0"),
  :report("09:00:10 ALDER 49.990 -0.995 000.0 6.0"),
  :gives_way("ALDER", "BIRCH", "overtaking"),
  :report("09:05:00 ALDER 49.997 -0.995 000.0 0.3"),
  :no_roles("ALDER", "BIRCH"),
  :report("09:30:00 ALDER 50.002 -0.995 270.0 3.0"),
]

test "a hold ends when both vessels stop, and they're judged afresh when one moves" with scenarios {
  expect_replay("", stop_and_go + [:both_give_way("ALDER", "BIRCH", "crossing")])
}

test "an anchored vessel that's hampered is owed way at each meeting" with scenarios {
  expect_replay("--hampered BIRCH", stop_and_go + [:gives_way("ALDER", "BIRCH", "crossing")])
}

test "a moving vessel keeps clear of a moored one, even if she's hampered" with scenarios {
  expect_replay("--hampered TUG", [
    :report("09:00:00 MOORED 50.0 -1.00 000.0 0.0"),
    :report("09:00:00 TUG 50.0 -0.98 270.0 5.0"),
    :both_give_way("MOORED", "TUG", "crossing"),
  ])
}

test "a vessel is kept clear of just while she's under 0.5 knots" with scenarios {
  expect_replay("--hampered TUG --hampered MOORED", [
    :report("09:00:00 MOORED 50.0 -1.00 000.0 0.4"),
    :report("09:00:00 TUG 50.0 -0.98 270.0 5.0"),
    :both_give_way("MOORED", "TUG", "crossing"),
    :report("09:00:10 MOORED 50.0 -1.00 000.0 0.5"),
    :gives_way("MOORED", "TUG", "crossing"),
    :report("09:00:20 MOORED 50.0 -1.00 180.0 0.0"),
    :gives_way("TUG", "MOORED", "crossing"),
  ])
}
