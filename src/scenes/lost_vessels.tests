// With --watch: when a vessel is lost and back, and what becomes of her pairs.
import server/scenarios
import ./replays { expect_replay }

// BIRCH crosses ahead of ALDER, and is silent for 11 minutes.
const alder_first = "09:00:00 ALDER 50.000 -1.000 000.0 6.0"
const birch_first = "09:00:00 BIRCH 50.034 -0.940 270.0 6.0"
const alder_ten_minutes_on = "09:10:00 ALDER 50.0167 -1.000 000.0 6.0"
const cedar_a_second_later = "09:10:01 CEDAR 50.036 -1.093 090.0 20.0"
const birch_again = "09:11:00 BIRCH 50.034 -0.9685 270.0 6.0"

test "a lost vessel keeps her pair, and begins no other until she's back" with scenarios {
  expect_replay("--watch 20", [
    :report(alder_first),
    :report(birch_first),
    :gives_way("ALDER", "BIRCH", "crossing, 0.2 miles at 09:21"),
    :report(alder_ten_minutes_on),
    :gives_way("ALDER", "BIRCH", "crossing, 0.2 miles at 09:21"),
    :report(cedar_a_second_later),
    :lost("BIRCH"),
    :gives_way("CEDAR", "ALDER", "crossing, 0.1 miles at 09:20"),
    :report(birch_again),
    :back("BIRCH"),
    :both_give_way("BIRCH", "CEDAR", "head-on, 0.1 miles at 09:21"),
  ])
}

test "without --watch, nobody is lost and no row has figures" with scenarios {
  expect_replay("", [
    :report(alder_first),
    :report(birch_first),
    :gives_way("ALDER", "BIRCH", "crossing"),
    :report(alder_ten_minutes_on),
    :report(cedar_a_second_later),
    :gives_way("CEDAR", "ALDER", "crossing"),
    :both_give_way("BIRCH", "CEDAR", "head-on"),
    :report(birch_again),
  ])
}

test "a pair ends when both are lost, and an out-of-date line brings nobody back" with scenarios {
  expect_replay("--watch 20", [
    :report("09:00:00 ALDER 50.000 -1.000 000.0 6.0"),
    :report("09:00:30 BIRCH 50.034 -0.940 270.0 6.0"),
    :gives_way("ALDER", "BIRCH", "crossing, 0.2 miles at 09:22"),
    :report("09:11:00 CEDAR 51.000 -1.000 090.0 12.0"),
    :lost("ALDER"),
    :lost("BIRCH"),
    :no_roles("ALDER", "BIRCH"),
    :out_of_date("09:00:10 BIRCH 50.034 -0.940 270.0 6.0"),
    :report("09:12:00 ALDER 50.020 -1.000 000.0 6.0"),
    :back("ALDER"),
  ])
}

test "a pair with a lost vessel that ended between reports begins again" with scenarios {
  expect_replay("--watch 20", [
    :report("09:00:00 BIRCH 50.000 -1.0 090.0 0.0"),
    :report("09:01:00 ALDER 49.970 -1.0 000.0 20.0"),
    :both_give_way("ALDER", "BIRCH", "crossing, 0.0 miles at 09:06"),
    :report("09:11:00 ALDER 49.975 -1.0 000.0 10.0"),
    :lost("BIRCH"),
    :both_give_way("ALDER", "BIRCH", "crossing, 0.0 miles at 09:20"),
  ])
}

test "a pair with a lost vessel ends once she's passed, and no other begins" with scenarios {
  expect_replay("--watch 20", [
    :report("09:00:00 BIRCH 50.000 -1.0 090.0 0.0"),
    :report("09:01:00 ALDER 49.970 -1.0 000.0 20.0"),
    :both_give_way("ALDER", "BIRCH", "crossing, 0.0 miles at 09:06"),
    :report("09:13:00 ALDER 50.037 -1.0 000.0 20.0"),
    :lost("BIRCH"),
    :no_roles("ALDER", "BIRCH"),
    :report("09:14:00 CEDAR 50.000 -0.95 270.0 10.0"),
    :report("09:15:20 BIRCH 50.000 -1.0 180.0 0.0"),
    :back("BIRCH"),
    :gives_way("CEDAR", "BIRCH", "crossing, 0.0 miles at 09:25"),
  ])
}
