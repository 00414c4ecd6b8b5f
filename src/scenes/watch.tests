// With --watch: when a pair begins and ends, and when its figures are renewed.
import server/scenarios
import ./replays { expect_replay }

test "a watched pair begins once its meeting is near enough" with scenarios {
  expect_replay("--watch 20", [
    :report("09:00:00 ALDER 50.000 -1.000 000.0 10.0"),
    :report("09:00:00 BIRCH 50.153 -0.992 180.0 10.0"),
    :report("09:04:00 ALDER 50.0111 -1.000 000.0 10.0"),
    :report("09:05:00 ALDER 50.0139 -1.000 000.0 10.0"),
    :both_give_way("ALDER", "BIRCH", "head-on, 0.3 miles at 09:27"),
  ])
}

test "a watched pair lasts a quarter beyond the distance, and then has to begin again"
    with scenarios {
  expect_replay("--watch 20", [
    :report("09:00:00 ALDER 50.000 -1.000 000.0 10.0"),
    :report("09:00:00 BIRCH 50.085 -0.9767 180.0 10.0"),
    :both_give_way("ALDER", "BIRCH", "crossing, 0.9 miles at 09:15"),
    :report("09:00:30 BIRCH 50.0836 -0.9690 180.0 10.0"),
    :report("09:01:00 BIRCH 50.0822 -0.9660 180.0 10.0"),
    :no_roles("ALDER", "BIRCH"),
    :report("09:01:30 BIRCH 50.0808 -0.9715 180.0 10.0"),
  ])
}

test "figures are renewed for a lower range, and after 3 minutes" with scenarios {
  expect_replay("--watch 20", [
    :report("09:00:00 ALDER 50.000 -1.000 000.0 15.0"),
    :report("09:00:00 BIRCH 50.021 -0.9793 000.0 10.0"),
    :gives_way("ALDER", "BIRCH", "overtaking, 0.8 miles at 09:15"),
    :report("09:00:30 ALDER 50.0021 -0.9950 000.0 15.0"),
    :report("09:01:00 ALDER 50.0042 -0.9922 000.0 15.0"),
    :gives_way("ALDER", "BIRCH", "overtaking, 0.5 miles at 09:15"),
    :report("09:03:59 ALDER 50.0166 -0.9896 000.0 15.0"),
    :report("09:04:00 ALDER 50.0167 -0.9896 000.0 15.0"),
    :gives_way("ALDER", "BIRCH", "overtaking, 0.4 miles at 09:15"),
  ])
}

test "figures look 12 hours ahead, and are the present ones if the range isn't falling"
    with scenarios {
  expect_replay("--distance 2 --watch 5", [
    :file("north.txt"),
    :report("09:00:20 ALDER 50.000 -1.000 000.0 10.1"),
    :report("09:00:20 BIRCH 50.030 -1.000 000.0 10.0"),
    :gives_way("ALDER", "BIRCH", "overtaking, 0.6 miles at 21:00"),
    :file("south.txt"),
    :report("09:00:50 CEDAR 49.973 -1.000 180.0 4.0"),
    :both_give_way("ALDER", "CEDAR", "crossing, 1.7 miles at 09:00"),
  ])
}

test "figures are right across the date line and midnight" with scenarios {
  expect_replay("--watch 20", [
    :report("23:55:00 ALDER -17.000 179.970 090.0 10.0"),
    :report("23:55:00 BIRCH -17.005 -179.970 270.0 10.0"),
    :both_give_way("ALDER", "BIRCH", "head-on, 0.3 miles at 00:05"),
  ])
}
