import ./board { Board, record }
import ./encounter { Ruling }
import ./model { Distance, Line, Named, Vessel, Watch, ids }
import ./report

with Board = Ledger.new(1.0)

const giving_way = Ruling { situation: :crossing, keeps_clear: :own }
const standing_on = Ruling { situation: :crossing, keeps_clear: :other }

// Records a report, and returns whether it was applied. In place of its time, the line has the
// minutes and seconds after 09:00 and then a bar, as in "05:00| A 0 0 0.0 10.0".
fn hear(line: Str) -> Bool {
  record(report.parse("2027-01-07T09:{line.replace("| ", "Z ")}"))
}

fn Ledger.rulings(self, vessel: Str) -> List<(Text, Ruling)> {
  @tables.rows(vessel, @fleet.lost).map(row => (row.other, row.pair.ruling))
}

fn rows(vessel: Str) -> List<(Text, Ruling)> { Board.snapshot().rulings(vessel) }

// B comes from A's starboard side.
fn hear_crossing() {
  expect hear("05:00| A 0 0 0.0 10.0")
  expect hear("05:00| B 0.1 0.1 270.0 10.0")
}

test "a vessel owes way to one neighbour and is owed it by another" {
  hear_crossing()
  expect hear("05:00| C 0.05 -0.05 90.0 10.0")
  expect rows("A") == [("B", giving_way), ("C", standing_on)]
}

test "a pair leaves both tables when one vessel turns away" {
  hear_crossing()
  expect rows("B") == [("A", standing_on)]
  expect hear("05:01| A 0 0 180.0 10.0")
  expect rows("A").is_empty() and rows("B").is_empty()
}

test "an older report is ignored, and one with the same time replaces the latest" {
  hear_crossing()
  before = Board.snapshot()
  expect not hear("04:59.999999| A 0 0 180.0 10.0")
  expect Board.snapshot() == before

  expect hear("05:00| A 0 0 180.0 10.0")
  expect rows("A").is_empty()
}

test "a report is only compared in age with its own vessel's" {
  expect hear("05:00| A 0 0 0.0 10.0")
  expect hear("04:59| B 0.1 0.1 270.0 10.0")
  expect rows("A") == [("B", giving_way)]
}

const overtaking = Ruling { situation: :overtaking, keeps_clear: :own, held: :own }

// A comes up from astern of B.
fn hear_overtaking() {
  expect hear("05:00| B 0 0 0.0 5.0")
  expect hear("05:00| A -0.01 0.005 0.0 15.0")
  expect rows("A") == [("B", overtaking)]
}

test "an overtaking vessel keeps clear until she is past and clear" {
  hear_overtaking()
  expect hear("05:01| A 0 0.005 350.0 15.0")  // She's on B's starboard beam.
  expect rows("A") == [("B", overtaking)]
  expect hear("05:02| A 0.01 0 0.0 15.0")  // She's ahead of B.
  expect rows("A") == [("B", overtaking)]
  expect hear("05:03| A 0.02 0 0.0 15.0")
  expect rows("A").is_empty()
}

test "an overtaking that turns head-on has both keep clear" {
  hear_overtaking()
  expect hear("05:00| B 0 0.005 180.0 5.0")
  expect rows("B") == [("A", Ruling { situation: :head_on, keeps_clear: :both })]
}

test "an overtaking that ended while neither was heard doesn't decide their next meeting" {
  hear_overtaking()

  // A was past and clear within ten minutes. Now she's 7 miles off, on B's starboard bow.
  expect hear("53:00| A 0.15 0.0833 270.0 5.0")
  expect rows("B") == [("A", giving_way)]
}

test "an overtaking is held through a silence, unless the two have parted" {
  hear_overtaking()

  // She should be long past, but she has slowed down, and is just inside the distance.
  expect hear("53:00| A 0.07 0.016 300.0 10.0")
  expect rows("A") == [("B", overtaking)]

  // She's outside it now, but her last track hadn't taken her past.
  expect hear("54:00| A 0.075 0.02 300.0 10.0")
  expect rows("A") == [("B", overtaking)]

  // Her last track is outside it too, but is still bringing her in.
  expect hear("55:00| A 0.078 0.022 300.0 10.0")
  expect rows("A") == [("B", overtaking)]
}

test "a vessel that was overtaken keeps clear when she comes up astern in her turn" {
  hear_overtaking()
  expect hear("13:00| A 0.023 0 0.0 0.5")  // She has passed B, and slowed 0.7 miles ahead of her.
  expect rows("A") == [("B", Ruling { ..overtaking, keeps_clear: :both })]

  // Once B is heard coming up, she's held to it too, even as she crosses from A's starboard side.
  expect hear("13:10| B 0.0113 0 0.0 5.0")
  expect hear("18:00| B 0.025 0.005 270.0 5.0")
  expect rows("B") == [("A", Ruling { ..overtaking, keeps_clear: :both, held: :both })]
}

test "an overtaking in return that was only reckoned isn't held, though the first still is" {
  hear_overtaking()
  expect hear("13:00| A 0.023 0 0.0 0.5")        // B is reckoned to be coming up on her stern.
  expect hear("13:10| B 0.025 -0.005 90.0 5.0")  // In fact she's crossing from A's port side.
  expect rows("A") == [("B", overtaking)]
}

test "a hold begins on reports up to 3 minutes apart, whichever is the older" {
  (older, newer) = each(("A", "B"), ("B", "A"))
  (time, is_held) = each(("08:00", true), ("08:00.000001", false))
  places = Map.of_pairs([("A", "-0.05 0 0.0 15.0"), ("B", "0 0 0.0 5.0")])
  lines: List<Text> = ["05:00| {older} {places[older]}", "{time}| {newer} {places[newer]}"]
  for line in each(lines, lines.reversed()) { expect hear(line) }
  expect rows("A")
    == [("B", if is_held { overtaking } else { Ruling { ..overtaking, held: :neither } })]
}

test "a vessel that's astern but dropping back isn't held to overtaking" {
  expect hear("05:00| B 0 0 0.0 15.0")
  expect hear("05:00| A -0.01 0 0.0 5.0")
  expect rows("A") == [("B", Ruling { ..overtaking, held: :neither })]
  expect hear("05:00| A 0.005 0.005 270.0 15.0")
  expect rows("A") == [("B", standing_on)]
}

fn updated_vessels() -> List<Text> { Board.take_update().map(table => table.vessel) }

test "an update has the vessels that are new or whose roles changed, and no others" {
  hear_crossing()
  expect updated_vessels() == ["A", "B"]

  expect hear("05:00| C 10 10 0.0 10.0")
  expect hear("05:01| B 0.1 0.1 270.0 10.0")
  expect updated_vessels() == ["C"]

  // A has the same duty as before, but the situation is new.
  expect hear("05:01| B 0.05 0 0.0 5.0")
  expect updated_vessels() == ["A", "B"]
  expect rows("A") == [("B", overtaking)] and not Board.has_update()
}

// One vessel overtakes another, and neither is heard until she has long been past and clear. Then
// one of them is heard again, more than the distance from where the other should be.
data Reunion {
  knots: Int,
  minutes: Int,
  is_overtaker_heard: Bool,
  bearing: encounter.Angle,
  course: encounter.Angle,
} where 10 <= knots <= 30 and 20 <= minutes <= 600

// A vessel that's on the prime meridian, so many miles north of the equator.
fn northbound(vessel: Str, north: F64, knots: Int) -> Report {
  track = Track {
    time: Moment.epoch(),
    latitude: north / 60.0,
    longitude: 0.0,
    course: 0,
    speed: knots * 10,
  }

  Report { vessel, track }
}

test "once a pair has parted, it's judged as if the two had never met" (reunion: Reunion) {
  (slow, fast) = (northbound("B", 0.0, 5), northbound("A", -0.5, reunion.knots))
  (heard, silent) = if reunion.is_overtaker_heard { (fast, slow) } else { (slow, fast) }
  run = F64(silent.track.speed * reunion.minutes) / 600.0
  bearing = (F64(reunion.bearing) / 10.0).to_radians()
  track = Track {
    time: Moment.epoch() + 1m * reunion.minutes,
    latitude: silent.track.latitude + (run + 1.1 * bearing.cos()) / 60.0,
    longitude: 1.1 * bearing.sin() / 60.0,
    course: reunion.course,
    speed: 400,
  }

  again = Report { vessel: heard.vessel, track }
  var strangers = Ledger.new(1.0)
  expect strangers.accept(silent) and strangers.accept(again)

  expect record(slow) and record(fast)
  expect rows("A") == [("B", overtaking)]
  expect record(again)
  expect rows("A") == strangers.rulings("A")
}

test "a watched pair begins only once the two will be within the distance in time"
    with Board = Ledger.new(1.0, 20) {
  // They close by a mile in 3 minutes, from 7.8 miles apart, so they're within one in 20:24.
  expect hear("00:00| A 0 0 0.0 10.0") and hear("00:00| B 0.13 0 180.0 10.0")
  expect rows("A").is_empty()
  expect hear("00:30| B 0.1286 0 180.0 10.0")
  expect rows("A") == [("B", Ruling { situation: :head_on, keeps_clear: :both })]

  // It lasts, though the meeting is now two hours off.
  expect hear("00:40| B 0.7 0 180.0 10.0")
  expect rows("A").size == 1
}

test "a watched pair lasts at a distance a quarter wider" with Board = Ledger.new(1.0, 20) {
  expect hear("00:00| A 0 0 0.0 10.0")

  // B keeps station at 1.002, 0.996, 1.248, 1.254 and 1.002 miles.
  steps = [("0.0167", 0), ("0.0166", 1), ("0.0208", 1), ("0.0209", 0), ("0.0167", 0)]
  for (east, pair_count) in steps {
    expect hear("00:00| B 0 {east} 0.0 10.0")
    expect rows("A").size == pair_count
  }
}

test "a watched pair that ends between reports has to begin again" with Board = Ledger.new(1.0, 5) {
  expect hear("00:00| A 0 0 0.0 10.0") and hear("00:00| B 0.01 0 180.0 10.0")
  expect rows("A").size == 1

  // B's old track is 2.4 miles astern of A by now. She has turned, and is coming up slowly.
  (north, pair_count) = each(("0", 0), ("0.0055", 1))  // 1.5 or 1.17 miles astern
  expect hear("09:00| B {north} 0 0.0 11.0")
  expect rows("A").size == pair_count
}

// The figures of A and B's pair, if the update that's due has their tables.
fn renewed() -> approach.Closest? {
  update = Board.take_update()
  if update.is_empty() { return none }
  expect update.map(table => table.vessel) == ["A", "B"]
  expect update[0].rows[0].pair.figures == update[1].rows[0].pair.figures
  update[0].rows[0].pair.figures
}

test "figures are renewed once the range is lower by over a quarter of the distance"
    with Board = Ledger.new(2.0, 20) {
  // B keeps station at 1.5 miles, and then at 2.1, 1.002 and 0.996.
  expect hear("00:00| A 0 0 0.0 10.0") and hear("00:00| B 0 0.025 0.0 10.0")
  expect renewed()?.range == 1.5
  for east in ["0.035", "0.0167"] {
    expect hear("00:00| B 0 {east} 0.0 10.0") and renewed() is none
  }

  expect hear("00:00| B 0 0.0166 0.0 10.0") and renewed()?.range == 0.996
}

test "figures are renewed after 3 minutes of the pair's time, by either vessel"
    with Board = Ledger.new(1.0, 60) {
  expect hear("00:00| A 0 0 0.0 10.0") and hear("01:00| B 0.1 0.1 270.0 10.0")
  expect renewed() is not none
  reporter = each("A 0.0111 0 0.0 10.0", "B 0.1 0.0917 270.0 10.0")
  expect hear("03:59.999999| {reporter}") and renewed() is none
  expect hear("04:00| {reporter}") and renewed() is not none
}

test "figures are renewed when the roles change, but not when a hold begins"
    with Board = Ledger.new(1.0, 20) {
  expect hear("00:00| B 0 0 0.0 10.0") and hear("00:00| A -0.002 0.002 0.0 5.0")
  expect renewed() is not none
  expect hear("00:01| A -0.002 0.002 0.0 15.0") and renewed() is none
  expect rows("A") == [("B", overtaking)]
  expect hear("00:02| B 0 0.002 180.0 10.0") and renewed() is not none
}

test "a pair that ends between reports and begins again has new figures"
    with Board = Ledger.new(1.0, 20) {
  expect hear("00:00| A 0 0 0.0 30.0") and hear("00:00| B 0.005 0 180.0 30.0")
  expect renewed() is not none

  // B's old track has taken her 1.7 miles astern, but she's heard 5 miles ahead.
  expect hear("02:00| B 0.1 0 180.0 30.0") and renewed() is not none
}

fn lost_vessels() -> List<Text> { Board.snapshot().fleet.lost.keys().sorted() }

test "a vessel is lost to a report that's over 10 minutes ahead, and only with --watch" {
  watch: Minutes? = each(none, 60)
  with Board = Ledger.new(1.0, watch) {
    hear_crossing()
    expect hear("15:00| C 9 9 0.0 0.0") and lost_vessels().is_empty()
    expect hear("15:00.000001| A 0.0278 0 0.0 10.0")
    expect lost_vessels() == if watch is none { List<Text>() } else { ["B"] }
    expect rows("A") == [("B", giving_way)]
  }
}

test "a lagging vessel is back until the next report that's ahead of her"
    with Board = Ledger.new(1.0, 60) {
  expect hear("20:00| A 0 0 0.0 10.0") and hear("00:00| B 0.1 0.1556 270.0 10.0")
  expect lost_vessels().is_empty() and rows("A") == [("B", giving_way)]
  expect hear("20:00| C 9 9 0.0 0.0") and lost_vessels() == ["B"]
  _ = Board.take_update()
  expect hear("00:01| B 0.1 0.1556 270.0 10.0") and lost_vessels().is_empty()
  expect updated_vessels() == ["A", "B"]

  // An out-of-date line neither loses anyone nor brings her back.
  expect not hear("19:59| A 0 0 0.0 10.0") and lost_vessels().is_empty()
  expect hear("20:00| C 9 9 0.0 0.0") and updated_vessels() == ["A", "B"]
  expect not hear("00:00| B 0.1 0.1556 270.0 10.0") and lost_vessels() == ["B"]
  expect not Board.has_update()
}

test "a pair goes on when one report brings back one vessel and loses the other"
    with Board = Ledger.new(1.0, 1) {
  expect hear("00:00| A 0 0 0.0 6.0") and hear("05:00| B 0.0083 0.01 0.0 6.0")
  expect hear("11:00| C 9 9 0.0 0.0") and lost_vessels() == ["A"]
  expect hear("16:00| A 0.0267 0 0.0 6.0") and lost_vessels() == ["B"]
  expect rows("A") == [("B", giving_way)]

  // It ends once both are lost, and doesn't begin again until both are back.
  expect hear("27:00| C 9 9 0.0 0.0") and rows("A").is_empty()
  expect hear("27:00| A 0.045 0 0.0 6.0") and rows("A").is_empty()
  expect hear("27:00| B 0.045 0.01 0.0 6.0") and rows("A") == [("B", giving_way)]
}

fn naming(vessels: [Text], watch: Minutes? = none) -> Ledger {
  Ledger.new(1.0, watch, Set.of(vessels))
}

// B is northbound at 10 knots. A's lines give each situation, with the duty that she usually has.
table Meeting   | line: Str                 | situation: encounter.Situation | usual: encounter.KeepsClear {
  to_starboard  | "A 0.1 -0.1 90.0 10.0"    | :crossing                      | :own
  to_port       | "A 0.1 0.1 270.0 10.0"    | :crossing                      | :other
  same_side     | "A 0.005 0.005 180.0 5.0" | :crossing                      | :both
  head_on       | "A 0.1 0 180.0 10.0"      | :head_on                       | :both
  overtaken     | "A 0.01 0 0.0 5.0"        | :overtaking                    | :other
  dropping_back | "A -0.01 0 0.0 5.0"       | :overtaking                    | :own
  keeping_pace  | "A -0.01 0 0.0 10.0"      | :overtaking                    | :own
  coming_up     | "A -0.01 0 0.0 10.1"      | :overtaking                    | :own
}

// What A's table shows of the meeting, whichever vessel is heard first.
fn shown_to_a(meeting: Meeting, hampered: [Text]) -> (encounter.Situation, encounter.KeepsClear)? {
  lines: List<Text> = ["B 0 0 0.0 10.0", meeting.line]
  with Board = naming(hampered) {
    for line in each(lines, lines.reversed()) { expect hear("05:00| {line}") }
    encounter.shown_roles(rows("A")[0].1)
  }
}

test "a hampered vessel stands on, unless she's coming up on the other's stern" {
  meeting = each(Meeting.all)
  expect shown_to_a(meeting, ["A"])
    == (meeting.situation, if meeting == :coming_up { :own } else { :other })
}

test "two hampered vessels have the roles that they'd have if neither were" {
  meeting = each(Meeting.all)
  expect shown_to_a(meeting, ["A", "B"]) == (meeting.situation, meeting.usual)
  expect shown_to_a(meeting, ["C"]) == (meeting.situation, meeting.usual)
}

test "a hampered vessel that overtakes still keeps clear once she draws level"
    with Board = naming(["A"]) {
  hear_overtaking()
  expect hear("05:01| A 0 0.005 350.0 15.0")  // She's on B's starboard beam.
  expect rows("A") == [("B", overtaking)]
  expect hear("05:02| A -0.01 0.005 0.0 15.0")
  expect rows("A") == [("B", overtaking)]
}

test "a hampered vessel that was overtaken keeps clear from when she comes up astern in her turn"
    with Board = naming(["B"]) {
  hear_overtaking()
  expect hear("13:00| A 0.023 0 0.0 0.5") and hear("13:10| B 0.0113 0 0.0 5.0")
  expect rows("A") == [("B", Ruling { ..overtaking, keeps_clear: :both, held: :both })]
  expect hear("18:00| B 0.025 0.005 270.0 5.0")
  expect rows("A") == [("B", Ruling { ..overtaking, keeps_clear: :both, held: :both })]
}

test "a hampered vessel stands on again once her overtaking turns head-on"
    with Board = naming(["A"]) {
  hear_overtaking()
  expect hear("05:00| B 0 0.005 180.0 5.0")
  expect rows("A") == [("B", Ruling { situation: :head_on, keeps_clear: :other })]
}

test "a hampered vessel's swing renews figures only if the situation changes"
    with Board = naming(["B"], 20) {
  expect hear("00:00| B 0 0 30.0 0.0") and hear("00:00| A 0 0.05 270.0 10.0")
  expect renewed() is not none
  expect hear("01:00| B 0 0 150.0 0.0") and renewed() is none
  expect hear("02:00| B 0 0 90.0 0.0") and renewed() is not none
}

test "naming a vessel changes no pair that she isn't in, nor which pairs there are" (
  lines: List<Line>,
  distance: Distance,
  mode: Watch?,
  others: Named,
  named: Vessel,
) {
  var without = Ledger.new(distance.miles, mode?.minutes, ids(others))
  var with_her = Ledger.new(distance.miles, mode?.minutes, ids(others + [named]))
  for line in lines {
    heard = report.parse(Line { ..line, is_malformed: false }.text())
    expect with_her.accept(heard) == without.accept(heard)
    for a in Vessel.all {
      for b in Vessel.all {
        (pair, usual) = (with_her.tables.pair(a.name, b.name), without.tables.pair(a.name, b.name))
        expect pair?.ruling.situation == usual?.ruling.situation
        if a != named and b != named { expect pair == usual }
      }
    }
  }
}
