import ./report

// A track so many miles from where the equator meets the prime meridian.
fn at(east: F64, north: F64, course: Angle, knots: u8, minute: u8 = 0) -> Track {
  Track {
    time: Moment.epoch() + 1m * Int(minute),
    latitude: north / 60.0,
    longitude: east / 60.0,
    course,
    speed: Int(knots) * 10,
  }
}

fn track(fields: Str) -> Track { report.parse("2027-01-07T09:00:00Z A {fields}").track }

fn bearings(own: Track, other: Track, distance: Miles = 1.0) -> (Int, Int)? {
  approach = try assess(own, other, distance)
  (approach.own_bearing, approach.other_bearing)
}

test "bearings are measured from each vessel's bow" {
  northbound = at(0.0, 0.0, 0, 10)
  expect bearings(northbound, at(0.0, 5.0, 1800, 10)) == (0, 0)
  expect bearings(northbound, at(5.0, 5.0, 2700, 10)) == (450, 3150)
  expect bearings(northbound, at(0.0, 5.0, 0, 5)) == (0, 1800)
}

test "only the distance from now on counts" {
  northbound = at(0.0, 0.0, 0, 10)
  expect bearings(northbound, at(0.99, 50.0, 1800, 10)) is not none
  expect bearings(northbound, at(1.01, 50.0, 1800, 10)) is none
  expect bearings(northbound, at(0.0, -0.99, 1800, 10)) is not none
  expect bearings(northbound, at(0.0, -1.01, 1800, 10)) is none
  expect bearings(northbound, at(0.99, 0.0, 0, 10)) is not none
  expect bearings(northbound, at(1.01, 0.0, 0, 10)) is none
}

test "a limit on the time ahead runs from the later report" {
  // At the later report they're 7 miles apart, and close by a mile in 3 minutes.
  (own, other) = (at(0.0, -5.0, 0, 10), at(0.0, 7.0, 1800, 10, minute: 30))
  expect assess(own, other, 1.0, 18m - 1s) is none
  expect assess(own, other, 1.0, each(18m + 1s, 12h)) is not none
}

// The least range, and the time until then from the epoch.
fn figures(own: Track, other: Track) -> (Text, Duration) {
  found = closest(own, other, 12h)
  expect found == closest(other, own, 12h)
  (found.range.to_fixed(3), found.time - Moment.epoch())
}

test "the closest approach is from the later report on, and no further ahead than the limit" {
  northbound = at(0.0, 0.0, 0, 10)
  expect figures(northbound, at(0.3, 7.0, 1800, 10, minute: 30)) == ("0.300", 36m)
  expect figures(northbound, at(0.0, 12.5, 0, 9)) == ("0.500", 12h)

  // The range isn't falling, as one has passed and the other keeps station.
  expect figures(northbound, at(0.3, 4.6, 1800, 10, minute: 30)) == ("0.500", 30m)
  expect figures(northbound, at(0.3, 0.4, 0, 10)) == ("0.500", 0s)
}

test "any two tracks have a closest approach within the limit" (one: Track, two: Track) {
  found = closest(one, two, 12h)
  expect found.range.is_finite() and found.as_of <= found.time <= found.as_of + 12h
}

test "the earlier report is run on to the later one's time" {
  expect bearings(at(0.0, -5.0, 0, 10), at(5.0, 5.0, 2700, 10, minute: 30)) == (450, 3150)

  // These two met at the time of the earlier report, and are 10 miles apart by the later.
  expect bearings(at(0.0, 0.0, 0, 10), at(0.0, -5.0, 1800, 10, minute: 30)) is none
}

test "a degree of longitude is shorter away from the equator" {
  expect bearings(track("60 0 0.0 0.0"), track("60 0.03 0.0 0.0")) == (900, 2700)
  expect bearings(track("0 0 0.0 0.0"), track("0 0.03 0.0 0.0")) is none
}

test "vessels meet across the date line" {
  expect bearings(track("0 179.9 90.0 10.0"), track("0 -179.9 270.0 10.0")) == (0, 0)
}

test "vessels at one spot see each other dead ahead" {
  expect bearings(at(0.0, 0.0, 300, 10), at(0.0, 0.0, 1000, 4)) == (0, 0)
}

test "it doesn't matter which vessel is ours" (one: Track, two: Track, distance: Miles) {
  expect bearings(one, two, distance) == bearings(two, one, distance).map(((a, b)) => (b, a))
  expect assess(one, two, distance)?.is_closing == assess(two, one, distance)?.is_closing
}

test "nor does it with a limit on the time ahead" (
  one: Track,
  two: Track,
  distance: Miles,
  minutes: u8,
) {
  ahead = 1m * Int(minutes)
  expect (assess(one, two, distance, ahead) is none) == (assess(two, one, distance, ahead) is none)
}

// The model steps both vessels along, and keeps the least distance that it sees.
test "the closest approach agrees with sailing it out" (
  east: i8,
  north: i8,
  courses: (Angle, Angle),
) {
  (own_course, other_course) = (F64(courses.0) / 10.0, F64(courses.1) / 10.0)
  var x = F64(east) / 20.0, y = F64(north) / 20.0, least = F64.infinity()
  (own, other) = (at(0.0, 0.0, courses.0, 10), at(x, y, courses.1, 15))

  // Steps of 0.001 hours. They close at 5 knots or more, from 9.1 miles or less.
  for _ in 0..2000 {
    least = min(least, (x * x + y * y).sqrt())
    x += 0.015 * other_course.to_radians().sin() - 0.010 * own_course.to_radians().sin()
    y += 0.015 * other_course.to_radians().cos() - 0.010 * own_course.to_radians().cos()
  }

  // The model's steps can miss the least distance by half of their 0.025 miles.
  expect assess(own, other, least + 0.001) is not none
  if least > 0.013 { expect assess(own, other, least - 0.013) is none }
  expect least - 0.013 <= closest(own, other, 12h).range <= least + 0.001
}

// Whole degrees, so that the date line comes up often.
data Spot { north: Int, east: Int } where -70 <= north <= 70 and -180 <= east <= 180

// A stopped vessel so many miles from the spot. This follows a great circle, and not a flat chart.
fn placed(from: Spot, true_bearing: Int, miles: F64) -> Track {
  (start, arc) = (F64(from.north).to_radians(), (miles / 60.0).to_radians())
  heading = (F64(true_bearing) / 10.0).to_radians()
  latitude = (start.sin() * arc.cos() + start.cos() * arc.sin() * heading.cos()).asin()
  turn = (heading.sin() * arc.sin() * start.cos()).atan2(arc.cos() - start.sin() * latitude.sin())
  east = F64(from.east) + turn.to_degrees()
  longitude = if east.abs() > 180.0 { east - 360.0 * F64(from.east.sign()) } else { east }
  Track { time: Moment.epoch(), latitude: latitude.to_degrees(), longitude, course: 0, speed: 0 }
}

test "bearings agree with the globe" (spot: Spot, bearing: Angle, courses: (Angle, Angle)) {
  own = Track { ..placed(spot, 0, 0.0), course: courses.0, speed: 100 }
  other = Track { ..placed(spot, courses.0 + bearing, 0.5), course: courses.1 }
  expect bearings(own, other) == (bearing, (courses.0 + bearing + 1800 - courses.1).floor_mod(3600))

  // The other is stopped, so the range falls while she's forward of the beam.
  if bearing is not 900 | 2700 {
    expect assess(own, other, 1.0)?.is_closing == (bearing < 900 or bearing > 2700)
  }
}

data RunIn { course: Angle, speed: Int, minutes: Int }
  where 0 <= speed <= 300 and 0 <= minutes <= 10

// The report of a vessel that will reach the spot at the epoch.
fn bound_for(spot: Spot, run: RunIn) -> Track {
  start = placed(spot, run.course + 1800, F64(run.speed * run.minutes) / 600.0)
  Track { ..start, time: start.time - 1m * run.minutes, course: run.course, speed: run.speed }
}

// Each has 5 miles to go at most, over which the chart is within 0.05 miles of the globe.
test "two vessels that will collide are always found" (spot: Spot, own: RunIn, other: RunIn) {
  expect assess(bound_for(spot, own), bound_for(spot, other), 0.05) is not none
}

test "vessels that keep station aren't closing" {
  expect assess(at(0.0, 0.0, 0, 10), at(0.0, 0.5, 0, 10), 1.0)?.is_closing == false
}
