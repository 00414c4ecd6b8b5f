const sample = "1970-01-01T00:01:00Z ALDER-2 50.25 -1.5 045.5 12.5"

fn problem(line: [u8]) -> Malformed? {
  _ = parse(line) catch reason { return reason }
  none
}

test "a line gives every field" {
  track = Track {
    time: Moment.from_seconds(60),
    latitude: 50.25,
    longitude: -1.5,
    course: 455,
    speed: 125,
  }

  expect parse(sample) == Report { vessel: "ALDER-2", track }
  expect parse(" 1970-01-01T01:01:00+01:00\tALDER-2  50.25 -1.5 45.5 12.5 ").track == track
}

test problem {
  "2027-01-07T09:00:00Z A 90 180 359.9 0.0"  => none
  "2027-01-07T09:00:00Z A -90 -180 0.0 0.0"  => none
  ""                                         => :fields
  "2027-01-07T09:00:00Z A 0 0 0.0 0.0 extra" => :fields
  "2027-02-30T09:00:00Z A 0 0 0.0 0.0"       => :time
  "2027-01-07T09:00:00Z A,B 0 0 0.0 0.0"     => :vessel
  "2027-01-07T09:00:00Z A 90.1 0 0.0 0.0"    => :latitude
  "2027-01-07T09:00:00Z A -90.1 0 0.0 0.0"   => :latitude
  "2027-01-07T09:00:00Z A nan 0 0.0 0.0"     => :latitude
  "2027-01-07T09:00:00Z A 0 -180.1 0.0 0.0"  => :longitude
  "2027-01-07T09:00:00Z A 0 180.1 0.0 0.0"   => :longitude
  "2027-01-07T09:00:00Z A 0 0 360.0 0.0"     => :course
  "2027-01-07T09:00:00Z A 0 0 1.25 0.0"      => :course
  "2027-01-07T09:00:00Z A 0 0 0.0 -1.0"      => :speed
  "2027-01-07T09:00:00Z A 0 0 0.0 .5"        => :speed
  "2027-01-07T09:00:00Z A 0 0 0.0 999999999999999999.9" => :speed
}

test "a line that's cut off anywhere is malformed" {
  expect problem(sample.bytes[..each(0..sample.size)]) is not none
}

test "any course and speed read back" (course: Angle, speed: Speed) {
  line = "2027-01-07T09:00:00Z A 0 0 {course / 10}.{course % 10} {speed / 10}.{speed % 10}"
  track = parse(line).track
  expect track.course == course and track.speed == speed
}
