// The watch's line format: TIME VESSEL LATITUDE LONGITUDE COURSE SPEED
must only panic explicitly

import time
import ./encounter { Angle }

pub type Latitude = F64 where -90.0 <= it <= 90.0     // degrees north
pub type Longitude = F64 where -180.0 <= it <= 180.0  // degrees east
pub type Speed = Int where it >= 0                    // tenths of a knot

// Where a vessel was at one time, and how she was moving.
pub data Track {
  time: Moment,
  latitude: Latitude,
  longitude: Longitude,
  course: Angle,
  speed: Speed,
}

pub data Report { vessel: Text, track: Track }

pub table Malformed | message: Str {
  too_long          | "the line is longer than 64 KiB"
  fields            | "expected TIME VESSEL LATITUDE LONGITUDE COURSE SPEED"
  time              | "the time isn't like 2027-01-07T09:00:00Z"
  vessel            | "a vessel id has only letters, digits, - and _"
  latitude          | "the latitude isn't from -90 to 90"
  longitude         | "the longitude isn't from -180 to 180"
  course            | "the course isn't from 0.0 to 359.9, with one decimal place"
  speed             | "the speed isn't 0.0 or more, with one decimal place"
  future            | "the time is in the future"
}

pub fn is_vessel_id(word: [u8]) -> Bool {
  not word.is_empty() and word.all(c => c.is_letter() or c.is_digit() or c is '-' | '_')
}

fn parse_vessel(field: [u8]) -> Str? {
  if not is_vessel_id(field) { return none }
  field.utf8()
}

// The field is some digits, a point and one more digit, and without the point it reads `tenths`.
spec fn spells_tenths(field: [u8], tenths: Int) -> Bool {
  point = field.size - 2
  point >= 1
    and field[point] == '.'
    and (field[..point] + field[point + 1..]).parse_digits(10) == tenths
}

// The decimal place is required, so that a line that's cut off in its last field is malformed, and
// 12.5 knots is never taken for 1 or 12.
fn parse_tenths(field: [u8]) -> Int? {
  claim every tenths: Int { (result == tenths) == spells_tenths(field, tenths) }

  (whole, some(fraction)) = field.cut('.') else return none
  if whole.is_empty() or fraction.size != 1 { return none }
  Int.of(try concat([whole, fraction]).parse_digits(10))
}

fn parse_latitude(field: [u8]) -> Latitude? { Latitude.of(try field.to_float()) }

fn parse_longitude(field: [u8]) -> Longitude? { Longitude.of(try field.to_float()) }

fn parse_course(field: [u8]) -> Angle? { Angle.of(try parse_tenths(field)) }

fn parse_speed(field: [u8]) -> Speed? { Speed.of(try parse_tenths(field)) }

// The line has six words, and each is its field of the report.
pub spec fn spells(line: [u8], report: Report) -> Bool {
  words = line.word_list()
  words.size == 6
    and time.parse(words[0]) == report.track.time
    and words[1] == report.vessel.bytes
    and words[1].all(c => c is 'a'..='z' | 'A'..='Z' | '0'..='9' | '-' | '_')
    and words[2].to_float() == report.track.latitude
    and words[3].to_float() == report.track.longitude
    and spells_tenths(words[4], report.track.course)
    and spells_tenths(words[5], report.track.speed)
}

pub fn parse(line: [u8]) -> Report {
  claim if succeeds { spells(line, result) }
  claim every report: Report {
    if spells(line, report) { succeeds }
  }

  [timestamp, vessel, latitude, longitude, course, speed] =
    line.words().list() else fail Malformed.fields
  reported = time.parse(timestamp) else fail Malformed.time

  Report {
    vessel: parse_vessel(vessel) else fail Malformed.vessel,
    track: Track {
      time: reported,
      latitude: parse_latitude(latitude) else fail Malformed.latitude,
      longitude: parse_longitude(longitude) else fail Malformed.longitude,
      course: parse_course(course) else fail Malformed.course,
      speed: parse_speed(speed) else fail Malformed.speed,
    },
  }
}
