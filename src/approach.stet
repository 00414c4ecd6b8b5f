// Whether two vessels will come close, and how each bears from the other.
//
// Each pair is plotted on a flat chart at its own middle latitude, as in mid-latitude sailing.
import ./encounter { Angle }
import ./report { Track }

pub type Miles = F64 where it > 0.0 and it.is_finite(), "must be above 0"  // nautical miles
pub type Range = F64 where it >= 0.0                                       // nautical miles

const miles_per_degree = 60.0

// The relative bearing on which each vessel sees the other, whether the range is falling, and the
// time between their reports, for which one of them was only reckoned.
pub data Approach { own_bearing: Angle, other_bearing: Angle, is_closing: Bool, gap: Duration }

// The least range between two vessels, and when that is, as it was plotted at `as_of`.
pub data Closest { range: Range, time: Moment, as_of: Moment }

data Vector { east: F64, north: F64 }

fn Vector.plus(self, other: Vector) -> Vector {
  Vector { east: @east + other.east, north: @north + other.north }
}

fn Vector.minus(self, other: Vector) -> Vector { @plus(other.times(-1.0)) }

fn Vector.times(self, factor: F64) -> Vector {
  Vector { east: @east * factor, north: @north * factor }
}

fn Vector.dot(self, other: Vector) -> F64 { @east * other.east + @north * other.north }

fn Vector.is_beyond(self, distance: F64) -> Bool { @dot(self) > distance * distance }

fn direction(course: Int) -> Vector {
  radians = (F64(course) / 10.0).to_radians()
  Vector { east: radians.sin(), north: radians.cos() }
}

// Working these out for each pair would take half of a report's time.
const directions: List<Vector> = List.filled_by(3600, course => direction(course))

// In knots.
fn velocity(track: Track) -> Vector { directions[track.course].times(F64(track.speed) / 10.0) }

// The miles from one reported position to the other, the short way round the globe.
fn reported_offset(from: Track, to: Track) -> Vector {
  var degrees_east = to.longitude - from.longitude
  if degrees_east > 180.0 { degrees_east -= 360.0 }
  if degrees_east < -180.0 { degrees_east += 360.0 }
  middle_latitude = ((from.latitude + to.latitude) / 2.0).to_radians()
  Vector { east: degrees_east * middle_latitude.cos(), north: to.latitude - from.latitude }.times(
    miles_per_degree
  )
}

fn hours_since(track: Track, now: Moment) -> F64 { (now - track.time).float_seconds() / 3600.0 }

// Where the other vessel is from ours, and how that changes each hour.
data Plot { offset: Vector, drift: Vector }

// Runs both vessels on to `now`. A call here would make each report about a fifth slower.
inline fn plot_at(now: Moment, own: Track, other: Track) -> Plot {
  (own_velocity, other_velocity) = (velocity(own), velocity(other))
  own_run = own_velocity.times(hours_since(own, now))
  other_run = other_velocity.times(hours_since(other, now))
  Plot {
    offset: reported_offset(own, other).plus(other_run.minus(own_run)),
    drift: other_velocity.minus(own_velocity),
  }
}

fn Plot.is_closing(self) -> Bool { @offset.dot(@drift) < 0.0 }

// How soon the range is at its least, looking no further than `ahead`.
fn Plot.hours_to_closest(self, ahead: Duration?) -> F64 {
  if not @is_closing() { return 0.0 }
  hours = -@offset.dot(@drift) / @drift.dot(@drift)
  if ahead is some(limit) { min(hours, limit.float_seconds() / 3600.0) } else { hours }
}

fn Plot.closest_offset(self, ahead: Duration?) -> Vector {
  @offset.plus(@drift.times(@hours_to_closest(ahead)))
}

fn relative_bearing(offset: Vector, course: Angle) -> Angle {
  // Two vessels at one spot have no bearing. Dead ahead has both of them keep clear.
  if offset.east == 0.0 and offset.north == 0.0 { return 0 }
  tenths = (offset.east.atan2(offset.north).to_degrees() * 10.0).round()
  true_bearing = tenths.to_int(-1800, 1800) else panic("an offset is finite")
  (true_bearing - course).floor_mod(3600)
}

// Returns none unless the two are within `distance`, or will be if they hold course and speed,
// looking no further than `ahead`. The one with the earlier report is first run on to the time of
// the later.
pub fn assess(own: Track, other: Track, distance: F64, ahead: Duration? = none) -> Approach? {
  claim if result is some(near) {
    near.gap == max(own.time - other.time, other.time - own.time)
  }

  now = max(own.time, other.time)
  plot = plot_at(now, own, other)
  if plot.closest_offset(ahead).is_beyond(distance) { return none }

  Approach {
    own_bearing: relative_bearing(plot.offset, own.course),
    other_bearing: relative_bearing(plot.offset.times(-1.0), other.course),
    is_closing: plot.is_closing(),
    gap: now - min(own.time, other.time),
  }
}

// The closest approach from the later of the two reports on, looking no further than `ahead`.
pub fn closest(own: Track, other: Track, ahead: Duration) -> Closest {
  claim result.as_of == max(own.time, other.time)

  now = max(own.time, other.time)
  plot = plot_at(now, own, other)
  offset = plot.closest_offset(ahead)
  wait = Duration.from_float_seconds(plot.hours_to_closest(ahead) * 3600.0)
    else panic("it's no further than `ahead`")
  Closest { range: offset.dot(offset).sqrt(), time: now + wait, as_of: now }
}

// Whether a pair ended unseen, between one vessel's reports `before` and `after`. By then her old
// track had taken her past and clear, and her new report doesn't put her within the distance.
pub fn have_parted(before: Track, after: Track, other: Track, distance: F64) -> Bool {
  now = max(after.time, other.time)
  plot_at(now, before, other).closest_offset(none).is_beyond(distance)
    and plot_at(now, after, other).offset.is_beyond(distance)
}
