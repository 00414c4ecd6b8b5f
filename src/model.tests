// Generated feeds, and a slow, plain model of the roles that they call for.
import ./approach { Approach, Closest, Miles }
import ./encounter { Situation }
import ./pairs { Minutes }
import ./report { Malformed, Report, Track }

// With so few vessels, spots and times, the feeds often report the same vessel, and pairs often
// begin, change and end.
pub type Vessel = a | b | c
pub type Step = Int where 0 <= it <= 3

pub data Line {
  vessel: Vessel,
  second: Step,
  is_late: Bool = false,        // It's 3 minutes later, so gaps fall on both sides of that limit.
  is_much_later: Bool = false,  // The same, for the 10 minutes after which a vessel is lost.
  north: Step,
  east: Step,
  heading: Step,
  is_slow: Bool = false,  // Then a makes 0.3 knots, b makes 0.4 and c makes 0.5.
  is_malformed: Bool = false,
  fault: Fault = :cut,  // what's wrong with it, if it's malformed
}

pub type Lines = List<Line> where it.size <= 6

pub table Fault | reason: Malformed {
  cut           | :speed
  future        | :future
  both          | :speed
}

// The spots are 0.6 miles apart.
pub table Distance | miles: Miles {
  usual            | 1.0
  short            | 0.25
  long             | 2.0
}

// In a minute, two vessels close by up to 0.4 miles.
pub table Watch | minutes: Minutes {
  short         | 2
  shortest      | 1
  longest       | 720
}

// The vessels that --hampered names, perhaps more than once.
pub type Named = List<Vessel> where it.size <= 3

pub fn ids(vessels: [Vessel]) -> Set<Text> { Set.of(vessels.map(vessel => "{vessel.name}")) }

pub fn Line.time(self) -> Moment {
  Moment.from_seconds(@second + if @is_late { 180 } else { 0 })
    + if @is_much_later { 10m } else { 0s }
}

pub fn Line.text(self) -> Text {
  time = if @is_malformed and @fault != :cut { @time() + 24h * 100_000 } else { @time() }
  knots = if @is_slow { "0.{3 + Int(@vessel)}" } else { "{10 + Int(@vessel)}.0" }
  speed = if @is_malformed and @fault != :future { "1" } else { knots }
  "{time} {@vessel.name} 0.0{@north} 0.0{@east} {@heading * 90}.0 {speed}\n"
}

pub fn feed_text(lines: [Line]) -> List<u8> { lines.map(line => line.text()).join("").into_bytes() }

// It shares the geometry and `classify` with the program, as those have checks of their own. It
// keeps no tables, and works out each vessel's duty from her own side when it's asked.
pub type Model {
  distance: Miles,
  watch: Minutes?,
  hampered: Set<Text>,
  pub readonly tracks: Map<Text, Track> = Map(),
  overtakings: Set<(Text, Text)> = Set(),       // The first has begun to overtake the second.
  begun: Set<(Text, Text)> = Set(),             // the pairs of --watch, by `pair_of`
  figures: Map<(Text, Text), Closest> = Map(),  // as they were last set
  pub readonly lost: Set<Text> = Set(),
  renewed: Set<Text> = Set(),  // the vessels that the last report set figures for
}

pub fn Model.new(distance: Miles, watch: Minutes?, hampered: [Vessel]) -> Model {
  Model { distance, watch, hampered: ids(hampered) }
}

fn pair_of(one: Text, two: Text) -> (Text, Text) {
  if one < two { (one, two) } else { (two, one) }
}

fn Model.lasting_distance(self) -> F64 {
  @distance + if @watch is none { 0.0 } else { @distance / 4.0 }
}

// How two vessels approach, if they're a pair that has roles.
fn Model.meeting(self, own: Text, other: Text) -> Approach? {
  if @watch is not none and not @begun.has(pair_of(own, other)) { return none }
  if max(@tracks[own].speed, @tracks[other].speed) < 5 { return none }
  approach.assess(@tracks[own], @tracks[other], @lasting_distance())
}

// A pair that `had_begun` before the report may begin again, even with a lost vessel.
fn Model.begin_and_end_pairs(
  edit self,
  heard: Report,
  minutes: Minutes,
  had_begun: Set<(Text, Text)>,
) {
  others = @tracks.keys().filter(other => other != heard.vessel)
  @lost =
    Set.of(others.filter(other => @lost.has(other) or heard.track.time > @tracks[other].time + 10m))
  for pair in copy @begun {
    if @lost.has(pair.0) and @lost.has(pair.1) { _ = @begun.swap_remove(pair) }
  }

  for other in others {
    pair = pair_of(heard.vessel, other)
    if approach.assess(heard.track, @tracks[other], @distance, 1m * minutes) is not none
        and (had_begun.has(pair) or not @lost.has(other)) {
      @begun.add(pair)
    }

    if @meeting(heard.vessel, other) is none { _ = @begun.swap_remove(pair) }
  }
}

pub fn Model.hear(edit self, heard: Report) -> Bool {
  @renewed = Set()
  if @tracks.get(heard.vessel) is some(latest) and latest.time > heard.track.time { return false }
  before = copy self
  if @tracks.get(heard.vessel) is some(latest) {
    for other, other_track in @tracks {
      if approach.have_parted(latest, heard.track, other_track, @lasting_distance()) {
        _ = @begun.swap_remove(pair_of(heard.vessel, other))
        @overtakings.retain(pair => pair != (heard.vessel, other) and pair != (other, heard.vessel))
      }
    }
  }

  going_on = copy @begun
  @tracks[heard.vessel] = heard.track
  if @watch is some(minutes) { @begin_and_end_pairs(heard, minutes, before.begun) }

  for own, own_track in @tracks {
    for other, other_track in @tracks {
      if own == other { continue }
      near = @meeting(own, other) else {
        _ = @overtakings.swap_remove((own, other))
        continue
      }

      fresh = encounter.classify(near.own_bearing, near.other_bearing)
      is_astern = fresh.situation == :overtaking and fresh.gives_way()
      gap = max(own_track.time, other_track.time) - min(own_track.time, other_track.time)
      if fresh.situation == :head_on {
        _ = @overtakings.swap_remove((own, other))
      } else if is_astern and near.is_closing and gap <= 3m {
        @overtakings.add((own, other))
      }
    }
  }

  for (one, two) in copy @begun {
    if heard.vessel != one and heard.vessel != two { continue }
    fresh = approach.closest(@tracks[one], @tracks[two], 12h)
    if going_on.has((one, two))
        and before.duty(one, two) == @duty(one, two)
        and before.duty(two, one) == @duty(two, one)
        and @figures[(one, two)].range - fresh.range <= @distance / 4.0
        and max(@tracks[one].time, @tracks[two].time) < @figures[(one, two)].as_of + 3m {
      continue
    }

    @figures[(one, two)] = fresh
    @renewed.extend([one, two])
  }

  true
}

// Why `own` would have to give way to `other` if nobody were hampered.
fn Model.usual_duty(self, own: Text, other: Text) -> Situation? {
  if @overtakings.has((own, other)) { return :overtaking }
  if own == other { return none }
  near = try @meeting(own, other)
  fresh = encounter.classify(near.own_bearing, near.other_bearing)
  is_coming_up = fresh.situation == :overtaking and near.is_closing
  if @overtakings.has((other, own)) and not is_coming_up { return none }
  if fresh.gives_way() { fresh.situation } else { none }
}

fn Model.is_coming_up(self, own: Text, other: Text) -> Bool {
  near = @meeting(own, other) else return false
  near.is_closing and 1125 < near.other_bearing < 2475 and not (1125 < near.own_bearing < 2475)
}

fn Model.is_spared(self, own: Text, other: Text) -> Bool {
  is_overtaking = @is_coming_up(own, other) or @overtakings.has((own, other))
  @hampered.has(own) and not @hampered.has(other) and not is_overtaking
}

// Why `own` has to give way to `other`, if she does.
pub fn Model.duty(self, own: Text, other: Text) -> Situation? {
  situation = @usual_duty(own, other) else @usual_duty(other, own)
  if situation is none { return none }
  if @tracks[own].speed >= 5 and @tracks[other].speed < 5 { return situation }
  if @is_spared(own, other) { return none }
  if @is_spared(other, own) { return situation }
  @usual_duty(own, other)
}

fn Model.mark(self, vessel: Text) -> Str {
  if @lost.has(vessel) { ", lost" } else { "" }
}

pub fn figures_text(figures: Closest?) -> Text {
  closest = figures else return ""
  ", {closest.range.to_fixed(1)} miles at {"{closest.time}"[11..16]}"
}

// What the rows of a pair that has roles say after its situation.
pub fn Model.figures_of(self, own: Text, other: Text) -> Text {
  figures_text(@figures.get(pair_of(own, other)))
}

fn Model.row_text(self, own: Text, other: Text, why: Situation) -> Text {
  "{other} ({why.label}{@figures_of(own, other)}{@mark(other)})"
}

fn Model.roles_text(self, vessel: Text) -> Text {
  var given = List<Text>(), owed = List<Text>(), text = ""
  for other in @tracks.keys().sorted() {
    if @duty(vessel, other) is some(why) { given.push(@row_text(vessel, other, why)) }
    if @duty(other, vessel) is some(why) { owed.push(@row_text(vessel, other, why)) }
  }

  if not given.is_empty() { text.add("  gives way to: {given.join(", ")}\n") }
  if not owed.is_empty() { text.add("  owed way by:  {owed.join(", ")}\n") }
  if text.is_empty() and not @lost.has(vessel) { "  clear\n" } else { text }
}

// The tables of the vessels that `before` doesn't know, or has other roles for, and of those
// that have just had figures set.
pub fn Model.tables_since(self, before: Model) -> Text {
  var text = ""
  for vessel in @tracks.keys().sorted() {
    is_same = before.tracks.has(vessel)
      and before.mark(vessel) == @mark(vessel)
      and before.roles_text(vessel) == @roles_text(vessel)
    if is_same and not @renewed.has(vessel) { continue }
    text.add("{vessel}, last report {@tracks[vessel].time}")
    if @hampered.has(vessel) { text.add(", hampered") }
    text.add("{@mark(vessel)}\n{@roles_text(vessel)}")
  }

  text
}

pub fn Model.pair_count(self) -> Int {
  vessels = @tracks.keys()
  vessels.sum(a => vessels.count(b => a < b and (@duty(a, b) else @duty(b, a)) is not none))
}
