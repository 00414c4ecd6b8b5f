// The crossing, head-on and overtaking rules (rules 13 to 15 of the collision regulations), from
// two bearings alone. rules.stet has the exceptions.

// Tenths of a degree, clockwise. A relative bearing is measured from the vessel's own bow.
pub type Angle = Int where 0 <= it < 3600

const head_on_sector = 60  // This far to either side of the bow counts as nearly ahead.
const abaft_from = 1125    // 22.5 degrees abaft the starboard beam
const abaft_to = 2475      // 22.5 degrees abaft the port beam

pub table Situation | label: Str {
  crossing          | "crossing"
  head_on           | "head-on"
  overtaking        | "overtaking"
}

// There's no case for "neither", so two vessels can't both be told to stand on.
pub type KeepsClear = own | other | both

table swapped(keeps_clear: KeepsClear) -> KeepsClear {
  :own   => :other
  :other => :own
  :both  => :both
}

// Which of a pair's vessels something is true of, such as being hampered.
pub type Who = neither | own | other | both

pub table which_of(is_own: Bool, is_other: Bool) -> Who {
  false | false => :neither
  true  | false => :own
  false | true  => :other
  true  | true  => :both
}

pub fn Who.has_own(self) -> Bool { self is :own | :both }

pub fn Who.has_other(self) -> Bool { self is :other | :both }

pub fn Who.union(self, more: Who) -> Who {
  if self == :neither { more } else if more == :neither or more == self { self } else { :both }
}

// The same vessels, as the other one sees them.
pub fn Who.mirrored(self) -> Who { which_of(@has_other(), @has_own()) }

// A pair's roles, as one of its vessels sees them.
pub data Ruling {
  situation: Situation,
  keeps_clear: KeepsClear,
  held: Who = :neither,  // who has begun to overtake, so that her duty outlasts the bearings
}

pub fn Ruling.gives_way(self) -> Bool { @keeps_clear != :other }

pub fn Ruling.is_owed_way(self) -> Bool { @keeps_clear != :own }

// What a table shows of a pair. Whether the roles are held isn't part of that.
pub fn shown_roles(ruling: Ruling?) -> (Situation, KeepsClear)? {
  roles = try ruling
  (roles.situation, roles.keeps_clear)
}

// The same ruling, as the other vessel sees it.
pub fn Ruling.mirrored(self) -> Ruling {
  claim result.situation == @situation and (result.held == :neither) == (@held == :neither)
  claim (result.held == :own) == (@held == :other) and (result.held == :other) == (@held == :own)
  claim result.gives_way() == @is_owed_way() and result.is_owed_way() == @gives_way()

  Ruling { ..self, keeps_clear: swapped(@keeps_clear), held: @held.mirrored() }
}

type Side = starboard | dead_ahead | port_side

fn is_nearly_ahead(bearing: Angle) -> Bool {
  bearing <= head_on_sector or bearing >= 3600 - head_on_sector
}

fn is_abaft(bearing: Angle) -> Bool { abaft_from < bearing < abaft_to }

fn side_of(bearing: Angle) -> Side {
  if bearing == 0 { :dead_ahead } else if bearing < 1800 { :starboard } else { :port_side }
}

// Each side is the one on which that vessel sees the other.
table crossing_duty(own: Side, other: Side) -> KeepsClear {
  :starboard  | :port_side or :dead_ahead => :own
  :dead_ahead | :port_side                => :own
  :port_side  | :starboard or :dead_ahead => :other
  :dead_ahead | :starboard                => :other
  _           | _                         => :both
}

// `own` is the relative bearing on which our vessel sees the other, and `other` is the one on which
// the other sees ours.
pub fn classify(own: Angle, other: Angle) -> Ruling {
  claim never panics

  // Head-on: each sees the other within 6 degrees of her bow, and both keep clear.
  claim (result.situation == :head_on)
    == ((own <= 60 or own >= 3540) and (other <= 60 or other >= 3540))
  claim if result.situation == :head_on { result.keeps_clear == :both }

  // Overtaking: just one is more than 22.5 degrees abaft the other's beam, and she keeps clear.
  claim (result.situation == :overtaking) == ((1125 < own < 2475) != (1125 < other < 2475))
  claim if result.situation == :overtaking {
    result.keeps_clear == if 1125 < other < 2475 { KeepsClear.own } else { KeepsClear.other }
  }

  // Crossing: the one that has the other to starboard keeps clear, and the other stands on.
  claim if result.situation == :crossing and 0 < own <= 1125 and other >= 2475 {
    result.keeps_clear == :own
  }

  // The harm: nobody is told to stand on with the other on her starboard bow or beam.
  claim if 0 < own <= 1125 { result.gives_way() }

  if is_abaft(own) and is_abaft(other) {
    Ruling { situation: :crossing, keeps_clear: :both }  // Stern to stern, neither is coming up.
  } else if is_abaft(other) {
    Ruling { situation: :overtaking, keeps_clear: :own }
  } else if is_abaft(own) {
    Ruling { situation: :overtaking, keeps_clear: :other }
  } else if is_nearly_ahead(own) and is_nearly_ahead(other) {
    Ruling { situation: :head_on, keeps_clear: :both }
  } else {
    Ruling { situation: :crossing, keeps_clear: crossing_duty(side_of(own), side_of(other)) }
  }
}

// The code and the claims share these three functions, so they have to be right by themselves.
pub proof fn who_names_just_its_vessels(is_own: Bool, is_other: Bool) {
  who = which_of(is_own, is_other)
  claim who.has_own() == is_own and (who is :own | :both) == is_own
  claim who.has_other() == is_other and (who is :other | :both) == is_other
}

// The claims on updates compare `shown_roles`, so it has to tell apart just what an officer can.
pub proof fn shown_roles_are_what_officers_see(one: Ruling, two: Ruling) {
  claim shown_roles(one) != shown_roles(none)
  claim (shown_roles(one) == shown_roles(two))
    == (one.situation == two.situation
      and one.gives_way() == two.gives_way()
      and one.is_owed_way() == two.is_owed_way())
}
