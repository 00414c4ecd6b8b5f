// The crossing, head-on and overtaking rules (rules 13 to 15 of the collision regulations), and the
// exceptions for a hampered vessel and a still one.

// Tenths of a degree, clockwise. A relative bearing is measured from the vessel's own bow.
pub type Angle = Int where 0 <= it < 3600

const head_on_sector = 60  // This far to either side of the bow counts as nearly ahead.
const abaft_from = 1125    // 22.5 degrees abaft the starboard beam
const abaft_to = 2475      // 22.5 degrees abaft the port beam

const max_gap_for_hold = 3m  // between the two reports on which an overtaking begins to be held

pub table Situation | label: Str {
  crossing          | "crossing"
  head_on           | "head-on"
  overtaking        | "overtaking"
}

// There's no case for "neither", so two vessels can't both be told to stand on.
pub type KeepsClear = own | other | both

table swapped(vessels: KeepsClear) -> KeepsClear {
  :own   => :other
  :other => :own
  :both  => :both
}

// Which of a pair's vessels the watch has named as hampered.
pub data Hampered { own: Bool, other: Bool }

// Which of them is under 0.5 knots.
pub data Still { own: Bool, other: Bool }

// A pair's roles, as one of its vessels sees them.
pub data Ruling {
  situation: Situation,
  keeps_clear: KeepsClear,
  held: KeepsClear? = none,  // who has begun to overtake, so that her duty outlasts the bearings
}

pub fn Ruling.gives_way(self) -> Bool { @keeps_clear != :other }

pub fn Ruling.is_owed_way(self) -> Bool { @keeps_clear != :own }

// What a table shows of a pair. Whether the roles are held isn't part of that.
pub fn shown_roles(ruling: Ruling?) -> (Situation, KeepsClear)? {
  roles = try ruling
  (roles.situation, roles.keeps_clear)
}

// The same ruling, as the other vessel sees it.
pub fn Ruling.mirrored(self) -> Ruling {
  claim result.situation == @situation and (result.held is none) == (@held is none)
  claim (result.held == :own) == (@held == :other) and (result.held == :other) == (@held == :own)
  claim result.gives_way() == @is_owed_way() and result.is_owed_way() == @gives_way()

  Ruling { ..self, keeps_clear: swapped(@keeps_clear), held: @held.map(held => swapped(held)) }
}

type Side = starboard | dead_ahead | port_side

fn is_nearly_ahead(bearing: Angle) -> Bool {
  bearing <= head_on_sector or bearing >= 3600 - head_on_sector
}

fn is_abaft(bearing: Angle) -> Bool { abaft_from < bearing < abaft_to }

fn side_of(bearing: Angle) -> Side {
  if bearing == 0 { :dead_ahead } else if bearing < 1800 { :starboard } else { :port_side }
}

// Each side is the one on which that vessel sees the other.
table crossing_duty(own: Side, other: Side) -> KeepsClear {
  :starboard  | :port_side or :dead_ahead => :own
  :dead_ahead | :port_side                => :own
  :port_side  | :starboard or :dead_ahead => :other
  :dead_ahead | :starboard                => :other
  _           | _                         => :both
}

// `own` is the relative bearing on which our vessel sees the other, and `other` is the one on which
// the other sees ours.
pub fn classify(own: Angle, other: Angle) -> Ruling {
  claim never panics

  // Head-on: each sees the other within 6 degrees of her bow, and both keep clear.
  claim (result.situation == :head_on)
    == ((own <= 60 or own >= 3540) and (other <= 60 or other >= 3540))
  claim if result.situation == :head_on { result.keeps_clear == :both }

  // Overtaking: just one is more than 22.5 degrees abaft the other's beam, and she keeps clear.
  claim (result.situation == :overtaking) == ((1125 < own < 2475) != (1125 < other < 2475))
  claim if result.situation == :overtaking {
    result.keeps_clear == if 1125 < other < 2475 { KeepsClear.own } else { KeepsClear.other }
  }

  // Crossing: the one that has the other to starboard keeps clear, and the other stands on.
  claim if result.situation == :crossing and 0 < own <= 1125 and other >= 2475 {
    result.keeps_clear == :own
  }

  // The harm: nobody is told to stand on with the other on her starboard bow or beam.
  claim if 0 < own <= 1125 { result.gives_way() }

  if is_abaft(own) and is_abaft(other) {
    Ruling { situation: :crossing, keeps_clear: :both }  // Stern to stern, neither is coming up.
  } else if is_abaft(other) {
    Ruling { situation: :overtaking, keeps_clear: :own }
  } else if is_abaft(own) {
    Ruling { situation: :overtaking, keeps_clear: :other }
  } else if is_nearly_ahead(own) and is_nearly_ahead(other) {
    Ruling { situation: :head_on, keeps_clear: :both }
  } else {
    Ruling { situation: :crossing, keeps_clear: crossing_duty(side_of(own), side_of(other)) }
  }
}

// The roles of a pair that had `previous`, now that its bearings give `fresh`, on two reports that
// are `gap` apart.
//
// Under rule 13(d), a vessel that has begun to overtake keeps clear until she is past and clear,
// however the bearings change. Head-on ends that, as the other vessel then has to act too. If the
// other overtakes her meanwhile, each has that duty. Across a long gap an overtaking is only a
// guess, so it gives its roles for now, and isn't held.
pub fn settle(previous: Ruling?, fresh: Ruling, is_closing: Bool, gap: Duration) -> Ruling {
  spec is_coming_up = is_closing and fresh.situation == :overtaking
  spec is_seen = is_coming_up and gap <= 3m
  claim if previous?.held is some(held) and fresh.situation != :head_on {
    result.situation == :overtaking
      and result.gives_way() == (held != :other or (is_coming_up and fresh.gives_way()))
      and result.is_owed_way() == (held != :own or (is_coming_up and fresh.is_owed_way()))
      and result.held == if is_seen { result.keeps_clear } else { held }
  } else {
    result.situation == fresh.situation
      and result.keeps_clear == fresh.keeps_clear
      and result.held == if is_seen { fresh.keeps_clear } else { none }
  }

  // The harm: nobody stands on into a head-on meeting, whatever came before.
  claim if fresh.situation == :head_on and fresh.gives_way() { result.gives_way() }

  // Nor into the stern of a vessel that she's coming up with.
  claim if fresh.situation == :overtaking and fresh.gives_way() and is_closing {
    result.gives_way()
  }

  is_overtaking = is_closing and fresh.situation == :overtaking
  begins_hold = is_overtaking and gap <= max_gap_for_hold
  if previous?.held is some(held) and fresh.situation != :head_on {
    keeps_clear: KeepsClear = if is_overtaking and fresh.keeps_clear != held { :both } else { held }
    return Ruling {
      situation: :overtaking,
      keeps_clear,
      held: if begins_hold { keeps_clear } else { held },
    }
  }

  Ruling { ..fresh, held: if begins_hold { fresh.keeps_clear } else { none } }
}

// A hampered vessel stands on, and the other keeps clear. But the `usual` roles stay if both are
// hampered, as someone has to keep clear, or if she's coming up on the other's stern, or while her
// own overtaking is held.
pub fn spare(hampered: Hampered, usual: Ruling, fresh: Ruling, is_closing: Bool) -> Ruling {
  if hampered.own == hampered.other { return usual }
  spared: KeepsClear = if hampered.own { :own } else { :other }
  is_coming_up = is_closing and fresh.situation == :overtaking and fresh.keeps_clear == spared
  is_held = usual.held == spared or usual.held == :both
  if is_coming_up or is_held { usual } else { Ruling { ..usual, keeps_clear: swapped(spared) } }
}

// A still vessel may be moored, so it's never left to her alone to keep clear. But she may only
// have stopped, so she keeps any duty that `roles` give her.
pub fn avoid(still: Still, roles: Ruling) -> Ruling {
  is_left_to_her =
    (still.own and roles.keeps_clear == :own) or (still.other and roles.keeps_clear == :other)
  if is_left_to_her { Ruling { ..roles, keeps_clear: :both } } else { roles }
}

pub proof fn swapping_vessels_swaps_roles(
  own: Angle,
  other: Angle,
  previous: Ruling?,
  is_closing: Bool,
  gap: Duration,
  hampered: Hampered,
  still: Still,
  usual: Ruling,
) {
  claim classify(other, own) == classify(own, other).mirrored()
  claim settle(previous.map(ruling => ruling.mirrored()), classify(other, own), is_closing, gap)
    == settle(previous, classify(own, other), is_closing, gap).mirrored()

  reversed = Hampered { own: hampered.other, other: hampered.own }
  claim spare(reversed, usual.mirrored(), classify(other, own), is_closing)
    == spare(hampered, usual, classify(own, other), is_closing).mirrored()
  claim avoid(Still { own: still.other, other: still.own }, usual.mirrored())
    == avoid(still, usual).mirrored()
}

// The claims on updates compare `shown_roles`, so it has to tell apart just what an officer can.
pub proof fn shown_roles_are_what_officers_see(one: Ruling, two: Ruling) {
  claim shown_roles(one) != shown_roles(none)
  claim (shown_roles(one) == shown_roles(two))
    == (one.situation == two.situation
      and one.gives_way() == two.gives_way()
      and one.is_owed_way() == two.is_owed_way())
}
