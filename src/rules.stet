// Who keeps clear. A pair starts from the roles of its bearings, which `classify` gives, and then
// three rules apply in turn: for a held overtaking, for a hampered vessel and for a still one.
//
// Each rule is written twice. The spec function `x_rule` says what it is, and `apply_x_rule` is its
// code. The claim on `next_ruling` checks the code against the specs, so never merge the two.
import ./approach { Approach }
import ./encounter { Angle, KeepsClear, Ruling, Who, classify, which_of }

const max_gap_for_hold = 3m  // between the two reports on which an overtaking begins to be held

// Who the watch has named as hampered, and who is under 0.5 knots.
pub data Conditions { hampered: Who, still: Who }

// The roles of a pair that has been assessed again, in which `held` had begun to overtake.
pub fn next_ruling(held: Who, near: Approach, conditions: Conditions) -> Ruling {
  // The claims on `pairs.judge` call this too, so this says all that it does.
  claim result == hampered_and_still_rules(conditions, hold_rule(held, near), near)

  by_bearings = classify(near.own_bearing, near.other_bearing)
  usual = apply_hold_rule(held, by_bearings, near.is_closing, near.gap)
  coming_up = who_is_coming_up(by_bearings, near.is_closing)
  apply_still_rule(conditions.still, apply_hampered_rule(conditions.hampered, usual, coming_up))
}

// Who is overtaking by the bearings, with the range falling.
fn who_is_coming_up(by_bearings: Ruling, is_closing: Bool) -> Who {
  if not is_closing or by_bearings.situation != :overtaking { return :neither }
  which_of(by_bearings.gives_way(), by_bearings.is_owed_way())
}

// The roles of a hold by itself, if there is one.
spec fn held_roles(held: Who) -> Ruling? {
  match held {
    :neither => none
    :own => Ruling { situation: :overtaking, keeps_clear: :own, held }
    :other => Ruling { situation: :overtaking, keeps_clear: :other, held }
    :both => Ruling { situation: :overtaking, keeps_clear: :both, held }
  }
}

// The roles of the bearings, unless an overtaking is held. One that's seen now begins a hold.
spec fn hold_rule(held: Who, near: Approach) -> Ruling {
  by_bearings = classify(near.own_bearing, near.other_bearing)
  if held_roles(held) is some(kept) and by_bearings.situation != :head_on {
    if stands_on_from_astern(kept, near) {
      Ruling { ..kept, keeps_clear: :both, held: if near.gap <= 3m { :both } else { held } }
    } else {
      kept
    }
  } else if near.is_closing and by_bearings.situation == :overtaking and near.gap <= 3m {
    Ruling { ..by_bearings, held: if by_bearings.gives_way() { :own } else { :other } }
  } else {
    by_bearings
  }
}

table duty_of_overtakers(overtakers: Who) -> KeepsClear? {
  :neither => none
  :own     => :own
  :other   => :other
  :both    => :both
}

// The roles of a pair in which `held` had begun to overtake, on two reports that are `gap` apart.
//
// Under rule 13(d), a vessel that has begun to overtake keeps clear until she is past and clear,
// however the bearings change. Head-on ends that, as the other vessel then has to act too. If the
// other overtakes her meanwhile, each has that duty. Across a long gap an overtaking is only a
// guess, so it gives its roles for now, and isn't held.
fn apply_hold_rule(held: Who, by_bearings: Ruling, is_closing: Bool, gap: Duration) -> Ruling {
  spec is_coming_up = is_closing and by_bearings.situation == :overtaking
  spec is_seen = is_coming_up and gap <= 3m
  claim if held != :neither and by_bearings.situation != :head_on {
    result.situation == :overtaking
      and result.gives_way() == (held != :other or (is_coming_up and by_bearings.gives_way()))
      and result.is_owed_way() == (held != :own or (is_coming_up and by_bearings.is_owed_way()))
      and (is_seen or result.held == held)
  } else {
    result.situation == by_bearings.situation
      and result.keeps_clear == by_bearings.keeps_clear
      and (is_seen or result.held == :neither)
  }

  claim if is_seen {
    result.held == which_of(result.gives_way(), result.is_owed_way())
  }

  // The harm: nobody stands on into a head-on meeting, whatever came before.
  claim if by_bearings.situation == :head_on and by_bearings.gives_way() { result.gives_way() }

  // Nor into the stern of a vessel that she's coming up with.
  claim if by_bearings.situation == :overtaking and by_bearings.gives_way() and is_closing {
    result.gives_way()
  }

  unheld = Ruling { ..by_bearings, held: :neither }
  if by_bearings.situation == :head_on { return unheld }
  overtakers = held.union(who_is_coming_up(by_bearings, is_closing))
  keeps_clear = duty_of_overtakers(overtakers) else return unheld
  Ruling {
    situation: :overtaking,
    keeps_clear,
    held: if gap <= max_gap_for_hold { overtakers } else { held },
  }
}

// The `usual` roles, except that if just one vessel is hampered, only the other keeps clear, unless
// that would have her stand on from astern, or during her own hold.
spec fn hampered_rule(hampered: Who, usual: Ruling, near: Approach) -> Ruling {
  if hampered is :neither | :both { return usual }
  spared = Ruling { ..usual, keeps_clear: if hampered == :own { :other } else { :own } }
  if stands_on_from_astern(spared, near) or stands_on_while_held(spared) { usual } else { spared }
}

// A hampered vessel stands on, and the other keeps clear. But the `usual` roles stay if both are
// hampered, as someone has to keep clear, or if she's coming up on the other's stern, or while her
// own overtaking is held.
fn apply_hampered_rule(hampered: Who, usual: Ruling, coming_up: Who) -> Ruling {
  match hampered {
    :own if not (coming_up.has_own() or usual.held.has_own()) => Ruling {
      ..usual,
      keeps_clear: :other,
    }
    :other if not (coming_up.has_other() or usual.held.has_other()) => Ruling {
      ..usual,
      keeps_clear: :own,
    }
    else => usual
  }
}

// On top of `roles`, each vessel keeps clear of the other if that one is still.
spec fn still_rule(still: Who, roles: Ruling) -> Ruling {
  is_mutual = (roles.gives_way() or still.has_other()) and (roles.is_owed_way() or still.has_own())
  if is_mutual { Ruling { ..roles, keeps_clear: :both } } else { roles }
}

// A still vessel may be moored, so it's never left to her alone to keep clear. But she may only
// have stopped, so she keeps any duty that `roles` give her.
fn apply_still_rule(still: Who, roles: Ruling) -> Ruling {
  is_left_to_her = (still.has_own() and roles.keeps_clear == :own)
    or (still.has_other() and roles.keeps_clear == :other)
  if is_left_to_her { Ruling { ..roles, keeps_clear: :both } } else { roles }
}

spec fn hampered_and_still_rules(conditions: Conditions, usual: Ruling, near: Approach) -> Ruling {
  still_rule(conditions.still, hampered_rule(conditions.hampered, usual, near))
}

// What can be checked of a pair's roles without knowing its past. They're those of the bearings,
// unless an overtaking has begun and hasn't turned head-on, or a vessel is hampered or still.
pub spec fn obeys_rules(roles: Ruling, assessed: Approach?, conditions: Conditions) -> Bool {
  opaque

  // The ledger's claims need just this much, and are slow to prove from the whole.
  claim if result { assessed is not none }
  claim if result {
    not stands_on_while_held(roles)
      and (roles.gives_way() or not conditions.still.has_other())
      and (roles.is_owed_way() or not conditions.still.has_own())
  }

  near = assessed else return false
  if stands_on_from_astern(roles, near) { return false }
  by_bearings = classify(near.own_bearing, near.other_bearing)
  if held_roles(roles.held) is some(kept) {
    mutual = Ruling { ..kept, keeps_clear: :both }
    by_bearings.situation != :head_on
      and (roles == hampered_and_still_rules(conditions, kept, near)
        or roles == hampered_and_still_rules(conditions, mutual, near))
  } else {
    roles == hampered_and_still_rules(conditions, by_bearings, near)
      and not (by_bearings.situation == :overtaking and near.is_closing and near.gap <= 3m)
  }
}

// The harm: one of the two is coming up from abaft the other's beam, and isn't told to keep clear.
spec fn stands_on_from_astern(roles: Ruling, near: Approach) -> Bool {
  is_own_astern = 1125 < near.other_bearing < 2475
  is_other_astern = 1125 < near.own_bearing < 2475
  if not near.is_closing or is_own_astern == is_other_astern { return false }
  if is_own_astern { not roles.gives_way() } else { not roles.is_owed_way() }
}

// The harm: one of the two has begun to overtake, and isn't told to keep clear.
pub spec fn stands_on_while_held(roles: Ruling) -> Bool {
  (roles.held.has_own() and not roles.gives_way())
    or (roles.held.has_other() and not roles.is_owed_way())
}

pub proof fn swapping_vessels_swaps_roles(
  own: Angle,
  other: Angle,
  is_closing: Bool,
  gap: Duration,
  who: Who,
  usual: Ruling,
) {
  ours = classify(own, other)
  theirs = classify(other, own)
  claim theirs == ours.mirrored()
  claim apply_hold_rule(who.mirrored(), theirs, is_closing, gap)
    == apply_hold_rule(who, ours, is_closing, gap).mirrored()
  claim apply_hampered_rule(who.mirrored(), usual.mirrored(), who_is_coming_up(theirs, is_closing))
    == apply_hampered_rule(who, usual, who_is_coming_up(ours, is_closing)).mirrored()
  claim apply_still_rule(who.mirrored(), usual.mirrored())
    == apply_still_rule(who, usual).mirrored()
}
