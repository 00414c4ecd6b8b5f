// Who keeps clear. A pair starts from the roles of its bearings, which `classify` gives, and then
// three rules apply in turn: for a held overtaking, for a hampered vessel and for a still one.
//
// Each rule is written twice. The spec function `x_rule` says what it is, and `apply_x_rule` is its
// code. The claim on `next_ruling` checks the code against the specs, so never merge the two.
import ./approach { Approach }
import ./encounter { Angle, KeepsClear, Ruling, classify, swapped }

const max_gap_for_hold = 3m  // between the two reports on which an overtaking begins to be held

// Which of a pair's vessels the watch has named as hampered.
pub data Hampered { own: Bool, other: Bool }

// Which of them is under 0.5 knots.
pub data Still { own: Bool, other: Bool }

// The roles of a pair that had `previous`, now that it has been assessed again.
pub fn next_ruling(
  previous: Ruling?,
  assessed: Approach?,
  hampered: Hampered,
  still: Still,
) -> Ruling? {
  // The claims on `pairs.judge` call this too, so these say all that it does.
  claim (result is none) == (assessed is none)
  claim if assessed is some(plot) and result is some(roles) {
    roles == hampered_and_still_rules(hampered, still, hold_rule(previous, plot), plot)
  }

  near = try assessed
  fresh = classify(near.own_bearing, near.other_bearing)
  settled = apply_hold_rule(previous, fresh, near.is_closing, near.gap)
  apply_still_rule(still, apply_hampered_rule(hampered, settled, fresh, near.is_closing))
}

// The roles of the bearings, unless an overtaking is held. One that's seen now begins a hold.
spec fn hold_rule(previous: Ruling?, near: Approach) -> Ruling {
  by_bearings = classify(near.own_bearing, near.other_bearing)
  if previous?.held is some(held) and by_bearings.situation != :head_on {
    kept = Ruling { situation: :overtaking, keeps_clear: held, held }
    if stands_on_from_astern(kept, near) {
      Ruling { ..kept, keeps_clear: :both, held: if near.gap <= 3m { :both } else { held } }
    } else {
      kept
    }
  } else if near.is_closing and by_bearings.situation == :overtaking and near.gap <= 3m {
    Ruling { ..by_bearings, held: by_bearings.keeps_clear }
  } else {
    by_bearings
  }
}

// The roles of a pair that had `previous`, now that its bearings give `fresh`, on two reports that
// are `gap` apart.
//
// Under rule 13(d), a vessel that has begun to overtake keeps clear until she is past and clear,
// however the bearings change. Head-on ends that, as the other vessel then has to act too. If the
// other overtakes her meanwhile, each has that duty. Across a long gap an overtaking is only a
// guess, so it gives its roles for now, and isn't held.
fn apply_hold_rule(previous: Ruling?, fresh: Ruling, is_closing: Bool, gap: Duration) -> Ruling {
  spec is_coming_up = is_closing and fresh.situation == :overtaking
  spec is_seen = is_coming_up and gap <= 3m
  claim if previous?.held is some(held) and fresh.situation != :head_on {
    result.situation == :overtaking
      and result.gives_way() == (held != :other or (is_coming_up and fresh.gives_way()))
      and result.is_owed_way() == (held != :own or (is_coming_up and fresh.is_owed_way()))
      and result.held == if is_seen { result.keeps_clear } else { held }
  } else {
    result.situation == fresh.situation
      and result.keeps_clear == fresh.keeps_clear
      and result.held == if is_seen { fresh.keeps_clear } else { none }
  }

  // The harm: nobody stands on into a head-on meeting, whatever came before.
  claim if fresh.situation == :head_on and fresh.gives_way() { result.gives_way() }

  // Nor into the stern of a vessel that she's coming up with.
  claim if fresh.situation == :overtaking and fresh.gives_way() and is_closing {
    result.gives_way()
  }

  is_overtaking = is_closing and fresh.situation == :overtaking
  begins_hold = is_overtaking and gap <= max_gap_for_hold
  if previous?.held is some(held) and fresh.situation != :head_on {
    keeps_clear: KeepsClear = if is_overtaking and fresh.keeps_clear != held { :both } else { held }
    return Ruling {
      situation: :overtaking,
      keeps_clear,
      held: if begins_hold { keeps_clear } else { held },
    }
  }

  Ruling { ..fresh, held: if begins_hold { fresh.keeps_clear } else { none } }
}

// The `usual` roles, except that if just one vessel is hampered, only the other keeps clear, unless
// that would have her stand on from astern, or during her own hold.
spec fn hampered_rule(hampered: Hampered, usual: Ruling, near: Approach) -> Ruling {
  if hampered.own == hampered.other { return usual }
  spared = Ruling { ..usual, keeps_clear: if hampered.own { :other } else { :own } }
  if stands_on_from_astern(spared, near) or stands_on_while_held(spared) { usual } else { spared }
}

// A hampered vessel stands on, and the other keeps clear. But the `usual` roles stay if both are
// hampered, as someone has to keep clear, or if she's coming up on the other's stern, or while her
// own overtaking is held.
fn apply_hampered_rule(
  hampered: Hampered,
  usual: Ruling,
  fresh: Ruling,
  is_closing: Bool,
) -> Ruling {
  if hampered.own == hampered.other { return usual }
  spared: KeepsClear = if hampered.own { :own } else { :other }
  is_coming_up = is_closing and fresh.situation == :overtaking and fresh.keeps_clear == spared
  is_held = usual.held == spared or usual.held == :both
  if is_coming_up or is_held { usual } else { Ruling { ..usual, keeps_clear: swapped(spared) } }
}

// On top of `roles`, each vessel keeps clear of the other if that one is still.
spec fn still_rule(still: Still, roles: Ruling) -> Ruling {
  is_mutual = (roles.gives_way() or still.other) and (roles.is_owed_way() or still.own)
  if is_mutual { Ruling { ..roles, keeps_clear: :both } } else { roles }
}

// A still vessel may be moored, so it's never left to her alone to keep clear. But she may only
// have stopped, so she keeps any duty that `roles` give her.
fn apply_still_rule(still: Still, roles: Ruling) -> Ruling {
  is_left_to_her =
    (still.own and roles.keeps_clear == :own) or (still.other and roles.keeps_clear == :other)
  if is_left_to_her { Ruling { ..roles, keeps_clear: :both } } else { roles }
}

spec fn hampered_and_still_rules(
  hampered: Hampered,
  still: Still,
  usual: Ruling,
  near: Approach,
) -> Ruling {
  still_rule(still, hampered_rule(hampered, usual, near))
}

// Roles are those of the bearings, unless an overtaking has begun and hasn't turned head-on, or a
// vessel is hampered or still.
pub spec fn obeys_rules(
  ruling: Ruling?,
  assessed: Approach?,
  hampered: Hampered,
  still: Still,
) -> Bool {
  opaque

  // The ledger's claims need just this much, and are slow to prove from the whole.
  claim if result { (ruling is none) == (assessed is none) }
  claim if result and ruling is some(roles) {
    not stands_on_while_held(roles)
      and (roles.gives_way() or not still.other)
      and (roles.is_owed_way() or not still.own)
  }

  near = assessed else return ruling is none
  roles = ruling else return false
  if stands_on_from_astern(roles, near) { return false }
  fresh = classify(near.own_bearing, near.other_bearing)
  if roles.held is some(held) {
    kept = Ruling { situation: :overtaking, keeps_clear: held, held }
    fresh.situation != :head_on
      and (roles == hampered_and_still_rules(hampered, still, kept, near)
        or roles
          == hampered_and_still_rules(hampered, still, Ruling { ..kept, keeps_clear: :both }, near))
  } else {
    roles == hampered_and_still_rules(hampered, still, fresh, near)
      and not (fresh.situation == :overtaking and near.is_closing and near.gap <= 3m)
  }
}

// The harm: one of the two is coming up from abaft the other's beam, and isn't told to keep clear.
spec fn stands_on_from_astern(roles: Ruling, near: Approach) -> Bool {
  is_own_astern = 1125 < near.other_bearing < 2475
  is_other_astern = 1125 < near.own_bearing < 2475
  if not near.is_closing or is_own_astern == is_other_astern { return false }
  if is_own_astern { not roles.gives_way() } else { not roles.is_owed_way() }
}

// The harm: one of the two has begun to overtake, and isn't told to keep clear.
pub spec fn stands_on_while_held(roles: Ruling) -> Bool {
  roles.held is some(held) and roles.keeps_clear != held and roles.keeps_clear != :both
}

pub proof fn swapping_vessels_swaps_roles(
  own: Angle,
  other: Angle,
  previous: Ruling?,
  is_closing: Bool,
  gap: Duration,
  hampered: Hampered,
  still: Still,
  usual: Ruling,
) {
  claim classify(other, own) == classify(own, other).mirrored()
  claim apply_hold_rule(
    previous.map(ruling => ruling.mirrored()),
    classify(other, own),
    is_closing,
    gap,
  ) == apply_hold_rule(previous, classify(own, other), is_closing, gap).mirrored()

  reversed = Hampered { own: hampered.other, other: hampered.own }
  claim apply_hampered_rule(reversed, usual.mirrored(), classify(other, own), is_closing)
    == apply_hampered_rule(hampered, usual, classify(own, other), is_closing).mirrored()
  claim apply_still_rule(Still { own: still.other, other: still.own }, usual.mirrored())
    == apply_still_rule(still, usual).mirrored()
}
