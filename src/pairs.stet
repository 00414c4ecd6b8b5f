// Whether two vessels are a pair, and what their tables say of it, each time that one of them
// reports.
import ./approach { Approach, Closest, Miles }
import ./encounter { KeepsClear, Ruling, Situation, Who, shown_roles, which_of }
import ./report { Track }
import ./rules { Conditions, next_ruling, obeys_rules, stands_on_while_held }

const least_moving_speed = 5  // tenths of a knot

// With --watch, a pair lasts at this multiple of the distance, so that noise doesn't end it.
const lasting_margin = 1.25

const figures_ahead = 12h  // how far ahead a closest approach is looked for
const renewal_age = 3m
const renewal_drop = 0.25  // of the distance

pub type Minutes = Int where 1 <= it <= 720, "must be from 1 to 720"

// Which meetings the officers want to see.
pub data Lookout { distance: Miles, watch: Minutes? }

// A pair as one of its vessels sees it. It has figures only with --watch.
pub data Pair { ruling: Ruling, figures: Closest? = none }

// The same pair, as the other vessel sees it.
pub fn Pair.mirrored(self) -> Pair { Pair { ..self, ruling: @ruling.mirrored() } }

// Tables are printed when this changes. Renewed figures count, even if they read the same.
pub fn shown(pair: Pair?) -> ((Situation, KeepsClear)?, Closest?) {
  (shown_roles(pair?.ruling), pair?.figures)
}

fn Lookout.lasting_distance(self) -> F64 {
  if @watch is none { @distance } else { @distance * lasting_margin }
}

// How soon two vessels have to be within the distance for their pair to begin.
fn Lookout.ahead(self) -> Duration? { @watch.map(minutes => 1m * minutes) }

// How two vessels approach, if one is moving and they'll come close enough for a pair to begin.
pub spec fn opening_approach(lookout: Lookout, own: Track, other: Track) -> Approach? {
  if own.speed < 5 and other.speed < 5 { return none }
  minutes = lookout.watch else return approach.assess(own, other, lookout.distance)
  approach.assess(own, other, lookout.distance, 1m * minutes)
}

spec fn reach(lookout: Lookout) -> F64 {
  if lookout.watch is none { lookout.distance } else { lookout.distance * 1.25 }
}

// The same, for a pair to last. Without --watch, there's no difference.
spec fn lasting_approach(lookout: Lookout, own: Track, other: Track) -> Approach? {
  if own.speed < 5 and other.speed < 5 { return none }
  approach.assess(own, other, reach(lookout))
}

// A pair from before our vessel's track was `own` and not `last`, unless it has ended by then.
pub spec fn carried_over(
  lookout: Lookout,
  previous: Pair?,
  last: Track?,
  own: Track,
  other: Track,
) -> Pair? {
  has_parted = last is some(before) and approach.have_parted(before, own, other, reach(lookout))
  if has_parted or lasting_approach(lookout, own, other) is none { none } else { previous }
}

// The figures of a pair that now has `ruling`, and went on from `kept` or else has just begun.
spec fn figures_for(
  lookout: Lookout,
  kept: Pair?,
  ruling: Ruling,
  own: Track,
  other: Track,
) -> Closest? {
  if lookout.watch is none { return none }
  fresh = approach.closest(own, other, 12h)
  figures = kept?.figures else return fresh
  stands = shown_roles(kept?.ruling) == shown_roles(ruling)
    and not (figures.range - fresh.range > lookout.distance * 0.25)
    and max(own.time, other.time) - figures.as_of < 3m
  if stands { figures } else { fresh }
}

// A pair has figures just with --watch, and they were set less than 3 minutes before `time`.
pub spec fn has_recent_figures(lookout: Lookout, pair: Pair?, time: Moment) -> Bool {
  if pair is none { return true }
  figures = pair?.figures else return lookout.watch is none
  lookout.watch is not none and time - figures.as_of < 3m
}

// Two vessels have roles if neither is lost and their pair could begin now, and only if it could
// begin or last. The roles obey the rules.
pub spec fn is_called_for(
  lookout: Lookout,
  ruling: Ruling?,
  own: Track,
  other: Track,
  is_either_lost: Bool,
  hampered: Who,
) -> Bool {
  roles = ruling else return is_either_lost or opening_approach(lookout, own, other) is none
  conditions = conditions_of(own, other, hampered)
  obeys_rules(roles, lasting_approach(lookout, own, other), conditions)
    or obeys_rules(roles, opening_approach(lookout, own, other), conditions)
}

spec fn conditions_of(own: Track, other: Track, hampered: Who) -> Conditions {
  Conditions { hampered, still: which_of(own.speed < 5, other.speed < 5) }
}

pub fn is_moving(track: Track) -> Bool { track.speed >= least_moving_speed }

// Gives a pair that has `ruling` its figures, which stay as they were until a renewal is due.
fn with_figures(
  lookout: Lookout,
  previous: Pair?,
  ruling: Ruling,
  own: Track,
  other: Track,
) -> Pair {
  claim result.ruling == ruling
    and result.figures == figures_for(lookout, previous, ruling, own, other)

  if lookout.watch is none { return Pair { ruling } }
  fresh = approach.closest(own, other, figures_ahead)
  figures = previous?.figures else return Pair { ruling, figures: fresh }
  is_due = shown_roles(ruling) != shown_roles(previous?.ruling)
    or figures.range - fresh.range > lookout.distance * renewal_drop
    or fresh.as_of - figures.as_of >= renewal_age
  Pair { ruling, figures: if is_due { fresh } else { figures } }
}

// The pair's roles, unless it has ended since our vessel's `last` report. `carried_over` is the
// spec of when that is.
fn ruling_if_pair_lasts(
  lookout: Lookout,
  previous: Ruling,
  last: Track?,
  own: Track,
  other: Track,
  conditions: Conditions,
) -> Ruling? {
  distance = lookout.lasting_distance()

  // Without a hold or --watch, a pair that begins again is no different from one that goes on.
  has_parted = (previous.held != :neither or lookout.watch is not none)
    and last is some(before)
    and approach.have_parted(before, own, other, distance)
  if has_parted { return none }
  next_ruling(previous.held, try approach.assess(own, other, distance), conditions)
}

// The pair of two vessels that had `previous`, now that our vessel's track is `own` and not `last`.
pub fn judge(
  lookout: Lookout,
  previous: Pair?,
  last: Track?,
  own: Track,
  other: Track,
  is_other_lost: Bool,
  hampered: Who,
) -> Pair? {
  spec kept = carried_over(lookout, previous, last, own, other)

  // A pair goes on from the roles that it had, or else has to begin afresh. Only a new pair depends
  // on whether the other vessel is lost, which she can't be without --watch.
  claim if lookout.watch is not none or not is_other_lost {
    given = conditions_of(own, other, hampered)
    if kept is some(pair) and lasting_approach(lookout, own, other) is some(near) {
      result?.ruling == next_ruling(pair.ruling.held, near, given)
    } else if is_other_lost and previous is none {
      result is none
    } else if opening_approach(lookout, own, other) is some(near) {
      result?.ruling == next_ruling(:neither, near, given)
    } else {
      result is none
    }
  }

  // The harm: a pair ends just because the other vessel is lost.
  claim if kept is not none { result is not none }

  // The harm: our vessel loses her row for one that she's still heading for.
  claim if previous is not none and opening_approach(lookout, own, other) is not none {
    result is not none
  }

  // The harm: it's left to a vessel under 0.5 knots to keep clear.
  claim if result?.ruling is some(roles) {
    (other.speed >= 5 or roles.gives_way()) and (own.speed >= 5 or roles.is_owed_way())
  }

  // The harm: a vessel stands on partway through her own overtaking.
  claim if result?.ruling is some(roles) { not stands_on_while_held(roles) }

  // The harm: a hampered vessel has to get out of the way of a moving one that's crossing or
  // meeting her.
  claim if result?.ruling is some(roles) and roles.situation != :overtaking {
    not (hampered == :own and other.speed >= 5 and roles.gives_way())
      and not (hampered == :other and own.speed >= 5 and roles.is_owed_way())
  }

  claim is_called_for(lookout, result?.ruling, own, other, is_other_lost, hampered)
  claim has_recent_figures(lookout, result, max(own.time, other.time))
  claim if result is some(pair) {
    pair.figures == figures_for(lookout, kept, pair.ruling, own, other)
  }

  conditions = Conditions { hampered, still: which_of(not is_moving(own), not is_moving(other)) }
  if conditions.still == :both { return none }

  prove lasting_approach(lookout, own, other)
    == approach.assess(own, other, lookout.lasting_distance())
  prove opening_approach(lookout, own, other)
    == approach.assess(own, other, lookout.distance, lookout.ahead())

  if previous is some(begun)
      and ruling_if_pair_lasts(lookout, begun.ruling, last, own, other, conditions)
        is some(lasting) {
    return with_figures(lookout, begun, lasting, own, other)
  }

  if is_other_lost and previous is none { return none }
  opening = try approach.assess(own, other, lookout.distance, lookout.ahead())
  with_figures(lookout, none, next_ruling(:neither, opening, conditions), own, other)
}

// The claims on updates compare `shown`, so it has to tell apart just new roles and new figures.
pub proof fn shown_is_roles_and_figures(one: Pair?, two: Pair?) {
  claim (shown(one) == shown(two))
    == (shown_roles(one?.ruling) == shown_roles(two?.ruling) and one?.figures == two?.figures)
}

// Being lost stops a new pair, and has no say in what becomes of one that two vessels already had.
pub proof fn being_lost_only_stops_new_pairs(
  lookout: Lookout,
  previous: Pair?,
  last: Track?,
  own: Track,
  other: Track,
  hampered: Who,
) {
  spec if_lost = judge(lookout, previous, last, own, other, is_other_lost: true, hampered)
  spec if_heard = judge(lookout, previous, last, own, other, is_other_lost: false, hampered)
  claim if lookout.watch is not none {
    if_lost == if previous is none { none } else { if_heard }
  }
}

// The same two vessels in two runs: they're a pair in both or in neither, with the same situation
// and the same hold.
pub spec fn are_alike(one: Pair?, two: Pair?) -> Bool {
  one?.ruling.situation == two?.ruling.situation and one?.ruling.held == two?.ruling.held
}

// Being hampered decides who keeps clear, and has no say in whether or how two vessels meet.
pub proof fn hampering_keeps_pairs_alike(
  lookout: Lookout,
  one: Pair?,
  two: Pair?,
  last: Track?,
  own: Track,
  other: Track,
  is_other_lost: Bool,
  in_one: Who,
  in_two: Who,
) {
  spec first = judge(lookout, one, last, own, other, is_other_lost, in_one)
  spec second = judge(lookout, two, last, own, other, is_other_lost, in_two)
  claim if are_alike(one, two) { are_alike(first, second) }
  claim if one == two and in_one == in_two { first == second }

  if one == two and in_one == in_two {
    prove first?.ruling == second?.ruling
    if first is some(pair) {
      kept_one = carried_over(lookout, one, last, own, other)
      kept_two = carried_over(lookout, two, last, own, other)
      prove kept_one == kept_two
      prove figures_for(lookout, kept_one, pair.ruling, own, other)
        == figures_for(lookout, kept_two, pair.ruling, own, other)
    }
  }
}
