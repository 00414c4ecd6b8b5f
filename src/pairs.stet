// Whether two vessels are a pair, and what their roles are, each time that one of them reports.
import ./approach { Approach, Miles }
import ./encounter { Ruling }
import ./report { Track }

const least_moving_speed = 5  // tenths of a knot

// Roles are those of the bearings, unless an overtaking has begun and hasn't turned head-on.
pub spec fn fits(ruling: Ruling?, assessed: Approach?) -> Bool {
  near = assessed else return ruling is none
  roles = ruling else return false
  if stands_on_from_astern(roles, near) { return false }
  fresh = encounter.classify(near.own_bearing, near.other_bearing)
  if roles.held is some(held) {
    roles.situation == :overtaking
      and fresh.situation != :head_on
      and (roles.keeps_clear == held or roles.keeps_clear == :both)
  } else {
    roles == fresh and not (fresh.situation == :overtaking and near.is_closing and near.gap <= 3m)
  }
}

// The harm: one of the two is coming up from abaft the other's beam, and isn't told to keep clear.
spec fn stands_on_from_astern(roles: Ruling, near: Approach) -> Bool {
  is_own_astern = 1125 < near.other_bearing < 2475
  is_other_astern = 1125 < near.own_bearing < 2475
  if not near.is_closing or is_own_astern == is_other_astern { return false }
  if is_own_astern { not roles.gives_way() } else { not roles.is_owed_way() }
}

// The roles of a pair that had `previous`, now that it has been assessed again.
pub fn next_ruling(previous: Ruling?, assessed: Approach?) -> Ruling? {
  // The claims on `accept` call this too, so it says for itself when an overtaking is held.
  claim (result is none) == (assessed is none)
  claim if assessed is some(plot) and result is some(roles) {
    by_bearings = encounter.classify(plot.own_bearing, plot.other_bearing)
    if previous?.held is some(held) and by_bearings.situation != :head_on {
      kept = Ruling { situation: :overtaking, keeps_clear: held, held }
      if stands_on_from_astern(kept, plot) {
        roles
          == Ruling { ..kept, keeps_clear: :both, held: if plot.gap <= 3m { :both } else { held } }
      } else {
        roles == kept
      }
    } else if plot.is_closing and by_bearings.situation == :overtaking and plot.gap <= 3m {
      roles == Ruling { ..by_bearings, held: by_bearings.keeps_clear }
    } else {
      roles == by_bearings
    }
  }

  near = try assessed
  fresh = encounter.classify(near.own_bearing, near.other_bearing)
  encounter.settle(previous, fresh, near.is_closing, near.gap)
}

fn is_moving(track: report.Track) -> Bool { track.speed >= least_moving_speed }

// The pair's roles, unless it has ended since our vessel's `last` report.
fn go_on(distance: Miles, previous: Ruling, last: Track?, own: Track, other: Track) -> Ruling? {
  has_parted = previous.held is not none
    and last is some(before)
    and approach.have_parted(before, own, other, distance)
  if has_parted { return none }
  next_ruling(previous, approach.assess(own, other, distance))
}

// The roles of two vessels that had `previous`, now that our vessel's track is `own` and not
// `last`.
pub fn judge(
  distance: Miles,
  previous: Ruling?,
  last: Track?,
  own: Track,
  other: Track,
) -> Ruling? {
  if not is_moving(own) and not is_moving(other) { return none }
  if previous is some(begun) and go_on(distance, begun, last, own, other) is some(lasting) {
    return lasting
  }

  next_ruling(none, approach.assess(own, other, distance))
}
