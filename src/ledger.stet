// Each vessel's latest track and her table of roles.
part ledger/two_runs

import ./approach { Miles }
import ./encounter { Ruling, Who, which_of }
import ./fleet { Fleet, is_left_behind, is_lost_or_back }
import ./pairs { Lookout, Minutes, Pair, has_recent_figures, is_moving, opening_approach }
import ./report { Report, Track }
import ./tables { Row, Tables, are_rows_of, has_same_pairs, pair_differs }

pub type Ledger {
  lookout: Lookout,
  pub readonly fleet: Fleet,
  pub readonly tables: Tables = Tables.new(),
}
  // Two vessels have roles if neither is lost and their pair could begin now, and only if it could
  // begin or last, and those fit the latest tracks.
  // A pair is plotted from one of its two vessels. That both give the same plot is only tested.
  claim every a: Text, b: Text {
    is_up_to_date(@lookout, @fleet, @tables, a, b) or is_up_to_date(@lookout, @fleet, @tables, b, a)
  }

  // The harm: two vessels that aren't lost will soon be within the distance, and have no roles.
  claim every a: Text, b: Text {
    if a != b and @fleet.tracks.get(a) is some(one) and @fleet.tracks.get(b) is some(two) {
      @fleet.lost.has(a)
        or @fleet.lost.has(b)
        or opening_approach(@lookout, one, two) is none
        or opening_approach(@lookout, two, one) is none
        or @tables.pair(a, b) is not none
    }
  }

  // The harm: two vessels that are both under 0.5 knots fill each other's tables.
  claim every a: Text, b: Text {
    if @fleet.tracks.get(a) is some(one) and @fleet.tracks.get(b) is some(two) {
      one.speed >= 5 or two.speed >= 5 or @tables.ruling(a, b) is none
    }
  }

  // The harm: a moving vessel is told to stand on for one under 0.5 knots, who may be moored.
  claim every a: Text, b: Text {
    if @fleet.tracks.get(a) is some(one) and @fleet.tracks.get(b) is some(two) {
      if @tables.ruling(a, b) is some(roles) and one.speed >= 5 and two.speed < 5 {
        roles.gives_way()
      }
    }
  }

  // The harm: a vessel is told to stand on while her overtaking is held.
  claim every a: Text, b: Text {
    if @tables.ruling(a, b) is some(roles) and roles.held is :own | :both { roles.gives_way() }
  }

  // The harm: a pair's figures are 3 minutes older than one of its reports.
  claim every a: Text, b: Text {
    if @fleet.tracks.get(a) is some(track) {
      has_recent_figures(@lookout, @tables.pair(a, b), track.time)
    }
  }

  claim every a: Text, b: Text {
    @tables.pair(a, b) is none or (@fleet.tracks.has(a) and @fleet.tracks.has(b))
  }

  // Nobody is lost without --watch.
  claim @lookout.watch is not none or every vessel: Text { not @fleet.lost.has(vessel) }
  claim @fleet.allows_pairs(@tables)

  claim every method {
    identical(@lookout, old @lookout) and identical(@fleet.hampered, old @fleet.hampered)
  }

  // A table that changes is due to be shown, and stays so until an update takes it.
  claim every method {
    every a: Text, b: Text {
      if pair_differs(old @tables, @tables, a, b) {
        @tables.unshown.has(a) and @tables.unshown.has(b)
      }
    }
  }

  // So is each table that names a vessel who is lost or comes back.
  claim every method {
    every a: Text, b: Text {
      if is_lost_or_back(old @fleet.lost, @fleet.lost, a)
          and (a == b or @tables.pair(a, b) is not none) {
        @tables.unshown.has(b)
      }
    }
  }

  claim every method except [take_update] {
    every vessel in old @tables.unshown { @tables.unshown.has(vessel) }
  }

pub fn Ledger.new(
  distance: Miles,
  watch: Minutes? = none,
  take hampered: Set<Text> = Set(),
) -> Ledger {
  claim result.lookout == Lookout { distance, watch } and result.fleet.tracks.is_empty()
  claim result.fleet.hampered == hampered

  Ledger { lookout: Lookout { distance, watch }, fleet: Fleet.new(hampered) }
}

pub data VesselTable {
  vessel: Text,
  last_report: Moment,
  is_hampered: Bool,
  is_lost: Bool,
  rows: List<Row>,
}

spec fn is_up_to_date(
  lookout: Lookout,
  fleet: Fleet,
  tables: Tables,
  own: Str,
  other: Str,
) -> Bool {
  opaque

  ruling = tables.ruling(own, other)
  (some(own_track), some(other_track)) =
    (fleet.tracks.get(own), fleet.tracks.get(other)) else return ruling is none
  if own == other { return ruling is none }
  pairs.is_called_for(
    lookout,
    ruling,
    own_track,
    other_track,
    fleet.lost.has(own) or fleet.lost.has(other),
    fleet.who_is_hampered(own, other),
  )
}

// Tables that are up to date leave out no meeting of two vessels that aren't lost.
proof fn no_meeting_is_missed(lookout: Lookout, fleet: Fleet, tables: Tables) {
  require every a: Text, b: Text {
    is_up_to_date(lookout, fleet, tables, a, b) or is_up_to_date(lookout, fleet, tables, b, a)
  }

  claim every a: Text, b: Text {
    if a != b and fleet.tracks.get(a) is some(one) and fleet.tracks.get(b) is some(two) {
      fleet.lost.has(a)
        or fleet.lost.has(b)
        or opening_approach(lookout, one, two) is none
        or opening_approach(lookout, two, one) is none
        or tables.pair(a, b) is not none
    }
  }
}

// The reporting vessel's pair with `other` from before the report, unless it has ended by then.
spec fn carried_over(before: Ledger, report: Report, other: Str) -> Pair? {
  pairs.carried_over(
    before.lookout,
    before.tables.pair(report.vessel, other),
    before.fleet.tracks.get(report.vessel),
    report.track,
    try before.fleet.tracks.get(other),
  )
}

// The same pair, once the report has been applied.
spec fn judged(before: Ledger, report: Report, other: Str, is_other_lost: Bool) -> Pair? {
  if other == report.vessel { return none }
  pairs.judge(
    before.lookout,
    before.tables.pair(report.vessel, other),
    before.fleet.tracks.get(report.vessel),
    report.track,
    try before.fleet.tracks.get(other),
    is_other_lost,
    before.fleet.who_is_hampered(report.vessel, other),
  )
}

// One of the two is now held to keep clear, and wasn't before.
spec fn begins_hold(previous: Ruling?, ruling: Ruling?) -> Bool {
  ruling?.held is some(held) and held != :neither and previous?.held != held
}

// The pair is the one that `judge` makes of `previous`, with what `judge` claims of it.
spec fn is_judged(
  pair: Pair?,
  lookout: Lookout,
  previous: Pair?,
  last: Track?,
  own: Track,
  other: Track,
  is_other_lost: Bool,
  hampered: Who,
) -> Bool {
  must_stay = pairs.carried_over(lookout, previous, last, own, other) is not none
    or (previous is not none and opening_approach(lookout, own, other) is not none)
  pair == pairs.judge(lookout, previous, last, own, other, is_other_lost, hampered)
    and pairs.is_called_for(lookout, pair?.ruling, own, other, is_other_lost, hampered)
    and has_recent_figures(lookout, pair, max(own.time, other.time))
    and (pair is not none or not must_stay)
}

// Judges the reporting vessel's pair with each active vessel, now that her track is no longer
// `last`, and makes the tables that change due.
fn judge_pairs(edit tables: Tables, lookout: Lookout, fleet: Fleet, last: Track?, report: Report) {
  claim every b: Text {
    if b != report.vessel and fleet.active.get(b) is some(track) {
      is_judged(
        tables.pair(report.vessel, b),
        lookout,
        (old tables).pair(report.vessel, b),
        last,
        report.track,
        track,
        fleet.lost.has(b),
        fleet.who_is_hampered(report.vessel, b),
      )
    } else {
      identical(tables.pair(report.vessel, b), (old tables).pair(report.vessel, b))
    }
  }

  claim every a: Text, b: Text {
    a == report.vessel
      or b == report.vessel
      or identical(tables.pair(a, b), (old tables).pair(a, b))
  }

  claim every a: Text {
    a == report.vessel
      or tables.unshown.has(a)
        == ((old tables.unshown).has(a) or pair_differs(old tables, tables, a, report.vessel))
  }

  claim tables.unshown.has(report.vessel)
    == ((old tables.unshown).has(report.vessel)
      or any b: Text { pair_differs(old tables, tables, report.vessel, b) })

  own = report.vessel
  is_own_hampered = fleet.hampered.has(own)
  for other, other_track in fleet.active {
    invariant every b: Text {
      if b != own and not _rest.has(b) and fleet.active.get(b) is some(track) {
        is_judged(
          tables.pair(own, b),
          lookout,
          (old tables).pair(own, b),
          last,
          report.track,
          track,
          fleet.lost.has(b),
          fleet.who_is_hampered(own, b),
        )
      } else {
        identical(tables.pair(own, b), (old tables).pair(own, b))
      }
    }

    invariant every a: Text, b: Text {
      a == own or b == own or identical(tables.pair(a, b), (old tables).pair(a, b))
    }

    invariant every a: Text {
      a == own
        or tables.unshown.has(a)
          == ((old tables.unshown).has(a) or pair_differs(old tables, tables, a, own))
    }

    invariant tables.unshown.has(own)
      == ((old tables.unshown).has(own) or any b: Text { pair_differs(old tables, tables, own, b) })

    if other == own { continue }
    previous = tables.pair(own, other)

    // A harbour is full of vessels that can't be a pair, so don't look up who is hampered or lost.
    if previous is none and not is_moving(report.track) and not is_moving(other_track) { continue }
    hampered = which_of(is_own_hampered, fleet.hampered.has(other))
    pair = pairs.judge(
      lookout,
      previous,
      last,
      report.track,
      other_track,
      fleet.lost.has(other),
      hampered,
    )
    if pair != previous { tables.set_pair(own, other, pair) }
  }
}

// Makes the report the vessel's latest and judges all of her pairs again, or returns false if it's
// older than her latest.
pub fn Ledger.accept(edit self, report: Report) -> Bool {
  claim result
    == not ((old @fleet.tracks).get(report.vessel) is some(latest)
      and report.track.time < latest.time)
  claim if result {
    @fleet.tracks.get(report.vessel) is some(track) and identical(track, report.track)
  } else {
    identical(self, old self)
  }

  // With --watch, it brings her back, and loses just those that it's over 10 minutes ahead of.
  claim if result {
    every vessel: Text {
      @fleet.lost.has(vessel)
        == (@lookout.watch is not none
          and vessel != report.vessel
          and ((old @fleet.lost).has(vessel) or is_left_behind(@fleet.tracks, report, vessel)))
    }
  }

  // The harm: a pair of hers that would have gone on ends because one of the two is lost.
  claim every other: Text {
    if result and carried_over(old self, report, other) is not none {
      @tables.pair(report.vessel, other) is not none
    }
  }

  // The harm: she loses her row for a vessel, lost or not, although she's heading for her.
  claim every other: Text {
    if result and (old @tables).pair(report.vessel, other) is not none {
      opening_approach(@lookout, report.track, @fleet.tracks[other]) is none
        or @tables.pair(report.vessel, other) is not none
    }
  }

  // Each of her pairs is judged again.
  claim if result {
    every other: Text {
      @tables.pair(report.vessel, other) == judged(old self, report, other, @fleet.lost.has(other))
    }
  }

  // The harm: nobody is held to keep clear on a position that was only guessed.
  claim every other: Text {
    previous = carried_over(old self, report, other)
    if result and begins_hold(previous?.ruling, @tables.ruling(report.vessel, other)) {
      @fleet.tracks.get(other) is some(track) and -3m <= track.time - report.track.time <= 3m
    }
  }

  // No other vessel's track changes, and no pair that she isn't in, unless both in it are lost.
  claim every other: Text {
    other == report.vessel or identical(@fleet.tracks.get(other), (old @fleet.tracks).get(other))
  }

  claim every a: Text, b: Text {
    a == report.vessel
      or b == report.vessel
      or (@fleet.lost.has(a) and @fleet.lost.has(b))
      or @tables.pair(a, b) == (old @tables).pair(a, b)
  }

  // A table becomes due to be shown just when its vessel is first heard, or one of its pairs
  // has new roles or new figures, or a vessel that it names is lost or back.
  claim every vessel: Text {
    @tables.unshown.has(vessel)
      == ((old @tables.unshown).has(vessel)
        or @fleet.tracks.has(vessel) != (old @fleet.tracks).has(vessel)
        or is_lost_or_back(old @fleet.lost, @fleet.lost, vessel)
        or any other: Text {
          pair_differs(old @tables, @tables, vessel, other)
            or ((old @tables).pair(vessel, other) is not none
              and is_lost_or_back(old @fleet.lost, @fleet.lost, other))
        })
  }

  // The harm: no vessel is ever forgotten, or moved back to an earlier time.
  claim every vessel, before in old @fleet.tracks {
    @fleet.tracks.get(vessel) is some(after) and after.time >= before.time
  }

  own = report.vessel
  last_track = @fleet.tracks.get(own)
  if last_track is some(latest) and report.track.time < latest.time { return false }
  @fleet.hear(edit @tables, @lookout, report)

  // The proof takes the report in two stages: who is lost, and then her pairs.
  spec announced = @tables
  spec due = @tables.unshown

  // No pair of hers has changed yet, and a vessel that isn't active is in no pair.
  prove @fleet.active.has(own)
  prove every a: Text, b: Text { @fleet.active.has(a) or announced.pair(a, b) is none }
  prove every b: Text {
    identical(announced.pair(own, b), (old @tables).pair(own, b))
  }

  prove every b: Text {
    if @fleet.active.has(b) {
      identical(@fleet.active.get(b), @fleet.tracks.get(b))
    } else {
      announced.pair(own, b) is none and (@fleet.lost.has(b) or not @fleet.tracks.has(b))
    }
  }

  judge_pairs(edit @tables, @lookout, @fleet, last_track, report)

  // So that has judged all of her pairs.
  prove every b: Text {
    if b != own and @fleet.active.has(b) {
      is_judged(
        @tables.pair(own, b),
        @lookout,
        (old @tables).pair(own, b),
        last_track,
        report.track,
        @fleet.tracks[b],
        @fleet.lost.has(b),
        @fleet.who_is_hampered(own, b),
      )
    } else {
      @tables.pair(own, b) is none and (old @tables).pair(own, b) is none
    }
  }

  prove every a: Text, b: Text { @fleet.active.has(a) or @tables.pair(a, b) is none } by {
    if not @fleet.active.has(a) {
      prove @tables.pair(own, a) is none
      prove @tables.pair(a, own) is none
    }
  }

  // A pair that has changed did so in one of the two stages, which made its tables due.
  prove every a: Text, b: Text {
    if pair_differs(old @tables, announced, a, b) { due.has(a) and due.has(b) }
  }

  prove every a: Text, b: Text {
    if pair_differs(announced, @tables, a, b) {
      @tables.unshown.has(a) and @tables.unshown.has(b) and pair_differs(old @tables, @tables, a, b)
    }
  }

  prove every a: Text, b: Text {
    if pair_differs(old @tables, @tables, a, b) {
      @tables.unshown.has(a) and @tables.unshown.has(b)
    }
  }

  prove every a: Text {
    if due.has(a) { @tables.unshown.has(a) }
  }

  prove every a: Text {
    if @tables.unshown.has(a) and not due.has(a) {
      any b: Text { pair_differs(old @tables, @tables, a, b) }
    }
  }

  // Her pairs are up to date, and so is any other that was before, from the same side.
  prove every a: Text {
    a == own or identical(@fleet.tracks.get(a), (old @fleet.tracks).get(a))
  }

  prove every a: Text {
    if a != own and (old @fleet.lost).has(a) { @fleet.lost.has(a) }
  }

  prove every a: Text, b: Text {
    if a != own and b != own {
      @tables.ruling(a, b)
        == if @fleet.lost.has(a) and @fleet.lost.has(b) { none } else { (old @tables).ruling(a, b) }
    }
  }

  prove every b: Text { is_up_to_date(@lookout, @fleet, @tables, own, b) }

  prove every a: Text, b: Text {
    if a != own and b != own and is_up_to_date(@lookout, old @fleet, old @tables, a, b) {
      is_up_to_date(@lookout, @fleet, @tables, a, b)
    }
  }

  prove every a: Text, b: Text {
    if a != own and b != own {
      is_up_to_date(@lookout, @fleet, @tables, a, b)
        or is_up_to_date(@lookout, @fleet, @tables, b, a)
    }
  }

  prove every a: Text, b: Text {
    is_up_to_date(@lookout, @fleet, @tables, a, b) or is_up_to_date(@lookout, @fleet, @tables, b, a)
  } by {
    cases a == own
    cases b == own
  }

  proof no_meeting_is_missed(@lookout, @fleet, @tables)

  true
}

// The table has its vessel's rows, the time of her latest report, whether she's hampered and who is
// lost, as they are now.
pub spec fn Ledger.agrees_with(self, table: VesselTable) -> Bool {
  @fleet.tracks.get(table.vessel)?.time == table.last_report
    and are_rows_of(table.rows, @tables, table.vessel)
    and table.is_hampered == @fleet.hampered.has(table.vessel)
    and table.is_lost == @fleet.lost.has(table.vessel)
    and every row in table.rows { row.is_lost == @fleet.lost.has(row.other) }
}

// These vessels' tables, in order of id.
pub fn Ledger.tables_of(self, vessels: [Text]) -> List<VesselTable> {
  claim result.size == vessels.size
  claim every vessel: Text {
    vessels.has(vessel) == result.any(table => table.vessel == vessel)
  }

  claim every table in result { @agrees_with(table) }

  vessels.sorted().map(vessel => {
    VesselTable {
      vessel,
      last_report: @fleet.tracks[vessel].time,
      is_hampered: @fleet.hampered.has(vessel),
      is_lost: @fleet.lost.has(vessel),
      rows: @tables.rows(vessel, @fleet.lost),
    }
  })
}

pub fn Ledger.has_update(self) -> Bool {
  claim result == (@tables.unshown.size > 0)

  not @tables.unshown.is_empty()
}

pub fn Ledger.take_update(edit self) -> List<VesselTable> {
  // It has each table that's due, once, and no other.
  claim result.size == (old @tables.unshown).size and @tables.unshown.is_empty()
  claim every vessel: Text {
    (old @tables.unshown).has(vessel) == result.any(table => table.vessel == vessel)
  }

  claim every table in result { @agrees_with(table) }
  claim identical(@fleet.tracks, old @fleet.tracks)
    and has_same_pairs(old @tables, @tables)
    and identical(@fleet.lost, old @fleet.lost)

  vessels = @tables.take_unshown()
  @tables_of(vessels.keys())
}

pub fn Ledger.snapshot(self) -> Ledger { self }
