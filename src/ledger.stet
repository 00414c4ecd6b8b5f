// Keeps the vessels' tables of roles up to date with their reports.
part ledger/judging, ledger/lemmas, ledger/two_runs

import ./approach { Miles }
import ./encounter { which_of }
import ./fleet { Fleet, follows_fleet, has_news, is_left_behind, is_lost_or_back }
import ./pairs { Lookout, Minutes, Pair, has_recent_figures, is_moving, opening_approach }
import ./report { Report, Track }
import ./tables { Row, Tables, are_rows_of, has_same_pairs, pair_differs }

pub type Ledger {
  lookout: Lookout,
  pub readonly fleet: Fleet,
  pub readonly tables: Tables = Tables.new(),
}
  // Two vessels have roles if neither is lost and their pair could begin now, and only if it could
  // begin or last, and those fit the latest tracks.
  // A pair is plotted from one of its two vessels. That both give the same plot is only tested.
  claim are_up_to_date(@lookout, @fleet, @tables)

  // The harm: a pair's figures are 3 minutes older than one of its reports.
  claim every a: Text, b: Text {
    if @fleet.tracks.get(a) is some(track) {
      has_recent_figures(@lookout, @tables.pair(a, b), track.time)
    }
  }

  claim every a: Text, b: Text {
    @tables.pair(a, b) is none or (@fleet.tracks.has(a) and @fleet.tracks.has(b))
  }

  // Nobody is lost without --watch.
  claim @lookout.watch is not none or every vessel: Text { not @fleet.lost.has(vessel) }
  claim @fleet.allows_pairs(@tables)

  claim every method {
    identical(@lookout, old @lookout) and identical(@fleet.hampered, old @fleet.hampered)
  }

  // A table that changes is due to be shown, and stays so until an update takes it.
  claim every method {
    every a: Text, b: Text {
      if pair_differs(old @tables, @tables, a, b) {
        @tables.unshown.has(a) and @tables.unshown.has(b)
      }
    }
  }

  // So is each table that names a vessel who is lost or comes back.
  claim every method {
    every a: Text, b: Text {
      if is_lost_or_back(old @fleet.lost, @fleet.lost, a)
          and (a == b or @tables.pair(a, b) is not none) {
        @tables.unshown.has(b)
      }
    }
  }

  claim every method except [take_update] {
    every vessel in old @tables.unshown { @tables.unshown.has(vessel) }
  }

// These hold of every ledger. They follow from its first claim, so no method has to prove them.
pub proof fn tables_do_no_harm(ledger: Ledger) {
  spec lookout = ledger.lookout
  spec fleet = ledger.fleet
  spec tables = ledger.tables

  // The harm: two vessels that aren't lost will soon be within the distance, and have no roles.
  claim every a: Text, b: Text {
    if a != b and fleet.tracks.get(a) is some(one) and fleet.tracks.get(b) is some(two) {
      fleet.lost.has(a)
        or fleet.lost.has(b)
        or opening_approach(lookout, one, two) is none
        or opening_approach(lookout, two, one) is none
        or tables.pair(a, b) is not none
    }
  }

  // The harm: two vessels that are both under 0.5 knots fill each other's tables.
  claim every a: Text, b: Text {
    if fleet.tracks.get(a) is some(one) and fleet.tracks.get(b) is some(two) {
      one.speed >= 5 or two.speed >= 5 or tables.ruling(a, b) is none
    }
  }

  // The harm: a moving vessel is told to stand on for one under 0.5 knots, who may be moored.
  claim every a: Text, b: Text {
    if fleet.tracks.get(a) is some(one) and fleet.tracks.get(b) is some(two) {
      if tables.ruling(a, b) is some(roles) and one.speed >= 5 and two.speed < 5 {
        roles.gives_way()
      }
    }
  }

  // The harm: a vessel is told to stand on while her overtaking is held.
  claim every a: Text, b: Text {
    if tables.ruling(a, b) is some(roles) and roles.held is :own | :both { roles.gives_way() }
  }
}

pub fn Ledger.new(
  distance: Miles,
  watch: Minutes? = none,
  take hampered: Set<Text> = Set(),
) -> Ledger {
  claim result.lookout == Lookout { distance, watch } and result.fleet.tracks.is_empty()
  claim result.fleet.hampered == hampered

  Ledger { lookout: Lookout { distance, watch }, fleet: Fleet.new(hampered) }
}

spec fn is_up_to_date(
  lookout: Lookout,
  fleet: Fleet,
  tables: Tables,
  own: Str,
  other: Str,
) -> Bool {
  opaque

  ruling = tables.ruling(own, other)
  (some(own_track), some(other_track)) =
    (fleet.tracks.get(own), fleet.tracks.get(other)) else return ruling is none
  if own == other { return ruling is none }
  pairs.is_called_for(
    lookout,
    ruling,
    own_track,
    other_track,
    fleet.lost.has(own) or fleet.lost.has(other),
    fleet.who_is_hampered(own, other),
  )
}

spec fn are_up_to_date(lookout: Lookout, fleet: Fleet, tables: Tables) -> Bool {
  every a: Text, b: Text {
    is_up_to_date(lookout, fleet, tables, a, b) or is_up_to_date(lookout, fleet, tables, b, a)
  }
}

// The reporting vessel's pair with `other` from before the report, unless it has ended by then.
spec fn carried_over(before: Ledger, report: Report, other: Str) -> Pair? {
  pairs.carried_over(
    before.lookout,
    before.tables.pair(report.vessel, other),
    before.fleet.tracks.get(report.vessel),
    report.track,
    try before.fleet.tracks.get(other),
  )
}

// The harm: a pair of hers that would have gone on ends because one of the two is lost.
spec fn ends_lasting_pair(before: Ledger, tables: Tables, report: Report, other: Str) -> Bool {
  carried_over(before, report, other) is not none and tables.pair(report.vessel, other) is none
}

// The harm: she loses her row for a vessel, lost or not, although she's heading for her.
spec fn drops_vessel_ahead(before: Ledger, tables: Tables, report: Report, other: Str) -> Bool {
  track = before.fleet.tracks.get(other) else return false
  opening_approach(before.lookout, report.track, track) is not none
    and before.tables.pair(report.vessel, other) is not none
    and tables.pair(report.vessel, other) is none
}

// The harm: one of the two begins to be held to keep clear, on a position that was only guessed.
spec fn holds_on_a_guess(before: Ledger, tables: Tables, report: Report, other: Str) -> Bool {
  held = tables.ruling(report.vessel, other)?.held else return false
  is_new = held != :neither and held != carried_over(before, report, other)?.ruling.held
  is_seen =
    before.fleet.tracks.get(other) is some(track) and -3m <= track.time - report.track.time <= 3m
  is_new and not is_seen
}

// Her table has news of a vessel, or one of its pairs has new roles or new figures.
spec fn is_table_changed(before: Ledger, fleet: Fleet, tables: Tables, vessel: Str) -> Bool {
  has_news(before.tables, before.fleet, fleet, vessel)
    or any other: Text { pair_differs(before.tables, tables, vessel, other) }
}

// Makes the report the vessel's latest and judges all of her pairs again, or returns false if it's
// older than her latest.
pub fn Ledger.accept(edit self, report: Report) -> Bool {
  claim result
    == not ((old @fleet.tracks).get(report.vessel) is some(latest)
      and report.track.time < latest.time)
  claim if result {
    @fleet.tracks.get(report.vessel) is some(track) and identical(track, report.track)
  } else {
    identical(self, old self)
  }

  // With --watch, it brings her back, and loses just those that it's over 10 minutes ahead of.
  claim if result {
    every vessel: Text {
      @fleet.lost.has(vessel)
        == (@lookout.watch is not none
          and vessel != report.vessel
          and ((old @fleet.lost).has(vessel) or is_left_behind(@fleet.tracks, report, vessel)))
    }
  }

  // Each of her pairs is judged again.
  claim if result {
    replaced = (old @fleet.tracks).get(report.vessel)
    judging = Judging { lookout: @lookout, fleet: @fleet, last: replaced, report }
    every other: Text { judging.is_done(other, old @tables, @tables) }
  }

  // That does none of these harms.
  claim every other: Text {
    if result {
      not ends_lasting_pair(old self, @tables, report, other)
        and not drops_vessel_ahead(old self, @tables, report, other)
        and not holds_on_a_guess(old self, @tables, report, other)
    }
  }

  // No other vessel's track changes, and no pair that she isn't in, unless both in it are lost.
  claim every other: Text {
    other == report.vessel or identical(@fleet.tracks.get(other), (old @fleet.tracks).get(other))
  }

  claim every a: Text, b: Text {
    a == report.vessel
      or b == report.vessel
      or (@fleet.lost.has(a) and @fleet.lost.has(b))
      or @tables.pair(a, b) == (old @tables).pair(a, b)
  }

  // A table becomes due to be shown just when its vessel is first heard, or one of its pairs
  // has new roles or new figures, or a vessel that it names is lost or back.
  claim every vessel: Text {
    @tables.unshown.has(vessel)
      == ((old @tables.unshown).has(vessel) or is_table_changed(old self, @fleet, @tables, vessel))
  }

  // The harm: no vessel is ever forgotten, or moved back to an earlier time.
  claim every vessel, before in old @fleet.tracks {
    @fleet.tracks.get(vessel) is some(after) and after.time >= before.time
  }

  last = @fleet.tracks.get(report.vessel)
  if last is some(latest) and report.track.time < latest.time { return false }
  @fleet.hear(edit @tables, @lookout, report)
  spec unjudged = @tables
  judge_pairs(edit @tables, @lookout, @fleet, last, report)

  proof just_the_changed_tables_are_due(old self, @fleet, unjudged, @tables, report.vessel)
  proof her_pairs_are_right(old self, @fleet, @tables, report)
  proof other_pairs_stay_right(old self, @fleet, @tables, report.vessel)

  true
}

pub data VesselTable {
  vessel: Text,
  last_report: Moment,
  is_hampered: Bool,
  is_lost: Bool,
  rows: List<Row>,
}

// The table has its vessel's rows, the time of her latest report, whether she's hampered and who is
// lost, as they are now.
pub spec fn Ledger.agrees_with(self, table: VesselTable) -> Bool {
  @fleet.tracks.get(table.vessel)?.time == table.last_report
    and are_rows_of(table.rows, @tables, table.vessel)
    and table.is_hampered == @fleet.hampered.has(table.vessel)
    and table.is_lost == @fleet.lost.has(table.vessel)
    and every row in table.rows { row.is_lost == @fleet.lost.has(row.other) }
}

// These vessels' tables, in order of id.
pub fn Ledger.tables_of(self, vessels: [Text]) -> List<VesselTable> {
  claim result.size == vessels.size
  claim every vessel: Text {
    vessels.has(vessel) == result.any(table => table.vessel == vessel)
  }

  claim every table in result { @agrees_with(table) }

  vessels.sorted().map(vessel => {
    VesselTable {
      vessel,
      last_report: @fleet.tracks[vessel].time,
      is_hampered: @fleet.hampered.has(vessel),
      is_lost: @fleet.lost.has(vessel),
      rows: @tables.rows(vessel, @fleet.lost),
    }
  })
}

pub fn Ledger.has_update(self) -> Bool {
  claim result == (@tables.unshown.size > 0)

  not @tables.unshown.is_empty()
}

pub fn Ledger.take_update(edit self) -> List<VesselTable> {
  // It has each table that's due, once, and no other.
  claim result.size == (old @tables.unshown).size and @tables.unshown.is_empty()
  claim every vessel: Text {
    (old @tables.unshown).has(vessel) == result.any(table => table.vessel == vessel)
  }

  claim every table in result { @agrees_with(table) }
  claim identical(@fleet.tracks, old @fleet.tracks)
    and has_same_pairs(old @tables, @tables)
    and identical(@fleet.lost, old @fleet.lost)

  vessels = @tables.take_unshown()
  @tables_of(vessels.keys())
}

pub fn Ledger.snapshot(self) -> Ledger { self }
