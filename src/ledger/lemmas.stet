// Why `Ledger.accept` keeps its claims. In each lemma, `before` is the ledger before the report,
// and `fleet` and `tables` are as the report leaves them.
part of ledger

// No pair that `own` isn't in has changed, except to end because both its vessels are lost.
spec fn keeps_other_pairs(before: Ledger, fleet: Fleet, tables: Tables, own: Str) -> Bool {
  every a: Text, b: Text {
    ends = fleet.lost.has(a) and fleet.lost.has(b)
    a == own
      or b == own
      or identical(tables.pair(a, b), if ends { none } else { before.tables.pair(a, b) })
  }
}

// No track but hers has changed, and nobody else has come back.
spec fn keeps_other_vessels(before: Ledger, fleet: Fleet, own: Str) -> Bool {
  every a: Text {
    a == own
      or (identical(fleet.tracks.get(a), before.fleet.tracks.get(a))
        and (fleet.lost.has(a) or not before.fleet.lost.has(a)))
  }
}

// A pair changes either when vessels are lost or when hers are judged, so no change undoes another.
proof fn just_the_changed_tables_are_due(
  before: Ledger,
  fleet: Fleet,
  unjudged: Tables,
  tables: Tables,
  own: Text,
) {
  require not fleet.lost.has(own)
  require follows_fleet(before.tables, unjudged, before.fleet, fleet)
  require changes_only_pairs_of(own, unjudged, tables)

  claim keeps_other_pairs(before, fleet, tables, own)
  claim every b: Text { identical(unjudged.pair(own, b), before.tables.pair(own, b)) }
  claim every a: Text {
    tables.unshown.has(a)
      == (before.tables.unshown.has(a) or is_table_changed(before, fleet, tables, a))
  }

  claim every a: Text, b: Text {
    if pair_differs(before.tables, tables, a, b) { tables.unshown.has(a) and tables.unshown.has(b) }
  }

  prove every a: Text, b: Text {
    if pair_differs(before.tables, unjudged, a, b) {
      unjudged.unshown.has(a) and unjudged.unshown.has(b)
    }
  }

  prove every a: Text, b: Text {
    if pair_differs(unjudged, tables, a, b) {
      tables.unshown.has(a) and tables.unshown.has(b) and pair_differs(before.tables, tables, a, b)
    }
  }

  prove every a: Text {
    if unjudged.unshown.has(a) { tables.unshown.has(a) }
  }

  prove every a: Text {
    if tables.unshown.has(a) and not unjudged.unshown.has(a) {
      any b: Text { pair_differs(before.tables, tables, a, b) }
    }
  }
}

// What `pairs.judge` claims of a pair holds for each of hers.
proof fn her_pairs_are_right(before: Ledger, fleet: Fleet, tables: Tables, report: Report) {
  spec own = report.vessel
  spec last = before.fleet.tracks.get(own)
  spec judging = Judging { lookout: before.lookout, fleet, last, report }

  require identical(fleet.tracks.get(own), report.track) and not fleet.lost.has(own)
  require keeps_other_vessels(before, fleet, own)
  require before.lookout.watch is not none or every vessel: Text { not fleet.lost.has(vessel) }
  require every b: Text { judging.is_done(b, before.tables, tables) }

  claim every b: Text { is_up_to_date(before.lookout, fleet, tables, own, b) }
  claim every b: Text {
    if fleet.tracks.get(b) is some(track) {
      has_recent_figures(before.lookout, tables.pair(own, b), max(report.track.time, track.time))
    }
  }

  claim every b: Text {
    if tables.pair(own, b) is not none {
      fleet.tracks.has(b) and (before.tables.pair(own, b) is not none or not fleet.lost.has(b))
    }
  }

  claim every b: Text { not ends_lasting_pair(before, tables, report, b) }
  claim every b: Text { not drops_vessel_ahead(before, tables, report, b) }
  claim every b: Text { not holds_on_a_guess(before, tables, report, b) }
}

// A pair that she isn't in was right before, and nothing that it rests on has changed.
proof fn other_pairs_stay_right(before: Ledger, fleet: Fleet, tables: Tables, own: Text) {
  require identical(fleet.hampered, before.fleet.hampered)
  require keeps_other_vessels(before, fleet, own) and keeps_other_pairs(before, fleet, tables, own)
  require every b: Text { is_up_to_date(before.lookout, fleet, tables, own, b) }

  claim are_up_to_date(before.lookout, fleet, tables)

  prove every a: Text, b: Text {
    if a != own and b != own and is_up_to_date(before.lookout, before.fleet, before.tables, a, b) {
      is_up_to_date(before.lookout, fleet, tables, a, b)
    }
  }
}
