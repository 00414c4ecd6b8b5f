// Judges a vessel's pairs again when she reports.
part of ledger

// What a report's pairs are judged from, where `last` is the track that the report replaced.
spec data Judging { lookout: Lookout, fleet: Fleet, last: Track?, report: Report }

// The reporting vessel's pair with `other` is what `pairs.judge` makes of the one that she had.
spec fn Judging.is_done(self, other: Str, before: Tables, after: Tables) -> Bool {
  own = @report.vessel
  (previous, pair) = (before.pair(own, other), after.pair(own, other))
  if other == own { return pair is none }
  track = @fleet.tracks.get(other) else return pair is none
  (is_lost, hampered) = (@fleet.lost.has(other), @fleet.who_is_hampered(own, other))

  // A proof can only use the claims of a call that's known to return.
  pairs.judge(@lookout, previous, @last, @report.track, track, is_lost, hampered) returns _
    and pair == pairs.judge(@lookout, previous, @last, @report.track, track, is_lost, hampered)
}

// Only pairs that `own` is in have changed, and just the tables that show a change have become due.
spec fn changes_only_pairs_of(own: Str, before: Tables, after: Tables) -> Bool {
  (every a: Text, b: Text {
    a == own or b == own or identical(after.pair(a, b), before.pair(a, b))
  })
    and (every a: Text {
      a == own
        or after.unshown.has(a) == (before.unshown.has(a) or pair_differs(before, after, own, a))
    })
    and after.unshown.has(own)
      == (before.unshown.has(own) or any b: Text { pair_differs(before, after, own, b) })
}

// Judges each of the reporting vessel's pairs, now that her track is no longer `last`.
fn judge_pairs(edit tables: Tables, lookout: Lookout, fleet: Fleet, last: Track?, report: Report) {
  proved require fleet.allows_pairs(tables)
  proved require lookout.watch is not none or every vessel: Text { not fleet.lost.has(vessel) }

  spec judging = Judging { lookout, fleet, last, report }
  claim every other: Text { judging.is_done(other, old tables, tables) }
  claim changes_only_pairs_of(report.vessel, old tables, tables)

  own = report.vessel
  is_own_hampered = fleet.hampered.has(own)
  for other, track in fleet.active {
    invariant changes_only_pairs_of(own, old tables, tables)
    invariant every b: Text {
      if fleet.active.has(b) and not _rest.has(b) {
        judging.is_done(b, old tables, tables)
      } else {
        identical(tables.pair(own, b), (old tables).pair(own, b))
      }
    }

    if other == own { continue }
    previous = tables.pair(own, other)

    // A harbour is full of vessels that can't be a pair, so don't look up who is hampered or lost.
    if previous is none and not is_moving(report.track) and not is_moving(track) { continue }
    hampered = which_of(is_own_hampered, fleet.hampered.has(other))
    is_lost = fleet.lost.has(other)
    pair = pairs.judge(lookout, previous, last, report.track, track, is_lost, hampered)
    if pair != previous { tables.set_pair(own, other, pair) }
  }
}
