// Proves that naming a vessel as hampered changes no pair that she isn't in, nor which pairs there
// are. Two ledgers begin in step, and each report leaves them so.
part of ledger

// Two runs of the same reports, which may name different vessels as hampered. They have the same
// pairs, and a pair's roles and figures differ only if just one run names one of its vessels.
pub spec fn are_in_step(one: Ledger, two: Ledger) -> Bool {
  identical(one.lookout, two.lookout)
    and (every a: Text {
      identical(one.fleet.tracks.get(a), two.fleet.tracks.get(a))
        and one.fleet.lost.has(a) == two.fleet.lost.has(a)
    })
    and every a: Text, b: Text { is_pair_in_step(one, two, a, b) }
}

spec fn is_pair_in_step(one: Ledger, two: Ledger, a: Str, b: Str) -> Bool {
  pairs.are_alike(one.tables.pair(a, b), two.tables.pair(a, b))
    and (one.fleet.who_is_hampered(a, b) != two.fleet.who_is_hampered(a, b)
      or one.tables.pair(a, b) == two.tables.pair(a, b))
}

proof fn both_sides_are_in_step(one: Ledger, two: Ledger, a: Text, b: Text) {
  require is_pair_in_step(one, two, a, b)

  claim is_pair_in_step(one, two, b, a)
}

pub proof fn runs_begin_in_step(distance: Miles, watch: Minutes?, one: Set<Text>, two: Set<Text>) {
  claim are_in_step(Ledger.new(distance, watch, one), Ledger.new(distance, watch, two))
}

// This is only here for its claim, as a lemma can't call `accept`.
pub fn runs_stay_in_step(edit one: Ledger, edit two: Ledger, report: Report) {
  proved require are_in_step(one, two)

  claim are_in_step(one, two)

  _ = one.accept(report)
  _ = two.accept(report)

  spec own = report.vessel
  prove every a: Text { identical(one.fleet.tracks.get(a), two.fleet.tracks.get(a)) }
  prove every a: Text { one.fleet.lost.has(a) == two.fleet.lost.has(a) }
  prove every b: Text { is_pair_in_step(one, two, own, b) } by {
    if (old one).fleet.tracks.get(b) is some(track) {
      pairs.hampering_keeps_pairs_alike(
        one.lookout,
        (old one).tables.pair(own, b),
        (old two).tables.pair(own, b),
        (old one).fleet.tracks.get(own),
        report.track,
        track,
        one.fleet.lost.has(b),
        one.fleet.who_is_hampered(own, b),
        two.fleet.who_is_hampered(own, b),
      )
    }
  }

  prove every a: Text { is_pair_in_step(one, two, a, own) } by {
    both_sides_are_in_step(one, two, own, a)
  }

  prove every a: Text, b: Text { a == own or b == own or is_pair_in_step(one, two, a, b) }
}
