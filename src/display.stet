// The text that watch officers read.
import ./encounter { Ruling }
import ./feeds { Counts, Outcome }
import ./ledger { Ledger }

fn role_line(label: Str, rows: [(Text, Ruling)]) -> Text {
  if rows.is_empty() { return "" }
  vessels = rows.map(((other, ruling)) => "{other} ({ruling.situation.label})")
  "  {label} {vessels.join(", ")}\n"
}

// Every vessel's table, in order of id.
fn tables(board: Ledger) -> Text {
  var text = ""
  for vessel in board.tracks.keys().sorted() {
    rows = board.tables.rows(vessel)
    text.add("{vessel}, last report {board.tracks[vessel].time}\n")
    if rows.is_empty() { text.add("  clear\n") }
    text.add(role_line("gives way to:", rows.filter(row => row.1.gives_way())))
    text.add(role_line("owed way by: ", rows.filter(row => row.1.is_owed_way())))
  }

  text
}

fn totals(board: Ledger) -> Text {
  pairs = board.tracks.keys().sum(vessel => board.tables.rows(vessel).size) / 2
  "{board.tracks.size.with_noun("vessel", "vessels")}, {pairs.with_noun("pair", "pairs")}"
}

fn describe(counts: Counts) -> Text {
  "{counts.applied} applied, {counts.out_of_date} out of date, {counts.malformed} malformed"
}

pub fn summary(board: Ledger, outcomes: [Outcome]) -> Text {
  var text = "== Summary: {totals(board)}\n{tables(board)}\n"
  for outcome in outcomes {
    text.add("Feed {outcome.name}: {describe(outcome.counts)}\n")
    if outcome.first_bad_line is some(bad) {
      text.add("  first malformed: line {bad.number}: {bad.reason.message}\n")
    }

    if outcome.failure is some(failure) { text.add("  failed: {failure}\n") }
  }

  all_feeds = Counts {
    applied: outcomes.sum(outcome => outcome.counts.applied),
    out_of_date: outcomes.sum(outcome => outcome.counts.out_of_date),
    malformed: outcomes.sum(outcome => outcome.counts.malformed),
  }

  text + "All feeds: {describe(all_feeds)}\n"
}
