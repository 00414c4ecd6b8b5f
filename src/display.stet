// The text that watch officers read.
import io
import tasks
import time
import ./approach { Closest }
import ./board
import ./encounter { Ruling }
import ./feed { Counts, Outcome }
import ./ledger { Ledger, VesselTable }
import ./tables { Row }

fn figures_text(figures: Closest) -> Text {
  due = time.time_of_day(figures.time)
  "{figures.range.to_fixed(1)} miles at {due.hour.zero_pad(2)}:{due.minute.zero_pad(2)}"
}

fn lost_mark(is_lost: Bool) -> Str {
  if is_lost { ", lost" } else { "" }
}

fn row_text(row: Row) -> Text {
  situation = row.pair.ruling.situation.label
  figures = row.pair.figures else return "{row.other} ({situation})"
  "{row.other} ({situation}, {figures_text(figures)}{lost_mark(row.is_lost)})"
}

fn role_line(label: Str, rows: [Row], has_role: fn(Ruling) -> Bool) -> Text {
  vessels = rows.filter_map(row => if has_role(row.pair.ruling) { row_text(row) } else { none })
  if vessels.is_empty() { return "" }
  "  {label} {vessels.join(", ")}\n"
}

fn table_text(table: VesselTable) -> Text {
  marks = (if table.is_hampered { ", hampered" } else { "" }) + lost_mark(table.is_lost)
  heading = "{table.vessel}, last report {table.last_report}{marks}\n"

  // Nobody knows that a lost vessel is clear.
  if table.rows.is_empty() and not table.is_lost { return heading + "  clear\n" }
  heading
    + role_line("gives way to:", table.rows, ruling => ruling.gives_way())
    + role_line("owed way by: ", table.rows, ruling => ruling.is_owed_way())
}

// A heading and some tables, with a blank line to end them.
fn block(heading: Str, tables: [VesselTable]) -> Text {
  "== {heading}\n{tables.map(table => table_text(table)).join("")}\n"
}

// Prints the tables as they change, until it's canceled.
pub fn show_updates() {
  // Each update is written whole, by one call, before the next is taken.
  claim before io.write_stdout(text) {
    last board.next_update returned some(tables) and text == block("Update", tables).bytes
  }

  claim before board.next_update() { io.write_stdout.calls.size == board.next_update.calls.size }
  claim if succeeds { last board.next_update returned none }

  while board.next_update() is some(tables) {
    // A write that was cut short could show just one side of a pair.
    tasks.uncanceled(forever, () => io.write_stdout(block("Update", tables)))
  }
}

fn totals(tables: [VesselTable]) -> Text {
  pairs = tables.sum(table => table.rows.size) / 2
  "{tables.size.with_noun("vessel", "vessels")}, {pairs.with_noun("pair", "pairs")}"
}

fn describe(counts: Counts) -> Text {
  "{counts.applied} applied, {counts.out_of_date} out of date, {counts.malformed} malformed"
}

pub fn summary(ledger: Ledger, outcomes: [Outcome]) -> Text {
  tables = ledger.tables_of(ledger.fleet.tracks.keys())
  var text = block("Summary: {totals(tables)}", tables)
  for outcome in outcomes {
    text.add("Feed {outcome.name}: {describe(outcome.counts)}\n")
    if outcome.first_bad_line is some(bad) {
      text.add("  first malformed: line {bad.number}: {bad.reason.message}\n")
    }

    if outcome.failure is some(failure) { text.add("  failed: {failure}\n") }
  }

  all_feeds = Counts {
    applied: outcomes.sum(outcome => outcome.counts.applied),
    out_of_date: outcomes.sum(outcome => outcome.counts.out_of_date),
    malformed: outcomes.sum(outcome => outcome.counts.malformed),
  }

  text + "All feeds: {describe(all_feeds)}\n"
}
