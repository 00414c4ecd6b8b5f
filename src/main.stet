import cli
import error
import io
import sockets
import tasks
import ./approach { Miles }
import ./board { Board }
import ./display
import ./feed
import ./feeds { Feeds }
import ./ledger { Ledger }
import ./pairs { Minutes }
import ./raw_lines
import ./report

const summary_grace = 5s  // how long a signal waits for the summary to be written

const standard_input: Path = "/dev/stdin"  // leads to the pipe or file that `-` reads

// Lines, reports and updates each have one route, so none gets past the claims on it.
claim never uses raw_lines.next except [feed.Feed.read_line]
claim never uses Board.accept except [feed.Feed.record_held]
claim never uses Board.take_update except [display.show_updates]

type FeedNames = List<cli.FileOrDash> where it.size > 0

// An id may begin with a dash, which a plain Text would take for an option.
type VesselIds = List<cli.AnyText>
  where it.all(id => report.is_vessel_id(id.text())), "must be one id, of letters, digits, - and _"

// Keeps give-way and stand-on roles for every pair of vessels that will come close.
// Each line of a feed is TIME VESSEL LATITUDE LONGITUDE COURSE SPEED, as in
// 2027-01-07T09:00:00Z ALDER 50.25 -1.5 045.0 12.5
data Options {
  feeds: FeedNames,       // a receiver's file or pipe, or - for standard input
  distance: Miles = 1.0,  // give roles to pairs that will come within this many nautical miles
  watch: Minutes?,        // show just the meetings that are due within this many minutes
  hampered: VesselIds,    // have others keep clear of this vessel
}

Options is cli.Cli {
  feeds as "FEED",
  distance as "-d --distance MILES",
  watch as "--watch MINUTES",
  hampered as "--hampered VESSEL"
}

fn is_same_feed(first: cli.FileOrDash, second: cli.FileOrDash) -> Bool {
  first.text() == second.text()
    or io.is_same_file(first.path() else standard_input, second.path() else standard_input)
}

fn open_feeds(names: [cli.FileOrDash]) -> Feeds {
  var opened = Feeds.new()
  for at, name in names {
    // Two readers of one pipe would each get parts of its lines.
    if names[..at].any(earlier => is_same_feed(earlier, name)) {
      fail error.other("the feed {name} is named twice")
    }

    opened.open(name.text(), name.path())
  }

  opened
}

fn follow_and_summarize(edit opened: Feeds) -> u8 {
  // A plain print blocks every task while its reader is stalled, and so holds up every receiver.
  claim never uses Console except [io.write_stdout]
  claim never uses Log except [feed.report_failure]  // This covers standard error.

  outcomes = opened.follow()
  tasks.uncanceled(forever, () => io.write_stdout(display.summary(Board.snapshot(), outcomes)))
  if outcomes.any(outcome => outcome.failure is not none) { 1 } else { 0 }
}

fn main() -> u8 {
  options = cli.read<Options>("role-ledger") catch e { return cli.report(e) }
  var opened = open_feeds(options.feeds) catch e { return io.report(2, "role-ledger: {e}") }

  hampered = Set.of(options.hampered.map(id => id.text()))
  with Board = Ledger.new(options.distance, options.watch, hampered) {
    // A live feed may never end, so a signal ends them all, and the summary is still written.
    (exit_code, received) = sockets.until_signal([:int, :term], summary_grace, () => {
      follow_and_summarize(edit opened) catch e {
        io.report(3, "role-ledger: output was lost: {e}")
      }
    })

    if received is some(signal) { Signals.exit_with_signal(signal) }
    exit_code
  }
}
