// Reads one receiver's feed into the ledger, and counts what became of each line.
import exec { Exec }
import io
import net { Net }
import ./board
import ./raw_lines { RawLine }
import ./report { Malformed, Report }

const max_lead = 5m  // how far a line's time may be ahead of this machine's clock

pub data Counts { applied: Int = 0, out_of_date: Int = 0, malformed: Int = 0 }

pub data BadLine { number: Int, reason: Malformed }

// What came of one feed.
pub data Outcome {
  name: Text,
  counts: Counts = Counts {},
  first_bad_line: BadLine? = none,
  failure: Text? = none,
}

data ReadLine { raw: RawLine, read_at: Moment }

// A feed holds a report until no other has an earlier one.
pub type State = reading | holding(Report) | ended

pub type Feed {
  pub readonly position: Int,  // among the feeds on the command line
  reader: io.Reader,
  pub readonly outcome: Outcome,
  pub readonly state: State = :reading,
  lines_read: ProofOnly<List<ReadLine>> = proof_only([]),
}
  // Each line that has been read is counted exactly once, unless its report is still held.
  claim @outcome.counts.malformed == @lines_read.count(line => not is_report(line))
  claim @outcome.counts.applied
      + @outcome.counts.out_of_date
      + (if @state is :holding(_) { 1 } else { 0 })
    == @lines_read.count(line => is_report(line))

  // The report that's held is the one that the latest line gave.
  claim if @state is :holding(held) { @lines_read.last() is some(line) and gives(line, held) }

pub fn Feed.new(position: Int, name: Str, take reader: io.Reader) -> Feed {
  Feed { position, reader, outcome: Outcome { name } }
}

spec fn gives(line: ReadLine, given: Report) -> Bool {
  line.raw is :whole(text) and report.spells(text, given) and given.track.time - line.read_at <= 5m
}

spec fn is_report(line: ReadLine) -> Bool {
  any given: Report { gives(line, given) }
}

fn parse_line(line: ReadLine) -> Report {
  :whole(text) = line.raw else fail Malformed.too_long
  parsed = report.parse(text)
  if parsed.track.time - line.read_at > max_lead { fail Malformed.future }
  parsed
}

// Returns the line's report, or else counts the line as malformed.
fn Outcome.parse_or_count(edit self, line: ReadLine) -> Report? {
  claim @counts.malformed == old @counts.malformed + if result is none { 1 } else { 0 }
  claim @counts.applied == old @counts.applied and @counts.out_of_date == old @counts.out_of_date
  claim if result is some(parsed) { gives(line, parsed) } else { not is_report(line) }

  parse_line(line) catch reason {
    @counts.malformed += 1
    number = @counts.applied + @counts.out_of_date + @counts.malformed
    if @first_bad_line is none { @first_bad_line = BadLine { number, reason } }
    return none
  }
}

// If nobody is reading standard error, this holds up just its own task, where a print would hold up
// all of them. It only prints if the stream can't be opened, as when descriptors have run out.
fn report_failure(failure: io.Error) {
  claim before io.print_error(_) { Exec.standard_stream returned :failed(_) }
  claim never uses Log except [io.print_error]

  message = "role-ledger: {failure}"
  match Exec.standard_stream(:error) {
    :ok(errors) => _ = Net.write(errors, "{message}\n")  // If it's lost, the summary still has it.
    :failed(_) => io.print_error(message)
  }
}

// Reports the failure now, and keeps it for the summary.
pub fn Feed.give_up(edit self, failure: io.Error) {
  @outcome.failure = "{failure}"
  report_failure(failure)
}

pub fn Feed.read_line(edit self) {
  proved require @state is :reading

  claim never uses board.Board

  // It reads one line, and the feed ends just if there's none.
  claim raw_lines.next.calls.size == 1
  claim if last raw_lines.next returned some(raw) {
    @lines_read.last() is some(line)
      and line.raw == raw
      and @lines_read == old @lines_read + [line]
      and @state is not :ended
  } else {
    @lines_read == old @lines_read and @state is :ended
  }

  // The harm: a report from the future would outrank all of its vessel's true ones.
  claim if @state is :holding(held) { last Clock.now returned now and held.track.time - now <= 5m }

  // A pipe may be silent for hours, so the clock isn't read until the line has come.
  claim before Clock.now() { raw_lines.next returned some(_) }
  claim if @state is not :ended {
    last Clock.now returned now and @lines_read.last()?.read_at == now
  }

  next_line = raw_lines.next(edit @reader) catch e {
    @state = :ended
    if e.reason is not :canceled { @give_up(e) }
    return
  }

  if next_line is some(raw) {
    line = ReadLine { raw, read_at: Clock.now() }
    @lines_read = proof_only(@lines_read + [line])
    if @outcome.parse_or_count(line) is some(parsed) { @state = :holding(parsed) }
  } else {
    @state = :ended
  }
}

pub fn Feed.held_time(self) -> Moment? {
  if @state is :holding(held) { held.track.time } else { none }
}

pub fn Feed.record_held(edit self) {
  // The held report is recorded once, and counted as the ledger answers.
  claim before board.record(recorded) { old @state is :holding(held) and identical(recorded, held) }

  claim board.record.calls.size == 1
  claim @outcome.counts.applied
    == old @outcome.counts.applied + if board.record returned true { 1 } else { 0 }
  claim @state is :reading and @lines_read == old @lines_read

  :holding(held) = replace(edit @state, :reading) else panic("the feed holds a report")
  if board.record(held) { @outcome.counts.applied += 1 } else { @outcome.counts.out_of_date += 1 }
}

pub fn Feed.is_file(self) -> Bool { @reader.size() is not none }

pub fn Feed.has_failed(self) -> Bool { @outcome.failure is not none }

// How many bytes have been read from the file or pipe since it was last opened.
pub fn Feed.bytes_read(self) -> Size { @reader.position() }

// Has a feed that has ended go on from another reader. Its counts and line numbers run on.
pub fn Feed.resume(edit self, take reader: io.Reader) {
  require @state is :ended

  @reader = reader
  @state = :reading
}
