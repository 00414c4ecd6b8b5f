// A replay is written as its lines, each followed by just what it changes. The whole output is
// spelled out from that, so a line with nothing after it has to print nothing, unless it's its
// vessel's first. No rule about roles is worked out here.
import server/scenarios { CommandResult, run_command }
import /src/main { with_files }

// A report's line begins with its time of day, as in "09:00:05 ALDER 50.00 -1.00 000.0 10.0".
// A row is what the tables have in brackets, without the mark for a lost vessel.
pub type Step =
  | file(Text)  // The lines after it are in this file. Files are named in order of first mention.
  | report(Text)
  | out_of_date(Text)
  | malformed(whole_line: Text, reason: Text)
  | gives_way(vessel: Text, to: Text, row: Text)
  | both_give_way(one: Text, two: Text, row: Text)
  | no_roles(one: Text, two: Text)
  | lost(Text)
  | back(Text)

const day = "2025-03-01"

data File {
  lines: List<Text> = [],
  out_of_date: Int = 0,
  faults: List<Text> = [],  // the number and the reason of each malformed line
}

// What the steps have said so far.
type Replay {
  hampered: List<Text>,
  files: Map<Text, File> = Map(),
  file_name: Text = "north.txt",
  times: Map<Text, Text> = Map(),
  duties: Map<(Text, Text), Text> = Map(),  // The first vessel gives way to the second.
  lost: Set<Text> = Set(),
  changed: Set<Text> = Set(),  // the vessels whose tables the latest line prints
  printed: Text = "",
}

fn Replay.lost_mark(self, vessel: Text) -> Str {
  if @lost.has(vessel) { ", lost" } else { "" }
}

fn Replay.table(self, own: Text) -> Text {
  var given = List<Text>(), owed = List<Text>()
  for other in @times.keys().sorted() {
    mark = @lost_mark(other)
    if @duties.get((own, other)) is some(row) { given.push("{other} ({row}{mark})") }
    if @duties.get((other, own)) is some(row) { owed.push("{other} ({row}{mark})") }
  }

  hampered_mark = if @hampered.has(own) { ", hampered" } else { "" }
  var text = "{own}, last report {day}T{@times[own]}.000Z{hampered_mark}{@lost_mark(own)}\n"
  if not given.is_empty() { text.add("  gives way to: {given.join(", ")}\n") }
  if not owed.is_empty() { text.add("  owed way by:  {owed.join(", ")}\n") }
  if given.is_empty() and owed.is_empty() and not @lost.has(own) { text.add("  clear\n") }
  text
}

fn Replay.print_tables(edit self, heading: Str, vessels: [Text]) {
  tables = vessels.sorted().map(vessel => @table(vessel))
  @printed.add("== {heading}\n{tables.join("")}\n")
}

fn Replay.print_update(edit self) {
  changed = replace(edit @changed, Set())
  if not changed.is_empty() { @print_tables("Update", changed.keys()) }
}

fn counts_text(files: [File]) -> Text {
  out_of_date = files.sum(file => file.out_of_date)
  malformed = files.sum(file => file.faults.size)
  applied = files.sum(file => file.lines.size) - out_of_date - malformed
  "{applied} applied, {out_of_date} out of date, {malformed} malformed\n"
}

fn Replay.print_summary(edit self) {
  vessels = @times.size.with_noun("vessel", "vessels")
  pair_count = @duties.count(((one, two), _) => one < two or not @duties.has((two, one)))
  @print_tables("Summary: {vessels}, {pair_count.with_noun("pair", "pairs")}", @times.keys())
  for name, file in @files {
    @printed.add("Feed {name}: {counts_text([file])}")
    if file.faults.first() is some(fault) { @printed.add("  first malformed: {fault}\n") }
  }

  @printed.add("All feeds: {counts_text(@files.values())}")
}

fn Replay.add_line(edit self, line: Str) {
  @print_update()
  @files.get_or_insert(@file_name, File {}).lines.push(line)
}

fn dated(line: Str) -> Text { "{day}T{line[..8]}Z{line[8..]}" }

fn Replay.set_duty(edit self, vessel: Text, to: Text, row: Text?) {
  if row is some(text) { @duties[(vessel, to)] = text } else { @duties.swap_remove((vessel, to)) }
  @changed.add(vessel)
}

fn Replay.set_pair(edit self, one: Text, two: Text, duty_of_one: Text?, duty_of_two: Text?) {
  @set_duty(one, two, duty_of_one)
  @set_duty(two, one, duty_of_two)
}

fn Replay.set_lost(edit self, vessel: Text, is_lost: Bool) {
  if is_lost { @lost.add(vessel) } else { @lost.swap_remove(vessel) }
  @changed.add(vessel)
  for (one, two), _ in @duties {
    if one == vessel or two == vessel { @changed.extend([one, two]) }
  }
}

fn Replay.add(edit self, step: Step) {
  match step {
    :file(name) => {
      @file_name = name
      _ = @files.get_or_insert(name, File {})
    }
    :report(line) => {
      @add_line(dated(line))
      [time, vessel, ..] = line.words().list() else panic("a report has a time and a vessel")
      if @times.put(vessel, time) is none { @changed.add(vessel) }
    }
    :out_of_date(line) => {
      @add_line(dated(line))
      @files[@file_name].out_of_date += 1
    }
    :malformed(line, reason) => {
      @add_line(line)
      edit file = @files[@file_name]
      file.faults.push("line {file.lines.size}: {reason}")
    }
    :gives_way(vessel, to, row) => @set_pair(vessel, to, row, none)
    :both_give_way(one, two, row) => @set_pair(one, two, row, row)
    :no_roles(one, two) => @set_pair(one, two, none, none)
    :lost(vessel) => @set_lost(vessel, true)
    :back(vessel) => @set_lost(vessel, false)
  }
}

// Runs the tool on the steps' lines, and expects exactly the output that the steps describe.
pub fn expect_replay(options: Str, steps: [Step]) {
  words = options.words().list()
  var replay = Replay { hampered: [] }
  for at, word in words {
    if word == "--hampered" { replay.hampered.push(words[at + 1]) }
  }

  for step in steps { replay.add(step) }
  replay.print_update()
  replay.print_summary()

  contents = replay.files.map((name, file) => (copy name, file.lines.join("\n")))
  with_files(contents.map(file => (file.0[..], file.1.bytes)), () => {
    expect run_command("{options} {replay.files.keys().join(" ")}")
      == CommandResult { stdout: replay.printed }
  })
}
