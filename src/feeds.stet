// Reads all of the feeds into the ledger at once, until they've ended.
import io
import tasks
import ./board
import ./display
import ./feed { Feed, Outcome }
import ./named_pipes { NamedPipe }
import ./scheduling { share_core }

// Records the feeds' reports in order of time, with a tie going to the feed that was named first.
fn merge(edit feeds: [Feed]) {
  // Unless it's canceled, no line is left unread and no report is left held.
  claim share_core returned false or every feed in feeds { feed.state is :ended }

  while share_core() {
    if edit feeds.first_where(feed => feed.state is :reading) is some(feed) {
      feed.read_line()
    } else {
      earliest = feeds.filter_map(feed => feed.held_time()).min() else return
      edit next = feeds.first_where(feed => feed.held_time() == earliest)
        else panic("a feed holds the earliest report")
      next.record_held()

      // A file can wait for the display, so a replay shows every change. A live receiver can't.
      if next.is_file() { board.wait_until_shown() }
    }
  }
}

// How many groups of feeds are being read, and aren't ended or between writers.
type GroupCount { going: Int }

shared port Going = GroupCount { start, stop }

fn GroupCount.start(edit self) { @going += 1 }

// Returns whether any other group is going.
fn GroupCount.stop(edit self) -> Bool {
  @going -= 1
  @going > 0
}

// Reads a group to its end, and a named pipe from each new writer while another group is going.
fn listen(edit group: [Feed]) {
  loop {
    merge(edit group)
    if not Going.stop() { return tasks.cancel_siblings() }
    if tasks.is_canceled() or group.size != 1 or not group[0].wait_for_writer() { return }
    Going.start()
  }
}

// Each group is read by a task of its own. The files share the first, so that a replay doesn't
// depend on which is read fastest. Each pipe is alone, so that a silent one holds up no other.
pub type Feeds { groups: List<List<Feed>> = [[]] }

pub fn Feeds.new() -> Feeds { Feeds {} }

// Adds a file or a pipe, or standard input if there's no path.
pub fn Feeds.open(edit self, name: Str, path: Path?) {
  position = @groups.sum(group => group.size)
  pipe = if path is some(named) { NamedPipe.open(named) } else { none }
  reader = if pipe is some(opened) { opened.reader() } else { io.reader_or_stdin(path) }
  feed = Feed.new(position, name, reader, pipe)
  if feed.is_file() { @groups[0].push(feed) } else { @groups.push([feed]) }
}

fn Feeds.has_more(edit self) -> Bool {
  for edit group in @groups {
    for edit feed in group {
      if feed.has_more() { return true }
    }
  }

  false
}

// Reads until every feed has ended and none has a new writer, and returns their outcomes in the
// order that they were opened.
fn Feeds.read_all(edit self) -> List<Outcome> {
  // A writer that has sent nothing yet wakes nobody, so each pipe is asked before the run ends.
  while not tasks.is_canceled() and @has_more() {
    with Going = GroupCount { going: @groups.size } {
      tasks.each(edit @groups, (_, group) => listen(edit group))
    }
  }

  @groups
    .flat_map(group => group.map(feed => (feed.position, feed.outcome)))
    .sorted_by(entry => entry.0)
    .map(entry => entry.1)
}

// Reads the feeds to their end, and shows the tables meanwhile.
pub fn Feeds.follow(edit self) -> List<Outcome> {
  (outcomes, _) = tasks.all(() => {
    ended = @read_all()
    tasks.cancel_siblings()
    ended
  }, display.show_updates)

  outcomes
}
