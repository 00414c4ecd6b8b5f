// A source is the feeds that one task reads.
import ./board
import ./feed { Feed }
import ./named_pipes { NamedPipe }
import ./scheduling { share_core }

// The files are together, so that a replay doesn't depend on which is read fastest. Any other feed
// is alone, so that a silent one holds up no other.
pub type Source =
  | files(List<Feed>)
  | stream(Feed)  // one that can't restart, such as standard input
  | named_pipe(Feed, NamedPipe)

// For a named pipe, the end is when its present writer leaves.
pub fn Source.read_to_end(edit self) {
  match edit self {
    :files(feeds) => merge(edit feeds)
    :stream(feed) | :named_pipe(feed, _) => read_live(edit feed)
  }
}

pub fn Source.has_ended(self) -> Bool {
  match self {
    :files(feeds) => feeds.all(feed => feed.state is :ended)
    :stream(feed) | :named_pipe(feed, _) => feed.state is :ended
  }
}

// Records the files' reports in order of time, with a tie going to the file that was named first.
fn merge(edit feeds: [Feed]) {
  // Unless it's canceled, no line is left unread and no report is left held.
  claim share_core returned false or every feed in feeds { feed.state is :ended }

  while share_core() {
    if edit feeds.first_where(feed => feed.state is :reading) is some(feed) {
      feed.read_line()
    } else {
      earliest = feeds.filter_map(feed => feed.held_time()).min() else return
      edit next = feeds.first_where(feed => feed.held_time() == earliest)
        else panic("a feed holds the earliest report")
      next.record_held()

      // A file can wait for the display, so a replay shows every change.
      board.wait_until_shown()
    }
  }
}

// Records each report as it comes. A live receiver can't wait for the display.
fn read_live(edit feed: Feed) {
  // Unless it's canceled, no line is left unread and no report is left held.
  claim share_core returned false or feed.state is :ended

  while share_core() {
    match feed.state {
      :reading => feed.read_line()
      :holding(_) => feed.record_held()
      :ended => return
    }
  }
}
