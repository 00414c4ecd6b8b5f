// Reads all of the feeds at once, and decides when the run has ended.
import io
import tasks
import ./display
import ./feed { Feed, Outcome }
import ./named_pipes { NamedPipe }
import ./sources { Source }

pub type Feeds {
  sources: List<Source> = [],  // If there are any files, they're the first.
  count: Size = 0,
}

pub fn Feeds.new() -> Feeds { Feeds {} }

// Adds a file or a pipe, or standard input if there's no path.
pub fn Feeds.open(edit self, name: Str, path: Path?) {
  pipe = if path is some(named) { NamedPipe.open(named) } else { none }
  reader = if pipe is some(opened) { opened.reader() } else { io.reader_or_stdin(path) }
  feed = Feed.new(@count, name, reader)
  @count += 1
  match take pipe {
    some(opened) => @sources.push(:named_pipe(feed, opened))
    none => if feed.is_file() { @add_file(feed) } else { @sources.push(:stream(feed)) }
  }
}

fn Feeds.add_file(edit self, take feed: Feed) {
  if edit @sources.first() is some(:files(files)) {
    files.push(feed)
  } else {
    @sources.insert(0, :files([feed]))
  }
}

// Reads the feeds to their end, and shows the tables meanwhile. Returns their outcomes in the order
// that they were opened.
pub fn Feeds.follow(edit self) -> List<Outcome> {
  _ = tasks.all(() => {
    @read_all()
    tasks.cancel_siblings()
  }, display.show_updates)

  @outcomes()
}

// Reads until every feed has ended and none has a new writer.
fn Feeds.read_all(edit self) {
  while not tasks.is_canceled() and @sources.any(source => not source.has_ended()) {
    with Going = SourceCount { going: @sources.size } {
      tasks.each(edit @sources, (_, source) => listen(edit source))
    }

    if not tasks.is_canceled() { @resume_a_pipe_with_a_writer() }
  }
}

// How many sources are being read, and aren't ended or between writers.
type SourceCount { going: Int }

shared port Going = SourceCount { start, stop }

fn SourceCount.start(edit self) { @going += 1 }

// Returns whether any other source is going.
fn SourceCount.stop(edit self) -> Bool {
  @going -= 1
  @going > 0
}

// Reads a source to its end, and a named pipe from each new writer while another source is going.
// The last to end cancels the pipes that are waiting.
fn listen(edit source: Source) {
  loop {
    source.read_to_end()
    if not Going.stop() { return tasks.cancel_siblings() }
    if tasks.is_canceled() { return }
    if edit source is :named_pipe(feed, pipe) { pipe.resume_at_next_writer(edit feed) }
    if source.has_ended() { return }
    Going.start()
  }
}

// A writer that has sent nothing yet wakes nobody, so the pipes are asked before the run ends. One
// source that's going is enough, as the other pipes then wait for their writers again.
fn Feeds.resume_a_pipe_with_a_writer(edit self) {
  for edit source in @sources {
    if edit source is :named_pipe(feed, pipe) and feed.state is :ended {
      pipe.resume_if_writer_is_present(edit feed)
    }

    if not source.has_ended() { return }
  }
}

fn Feeds.outcomes(self) -> List<Outcome> {
  var placed = List<(Int, Outcome)>()
  for source in @sources {
    match source {
      :files(files) => for feed in files { placed.push((feed.position, feed.outcome)) }
      :stream(feed) | :named_pipe(feed, _) => placed.push((feed.position, feed.outcome))
    }
  }

  placed.sorted_by(entry => entry.0).map(entry => entry.1)
}
