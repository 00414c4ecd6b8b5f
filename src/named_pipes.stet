// A named pipe outlasts its writers, so a receiver that restarts can be heard on it again.
//
// Once a writer has left, the next is found in one of two ways, as neither can do the other's job:
// - While other feeds go on, `resume_at_next_writer` opens the pipe afresh, as only then does a
//   read wait for a writer. But that wait doesn't end for a writer that's still silent.
// - So before the run ends, `resume_if_writer_is_present` reads the pipe that's already open. That
//   ends at once if there's no writer, and so tells a silent writer from none, but can't wait for
//   one.
import io
import tasks
import ./feed { Feed }

// A pipe with no writer ends a read at once, so one that lasts this long has a writer.
const writer_check = 10ms

// `file` is what the feed's reader reads. It stays open between writers, or one that came just then
// would find no reader and be killed.
pub type NamedPipe { path: Path, file: io.File }

// Returns none for anything else, such as a file, a terminal, or the pipe of a `<(command)`.
pub fn NamedPipe.open(path: Path) -> NamedPipe? {
  if io.stat(path)?.kind != :pipe { return none }
  _ = io.real_path(path) catch io.Error { reason: :missing, .. } { return none }
  NamedPipe { path, file: io.open(path) }
}

pub fn NamedPipe.reader(self) -> io.Reader { @file.reader() }

// Waits until a new writer sends something or leaves, and has the pipe's ended `feed` go on. The
// feed stays ended if it fails, if this is canceled, or if the pipe has lost its name, so that no
// writer can come.
pub fn NamedPipe.resume_at_next_writer(edit self, edit feed: Feed) {
  if feed.has_failed() { return }
  next = @reopen_and_wait() catch e { return feed.give_up(e) }
  feed.resume(take next else return)
}

fn NamedPipe.reopen_and_wait(edit self) -> io.Reader? {
  reopened = io.open(@path) catch io.Error { reason: :missing, .. } { return none }
  if not reopened.stat().is_same_file(@file.stat()) { return none }

  var reader = reopened.reader()
  _ = reader.fill(1) catch io.Error { reason: :canceled, .. } { return none }
  @file = reopened
  reader
}

// Has the pipe's ended `feed` go on if there are unread bytes or a writer right now, even one that
// has sent nothing yet. This may wait for as long as `writer_check`.
pub fn NamedPipe.resume_if_writer_is_present(self, edit feed: Feed) {
  if feed.has_failed() { return }

  // A reader that has ended stays so, and so this takes a second one on the same open pipe.
  // `File.reader` says that a pipe's `at` has to be 0, but that's only so for its first reader.
  // Reads go by `Disk.read_at`, which refuses any `at` but the number of bytes read so far.
  // test/restarts.sh fails if that changes.
  var reader = @file.reader(at: feed.bytes_read())

  // If this fails for any other reason than the wait, so does the next read, which reports it.
  is_vacant = tasks.limit_waits(writer_check, () => reader.fill(1) == 0) catch _ { false }
  if not is_vacant { feed.resume(reader) }
}
