// A named pipe outlasts its writers, so a receiver that restarts can be heard on it again.
import io
import tasks

// A pipe with no writer ends a read at once, so one that lasts this long has a writer.
const writer_check = 10ms

// `file` is what the feed's reader reads. It stays open between writers, or one that came just then
// would find no reader and be killed.
pub type NamedPipe { path: Path, file: io.File }

// Returns none for anything else, such as a file, a terminal, or the pipe of a `<(command)`.
pub fn NamedPipe.open(path: Path) -> NamedPipe? {
  if io.stat(path)?.kind != :pipe { return none }
  _ = io.real_path(path) catch io.Error { reason: :missing, .. } { return none }
  NamedPipe { path, file: io.open(path) }
}

pub fn NamedPipe.reader(self) -> io.Reader { @file.reader() }

// Waits until a new writer sends something or leaves, and returns a reader for it. Returns none if
// it's canceled, or if the pipe has lost its name, so that no writer can come.
pub fn NamedPipe.wait_for_writer(edit self) -> io.Reader? {
  // Only a pipe that has just been opened waits for a writer.
  reopened = io.open(@path) catch io.Error { reason: :missing, .. } { return none }
  if not reopened.stat().is_same_file(@file.stat()) { return none }

  var reader = reopened.reader()
  _ = reader.fill(1) catch io.Error { reason: :canceled, .. } { return none }
  @file = reopened
  reader
}

// Returns a reader to follow the one that has `ended`, if the pipe has unread bytes or a writer
// right now, even one that has sent nothing yet.
pub fn NamedPipe.present_writer(self, ended: io.Reader) -> io.Reader? {
  var reader = @file.reader(at: ended.position())

  // If this fails for any other reason than the wait, so does the next read, which reports it.
  is_vacant = tasks.limit_waits(writer_check, () => reader.fill(1) == 0) catch _ { false }
  if is_vacant { none } else { reader }
}
