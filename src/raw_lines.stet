// Splits a feed into lines, in bounded memory.
import io
import ./scheduling { share_core }

// A receiver that never ends its line would otherwise use up the memory that every feed needs.
const max_line_bytes = 65_536  // with the line's ending

pub type RawLine = whole(List<u8>) | too_long

// Returns none at the end of the input, or if it's canceled in a line that's too long.
pub fn next(edit reader: io.Reader) -> RawLine? {
  text = reader.read_line(max_line_bytes) catch io.Error { reason: :too_large, .. } {
    return skip_line(edit reader)
  }

  :whole(try text)
}

fn skip_line(edit reader: io.Reader) -> RawLine? {
  // The other tasks get a turn between reads, however long the line is.
  claim before io.Reader.fill(_, _) { share_core.calls.size == io.Reader.fill.calls.size }

  while reader.fill(1) > 0 {
    if reader.buffered().find('\n') is some(end) {
      reader.skip(end + 1)
      break
    }

    reader.skip(reader.buffered().size)
    if not share_core() { return none }
  }

  :too_long
}
