// Splits the input into lines.
import io

const byte_order_mark = "\u{feff}"

// The bytes leave out the LF, but not a CR before it. Only the last line can have no line break.
pub data Line { bytes: List<u8>, has_break: Bool }

// Returns none at the end of the input. `io.Reader.read_line` doesn't say how a line ended.
pub fn next_line(edit input: io.Reader) -> Line? {
  start = input.position()
  var bytes = try input.read_until('\n')
  has_break = input.position() - start > bytes.size
  if start == 0 and bytes.starts_with(byte_order_mark) {
    bytes.remove_range(0, byte_order_mark.size)
  }

  Line { bytes, has_break }
}
