// Shows where two outputs part. Bytes are escaped, since a garbled character is what's being looked
// for, and a command's output mustn't control the terminal.
import codec

// How many bytes to show on each side of a place.
const context_bytes = 16

// Returns how many bytes the two have in common at their start.
pub fn common_size(a: [u8], b: [u8]) -> Int {
  claim 0 <= result <= min(a.size, b.size)
  claim every at in 0..result { a[at] == b[at] }
  claim result == min(a.size, b.size) or a[result] != b[result]

  shorter = min(a.size, b.size)
  for at in 0..shorter {
    if a[at] != b[at] { return at }
  }

  shorter
}

// Returns lines that show the first difference, or none of them if the outputs are equal.
pub fn show(label: Str, output: [u8], other_label: Str, other: [u8]) -> List<Text> {
  if output == other { return [] }
  at = common_size(output, other)
  line = output[..at].count(byte => byte == '\n') + 1
  width = max(label.size, other_label.size) + 2
  shared = bytes_before(output, at)

  [
    "The outputs part after {at.with_noun("byte", "bytes")}, in line {line}:",
    "  {label.pad_end(width)}{shared}{bytes_after(output, at)}",
    "  {other_label.pad_end(width)}{shared}{bytes_after(other, at)}",
    "  {" ".repeat(width + shared.size)}^",
  ]
}

// Shows the bytes on each side of a cut.
pub fn show_cut(bytes: [u8], at: Size) -> Text {
  "{bytes_before(bytes, at)} | {bytes_after(bytes, at)}"
}

fn bytes_before(bytes: [u8], at: Size) -> Text {
  shown = codec.escape_bytes(bytes[..at].last_items(context_bytes))
  if at > context_bytes { "...{shown}" } else { shown }
}

fn bytes_after(bytes: [u8], at: Size) -> Text {
  shown = codec.escape_bytes(bytes[at..].first_items(context_bytes))
  if bytes.size - at > context_bytes { "{shown}..." } else { "{shown}<end>" }
}
