fn sizes(sample: [u8]) -> List<Int> {
  var found = List<Int>(), start: Size = 0
  while start < sample.size {
    next = end(sample, start)
    found.push(next - start)
    start = next
  }

  found
}

fn letters(count: Size) -> Text { "a".repeat(count) }

test "what fits in a pipe is one piece, wherever its lines end" {
  expect sizes("a\n" + letters(65_534)) == [65_536]
  expect sizes(letters(65_535) + "\na\n" + letters(65_534)) == [65_536, 65_536]
}

test "a piece ends after the last line feed that fits" {
  expect sizes("{letters(99)}\n".repeat(1500)) == [65_500, 65_500, 19_000]
  expect sizes("\n{letters(65_535)}\nb") == [1, 65_536, 1]
  expect sizes("\n{letters(65_536)}\nb") == [1, 65_536, 2]
}

test "a long line is split before a character that doesn't fit" {
  character = each("é", "€", "🍰", "\r\n")
  room = each(1..character.size)
  expect sizes(letters(65_536 - room) + character) == [65_536 - room, character.size]
  expect sizes(letters(65_536 - character.size) + character + "b") == [65_536, 1]
}

// A lone CR, stray continuation bytes, a character that's cut short, an overlong one, a surrogate
// and a number past Unicode's last.
const lookalikes: List<List<u8>> = [
  ['\r', '\r', '\r', '\n'],
  [0x80, 0x80, 0x80, 0x80],
  [0xc3, 0xa9, 0xa9, 0xa9],
  [0xf0, 0x9f, 0x8d],
  [0xe0, 0x80, 0x80],
  [0xed, 0xa0, 0x80],
  [0xf4, 0x90, 0x80, 0x80],
]

test "bytes that only look like a character don't shorten a piece" {
  for bytes in lookalikes {
    expect sizes(concat([letters(65_534), bytes])) == [65_536, bytes.size - 2]
  }
}
