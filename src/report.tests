import ./excerpt { Excerpt }

fn described(step: Step) -> List<Text> { describe(step, "é\r\nab") }

test "a step in the input shows the bytes on each side of it" {
  expect described(:cut(1))
    == ["  cut the input after 1 byte, inside a character", `    \xc3 | \xa9\r\nab<end>`]
  expect described(:pause(3, 50))
    == ["  pause the input for 50ms after 3 bytes, between CR and LF", `    \xc3\xa9\r | \nab<end>`]
  expect described(:cut(5))[0] == "  cut the input after 5 bytes, just before the last byte"
  expect described(:pause(0, 1500))[0] == "  pause the input for 1.5s after 0 bytes, at its start"
  expect described(:pause(6, 1))[0]
    == "  pause the input for 1ms after 6 bytes, just before it ends"
}

test "a step in the output takes one line" {
  expect described(:clog(0, 20)) == ["  start with the output pipe full, and read nothing for 20ms"]
  expect described(:clog(4096, 20))
    == ["  start with the output pipe full but for 4,096 bytes, and read nothing for 20ms"]
  expect described(:stall(7, 20)) == ["  stop reading for 20ms after 7 bytes of output"]
  expect described(:hang_up(0)) == ["  close the reading end after 0 bytes of output"]
}

test "only the last lines of standard error are shown, and can't control the terminal" {
  expect errors("\n") == []
  expect errors(concat(["1\n2\n3\n", [u8(27)], "[2J\n"]))
    == ["Its standard error ended with:", "  2", "  3", `  \x1b[2J`]
}

// Lists a sample without its first lines.
fn listed(sample: Str, dropped: Size = 0) -> List<Text> {
  var kept = Excerpt.new(sample, [])
  lines_at_first = kept.lines.size
  kept.drop_lines(0, dropped)
  sample_listing(sample, kept.lines, lines_at_first)
}

test "a sample's lines keep their numbers, and only a smaller one says what it's down from" {
  expect listed("") == ["The sample has 0 lines (0 bytes):"]
  expect listed("é\r\nb")
    == ["The sample has 2 lines (5 bytes):", `  line 1: \xc3\xa9\r\n`, "  line 2: b"]
  expect listed("a\n".repeat(2999) + "b", dropped: 2999)
    == ["The sample has 1 line (1 byte), down from 3,000 lines (5,999 bytes):", "  line 3000: b"]
}

test "at most 100 bytes of a line are shown, and ten lines" {
  expect listed("a".repeat(99) + "\n")[1] == "  line 1: " + "a".repeat(99) + `\n`
  expect listed("é".repeat(50) + "\n")[1] == "  line 1: " + `\xc3\xa9`.repeat(50) + "..."
  expect listed("a\n".repeat(10))[10..] == [`  line 10: a\n`]
  expect listed("a\n".repeat(13))[10..] == [`  line 10: a\n`, "  and 3 more"]
}
