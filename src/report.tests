fn described(step: Step) -> List<Text> { describe(step, "é\r\nab") }

test "a step in the input shows the bytes on each side of it" {
  expect described(:cut(1))
    == ["  cut the input after 1 byte, inside a character", `    \xc3 | \xa9\r\nab<end>`]
  expect described(:pause(3, 50))
    == ["  pause the input for 50ms after 3 bytes, between CR and LF", `    \xc3\xa9\r | \nab<end>`]
  expect described(:cut(5))[0] == "  cut the input after 5 bytes, just before the last byte"
  expect described(:pause(0, 1500))[0] == "  pause the input for 1.5s after 0 bytes, at its start"
  expect described(:pause(6, 1))[0]
    == "  pause the input for 1ms after 6 bytes, just before it ends"
}

test "a step in the output takes one line" {
  expect described(:clog(0, 20)) == ["  start with the output pipe full, and read nothing for 20ms"]
  expect described(:clog(4096, 20))
    == ["  start with the output pipe full but for 4,096 bytes, and read nothing for 20ms"]
  expect described(:stall(7, 20)) == ["  stop reading for 20ms after 7 bytes of output"]
  expect described(:hang_up(0)) == ["  close the reading end after 0 bytes of output"]
}

test "only the last lines of standard error are shown, and can't control the terminal" {
  expect errors("\n") == []
  expect errors(concat(["1\n2\n3\n", [u8(27)], "[2J\n"]))
    == ["Its standard error ended with:", "  2", "  3", `  \x1b[2J`]
}
