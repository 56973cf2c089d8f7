test "the caret points at the first byte that differs" {
  expect show("calm", "a\ncafé\n", "awkward", "a\ncaf?\n") == [
    "The outputs part after 5 bytes, in line 2:",
    `  calm     a\ncaf\xc3\xa9\n<end>`,
    `  awkward  a\ncaf?\n<end>`,
    "                 ^",
  ]
}

test "a long output is cut down to the bytes around the difference" {
  long = "0123456789".repeat(9)
  expect show("a", long, "b", long[..40]) == [
    "The outputs part after 40 bytes, in line 1:",
    "  a  ...45678901234567890123456789012345...",
    "  b  ...4567890123456789<end>",
    "                        ^",
  ]
}

test "any bytes are shown as printable text, unless they're equal" (a: List<u8>, b: List<u8>) {
  lines = show("a", a, "b", b)
  expect lines.is_empty() == (a == b)
  expect lines.all(line => line.bytes.all(byte => byte is ' '..='~'))
}
