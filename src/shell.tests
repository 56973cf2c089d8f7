test "only what a terminal wouldn't show is escaped" {
  expect quote("plain") == "plain"
  expect quote("") == "''"
  expect quote("café au lait\n") == "'café au lait\n'"
  expect quote("s/\r\t$//") == `s/"$(printf '\015\011')"'$//'`
  expect quote(system.decode_file_name(['a', 0xe9])) == `a"$(printf '\351')"`
}
