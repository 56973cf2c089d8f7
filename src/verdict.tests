fn fault_of(output: Str, ending: Ending, reader_left: Bool = false) -> Fault? {
  calm = Answer { output: copy "one\ntwo\n".bytes, exit_code: 0 }
  judge(calm, Run { output: copy output.bytes, ending, reader_left })
}

test "on an open pipe, only the calm answer passes" {
  expect fault_of("one\ntwo\n", :exited(0)) is none
  expect fault_of("one\n", :exited(0)) == :truncated
  expect fault_of("", :exited(1)) == :truncated
  expect fault_of("one\ntwo\n\n", :exited(0)) == :extended
  expect fault_of("one\nt?o\n", :exited(0)) == :changed
  expect fault_of("one\ntwo\n", :exited(1)) == :exit_code_changed
  expect fault_of("one\ntwo\n", :killed(13)) == :crashed
  expect fault_of("one\ntwo\n", :hung) == :hung
  expect fault_of("one\ntwo\nmore", :overflowed) == :extended
  expect fault_of("nonsense without end", :overflowed) == :changed
}

test "after the reader leaves, a broken pipe or any exit code is acceptable" {
  ending: Ending = each(:killed(13), :exited(141), :exited(1), :exited(0))
  expect fault_of(each("", "one"), ending, reader_left: true) is none
  expect fault_of("onx", ending, reader_left: true) == :changed
}

test "after the reader leaves, a crash or a hang is still a fault" {
  expect fault_of("one", :killed(11), reader_left: true) == :crashed
  expect fault_of("one", :hung, reader_left: true) == :hung
}

test "a calm answer may be empty and have a nonzero exit code, as grep's can" {
  calm = Answer { output: [], exit_code: 1 }
  expect judge(calm, Run { output: [], ending: :exited(1) }) is none
  expect judge(calm, Run { output: [], ending: :exited(0) }) == :exit_code_changed
}
