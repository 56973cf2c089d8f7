// Each test plays the command, at the other end of a fake pipe.
import exec { FakeExec, FakeStreams, Scripts }

with Exec, Scripts = FakeExec.new(), Net = FakeStreams.new()

// Each call of `advance` does one thing, and these tests never have more than a few to do.
fn OutputReader.catch_up(edit self, now: MonotonicTime, command_has_exited: Bool = false) {
  for _ in 0..10 { @advance(now, command_has_exited) }
}

test "a clog leaves just its room, and none of its filler is recorded" {
  room = each(0, 1, 4096, 65_535, 65_536, 1 << 40)
  var reader = OutputReader.open([:clog(room, 200)])
  start = Clock.monotonic()
  zeros = List.filled(70_000, u8(0))  // These look just like the filler.
  reader.catch_up(start)
  count = reader.pipe.write(zeros)
  expect count == min(room, 65_536)

  reader.catch_up(start + 199ms)
  expect reader.received.is_empty() and reader.pipe.write(zeros) == 0

  reader.catch_up(start + 200ms)
  expect reader.pipe.write("end") == 3
  reader.catch_up(start + 200ms)
  expect reader.received == concat([zeros[..count], "end"])
}

test "a stall begins once the output has reached its place" {
  var reader = OutputReader.open([:stall(2, 200)])
  start = Clock.monotonic()
  reader.catch_up(start)
  expect reader.pipe.write("abcde") == 5

  reader.catch_up(start + 1s)
  reader.catch_up(start + 1199ms)
  expect reader.received == "ab"

  reader.catch_up(start + 1200ms)
  expect reader.received == "abcde" and not reader.is_finished()
}

test "the earliest hang-up really closes the pipe" {
  var reader = OutputReader.open([:hang_up(4), :hang_up(2)])
  expect reader.pipe.write("abcde") == 5
  reader.catch_up(Clock.monotonic())
  expect reader.received == "ab" and reader.has_left()
  expect Net.write_some(reader.pipe.write_end, "f") is :closed
}

test "the reader hasn't left if the output ends before its place" {
  var reader = OutputReader.open([:hang_up(3)])
  expect reader.pipe.write("ab") == 2
  Net.close(reader.pipe.write_end)
  reader.catch_up(Clock.monotonic())
  expect reader.received == "ab" and reader.is_finished() and not reader.has_left()
}

test "the reader doesn't leave a command that has exited" {
  var reader = OutputReader.open([:hang_up(each(0, 2, 5))])
  expect reader.pipe.write("abcde") == 5
  Net.close(reader.pipe.write_end)
  reader.catch_up(Clock.monotonic(), command_has_exited: true)
  expect reader.received == "abcde" and reader.is_finished() and not reader.has_left()
}

type Place = Int where 0 <= it <= 20

test "the record is just what the command wrote, up to any hang-up" (
  writes: List<List<u8>>,
  stalls: List<Place>,
  clog: Place?,
  hang_up: Place?,
) {
  var steps = stalls.map(at => Step.stall(at, 2))
  if clog is some(room) { steps.push(:clog(room, 3)) }
  if hang_up is some(at) { steps.push(:hang_up(at)) }

  // Each millisecond, the command writes what it can of its next piece.
  var reader = OutputReader.open(steps), now = Clock.monotonic()
  for bytes in writes {
    var sent = 0
    while sent < bytes.size and not reader.is_finished() {
      sent += reader.pipe.write(bytes[sent..])
      reader.advance(now, command_has_exited: false)
      now += 1ms
    }
  }

  Net.close(reader.pipe.write_end)
  while not reader.is_finished() {
    reader.advance(now, command_has_exited: false)
    now += 1ms
  }

  output = writes.flat_map(bytes => bytes)
  expect reader.received == output.first_items(hang_up else output.size)
  expect reader.has_left() == (hang_up is some(at) and at <= output.size)
}

test "the last 1,024 bytes of standard error are kept, however they arrive" {
  var reader = ErrorReader.open()
  errors = List.filled_by(each(1, 1024, 1025, 60_000), at => u8(at % 251))
  for piece in errors.chunks(each(700, 60_000)) {
    expect reader.pipe.write(piece) == piece.size
    reader.advance()
  }

  expect reader.tail() == errors.last_items(1024)
}
