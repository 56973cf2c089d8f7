// Each test plays the command, at the other end of a fake pipe.
import exec { FakeExec, FakeStreams, Scripts }

with Exec, Scripts = FakeExec.new(), Net = FakeStreams.new()

// Returns all that the command could read now, or none at the end of its input.
fn Feeder.take_input(self) -> Text? {
  var bytes = List<u8>()
  _ = try @pipe.read(edit bytes, pipes.capacity)
  bytes.utf8_lossy()
}

test "a cut holds until the command has read the last byte before it" {
  var feeder = Feeder.open([:cut(3)]), first_two = List<u8>()
  start = Clock.monotonic()
  feeder.advance("abcde", start)
  expect feeder.pipe.read(edit first_two, 2) == 2

  feeder.advance("abcde", start + 1h)
  expect feeder.take_input() == "c"

  feeder.advance("abcde", start + 1h)
  expect feeder.take_input() == "de"
  expect feeder.take_input() is none
}

test "a pause begins once the command has read up to it, and may hold back the end" {
  var feeder = Feeder.open([:pause(2, 200)])
  start = Clock.monotonic()
  feeder.advance("ab", start)
  expect feeder.take_input() == "ab"

  feeder.advance("ab", start + 1s)
  feeder.advance("ab", start + 1199ms)
  expect feeder.take_input() == ""

  feeder.advance("ab", start + 1200ms)
  expect feeder.take_input() is none
}

test "a write that only partly fits is carried on where it stopped" {
  sample = "0123456789".repeat(10)
  var feeder = Feeder.open([:cut(10)])
  now = Clock.monotonic()
  feeder.advance(sample, now)

  // Only 30 more bytes fit, as in a pipe that the command has made smaller.
  padding = " ".repeat(pipes.capacity - 40)
  expect feeder.pipe.write(padding) == padding.size
  expect feeder.offer_more(sample, now)
  expect feeder.take_input() == sample[..10] + padding + sample[10..40]

  feeder.advance(sample, now)
  expect feeder.take_input() == sample[40..]
  expect feeder.take_input() is none
}

test "the cuts are given up for a command that's overdue, but not the pauses" {
  var feeder = Feeder.open([:cut(1), :pause(2, 200)])
  start = Clock.monotonic()
  feeder.advance("abc", start)
  expect feeder.offer_more("abc", start + 1s)
  expect feeder.take_input() == "ab"

  feeder.advance("abc", start + 1200ms)
  expect feeder.take_input() == "c"
  expect not feeder.offer_more("abc", start + 1h)
}

type Place = Int where 0 <= it <= 12

test "a command's reads end at the cuts and nowhere else, however late it makes them" (
  places: List<Place>,
  late_turns: List<Bool>,
) {
  sample = "abcdefghijkl"
  var feeder = Feeder.open(places.map(at => Step.cut(at))), input = "", ends = List<Int>()
  for turn in 0..late_turns.size + sample.size + 1 {
    feeder.advance(sample, Clock.monotonic())
    if late_turns.get(turn) == true { continue }
    input.add(feeder.take_input() else break)
    ends.push(input.size)
  }

  expect input == sample and feeder.take_input() is none
  expect ends
    == List.filled_by(12, i => i + 1).filter(at => at == 12 or places.any(cut => cut == at))
}
