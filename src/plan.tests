const usual = Settings { pause: 200, long_pause: 300, mixtures: 8, seed: 1 }

fn steps_of(name: Str, sample: [u8]) -> List<Step> {
  trials(sample, sample.size, usual)
    .filter(trial => trial.name == name)
    .flat_map(trial => trial.steps)
}

test "cuts fall inside characters, inside CR LF and before the last byte" {
  sample = "é\r\n€\n\r🍰x"
  expect steps_of("cuts inside multibyte characters", sample)
    == [:cut(1), :cut(5), :cut(6), :cut(10), :cut(11), :cut(12)]
  expect steps_of("cuts between CR and LF", sample) == [:cut(3)]
  expect steps_of("a cut just before the last byte", sample) == [:cut(13)]
  expect steps_of("a byte at a time", "abc") == [:cut(1), :cut(2)]
}

test "a large sample is cut all through, and its one odd character isn't missed" {
  sample = "a\r\n".repeat(50_000) + "é"
  expect steps_of("cuts inside multibyte characters", sample) == [:cut(150_001)]
  offsets = schedule.input_stops(steps_of("cuts between CR and LF", sample)).map(stop => stop.at)
  expect offsets.size == max_cuts and offsets[0] < 1000 and offsets[max_cuts - 1] > 149_000
}

test "the output is stalled midway only if the rest of it would fill the pipe" {
  expect steps_of("a full output pipe", "a") == [:clog(0, 300)]
  expect steps_of("a stall halfway through the answer", "a".repeat(1000)) == []
  expect steps_of("a stall halfway through the answer", "a".repeat(200_000))
    == [:stall(100_000, 300)]
}

test "a late start and a pipe that starts full last for the long pause" {
  sample = "a".repeat(5000)
  expect steps_of("a late start", sample) == [:pause(0, 300)]
  expect steps_of("a full output pipe", sample) == [:clog(0, 300)]
  expect steps_of("a nearly full output pipe", sample) == [:clog(4096, 300)]
  expect steps_of("a reader that leaves a full pipe", sample) == [:clog(0, 300), :hang_up(0)]
}

test "the seed decides the mixtures" {
  sample = "some text\n".repeat(50)
  expect trials(sample, 500, usual) == trials(sample, 500, usual)
  expect trials(sample, 500, usual) != trials(sample, 500, Settings { ..usual, seed: 2 })
}

test "every schedule has steps, and stays inside the sample" (
  sample: List<u8>,
  answer_size: Size,
  seed: u64,
) {
  planned = trials(sample, answer_size, Settings { ..usual, seed })
  expect not planned.is_empty()
  for trial in planned {
    expect (schedule.clog_room(trial.steps) else 0) < max(answer_size, 1)
    expect not trial.steps.is_empty()
    expect schedule.input_stops(trial.steps).all(stop => stop.at <= sample.size)
  }
}
