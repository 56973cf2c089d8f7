fn steps_of(name: Str, sample: [u8]) -> List<Step> {
  trials(sample, 200, 1).filter(trial => trial.name == name).flat_map(trial => trial.steps)
}

test "cuts fall inside characters, inside CR LF and before the last byte" {
  sample = "é\r\n€\n\r🍰x"
  expect steps_of("cuts inside multibyte characters", sample)
    == [:cut(1), :cut(5), :cut(6), :cut(10), :cut(11), :cut(12)]
  expect steps_of("cuts between CR and LF", sample) == [:cut(3)]
  expect steps_of("a cut just before the last byte", sample) == [:cut(13)]
  expect steps_of("a byte at a time", "abc") == [:cut(1), :cut(2)]
}

test "a large sample is cut all through, and its one odd character isn't missed" {
  sample = "a\r\n".repeat(50_000) + "é"
  expect steps_of("cuts inside multibyte characters", sample) == [:cut(150_001)]
  offsets = schedule.input_stops(steps_of("cuts between CR and LF", sample)).map(stop => stop.at)
  expect offsets.size == max_cuts and offsets[0] < 1000 and offsets[max_cuts - 1] > 149_000
}

test "every schedule has steps, and stays inside the sample" (sample: List<u8>, seed: u64) {
  planned = trials(sample, 200, seed)
  expect not planned.is_empty()
  for trial in planned {
    expect not trial.steps.is_empty()
    expect schedule.input_stops(trial.steps).all(stop => stop.at <= sample.size)
  }
}
