const abc_sha256 = "ba7816bf8f01cfea414140de5dae2223b00361a396177a9cb410ff61f20015ad"

fn file_with(steps: Str) -> Text {
  `{"sample_sha256":"` + abc_sha256 + `","steps":[` + steps + "]}"
}

test "each kind of step has a short form that can be edited by hand" {
  steps: List<Step> = [:cut(1), :pause(3, 20), :stall(9, 30), :clog(4096, 40), :hang_up(0)]
  contents =
    file_with(`{"cut":1},{"pause":[3,20]},{"stall":[9,30]},{"clog":[4096,40]},{"hang_up":0}`)
  expect Case.new("abc", steps).encode() == contents
  expect steps_for("abc", contents) == steps
}

test "a schedule that fits its sample reads back" (sample: List<u8>, steps: List<Step>) {
  contents = Case.new(sample, steps).encode()
  if not steps.is_empty() and schedule.input_stops(steps).all(stop => stop.at <= sample.size) {
    expect steps_for(sample, contents) == steps
  } else {
    expect steps_for(sample, contents) fails CannotTest { .. }
  }
}

test "a case for another sample is refused" {
  expect steps_for("abd", file_with(`{"cut":1}`)) fails CannotTest {
    reason: "the case was saved for a different sample",
  }
}

test "a damaged case is refused" {
  steps = each("", `{"cut":4}`, `{"cut":-1}`, `{"pause":[1,0]}`, `{"jump":1}`, `{"cut":1`)
  expect steps_for("abc", file_with(steps)) fails CannotTest { .. }
}
