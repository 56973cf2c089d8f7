const abc_sha256 = "ba7816bf8f01cfea414140de5dae2223b00361a396177a9cb410ff61f20015ad"

fn file_with(steps: Str) -> Text {
  `{"sample_sha256":"` + abc_sha256 + `","steps":[` + steps + "]}"
}

fn steps_for(sample: [u8], contents: Str) -> List<Step> { load(contents, copy sample).steps }

test "each kind of step has a short form that can be edited by hand" {
  steps: List<Step> = [:cut(1), :pause(3, 20), :stall(9, 30), :clog(4096, 40), :hang_up(0)]
  contents =
    file_with(`{"cut":1},{"pause":[3,20]},{"stall":[9,30]},{"clog":[4096,40]},{"hang_up":0}`)
  expect Case.new("abc", steps).encode() == contents
  expect steps_for("abc", contents) == steps
}

test "a schedule that fits its sample reads back" (sample: List<u8>, steps: List<Step>) {
  contents = Case.new(sample, steps).encode()
  if not steps.is_empty() and schedule.input_stops(steps).all(stop => stop.at <= sample.size) {
    expect steps_for(sample, contents) == steps
  } else {
    expect steps_for(sample, contents) fails CannotTest { .. }
  }
}

test "a case for another sample is refused" {
  expect steps_for("abd", file_with(`{"cut":1}`)) fails CannotTest {
    reason: "the case was saved for a different sample",
  }
}

test "a damaged case is refused" {
  steps = each("", `{"cut":4}`, `{"cut":-1}`, `{"pause":[1,0]}`, `{"jump":1}`, `{"cut":1`)
  expect steps_for("abc", file_with(steps)) fails CannotTest { .. }
}

test "a case that holds its sample needs no other, and refuses one with other bytes" {
  contents = `{"sample_base64":"Y2Fmw6kK","steps":[{"cut":4}]}`
  expect Case.with_sample("café\n", [:cut(4)]).encode() == contents
  expect load(contents, none) == Replay { sample: copy "café\n".bytes, steps: [:cut(4)] }
  expect steps_for("café\n", contents) == [:cut(4)]
  expect steps_for(each("cafe\n", ""), contents) fails CannotTest {
    reason: "the case was saved for a different sample",
  }
}

test "any sample reads back with a schedule that fits it" (sample: List<u8>, steps: List<Step>) {
  contents = Case.with_sample(sample, steps).encode()
  if not steps.is_empty() and schedule.input_stops(steps).all(stop => stop.at <= sample.size) {
    expect load(contents, none) == Replay { sample, steps }
  } else {
    expect load(contents, none) fails CannotTest { .. }
  }
}

test "a case with only a checksum needs its sample" {
  expect load(file_with(`{"cut":1}`), none) fails CannotTest {
    reason: "the case doesn't hold its sample, so --input is needed",
  }
}

test "a case with both kinds of sample, or neither, is refused" {
  sum = `"sample_sha256":"` + abc_sha256 + `",`
  fields: Text = each(
    "",
    sum + `"sample_base64":"YWJj",`,
    sum + `"sample_base64":null,`,
    `"sample_sha256":null,"sample_base64":"YWJj",`,
  )

  expect steps_for("abc", `{` + fields + `"steps":[{"cut":1}]}`) fails CannotTest { .. }
}

test "base64 has to be standard and padded" {
  text = each("YQ", "YQ=", "YQ===", "-_-_", `YWJj\n`, "YW Jj", "Y!Jj")
  expect load(`{"sample_base64":"` + text + `","steps":[{"cut":0}]}`, none) fails CannotTest { .. }
}
