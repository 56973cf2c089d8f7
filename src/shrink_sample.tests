import ./fakes { Picky, Racing, Scripted, record_bench, run_of, runs_of }
import ./schedule { Step }
import ./subject { Subject }
import ./verdict { Run }

data Outcome { sample: Text, steps: List<Step>, ran_out_of_tries: Bool = false }

fn shrunk(
  sample: Str,
  steps: [Step],
  max_tries: Size = 10_000,
  timeout: Duration? = none,
) -> Outcome {
  rig = record_bench(sample)
  failure = rig.attempt(steps) else panic("the whole sample fails")
  found = shrink(Excerpt.new(sample, steps), rig, failure, Settings { runs: 2, timeout, max_tries })
  Outcome {
    sample: found.rig.baseline.sample.utf8_lossy(),
    steps: found.failure.steps,
    ran_out_of_tries: found.ran_out_of_tries,
  }
}

test "one line is found among three thousand in a few tries" with Subject = Picky {} {
  before = each(0, 1777, 2999)
  sample = "a\n".repeat(before) + "x!\n" + "a\n".repeat(2999 - before)
  expect shrunk(sample, [:cut(before * 2 + 2)], max_tries: 15)
    == Outcome { sample: "x!\n", steps: [:cut(2)] }
}

test "just the lines that are needed remain" (picks: List<Bool>) {
  var sample = "", needed = List<Text>()
  for at, is_needed in picks {
    sample.add("<{at}>\n")
    if is_needed { needed.push("<{at}>\n") }
  }

  small = needed.join("") + "!"
  with Subject = Picky { needed } {
    expect shrunk(sample + "!", [:cut(sample.size + 1)])
      == Outcome { sample: small, steps: [:cut(small.size)] }
  }
}

test "when the tries run out, the smallest sample so far is kept" with Subject = Picky {} {
  expect shrunk("!\n" + "a\n".repeat(7), [:cut(1)], max_tries: 2)
    == Outcome { sample: "!\na\n", steps: [:cut(1)], ran_out_of_tries: true }
  expect shrunk("!\n" + "a\n".repeat(7), [:cut(1)], max_tries: 3)
    == Outcome { sample: "!\n", steps: [:cut(1)] }
}

test "the only line or step never goes" {
  with Subject = Scripted { runs: runs_of("aax") } {
    sample = each("", "one\n")
    expect shrunk(sample, [:hang_up(0)]) == Outcome { sample, steps: [:hang_up(0)] }
    expect Subject.count == 3
  }

  with Subject = Scripted { runs: runs_of("aax" + "bbxx") } {
    expect shrunk("1\n2\n", [:cut(3)]) == Outcome { sample: "2\n", steps: [:cut(1)] }
  }
}

test "a smaller sample is only kept if it fails twice against its own answer" {
  with Subject = Scripted { runs: runs_of("aax" + each("bbb", "bbxb", "bbbx")) } {
    expect shrunk("1\n2\n", [:cut(1)]).sample == "1\n2\n"
  }

  with Subject = Scripted { runs: runs_of("aax" + "bbaa") } {
    expect shrunk("1\n2\n", [:cut(1)]).sample == "1\n"
  }
}

test "a sample with no steady answer, or another exit code, is passed over" {
  calm_runs: List<Run> = each(
    runs_of("bc"),
    List.filled(2, run_of("b", each(:hung, :overflowed, :killed(11), :exited(1)))),
    List.filled(2, Run { ..run_of("b", :exited(1)), error_tail: ['!'] }),
  )

  with Subject = Scripted { runs: runs_of("aax") + calm_runs + runs_of("x") } {
    expect shrunk("1\n2\n", [:cut(1)]) == Outcome { sample: "1\n2\n", steps: [:cut(1)] }
    expect Subject.count == 5
  }
}

test "a smaller sample has its own default time limit, or else the one that's given" {
  (timeout, limit): (Duration?, Duration) = each((none, 5s), (7s, 7s))
  slow = Run { ..run_of("b"), elapsed: 300ms }
  with Subject = Scripted { runs: runs_of("aax") + [slow, slow] + runs_of("x") } {
    _ = shrunk("1\n2\n", [:cut(1)], timeout: timeout)
    expect Subject.run.calls[3..].map(call => call.args.limits.time) == [1s, 1s, limit, limit]
  }
}

test "an interruption isn't taken for a sample that has no answer" with Subject = Picky {} {
  rig = record_bench("!\na\n")
  failure = rig.attempt([:cut(1)]) else panic("the whole sample fails")
  Subject.run.answer_next(:canceled)
  settings = Settings { runs: 2, timeout: none, max_tries: 9 }
  expect shrink(
    Excerpt.new(rig.baseline.sample, failure.steps),
    rig,
    failure,
    settings,
  ) fails CannotTest { .. }
}

type Place = Int where 0 <= it < 40

test "a small case fails whenever the whole one would, however lucky the shrinking was" (
  hang_up: Place,
  pause: Place?,
  lag: Place,
) {
  sample = "a\n".repeat(20)
  var steps: List<Step> = [:hang_up(hang_up)]
  if pause is some(at) { steps.push(:pause(at, 200)) }
  small = with Subject = Racing { lag: 0 } { shrunk(sample, steps) }
  with Subject = Racing { lag } {
    if record_bench(sample).attempt(steps) is not none {
      expect record_bench(small.sample).attempt(small.steps) is not none
    }
  }
}
