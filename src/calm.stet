// The calm runs, which say what the right answer is, or that there isn't one.
import ./subject { CannotTest, Limits, Sample, SharedAnswer }
import ./verdict { Answer, Run }

// A logger may pass a complaint on after the command has exited.
const complaint_wait = 2s

pub type RunCount = Int where 2 <= it <= 1000

// Only `record` makes one, so to have a Baseline is to know that its sample's calm runs agreed.
pub type Baseline {
  pub readonly sample: Sample,
  pub readonly answer: SharedAnswer,
  pub readonly error_tail: List<u8>,
  pub readonly slowest: Duration,
  pub readonly limits: Limits,
}

// Two calm runs that disagree.
pub data Unstable { first: Run, later: Run }

// Every calm run wrote to standard error, and failed in the same way.
pub data Complaint { exit_code: Int, error_tail: List<u8> }

// Every calm run hung, was killed or printed too much.
pub data NoAnswer { reason: Text }

pub fn record(sample: Sample, runs: RunCount, limits: Limits) -> Baseline {
  claim before subject.run(fed, steps, given) {
    fed == sample and steps.is_empty() and given == Limits { ..limits, complaint_wait: 2s }
  }

  claim if succeeds { result.sample == sample and result.limits == limits }
  claim if succeeds {
    subject.run.calls.size == runs
      and every subject.run(_, _) returned run { gives(run, result.answer) }
  }

  // The waits and the time limit of the awkward runs go by the slowest of these.
  claim if succeeds {
    (every subject.run(_, _) returned run { run.elapsed <= result.slowest })
      and any subject.run(_, _) returned run { run.elapsed == result.slowest }
  }

  claim (fails CannotTest(_)) == subject.run failed _

  // There's only an answer if the command has worked at least once.
  claim if succeeds {
    any subject.run(_, _) returned run { run.ending == :exited(0) or run.error_tail.is_empty() }
  }

  // It's only turned away for complaining if every run did so, and failed.
  claim if fails Complaint(_) {
    subject.run.calls.size == runs and every subject.run(_, _) returned run {
      run.ending != :exited(0) and not run.error_tail.is_empty()
    }
  }

  patient = Limits { ..limits, complaint_wait }
  first = subject.run(sample, [], patient)
  var slowest = first.elapsed, always_complains = not first.error_tail.is_empty()
  for _ in 1..runs {
    later = subject.run(sample, [], patient)
    if not agree(first, later) { fail Unstable { first, later } }
    slowest = max(slowest, later.elapsed)
    if later.error_tail.is_empty() { always_complains = false }
  }

  exit_code = match first.ending {
    :exited(code) if code != 0 and always_complains => fail Complaint {
      exit_code: code,
      error_tail: first.error_tail,
    }
    :exited(code) => code
    :killed(signal) => fail no_answer("is killed by {verdict.signal_name(signal)}")
    :hung => fail no_answer("doesn't finish within --timeout ({limits.time})")
    :overflowed => fail no_answer("prints more than --max-output ({limits.output_bytes} bytes)")
  }

  Baseline {
    sample,
    answer: Frozen.of(Answer { output: first.output, exit_code }),
    error_tail: first.error_tail,
    slowest,
    limits,
  }
}

// Makes more calm runs, and fails with `Unstable` unless they still agree.
pub fn Baseline.recheck(self, runs: Size) {
  proved require runs >= 1
  claim before subject.run(fed, steps, given) {
    fed == @sample and steps.is_empty() and given == @limits
  }

  claim if succeeds {
    subject.run.calls.size == runs and every subject.run(_, _) returned run { gives(run, @answer) }
  }

  for _ in 0..runs {
    later = subject.run(@sample, [], @limits)
    if later.output != @answer.output or later.ending != :exited(@answer.exit_code) {
      fail Unstable { first: @as_run(), later }
    }
  }
}

pub fn Baseline.as_run(self) -> Run {
  Run { output: @answer.output, ending: :exited(@answer.exit_code), error_tail: @error_tail }
}

spec fn gives(run: Run, answer: Answer) -> Bool {
  run.output == answer.output and run.ending == :exited(answer.exit_code)
}

// How much a run had printed when the tester stopped it is a matter of chance.
fn agree(a: Run, b: Run) -> Bool {
  a.ending == b.ending and (a.ending is :hung | :overflowed or a.output == b.output)
}

fn no_answer(problem: Str) -> NoAnswer {
  NoAnswer { reason: "even in calm runs, the command {problem}" }
}
