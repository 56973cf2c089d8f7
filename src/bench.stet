// Tries one schedule against the calm answer.
import ./calm { Baseline }
import ./schedule { Step }
import ./subject { Limits }
import ./verdict { Fault, Run }

// How far past the calm answer's size a run may print before it's stopped. It's wrong by then.
const extra_output_bytes = 65_536

pub data Bench { baseline: Baseline, limits: Limits }

// Without a `timeout` from the user, an early hang is noticed much sooner than in a calm run.
pub fn Bench.new(take baseline: Baseline, timeout: Duration?) -> Bench {
  // The user's time limit is kept, and the right answer is never too much.
  claim if timeout is some(time) {
    every stops: Size { result.limits.time_after(stops) == time }
  }

  claim result.limits.output_bytes >= result.baseline.answer.output.size
  claim result.baseline == old baseline

  // The default allows for ten calm runs, and one more for each cut or pause that's been read.
  spec calm_run = (old baseline).slowest
  claim if timeout is none {
    every stops: Size {
      result.limits.time_after(stops) == 2s + calm_run * 10 + min(calm_run * stops, 30s)
    }
  }

  // The harm: a command is called hung for working through its fragments.
  claim every cuts: Size {
    if timeout is none and calm_run * (cuts + 1) <= 30s {
      result.limits.time_after(cuts) > calm_run * (cuts + 1)
    }
  }

  limits = Limits {
    time: timeout else (2s + baseline.slowest * 10),
    time_per_stop: if timeout is none { baseline.slowest } else { 0s },
    output_bytes: baseline.answer.output.size + extra_output_bytes,
  }

  Bench { baseline, limits }
}

// A run that went wrong. Only `attempt` makes one, so its schedule has really failed.
pub type Failure {
  pub readonly steps: List<Step>,
  pub readonly run: Run,
  pub readonly fault: Fault,
}

pub fn Bench.attempt(self, steps: [Step]) -> Failure? {
  claim if succeeds { subject.run.calls.size == 1 }
  claim before subject.run(sample, _, limits, answer) {
    sample == @baseline.sample and limits == @limits and answer == @baseline.answer
  }

  claim if succeeds {
    every subject.run(_, tried) returned run {
      tried == steps and result?.fault == verdict.judge(@baseline.answer, run)
    }
  }

  claim if succeeds and result is some(failure) {
    failure.steps == steps and subject.run returned failure.run
  }

  // The harm: a wrong or partial answer is let off, although no hang-up was due at its end.
  claim if succeeds and result is none {
    every subject.run(_, _) returned run {
      steps.has(:hang_up(run.output.size))
        or (run.output == @baseline.answer.output
          and run.ending == :exited(@baseline.answer.exit_code))
    }
  }

  run = subject.run(@baseline.sample, steps, @limits, @baseline.answer)
  fault = try verdict.judge(@baseline.answer, run)
  Failure { steps: copy steps, run, fault }
}
