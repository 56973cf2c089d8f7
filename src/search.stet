// Looks for a schedule that fails, makes sure that it's fair to blame it, and has it shrunk.
import ./bench { Bench, Failure }
import ./calm { Baseline, RunCount }
import ./excerpt { Excerpt, Line }
import ./plan { Trial }
import ./shrink
import ./shrink_sample
import ./shrinking { Scope }
import ./subject
import ./verdict

// How many more calm runs have to agree before a failure that comes and goes is reported.
const calm_runs_if_intermittent = 20

pub data Effort { replays: RunCount, shrink_tries: Size, scope: Scope = :steps }

pub data Finding {
  failure: Failure,
  steps_at_first: Size,
  ran_out_of_tries: Bool,
  replays: Int,
  failed_replays: Int,
  has_recurred: Bool,  // whether the schedule that was first found failed in any replay
}

// A finding on some lines of the sample, with their own calm answer.
pub data SmallFinding {
  finding: Finding,
  baseline: Baseline,
  lines: List<Line>,
  lines_at_first: Size,
}

// Returns none if every trial passes. Fails with `Unstable` if a calm run disagrees.
pub fn run(rig: Bench, trials: [Trial], effort: Effort) -> Finding? {
  // It only passes a command that got through every trial.
  claim if succeeds and result is none {
    Bench.attempt.calls.size == trials.size
      and every Bench.attempt(_, _) returned outcome { outcome is none }
  }

  // Each of them was really tried, with its own schedule.
  claim if succeeds and result is none {
    every trial in trials { Bench.attempt(steps: trial.steps) returned none }
  }

  // Each run printed the calm output, as far as it was read.
  claim if succeeds and result is none {
    every subject.run(_, _) returned tried { tried.shows(rig.baseline.answer.output) }
  }

  // Trials, replays and tries at shrinking all have the same sample, calm answer and limits.
  claim before Bench.attempt(used, _) {
    used.baseline.sample == rig.baseline.sample
      and used.baseline.answer == rig.baseline.answer
      and used.limits == rig.limits
  }

  // It only blames a schedule after further calm runs, and never if one of those disagrees.
  claim if succeeds and result is not none { Baseline.recheck returned _ }
  claim if Baseline.recheck failed _ { fails }

  // The case that's shown is no larger than a planned schedule that failed.
  claim if succeeds and result is some(finding) {
    any trial in trials {
      Bench.attempt(steps: trial.steps) returned some(_)
        and finding.steps_at_first == trial.steps.size
        and shrink.is_no_larger(finding.failure.steps, trial.steps)
    }
  }

  for trial in trials {
    if rig.attempt(trial.steps) is some(failure) { return investigate(rig, trial, failure, effort) }
    print_trial("ok  ", trial)
  }

  none
}

fn print_trial(mark: Str, trial: Trial) {
  Console.print("  {mark}  {trial.name} ({trial.steps.size.with_noun("step", "steps")})")
}

fn investigate(rig: Bench, trial: Trial, failure: Failure, effort: Effort) -> Finding {
  claim if succeeds {
    result.steps_at_first == failure.steps.size
      and shrink.is_no_larger(result.failure.steps, failure.steps)
  }

  // The replays that are reported are those of the case that's shown.
  claim if succeeds {
    last replay(_, replayed, _) returned count
      and replayed.steps == result.failure.steps
      and count == result.failed_replays
  }

  // Nothing is printed about the failure until the calm runs have been checked again.
  claim before Console.print(_) { Baseline.recheck returned _ }

  failed_replays = replay(rig, failure, effort.replays)
  var finding = Finding {
    failure,
    steps_at_first: failure.steps.size,
    ran_out_of_tries: false,
    replays: effort.replays,
    failed_replays,
    has_recurred: failed_replays > 0,
  }

  print_trial("FAIL", trial)

  // Shrinking can't learn anything from a schedule that doesn't fail again.
  if not finding.has_recurred or effort.shrink_tries == 0 { return finding }
  Console.print("Shrinking...")
  shrunk = shrink.shrink(rig, failure, effort.shrink_tries, effort.scope)
  finding.ran_out_of_tries = shrunk.ran_out_of_tries
  if shrunk.failure.steps != failure.steps {
    finding.failure = shrunk.failure
    finding.failed_replays = replay(rig, shrunk.failure, effort.replays)
  }

  finding
}

// Drops the lines of the sample that a finding doesn't need.
pub fn with_small_sample(
  rig: Bench,
  first: Finding,
  settings: shrink_sample.Settings,
) -> SmallFinding {
  // Unless a line has gone, the finding is as it was.
  claim if succeeds and result.lines.size >= result.lines_at_first {
    result.baseline == rig.baseline
      and result.finding.failure == first.failure
      and result.finding.failed_replays == first.failed_replays
  }

  // Otherwise the sample is whole lines of the user's, and each step follows the same byte.
  claim if succeeds and result.lines.size < result.lines_at_first {
    places = excerpt.origins(result.lines)
    excerpt.are_lines_of(rig.baseline.sample, result.lines)
      and result.baseline.sample.value == excerpt.bytes_at(rig.baseline.sample, places)
      and excerpt.come_from(result.finding.failure.steps, first.failure.steps, places)
  }

  // It has a fault by its own calm answer, and the replays that are reported are its own.
  claim if succeeds and result.lines.size < result.lines_at_first {
    failure = result.finding.failure
    not result.lines.is_empty()
      and not failure.steps.is_empty()
      and verdict.judge(result.baseline.answer, failure.run) == failure.fault
      and last replay(used, replayed, _) returned count
      and used.baseline == result.baseline
      and replayed.steps == failure.steps
      and count == result.finding.failed_replays
  }

  // The harms: the case grows, or is one that the command rejects.
  claim if succeeds {
    result.finding.failure.steps.size <= first.failure.steps.size
      and shrink.total_wait(result.finding.failure.steps) <= shrink.total_wait(first.failure.steps)
      and result.baseline.answer.exit_code == rig.baseline.answer.exit_code
  }

  // Only a replay can cost the finding, unless the tester can't run the command at all.
  claim if fails { replay failed _ or subject.run failed _ }
  claim if Baseline.recheck failed _ { fails }

  all = Excerpt.new(rig.baseline.sample, first.failure.steps)
  lines_at_first = all.lines.size
  if not first.has_recurred or settings.max_tries == 0 {
    return SmallFinding { finding: first, baseline: rig.baseline, lines: all.lines, lines_at_first }
  }

  Console.print("Shrinking the sample...")
  shrunk = shrink_sample.shrink(all, rig, first.failure, settings)
  var finding = first
  if shrunk.ran_out_of_tries { finding.ran_out_of_tries = true }
  if shrunk.kept.lines.size < lines_at_first {
    finding.failure = shrunk.failure
    finding.failed_replays = replay(shrunk.rig, shrunk.failure, settings.runs)
  }

  SmallFinding { finding, baseline: shrunk.rig.baseline, lines: shrunk.kept.lines, lines_at_first }
}

// Returns how many of the replays fail. There are calm runs in between, since the first ones may
// have agreed by luck, or because the answer depends on a clock that hadn't moved on yet.
fn replay(rig: Bench, failure: Failure, replays: RunCount) -> Int {
  claim before Bench.attempt(_, steps) { steps == failure.steps }
  claim if succeeds { Bench.attempt.calls.size == replays }
  claim if succeeds { (result == 0) == Bench.attempt never returned some(_) }
  claim if succeeds { (result == replays) == Bench.attempt never returned none }

  var failed_replays = 0
  for _ in 0..replays {
    if rig.attempt(failure.steps) is not none { failed_replays += 1 }
    rig.baseline.recheck(1)
  }

  if failed_replays < replays { rig.baseline.recheck(calm_runs_if_intermittent) }
  failed_replays
}
