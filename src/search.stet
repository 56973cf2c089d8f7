// Looks for a schedule that fails, and makes sure that it's fair to blame it.
import ./bench { Bench, Failure }
import ./calm { Baseline, RunCount }
import ./plan { Trial }

// How many more calm runs have to agree before a failure that comes and goes is reported.
const calm_runs_if_intermittent = 20

pub data Finding { failure: Failure, replays: Int, failed_replays: Int }

// Returns none if every trial passes. Fails with `Unstable` if a calm run disagrees.
pub fn run(rig: Bench, trials: [Trial], runs: RunCount) -> Finding? {
  for trial in trials {
    outcome = rig.attempt(trial.steps)
    mark = if outcome is none { "ok  " } else { "FAIL" }
    Console.print("  {mark}  {trial.name} ({trial.steps.size.with_noun("step", "steps")})")
    if outcome is some(failure) { return confirm(rig, failure, runs) }
  }

  none
}

// Replays a failure, with calm runs in between. The first calm runs may have agreed by luck, or
// because the answer depends on a clock that hadn't moved on yet.
fn confirm(rig: Bench, take failure: Failure, replays: RunCount) -> Finding {
  var failed_replays = 0
  for _ in 0..replays {
    if rig.attempt(failure.steps) is not none { failed_replays += 1 }
    rig.baseline.recheck(1)
  }

  if failed_replays < replays { rig.baseline.recheck(calm_runs_if_intermittent) }
  Finding { failure, replays, failed_replays }
}
