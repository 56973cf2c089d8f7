import ./calm { Unstable }
import ./fakes { Fragile, Picky, Racing, Scripted, bench_with_answer, record_bench, runs_of }
import ./schedule { Step }
import ./subject { Subject }

fn two_trials() -> List<Trial> {
  [Trial { name: "first", steps: [:cut(1)] }, Trial { name: "second", steps: [:cut(2)] }]
}

// Each letter is the output of one run, and the calm answer is "a".
fn search_with(outputs: Str) -> Finding? {
  rig = bench_with_answer("a")
  with Subject = Scripted { runs: runs_of(outputs) } {
    run(rig, two_trials(), Effort { replays: 2, shrink_tries: 100 })
  }
}

test "a command that always gives the calm answer passes" { expect search_with("a") is none }

test "a fault is found whichever trial shows it" {
  trials = List.filled_by(5, at => Trial { name: "a cut", steps: [:cut(at)] })
  needed: List<Step> = [:cut(each(0..5))]
  with Subject = Fragile { needed } {
    finding = run(bench_with_answer("right"), trials, Effort { replays: 2, shrink_tries: 0 })
    expect finding?.failure.steps == needed
  }
}

test "a failure that repeats while calm runs agree is blamed on its schedule" {
  finding = search_with("ax" + "xaxa") else panic("the second trial fails")
  expect finding.failure.steps == [:cut(2)] and finding.failed_replays == 2
}

test "a command whose answer has drifted is unstable" {
  expect search_with("ax") fails Unstable { .. }
}

type Transcript { lines: List<Text> = [] }

Transcript is Console {
  forward line

  fn print(edit self, t: Str) { @lines.push(t) }
}

test "whenever its answer drifts, only the trials that passed are listed" (good_runs: u8) {
  rig = bench_with_answer("a")
  trials = List.filled_by(256, at => Trial { name: "a cut", steps: [:cut(at)] })
  runs = runs_of("a".repeat(good_runs) + "x")
  with Subject = Scripted { runs }, Console = Transcript {} {
    expect run(rig, trials, Effort { replays: 2, shrink_tries: 100 }) fails Unstable { .. }
    expect Console.lines == List.filled(good_runs, "  ok    a cut (1 step)")
  }
}

test "a failure that doesn't repeat is only reported if many more calm runs agree" {
  expect search_with("xa")?.failed_replays == 0
  expect search_with("x" + "a".repeat(23) + "xa") fails Unstable { .. }
}

test "the case that's reported is the shrunk one" with Subject = Fragile { needed: [:cut(2)] } {
  trials = [Trial { name: "many", steps: [:cut(1), :pause(2, 200), :cut(3)] }]
  finding = run(bench_with_answer("right"), trials, Effort { replays: 3, shrink_tries: 100 })
    else panic("the trial fails")
  expect finding.failure.steps == [:cut(2)]
  expect finding.steps_at_first == 3 and finding.failed_replays == 3
}

test "a command that drifts while its case is being shrunk is unstable" {
  rig = bench_with_answer("a")
  with Subject = Scripted { runs: runs_of("xxaxax") } {
    trials = [Trial { name: "two", steps: [:cut(1), :cut(2)] }]
    expect run(rig, trials, Effort { replays: 2, shrink_tries: 100 }) fails Unstable { .. }
  }
}

// Searches "a\nb\n" with a cut in its first line. Each letter is the output of one run.
fn small_search_with(outputs: Str, max_tries: Size = 100) -> SmallFinding {
  rig = bench_with_answer("a")
  with Subject = Scripted { runs: runs_of(outputs) } {
    first = run(rig, two_trials(), Effort { replays: 2, shrink_tries: max_tries })
      else panic("the first trial fails")
    small =
      with_small_sample(rig, first, shrink_sample.Settings { runs: 2, timeout: none, max_tries })
    expect Subject.count == outputs.size
    small
  }
}

test "the replays that are reported are of the small case, against its own answer" {
  small = small_search_with("xxaxa" + "bbxx" + "xbbb" + "b".repeat(20))
  expect small.baseline.sample.value == "a\n".bytes and small.baseline.answer.output == ['b']
  expect small.finding.failed_replays == 1 and small.lines_at_first == 2
}

test "calm runs that disagree between the small case's replays are unstable" {
  expect small_search_with("xxaxa" + "bbxx" + "xbxc") fails Unstable { .. }
}

test "a sample that's passed over leaves the finding as it was, whatever it has upset" {
  small = small_search_with("xxaxa" + "bc")
  expect small.baseline.sample.value == "a\nb\n".bytes and small.finding.failed_replays == 2
}

test "with no tries, or a failure that never recurred, the sample is left alone" {
  (outputs, max_tries): (Text, Size) = each(("xxaxa", 0), ("x" + "a".repeat(24), 100))
  with Console = Transcript {} {
    expect small_search_with(outputs, max_tries).lines.size == 2
    expect Console.lines == ["  FAIL  first (1 step)"]
  }
}

test "samples have their own tries, and the hint is for either kind" with Subject = Picky {} {
  (lines, cuts, ran_out) = each((4, 4, false), (8, 4, true), (4, 8, true))
  rig = record_bench("!bcdefgh\n" + "a\n".repeat(lines - 1))
  trial = Trial { name: "cuts", steps: List.filled_by(cuts, at => Step.cut(at + 1)) }
  first = run(rig, [trial], Effort { replays: 2, shrink_tries: 2 }) else panic("the trial fails")
  small =
    with_small_sample(rig, first, shrink_sample.Settings { runs: 2, timeout: none, max_tries: 2 })
  expect small.lines.size == lines / 4 and small.finding.ran_out_of_tries == ran_out
}

test "a hang-up keeps the pause that lets it win its race, if lines may go too" {
  scope: Scope = each(:steps_and_lines, :steps)
  trial = Trial { name: "a race", steps: [:cut(1), :pause(2, 200), :hang_up(1)] }
  with Subject = Racing { lag: 0 } {
    finding = run(record_bench("a\nb\n"), [trial], Effort { replays: 2, shrink_tries: 100, scope })
      else panic("the trial fails")

    expect finding.failure.steps == trial.steps[if scope is :steps_and_lines { 1 } else { 2 }..]
  }
}
