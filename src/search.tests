import ./calm { Unstable }
import ./fakes { Fragile, Scripted, bench_for, run_of }
import ./schedule { Step }
import ./subject { Subject }

fn two_trials() -> List<Trial> {
  [Trial { name: "first", steps: [:cut(1)] }, Trial { name: "second", steps: [:cut(2)] }]
}

// Each letter is the output of one run, and the calm answer is "a".
fn search_with(outputs: Str) -> Finding? {
  rig = bench_for("a")
  with Subject = Scripted { runs: outputs.char_list().map(letter => run_of("{letter}")) } {
    run(rig, two_trials(), Effort { replays: 2, shrink_tries: 100 })
  }
}

test "a command that always gives the calm answer passes" { expect search_with("a") is none }

test "a fault is found whichever trial shows it" {
  trials = List.filled_by(5, at => Trial { name: "a cut", steps: [:cut(at)] })
  needed: List<Step> = [:cut(each(0..5))]
  with Subject = Fragile { needed } {
    finding = run(bench_for("right"), trials, Effort { replays: 2, shrink_tries: 0 })
    expect finding?.failure.steps == needed
  }
}

test "a failure that repeats while calm runs agree is blamed on its schedule" {
  finding = search_with("ax" + "xaxa") else panic("the second trial fails")
  expect finding.failure.steps == [:cut(2)] and finding.failed_replays == 2
}

test "a command whose answer has drifted is unstable" {
  expect search_with("ax") fails Unstable { .. }
}

type Transcript { lines: List<Text> = [] }

Transcript is Console {
  forward line

  fn print(edit self, t: Str) { @lines.push(t) }
}

test "whenever its answer drifts, only the trials that passed are listed" (good_runs: u8) {
  rig = bench_for("a")
  trials = List.filled_by(256, at => Trial { name: "a cut", steps: [:cut(at)] })
  runs = List.filled(good_runs, run_of("a")) + [run_of("x")]
  with Subject = Scripted { runs }, Console = Transcript {} {
    expect run(rig, trials, Effort { replays: 2, shrink_tries: 100 }) fails Unstable { .. }
    expect Console.lines == List.filled(good_runs, "  ok    a cut (1 step)")
  }
}

test "a failure that doesn't repeat is only reported if many more calm runs agree" {
  expect search_with("xa")?.failed_replays == 0
  expect search_with("x" + "a".repeat(23) + "xa") fails Unstable { .. }
}

test "the case that's reported is the shrunk one" with Subject = Fragile { needed: [:cut(2)] } {
  trials = [Trial { name: "many", steps: [:cut(1), :pause(2, 200), :cut(3)] }]
  finding = run(bench_for("right"), trials, Effort { replays: 3, shrink_tries: 100 })
    else panic("the trial fails")
  expect finding.failure.steps == [:cut(2)]
  expect finding.steps_at_first == 3 and finding.failed_replays == 3
}

test "a command that drifts while its case is being shrunk is unstable" {
  rig = bench_for("a")
  with Subject = Scripted { runs: ["x", "x", "a", "x", "a", "x"].map(output => run_of(output)) } {
    trials = [Trial { name: "two", steps: [:cut(1), :cut(2)] }]
    expect run(rig, trials, Effort { replays: 2, shrink_tries: 100 }) fails Unstable { .. }
  }
}
