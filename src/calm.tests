import ./fakes { Scripted, run_of }
import ./subject { Subject }
import ./verdict { Ending }

const limits = Limits { time: 1s, output_bytes: 100 }

fn record_of(runs: List<Run>) -> Baseline {
  with Subject = Scripted { runs } { record(3, limits) }
}

test "runs that agree give the answer, whatever they print on standard error" {
  slow = Run { ..run_of("a", :exited(1)), error_tail: copy "note".bytes, elapsed: 2s }
  baseline = record_of([run_of("a", :exited(1)), slow, run_of("a", :exited(1))])
  expect baseline.answer == Answer { output: ['a'], exit_code: 1 }
  expect baseline.slowest == 2s
}

test "one odd run makes the command unstable, wherever it comes" {
  var runs = List.filled(3, run_of("a"))
  runs[each(0..3)] =
    each(run_of("b"), run_of("a", :exited(1)), run_of("a", :killed(11)), run_of("a", :hung))
  expect record_of(runs) fails Unstable { .. }
}

test "a command that never gives an answer can't be tested" {
  expect record_of([run_of("", :killed(11))]) fails CannotTest {
    reason: "even in calm runs, the command is killed by SIGSEGV",
  }

  ending: Ending = each(:hung, :overflowed)
  expect record_of([run_of("a", ending), run_of("aa", ending)]) fails CannotTest { .. }
}
