import ./fakes { Scripted, run_of, sample_of, small_limits }
import ./subject { Subject }
import ./verdict { Ending }

fn record_of(runs: List<Run>) -> Baseline {
  with Subject = Scripted { runs } { record(sample_of(""), 3, small_limits) }
}

test "runs that agree give the answer, whatever they print on standard error" {
  slow = Run { ..run_of("a", :exited(1)), error_tail: copy "note".bytes, elapsed: 2s }
  baseline = record_of([run_of("a", :exited(1)), slow, run_of("a", :exited(1))])
  expect baseline.answer.value == Answer { output: ['a'], exit_code: 1 }
  expect baseline.slowest == 2s
}

test "one odd run makes the command unstable, wherever it comes" {
  var runs = List.filled(3, run_of("a"))
  runs[each(0..3)] =
    each(run_of("b"), run_of("a", :exited(1)), run_of("a", :killed(11)), run_of("a", :hung))
  expect record_of(runs) fails Unstable { .. }
}

test "a command that never gives an answer can't be tested" {
  expect record_of([run_of("", :killed(11))]) fails NoAnswer {
    reason: "even in calm runs, the command is killed by SIGSEGV",
  }

  ending: Ending = each(:hung, :overflowed)
  expect record_of([run_of("a", ending), run_of("aa", ending)]) fails NoAnswer { .. }
}

fn complaining(exit_code: Int, output: Str = "a") -> Run {
  Run { ..run_of(output, :exited(exit_code)), error_tail: ['!'] }
}

test "a command that always fails with a complaint has no answer, whatever it prints" {
  expect record_of([complaining(5, each("", "a"))]) fails Complaint {
    exit_code: 5,
    error_tail: ['!'],
  }
}

test "a success with warnings is an answer, and so is a failure that's silent even once" {
  expect record_of([complaining(0)]).answer.exit_code == 0

  var runs = List.filled(3, complaining(1))
  runs[each(0..3)] = run_of("a", :exited(1))
  expect record_of(runs).answer.exit_code == 1
}

test "runs that complain and disagree are unstable" {
  var runs = List.filled(3, complaining(1))
  runs[each(0..3)] = each(complaining(2), complaining(1, "b"))
  expect record_of(runs) fails Unstable { .. }
}
