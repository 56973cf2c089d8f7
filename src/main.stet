// pipetest [OPTIONS] COMMAND [ARGUMENT...]
import cli
import exec
import io
import sockets
import system
import tasks
import ./bench { Bench }
import ./calm { Baseline, Complaint, NoAnswer, Unstable }
import ./child { Program }
import ./command_line { Options }
import ./inputs { Inputs }
import ./plan { Trial }
import ./process { Process }
import ./report
import ./saved
import ./search { Finding }
import ./shrink_sample
import ./spared
import ./streams
import ./subject { CannotTest, Subject }

// The limits have to allow any file (see package.stet), but only the case is ever written.
claim never uses files except [files.read, exec.start, save_case]

table Status  | code: u8 {
  passed      | 0
  failed      | 1
  cannot_test | 2
  unstable    | 3
}

fn print(lines: [Text]) {
  for line in lines { Console.print(line) }
}

fn test_command(options: Options) -> Status {
  // The verdict is the search's, and the search always has something to try.
  claim if succeeds {
    if search.run returned none { result == :passed } else { result == :failed }
  }

  // There's a search unless the calm output isn't the expected one, and then nothing is saved.
  claim if succeeds {
    (search.run.calls.size == 1 and search.run returned _)
      or any inputs.read_expected returned some(expected) {
        any calm.record returned baseline { baseline.answer.output != expected }
      }
  }

  claim before io.save_or_print(_, _) { search.run returned some(_) }

  claim before search.run(_, trials, _) {
    not trials.is_empty()
      and if options.replay is none {
        any plan.trials returned planned { planned == trials }
      } else {
        any saved.load returned replay {
          every trial in trials { trial.steps == replay.steps }
        }
      }
  }

  // The command gets the sample that was read, and is judged by its own calm runs.
  claim before search.run(rig, _, _) {
    given = rig.baseline.sample.value
    (options.input is none or io.Reader.read_all returned given)
      and (options.replay is none or any saved.load returned replay { replay.sample == given })
  }

  claim before Bench.new(baseline, timeout) {
    calm.record returned baseline and timeout == options.timeout
  }

  claim before search.run(rig, _, _) { Bench.new returned rig }

  // The expected output is read once, before any run, and the search is judged by just those bytes.
  claim inputs.read_expected.calls.size <= 1
  claim before subject.run(_, _) { inputs.read_expected returned _ }
  claim before search.run(rig, _, _) {
    options.expected is none or inputs.read_expected returned some(rig.baseline.answer.output)
  }

  // The harm: a command passes, although one of its runs printed something else.
  claim if succeeds and result == :passed and options.expected is not none {
    any inputs.read_expected returned some(expected) {
      every subject.run(_, _) returned run { run.shows(expected) }
    }
  }

  // A --save that would replace one of the command's files is refused before any run.
  claim before subject.run(_, _) { has_spared_command() }

  // A calm run has the user's time limit, or else 30 s.
  claim before calm.record(_, _, limits) {
    every stops: Size { limits.time_after(stops) == (options.timeout else 30s) }
  }

  // What's saved is the case that was found, or the small one that was made from it.
  claim before search.with_small_sample(rig, first, _) { search.run(rig) returned some(first) }
  claim before save_case(_, shown) {
    case = shown.case
    if options.shrink_sample {
      any search.with_small_sample returned small {
        case.steps == small.finding.failure.steps and case.holds(small.baseline.sample)
      }
    } else {
      case.sample_base64 is none
        and any search.run returned some(finding) { case.steps == finding.failure.steps }
    }
  }

  // A replay is only held to the expected output if that's the calm output of its case.
  claim before save_case(_, shown) {
    if options.expected is none {
      shown.expected is none
    } else {
      any inputs.read_expected returned some(expected) {
        (shown.expected is not none) == every search.with_small_sample returned small {
          small.baseline.answer.output == expected
        }
      }
    }
  }

  Inputs { sample, saved_steps, expected_output } = take inputs.load(options)
  with Subject = Process.new() {
    rig = Bench.new(
      calm.record(Frozen.of(sample), options.runs, options.calm_limits()),
      options.timeout,
    )
    print(report.baseline(rig.baseline, options.runs))

    // Once the calm output is known to be the expected one, it stands for it in the search.
    if expected_output is some(expected) {
      if rig.baseline.answer.output != expected {
        print(report.wrong_output(expected, rig.baseline.answer))
        return :failed
      }

      Console.print("That's the expected output.")
    }

    // A saved case is tried several times, in case it's intermittent, and its steps aren't shrunk.
    (trials, shrink_tries) = if saved_steps is some(steps) {
      (List.filled(options.runs, Trial { name: "the saved case", steps }), 0)
    } else {
      (planned_trials(options, rig.baseline), options.shrink_tries)
    }

    effort = search.Effort {
      replays: options.runs,
      shrink_tries,
      scope: if options.shrink_sample { :steps_and_lines } else { :steps },
    }

    finding = search.run(rig, trials, effort) else {
      print(report.passed(trials.size))
      return :passed
    }

    save_case(options, show_case(options, rig, finding))
    :failed
  }
}

// A case, with the --expect file that its replay should be held to.
data ShownCase { case: saved.Case, expected: cli.File? }

// Reports a failure, after shrinking its sample if that's asked for.
fn show_case(options: Options, rig: Bench, finding: Finding) -> ShownCase {
  if not options.shrink_sample {
    print(report.failed(finding, rig.baseline))
    case = saved.Case.new(rig.baseline.sample, finding.failure.steps)
    return ShownCase { case, expected: options.expected }
  }

  settings = shrink_sample.Settings {
    runs: options.runs,
    timeout: options.timeout,
    max_tries: options.shrink_tries,
  }

  small = search.with_small_sample(rig, finding, settings)
  print(report.failed_small(small, rig.baseline.sample))

  // The file is for the whole sample. If a smaller one has another output, no fix could match it.
  file_applies = small.baseline.answer.output == rig.baseline.answer.output
  ShownCase {
    case: saved.Case.with_sample(small.baseline.sample, small.finding.failure.steps),
    expected: if file_applies { options.expected } else { none },
  }
}

spec fn has_spared_command() -> Bool {
  any spared.check(_, files) returned _ { files is :command_files }
}

fn planned_trials(options: Options, baseline: Baseline) -> List<Trial> {
  // A late start and a full pipe have to outlast a slow starter.
  claim before plan.trials(_, _, given) {
    given.long_pause == (options.pause + baseline.slowest * 2).ms()
  }

  settings = plan.Settings {
    pause: options.pause.ms(),
    long_pause: (options.pause + baseline.slowest * 2).ms(),
    mixtures: options.mixtures,
    seed: options.seed,
  }

  plan.trials(baseline.sample, baseline.answer.output.size, settings)
}

fn save_case(options: Options, shown: ShownCase) {
  claim before saved.Case.encode(encoded) { encoded == shown.case }
  claim before Options.replay_line(_, _, expected) {
    (expected is none) == (shown.expected is none)
  }

  claim before io.save_or_print(to, _) { options.save is some(named) and to == named.path() }
  claim before io.save_or_print(_, _) { has_spared_command() }
  claim if succeeds and options.save is not none {
    saved.Case.encode called and io.save_or_print called
  }

  file = options.save else {
    if options.replay is none or options.shrink_sample {
      Console.print("To keep this case, add --save FILE.")
    }

    return
  }

  spared.check(options, :command_files)  // The command may have made such a file since the start.
  io.save_or_print(file.path(), add => add("{shown.case.encode()}\n"))
  Console.print("Saved. To replay it:\n  {options.replay_line(file, shown.expected)}")
}

fn exit_code_of_test(options: Options) -> u8 {
  // Only a PASS exits with 0, and only a FAIL with 1.
  claim (result == 0) == test_command returned :passed
    and (result == 1) == test_command returned :failed

  (test_command(options).code) catch e {
    match e {
      // The signal ends the program in `main`, and whatever it interrupted isn't worth reporting.
      _ if tasks.is_canceled() => Status.cannot_test.code
      Unstable(runs) => {
        print(report.unstable(runs))
        Status.unstable.code
      }
      Complaint(problem) => {
        io.print_error("pipetest: " + report.complaint(problem).join("\n"))
        Status.cannot_test.code
      }
      CannotTest { reason } | NoAnswer { reason } =>
        io.report(Status.cannot_test.code, "pipetest: {system.unquoted_line(reason)}")
      io.Error(problem) => io.report(Status.cannot_test.code, "pipetest: {problem}")
    }
  }
}

fn main() -> u8 {
  // Apart from --help, only a PASS exits with 0, and only a FAIL with 1.
  claim cli.read<Options> failed _ or test_command called
  claim if test_command called {
    (result == 0) == test_command returned :passed
      and (result == 1) == test_command returned :failed
  }

  options = cli.read<Options>("pipetest") catch e { return cli.report(e) }

  program = Program.new(options.command.setting(), options.arguments.texts())

  // A signal cancels the run in progress, which then kills the command.
  (exit_code, received) = sockets.until_signal([:int, :term, :hup, :quit, :xcpu], 10s, () => {
    streams.with_threads(program, () => exit_code_of_test(options))
  })

  if received is some(signal) { Signals.exit_with_signal(signal) }
  exit_code
}
