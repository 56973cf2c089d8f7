// pipetest [OPTIONS] COMMAND [ARGUMENT...]
import cli
import exec
import io
import sockets
import system
import tasks
import ./bench { Bench }
import ./calm { Baseline, Complaint, NoAnswer, RunCount, Unstable }
import ./child { Program }
import ./command_line { Options }
import ./plan { Trial }
import ./process { Process }
import ./report
import ./saved
import ./schedule { Step }
import ./search { Finding }
import ./shrink_sample
import ./streams
import ./subject { CannotTest, Limits, Subject }

// The limits have to allow any file (see package.stet), but only the case is ever written.
claim never uses files except [files.read, exec.start, save_case]

table Status  | code: u8 {
  passed      | 0
  failed      | 1
  cannot_test | 2
  unstable    | 3
}

fn print(lines: [Text]) {
  for line in lines { Console.print(line) }
}

fn test_command(options: Options) -> Status {
  // The verdict is the search's, and the search always has something to try.
  claim if succeeds {
    if search.run returned none { result == :passed } else { result == :failed }
  }

  // There's a search unless the calm output isn't the expected one, and then nothing is saved.
  claim if succeeds {
    (search.run.calls.size == 1 and search.run returned _)
      or any read_expected returned some(expected) {
        any calm.record returned baseline { baseline.answer.output != expected }
      }
  }

  claim before io.save_or_print(_, _) { search.run returned some(_) }

  claim before search.run(_, trials, _) {
    not trials.is_empty()
      and if options.replay is none {
        any plan.trials returned planned { planned == trials }
      } else {
        any saved.load returned replay {
          every trial in trials { trial.steps == replay.steps }
        }
      }
  }

  // The command gets the sample that was read, and is judged by its own calm runs.
  claim before search.run(rig, _, _) {
    given = rig.baseline.sample.value
    (options.input is none or io.Reader.read_all returned given)
      and (options.replay is none or any saved.load returned replay { replay.sample == given })
  }

  claim before Bench.new(baseline, timeout) {
    calm.record returned baseline and timeout == options.timeout
  }

  claim before search.run(rig, _, _) { Bench.new returned rig }

  // The expected output is read once, before any run, and the search is judged by just those bytes.
  claim read_expected.calls.size <= 1
  claim before subject.run(_, _) { read_expected returned _ }
  claim before search.run(rig, _, _) {
    options.expected is none or read_expected returned some(rig.baseline.answer.output)
  }

  // The harm: a command passes, although one of its runs printed something else.
  claim if succeeds and result == :passed and options.expected is not none {
    any read_expected returned some(expected) {
      every subject.run(_, _) returned run { run.shows(expected) }
    }
  }

  // A --save that would replace one of the command's files is refused before any run.
  claim before subject.run(_, _) { spare_command returned _ }

  // A calm run has the user's time limit, or else 30 s.
  claim before calm.record(_, _, limits) {
    every stops: Size { limits.time_after(stops) == (options.timeout else 30s) }
  }

  // What's saved is the case that was found, or the small one that was made from it.
  claim before search.with_small_sample(rig, first, _) { search.run(rig) returned some(first) }
  claim before save_case(_, shown) {
    case = shown.case
    if options.shrink_sample {
      any search.with_small_sample returned small {
        case.steps == small.finding.failure.steps and case.holds(small.baseline.sample)
      }
    } else {
      case.sample_base64 is none
        and any search.run returned some(finding) { case.steps == finding.failure.steps }
    }
  }

  // A replay is only held to the expected output if that's the calm output of its case.
  claim before save_case(_, shown) {
    if options.expected is none {
      shown.expected is none
    } else {
      any read_expected returned some(expected) {
        (shown.expected is not none) == every search.with_small_sample returned small {
          small.baseline.answer.output == expected
        }
      }
    }
  }

  (sample, saved_steps) = read_inputs(options)
  if would_overwrite(options, sample) {
    fail CannotTest { reason: "--save would overwrite the sample" }
  }

  expected_output = read_expected(options)
  spare_command(options)

  with Subject = Process.new() {
    rig = Bench.new(
      calm.record(Frozen.of(sample), options.runs, options.calm_limits()),
      options.timeout,
    )
    print(report.baseline(rig.baseline, options.runs))

    // Once the calm output is known to be the expected one, it stands for it in the search.
    if expected_output is some(expected) {
      if rig.baseline.answer.output != expected {
        print(report.wrong_output(expected, rig.baseline.answer))
        return :failed
      }

      Console.print("That's the expected output.")
    }

    // A saved case is tried several times, in case it's intermittent, and its steps aren't shrunk.
    (trials, shrink_tries) = if saved_steps is some(steps) {
      (List.filled(options.runs, Trial { name: "the saved case", steps }), 0)
    } else {
      (planned_trials(options, rig.baseline), options.shrink_tries)
    }

    effort = search.Effort {
      replays: options.runs,
      shrink_tries,
      spares_races: options.shrink_sample,
    }

    finding = search.run(rig, trials, effort) else {
      print(report.passed(trials.size))
      return :passed
    }

    save_case(options, show_case(options, rig, finding))
    :failed
  }
}

// A case, with the --expect file that its replay should be held to.
data ShownCase { case: saved.Case, expected: cli.File? }

// Reports a failure, after shrinking its sample if that's asked for.
fn show_case(options: Options, rig: Bench, finding: Finding) -> ShownCase {
  if not options.shrink_sample {
    print(report.failed(finding, rig.baseline))
    case = saved.Case.new(rig.baseline.sample, finding.failure.steps)
    return ShownCase { case, expected: options.expected }
  }

  settings = shrink_sample.Settings {
    runs: options.runs,
    timeout: options.timeout,
    max_tries: options.shrink_tries,
  }

  small = search.with_small_sample(rig, finding, settings)
  print(report.failed_small(small, rig.baseline.sample))

  // The file is for the whole sample. If a smaller one has another output, no fix could match it.
  file_applies = small.baseline.answer.output == rig.baseline.answer.output
  ShownCase {
    case: saved.Case.with_sample(small.baseline.sample, small.finding.failure.steps),
    expected: if file_applies { options.expected } else { none },
  }
}

// Returns the sample, and the steps of the case to replay if there is one.
fn read_inputs(options: Options) -> (List<u8>, List<Step>?) {
  var given: List<u8>? = none
  if options.input is some(input) { given = io.reader_or_stdin(input.path()).read_all() }
  file = options.replay else return (given else panic("a search has an --input"), none)
  contents = io.read(file.path())
  if would_overwrite_file(options, file.path(), contents) {
    fail CannotTest { reason: "--save would overwrite the case that's replayed" }
  }

  saved.Replay { sample, steps } = saved.load(contents, given)
  (sample, steps)
}

fn read_expected(options: Options) -> List<u8>? {
  claim if succeeds { (result is none) == (options.expected is none) }
  claim if succeeds and result is some(bytes) and options.expected is some(named) {
    any io.read(from, _) returned held { from == named.path() and held == bytes }
  }

  file = try options.expected
  contents = io.read(file.path())
  if would_overwrite_file(options, file.path(), contents) {
    fail CannotTest { reason: "--save would overwrite the expected output" }
  }

  contents
}

// A sample that came through a pipe has no name, so its file is also known by what it holds. An
// empty file says nothing, and may well be a new one from mktemp.
fn would_overwrite(options: Options, sample: [u8]) -> Bool {
  file = options.save else return false
  if options.input?.path() is some(input) and io.is_same_file(file.path(), input) { return true }
  file_holds(file.path(), sample)
}

// A case or an expected output is only known by what it holds if it came through a pipe, so a copy
// of one can be replaced.
fn would_overwrite_file(options: Options, source: Path, contents: [u8]) -> Bool {
  file = options.save else return false
  if io.stat(source)?.kind == :file {
    io.is_same_file(file.path(), source)
  } else {
    file_holds(file.path(), contents)
  }
}

// Fails if --save names the command's program, or a regular file that's one of its arguments.
fn spare_command(options: Options) {
  file = options.save else return
  program = options.command.setting()
  if is_same_regular_file(file.path(), exec.which(program) else "{program}") {
    fail CannotTest { reason: "--save would overwrite the command" }
  }

  if options.arguments.settings().any(argument => is_same_regular_file(file.path(), "{argument}")) {
    fail CannotTest {
      reason: "--save would overwrite a file that's one of the command's arguments",
    }
  }
}

// Most arguments aren't paths, so a name that can't even be looked up is no error.
fn is_same_regular_file(path: Path, name: Path) -> Bool {
  found = io.stat(name) catch _ { return false }
  found?.kind == :file and io.is_same_file(path, name)
}

fn file_holds(path: Path, bytes: [u8]) -> Bool {
  found = io.stat(path) else return false
  found.kind is :file and 0 < found.size == bytes.size and io.read(path) == bytes
}

fn planned_trials(options: Options, baseline: Baseline) -> List<Trial> {
  // A late start and a full pipe have to outlast a slow starter.
  claim before plan.trials(_, _, given) {
    given.long_pause == (options.pause + baseline.slowest * 2).ms()
  }

  settings = plan.Settings {
    pause: options.pause.ms(),
    long_pause: (options.pause + baseline.slowest * 2).ms(),
    mixtures: options.mixtures,
    seed: options.seed,
  }

  plan.trials(baseline.sample, baseline.answer.output.size, settings)
}

fn save_case(options: Options, shown: ShownCase) {
  claim before saved.Case.encode(encoded) { encoded == shown.case }
  claim before Options.replay_line(_, _, expected) {
    (expected is none) == (shown.expected is none)
  }

  claim before io.save_or_print(to, _) { options.save is some(named) and to == named.path() }
  claim before io.save_or_print(_, _) { spare_command returned _ }
  claim if succeeds and options.save is not none {
    saved.Case.encode called and io.save_or_print called
  }

  file = options.save else {
    if options.replay is none or options.shrink_sample {
      Console.print("To keep this case, add --save FILE.")
    }

    return
  }

  spare_command(options)  // The command may have made such a file since the start.
  io.save_or_print(file.path(), add => add("{shown.case.encode()}\n"))
  Console.print("Saved. To replay it:\n  {options.replay_line(file, shown.expected)}")
}

fn exit_code_of_test(options: Options) -> u8 {
  // Only a PASS exits with 0, and only a FAIL with 1.
  claim (result == 0) == test_command returned :passed
    and (result == 1) == test_command returned :failed

  (test_command(options).code) catch e {
    match e {
      // The signal ends the program in `main`, and whatever it interrupted isn't worth reporting.
      _ if tasks.is_canceled() => Status.cannot_test.code
      Unstable(runs) => {
        print(report.unstable(runs))
        Status.unstable.code
      }
      Complaint(problem) => {
        io.print_error("pipetest: " + report.complaint(problem).join("\n"))
        Status.cannot_test.code
      }
      CannotTest { reason } | NoAnswer { reason } =>
        io.report(Status.cannot_test.code, "pipetest: {system.unquoted_line(reason)}")
      io.Error(problem) => io.report(Status.cannot_test.code, "pipetest: {problem}")
    }
  }
}

fn main() -> u8 {
  claim cli.read<Options> failed _ or test_command called

  options = cli.read<Options>("pipetest") catch e { return cli.report(e) }

  program = Program.new(options.command.setting(), options.arguments.texts())

  // A signal cancels the run in progress, which then kills the command.
  (exit_code, received) = sockets.until_signal([:int, :term, :hup, :quit, :xcpu], 10s, () => {
    streams.with_threads(program, () => exit_code_of_test(options))
  })

  if received is some(signal) { Signals.exit_with_signal(signal) }
  exit_code
}
