// pipetest --input FILE [OPTIONS] COMMAND [ARGUMENT...]
import cli
import io
import sockets
import system
import ./bench { Bench }
import ./calm { RunCount, Unstable }
import ./plan
import ./process { Process }
import ./report
import ./search
import ./subject { CannotTest, Limits, Subject }

const calm_timeout = 30s

// Feeds a filter in awkward fragments, stalls its output and hangs up early.
data Options {
  input: cli.FileOrDash,        // the sample input, or - for standard input
  runs: RunCount = 3,           // how many calm runs to record, and how many replays of a failure
  pause: Pause = 200ms,         // how long to pause
  mixtures: Size = 8,           // how many random schedules to try after the planned ones
  seed: u64 = 1,                // picks among the possible schedules
  shrink_tries: Size = 300,     // how many smaller schedules to try at most
  timeout: Timeout?,            // how long the command may go without reading or finishing
  max_output: Mebibytes = 256,  // how much a calm run may print, in MiB
  command: cli.Setting,         // the filter to test
  arguments: cli.Rest,          // its arguments
}

Options is cli.Cli {
  input as "-i --input FILE"
  pause as "--pause DURATION"
  timeout as "--timeout DURATION"
  max_output as "--max-output MIB"
  command as "COMMAND"
  arguments as "ARGUMENT"
}

type Pause = Duration where 1ms <= it <= 1h, "has to be from 1ms to 1h"
type Timeout = Duration where it >= 1ms, "has to be at least 1ms"
type Mebibytes = Int where 1 <= it <= 1 << 24

table Status  | code: u8 {
  passed      | 0
  failed      | 1
  cannot_test | 2
  unstable    | 3
}

fn print(lines: [Text]) {
  for line in lines { Console.print(line) }
}

fn test_command(options: Options) -> Status {
  sample = io.reader_or_stdin(options.input.path()).read_all()
  with Subject = Process.new(options.command.setting(), options.arguments.texts(), sample) {
    calm_limits = Limits {
      time: options.timeout else calm_timeout,
      output_bytes: options.max_output << 20,
    }

    rig = Bench.new(calm.record(options.runs, calm_limits), options.timeout)
    print(report.baseline(rig.baseline, options.runs))

    settings = plan.Settings {
      pause: options.pause.ms(),
      long_pause: (options.pause + rig.baseline.slowest * 2).ms(),
      mixtures: options.mixtures,
      seed: options.seed,
    }

    trials = plan.trials(sample, rig.baseline.answer.output.size, settings)
    effort = search.Effort { replays: options.runs, shrink_tries: options.shrink_tries }
    finding = search.run(rig, trials, effort) else {
      print(report.passed(trials.size))
      return :passed
    }

    print(report.failed(finding, rig.baseline, sample))
    :failed
  }
}

fn main() -> u8 {
  options = cli.read<Options>("pipetest") catch e { return cli.report(e) }

  // A signal cancels the run in progress, which then kills the command.
  (exit_code, received) = sockets.until_signal([:int, :term, :hup], 10s, () => {
    (test_command(options).code) catch e {
      match e {
        Unstable(runs) => {
          print(report.unstable(runs))
          Status.unstable.code
        }
        CannotTest(problem) =>
          io.report(Status.cannot_test.code, "pipetest: {system.unquoted_line(problem.reason)}")
        io.Error(problem) => io.report(Status.cannot_test.code, "pipetest: {problem}")
      }
    }
  })

  if received is some(signal) { Signals.exit_with_signal(signal) }
  exit_code
}
