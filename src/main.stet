// pipetest --input FILE [OPTIONS] COMMAND [ARGUMENT...]
import cli
import io
import sockets
import system
import ./calm { RunCount, Unstable }
import ./process { Process }
import ./report
import ./subject { CannotTest, Limits, Subject }

// Feeds a filter in awkward fragments, stalls its output and hangs up early.
data Options {
  input: cli.FileOrDash,        // the sample input, or - for standard input
  runs: RunCount = 3,           // how many calm runs to record
  timeout: Timeout = 30s,       // how long the command may go without reading or finishing
  max_output: Mebibytes = 256,  // how much a calm run may print, in MiB
  command: cli.Setting,         // the filter to test
  arguments: cli.Rest,          // its arguments
}

Options is cli.Cli {
  input as "-i --input FILE"
  timeout as "--timeout DURATION"
  max_output as "--max-output MIB"
  command as "COMMAND"
  arguments as "ARGUMENT"
}

type Timeout = Duration where it >= 1ms, "has to be at least 1ms"
type Mebibytes = Int where 1 <= it <= 1 << 24

table Status  | code: u8 {
  passed      | 0
  cannot_test | 2
  unstable    | 3
}

fn print(lines: [Text]) {
  for line in lines { Console.print(line) }
}

fn test_command(options: Options) -> u8 {
  sample = io.reader_or_stdin(options.input.path()).read_all()
  limits = Limits { time: options.timeout, output_bytes: options.max_output << 20 }
  with Subject = Process.new(options.command.setting(), options.arguments.texts(), sample) {
    baseline = calm.record(options.runs, limits)
    print(report.baseline(baseline, options.runs))
  }

  Status.passed.code
}

fn main() -> u8 {
  options = cli.read<Options>("pipetest") catch e { return cli.report(e) }

  // A signal cancels the run in progress, which then kills the command.
  (exit_code, received) = sockets.until_signal([:int, :term, :hup], 10s, () => {
    test_command(options) catch e {
      match e {
        Unstable(runs) => {
          print(report.unstable(runs))
          Status.unstable.code
        }
        CannotTest(problem) =>
          io.report(Status.cannot_test.code, "pipetest: {system.unquoted_line(problem.reason)}")
        io.Error(problem) => io.report(Status.cannot_test.code, "pipetest: {problem}")
      }
    }
  })

  if received is some(signal) { Signals.exit_with_signal(signal) }
  exit_code
}
