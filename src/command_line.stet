// The tester's options, and the command line that replays a case with them.
import cli
import ./calm { RunCount }
import ./shell
import ./subject { Limits }

const calm_timeout = 30s
const usual_max_output = 256

// Feeds a filter in awkward fragments, stalls its output and hangs up early.
pub data Options {
  input: cli.FileOrDash?,      // the sample input, which is needed unless a replayed case holds it
  expected: cli.File?,         // the exact bytes that the command should print for the sample
  save: cli.File?,             // where to save a case that fails
  replay: cli.File?,           // try only this saved case
  runs: RunCount = 3,          // how many calm runs to record, and how many replays of a failure
  pause: Pause = 200ms,        // how long to pause
  mixtures: MixtureCount = 8,  // how many random schedules to try after the planned ones
  seed: u64 = 1,               // picks among the possible schedules
  shrink_tries: Size = 300,    // how many smaller schedules to try at most, and as many samples
  shrink_sample: Bool,         // drop lines from a failing sample too, and save it in the case
  // how long the command may take to read a fragment, print more of the calm answer or finish. A
  // limit that you give never grows. By default it's 30s in a calm run. In an awkward one it starts
  // at 2s more than ten of the slowest calm run, and grows by that run's length for each cut or
  // pause that the command has read up to, by 30s at most
  timeout: Timeout?,
  max_output: Mebibytes = usual_max_output,  // how much a calm run may print, in MiB
  command: cli.Setting,                      // the filter to test
  arguments: cli.Rest,                       // its arguments
}
  where input is not none or replay is not none, "--input is needed",
    save is none or replay is none or shrink_sample,
    "--save and --replay can't be used together without --shrink-sample"

pub Options is cli.Cli {
  input as "-i --input FILE"
  expected as "--expect FILE"
  save as "--save FILE"
  replay as "--replay FILE"
  pause as "--pause DURATION"
  timeout as "--timeout DURATION"
  max_output as "--max-output MIB"
  command as "COMMAND"
  arguments as "ARGUMENT"
}

type Pause = Duration where 1ms <= it <= 1h, "has to be from 1ms to 1h"
type Timeout = Duration where it >= 1ms, "has to be at least 1ms"
type MixtureCount = Int where 0 <= it <= 10_000  // They're all planned, in memory, at the start.
type Mebibytes = Int where 1 <= it <= 1 << 24

pub fn Options.calm_limits(self) -> Limits {
  Limits { time: @timeout else calm_timeout, output_bytes: @max_output << 20 }
}

// `expected` is the --expect file, if that's the right output for the case's sample.
pub fn Options.replay_line(self, case_file: cli.File, expected: cli.File?) -> Text {
  var line = "pipetest"
  if not @shrink_sample and @input is some(input) {
    line.add(" --input={shell.quote(input.text())}")
  }

  line.add(" --replay={shell.quote(case_file.text())}")
  if expected is some(file) { line.add(" --expect={shell.quote(file.text())}") }
  if @timeout is some(limit) { line.add(" --timeout={limit}") }
  if @max_output != usual_max_output { line.add(" --max-output={@max_output}") }
  line.add(" -- {shell.quote(@command.text())}")
  for argument in @arguments.texts() { line.add(" {shell.quote(argument)}") }
  line
}
