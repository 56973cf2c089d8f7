// Reads all that the command line names, before any run.
import cli
import io
import ./command_line { Options }
import ./saved
import ./schedule { Step }
import ./spared

pub data Inputs { sample: List<u8>, saved_steps: List<Step>?, expected_output: List<u8>? }

// Also refuses a --save that would replace any of them, or the command's files. Each is checked
// before the next is used, so the first mistake in this order is the one that's reported.
pub fn load(options: Options) -> Inputs {
  given = read_sample(options)
  case = read_file(options.replay)
  if case is some(bytes) { spared.check(options, :replayed_case(bytes)) }

  (sample, saved_steps) = sample_and_steps(given, case)
  spared.check(options, :sample(sample))

  expected_output = read_expected(options)
  if expected_output is some(bytes) { spared.check(options, :expected_output(bytes)) }

  spared.check(options, :command_files)
  Inputs { sample, saved_steps, expected_output }
}

fn read_sample(options: Options) -> List<u8>? {
  input = try options.input
  io.reader_or_stdin(input.path()).read_all()
}

fn read_file(named: cli.File?) -> List<u8>? {
  file = try named
  io.read(file.path())
}

// A case that's replayed has the steps, and may have the sample too.
fn sample_and_steps(take given: List<u8>?, take case: List<u8>?) -> (List<u8>, List<Step>?) {
  contents = case else return (given else panic("a search has an --input"), none)
  saved.Replay { sample, steps } = saved.load(contents, given)
  (sample, steps)
}

fn read_expected(options: Options) -> List<u8>? {
  claim if succeeds { (result is none) == (options.expected is none) }
  claim if succeeds and result is some(bytes) and options.expected is some(named) {
    any io.read(from, _) returned held { from == named.path() and held == bytes }
  }

  read_file(options.expected)
}
