// The files that --save must spare, and how it knows them under any name.
import cli
import exec
import io
import ./command_line { Options }
import ./subject { CannotTest }

// An input comes with what was read from it, since one that came through a pipe has no name.
pub type Spared = sample([u8]) | replayed_case([u8]) | expected_output([u8]) | command_files

// Fails if saving a case would overwrite it.
pub fn check(options: Options, spared: Spared) {
  save = options.save else return
  target = save.path()
  match spared {
    :sample(bytes) => if is_input_or_copy(target, options.input?.path(), bytes) {
      fail refusal("the sample")
    }
    :replayed_case(bytes) => if is_input_itself(target, options.replay, bytes) {
      fail refusal("the case that's replayed")
    }
    :expected_output(bytes) => if is_input_itself(target, options.expected, bytes) {
      fail refusal("the expected output")
    }
    :command_files => {
      program = options.command.setting()
      if is_named_by(target, exec.which(program) else "{program}") { fail refusal("the command") }
      if options.arguments.settings().any(argument => is_named_by(target, "{argument}")) {
        fail refusal("a file that's one of the command's arguments")
      }
    }
  }
}

fn refusal(file: Str) -> CannotTest { CannotTest { reason: "--save would overwrite {file}" } }

fn is_input_or_copy(target: Path, source: Path?, bytes: [u8]) -> Bool {
  (source is some(path) and io.is_same_file(target, path)) or holds(target, bytes)
}

// A copy can be replaced, unless the input came through a pipe, and so can't be told from one.
fn is_input_itself(target: Path, source: cli.File?, bytes: [u8]) -> Bool {
  file = source else return false
  if io.stat(file.path())?.kind == :file {
    io.is_same_file(target, file.path())
  } else {
    holds(target, bytes)
  }
}

// Only a regular file counts. Most arguments aren't paths, so a word that can't even be looked up
// is no error.
fn is_named_by(target: Path, word: Path) -> Bool {
  found = io.stat(word) catch _ { return false }
  found?.kind == :file and io.is_same_file(target, word)
}

// An empty file says nothing, and may well be a new one from mktemp.
fn holds(target: Path, bytes: [u8]) -> Bool {
  found = io.stat(target) else return false
  found.kind is :file and 0 < found.size == bytes.size and io.read(target) == bytes
}
