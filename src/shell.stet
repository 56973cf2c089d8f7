// Writes the words of a command line for the user to copy.
import shlex
import system

// Quotes an argument so that a POSIX shell gives back its very bytes, even if the line is copied
// from a terminal.
pub fn quote(argument: Str) -> Text {
  if argument.is_empty() { return shlex.quote(argument) }
  var quoted = ""
  for run in argument.char_list().chunks_by(needs_escape) {
    text = run.map(char => "{char}").join("")
    quoted.add(if needs_escape(run[0]) { by_printf(text) } else { shlex.quote(text) })
  }

  quoted
}

// A line feed survives in quotes, and `$(...)` would drop it.
fn needs_escape(char: Char) -> Bool { char.is_unsafe_to_print() and char != '\n' }

// Not every shell has $'...'.
fn by_printf(text: Str) -> Text {
  escapes = system.raw_name_bytes(text).map(byte => "\\{Int(byte).to_radix(8, 3)}").join("")
  "\"$(printf '{escapes}')\""
}
