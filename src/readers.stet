// Reads the command's standard output and standard error.
import ./pipes { Pipe }

pub type OutputReader {
  pub readonly pipe: Pipe,
  pub readonly received: List<u8> = [],
  pub readonly is_reading: Bool = true,
}

pub fn OutputReader.open() -> OutputReader { OutputReader { pipe: pipes.open() } }

// Reads at most one pipeful, so that a flood can't starve the other streams.
pub fn OutputReader.advance(edit self) {
  if @is_reading {
    @is_reading = @pipe.read(edit @received, pipes.capacity) is not none
  }
}

const error_tail_bytes = 1024

// Standard error is always drained, and only its end is kept.
pub type ErrorReader {
  pub readonly pipe: Pipe,
  pub readonly is_reading: Bool = true,
  recent: List<u8> = [],
}

pub fn ErrorReader.open() -> ErrorReader { ErrorReader { pipe: pipes.open() } }

// Reads at most one pipeful, and returns whether there was anything.
pub fn ErrorReader.advance(edit self) -> Bool {
  if not @is_reading { return false }
  if @recent.size > error_tail_bytes { @recent.remove_range(0, @recent.size - error_tail_bytes) }
  count = @pipe.read(edit @recent, pipes.capacity)
  @is_reading = count is not none
  count is some(bytes) and bytes > 0
}

pub fn ErrorReader.tail(self) -> [u8] { @recent.last_items(error_tail_bytes) }
