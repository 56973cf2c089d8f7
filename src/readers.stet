// Reads the command's standard output, as awkwardly as the schedule says, and its standard error.
import net
import ./pipes { Pipe }
import ./schedule { Step, Stop }

type ReaderState = reading | at_end | hung_up

pub type OutputReader {
  pub readonly pipe: Pipe,
  pub readonly received: List<u8> = [],
  pub readonly busy_until: MonotonicTime,  // when its last stall ends, or when it hung up
  state: ReaderState = :reading,
  stops: List<Stop>,  // those still to come, with the next one last
  hang_up_at: Size?,
  filler: Int = 0,  // how many of the tester's own bytes are still ahead of the command's
}

pub fn OutputReader.open(steps: [Step]) -> OutputReader {
  var reader = OutputReader {
    pipe: pipes.open(),
    busy_until: Clock.monotonic(),
    stops: schedule.output_stops(steps).sorted_by(stop => -stop.at),
    hang_up_at: schedule.hang_up_at(steps),
  }

  if schedule.clog_room(steps) is some(room) { reader.clog(room) }
  reader
}

// Fills the pipe, whatever its size, and then takes `room` bytes back out.
fn OutputReader.clog(edit self, room: Size) {
  page = List.filled(pipes.page, u8(0))
  loop {
    count = @pipe.write(page)
    if count == 0 { break }
    @filler += count
  }

  @discard_filler(min(room, @filler))
}

fn OutputReader.discard_filler(edit self, max_bytes: Int) {
  var discarded = List<u8>()
  discarded.reserve(max_bytes)  // With that much room, one read takes it all.
  if @pipe.read(edit discarded, max_bytes) is some(count) {
    @filler -= count
  } else {
    @state = :at_end
  }
}

pub fn OutputReader.is_finished(self) -> Bool { @state is not :reading }
pub fn OutputReader.has_left(self) -> Bool { @state is :hung_up }

pub fn OutputReader.wants_input(self, now: MonotonicTime) -> Bool {
  @state is :reading and now >= @busy_until
}

// Stalls, hangs up or reads. It reads at most one pipeful, so that a flood can't starve the other
// streams.
pub fn OutputReader.advance(edit self, now: MonotonicTime, command_has_exited: Bool) {
  if not @wants_input(now) { return }

  // A command that has exited had an open pipe all along, so it owes the whole answer.
  if command_has_exited { @hang_up_at = none }

  if @stops.last() is some(stop) and stop.at == @received.size {
    @busy_until = now + stop.pause
    _ = @stops.pop()
  } else if @hang_up_at == @received.size {
    Net.close(@pipe.read_end)
    @state = :hung_up
    @busy_until = now
  } else if @filler > 0 {
    @discard_filler(@filler)
  } else {
    if @pipe.read(edit @received, @next_read_size()) is none { @state = :at_end }
  }
}

// A read doesn't go past the next stall or the hang-up.
fn OutputReader.next_read_size(self) -> Int {
  var size = pipes.capacity
  if @stops.last() is some(stop) { size = min(size, stop.at - @received.size) }
  if @hang_up_at is some(at) { size = min(size, at - @received.size) }
  size
}

const error_tail_bytes = 1024

// Standard error is always drained, and only its end is kept.
pub type ErrorReader {
  pub readonly pipe: Pipe,
  pub readonly is_reading: Bool = true,
  recent: List<u8> = [],
}

pub fn ErrorReader.open() -> ErrorReader { ErrorReader { pipe: pipes.open() } }

// Reads all that was in the pipe, since the run may be over. It stops after the most that a pipe
// can hold, so that a flood can't starve the other streams.
pub fn ErrorReader.advance(edit self) {
  var bytes_left = pipes.max_capacity
  while @is_reading and bytes_left > 0 {
    if @recent.size > error_tail_bytes { @recent.remove_range(0, @recent.size - error_tail_bytes) }
    match @pipe.read(edit @recent, pipes.capacity) {
      none => @is_reading = false
      some(0) => return
      some(count) => bytes_left -= count
    }
  }
}

pub fn ErrorReader.tail(self) -> [u8] { @recent.last_items(error_tail_bytes) }
