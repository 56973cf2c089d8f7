// Reads the command's standard output, as awkwardly as the schedule says, and its standard error.
import net
import ./pipes { Pipe }
import ./schedule { Step, Stop }

type ReaderState = reading | at_end | hung_up

pub type OutputReader {
  pub readonly pipe: Pipe,
  pub readonly received: List<u8> = [],
  pub readonly busy_until: MonotonicTime,  // when its last stall ends, or when it hung up
  state: ReaderState = :reading,
  stops: List<Stop>,  // those still to come, with the next one last
  pub readonly hang_up_at: Size?,
  filler: Int = 0,  // how many of the tester's own bytes are still ahead of the command's
}
  // The record doesn't begin until all of the filler is out of the pipe.
  claim @filler >= 0 and (@filler == 0 or @received.is_empty())

  // No stall is ever skipped.
  claim every stop in @stops { stop.at >= @received.size }
  claim schedule.is_in_order(@stops)

  // It only hangs up at the schedule's place, and never reads past that.
  claim if @hang_up_at is some(at) { @received.size <= at }
  claim if @state is :hung_up { @hang_up_at == @received.size }

pub fn OutputReader.open(steps: [Step]) -> OutputReader {
  // `filler` is just what's in the pipe before the command starts.
  claim if succeeds { result.filler == bytes_written() - bytes_read() }
  claim if succeeds {
    result.received.is_empty() and result.hang_up_at == schedule.hang_up_at(steps)
  }

  claim if succeeds { is_permutation(result.stops, schedule.output_stops(steps)) }

  var reader = OutputReader {
    pipe: pipes.open(),
    busy_until: Clock.monotonic(),
    stops: schedule.output_stops(steps).sorted_by(stop => -stop.at),
    hang_up_at: schedule.hang_up_at(steps),
  }

  if schedule.clog_room(steps) is some(room) { reader.clog(room) }
  reader
}

// Fills the pipe, whatever its size, and then takes `room` bytes back out.
fn OutputReader.clog(edit self, room: Size) {
  proved require @received.is_empty() and @state is :reading
  claim if succeeds { @filler == old @filler + bytes_written() - bytes_read() }

  page = List.filled(pipes.page, u8(0))
  loop {
    invariant @filler == old @filler + bytes_written()

    count = @pipe.write(page)
    if count == 0 { break }
    @filler += count
  }

  @discard_filler(min(room, @filler))
}

fn OutputReader.discard_filler(edit self, max_bytes: Int) {
  proved require 0 <= max_bytes <= @filler and @state is :reading
  claim if succeeds { @filler == old @filler - bytes_read() }

  var discarded = List<u8>()
  discarded.reserve(max_bytes)  // With that much room, one read takes it all.
  if @pipe.read(edit discarded, max_bytes) is some(count) {
    @filler -= count
  } else {
    @state = :at_end
  }
}

spec fn bytes_written() -> Int {
  Net.write_some.calls.sum(call => if call.result is some(:sent(count)) { count } else { 0 })
}

spec fn bytes_read() -> Int {
  Net.read_some.calls.sum(call => if call.result is some(:ok(count)) { count } else { 0 })
}

pub fn OutputReader.is_finished(self) -> Bool { @state is not :reading }
pub fn OutputReader.has_left(self) -> Bool { @state is :hung_up }

pub fn OutputReader.wants_input(self, now: MonotonicTime) -> Bool {
  @state is :reading and now >= @busy_until
}

// Stalls, hangs up or reads. It reads at most one pipeful, so that even in a flood its thread soon
// posts news, and checks the limit on output.
pub fn OutputReader.advance(edit self, now: MonotonicTime, command_has_exited: Bool) {
  // Filler is counted off and thrown away, and no byte of the command's goes with it. All that's
  // read after it is added to the record, and nothing else is.
  claim Pipe.read.calls.size <= 1 and Pipe.write never called
  claim if Pipe.read never called { @received == old @received and @filler == old @filler }
  claim before Pipe.read(_, into, max_bytes) {
    if old @filler > 0 { max_bytes <= old @filler } else { into == old @received }
  }

  claim every Pipe.read(_, into, _) returned count {
    if old @filler > 0 {
      @received.is_empty() and @filler == old @filler - (count else 0)
    } else {
      @received == into and @filler == 0
    }
  }

  // It has only left if it closed the pipe, on a command that wasn't seen to have exited.
  claim @has_left() == ((old self).has_left() or Net.close called)
  claim before Net.close(end) {
    end.id() == (old @pipe).read_end.id()
      and not command_has_exited
      and not (old self).is_finished()
  }

  // Otherwise it's only finished at the real end of the output.
  claim if @is_finished() and not (old self).is_finished() {
    Net.close called or Pipe.read returned none
  }

  // No read goes past a stall or the hang-up, or is made during a stall.
  claim before Pipe.read(_, _, max_bytes) {
    end = old @received.size + max_bytes
    now >= old @busy_until
      and max_bytes > 0
      and (old @filler > 0
        or ((every stop in old @stops { end <= stop.at })
          and (command_has_exited or if old @hang_up_at is some(at) { end <= at })))
  }

  // Outside a stall, it never just leaves the command waiting.
  claim if @state == old @state and @state is :reading and now >= old @busy_until {
    @stops != old @stops or Pipe.read called
  }

  // A stall or the hang-up restarts the time limit, and nothing else here does.
  claim if @stops != old @stops {
    (old @stops).last() is some(stop)
      and old @stops == @stops + [stop]
      and stop.at == @received.size
      and @busy_until == now + stop.pause
  } else {
    @busy_until == if Net.close called { now } else { old @busy_until }
  }

  claim @hang_up_at == old @hang_up_at or (command_has_exited and @hang_up_at is none)

  if not @wants_input(now) { return }

  // A command that has exited had an open pipe all along, so it owes the whole answer.
  if command_has_exited { @hang_up_at = none }

  if @stops.last() is some(stop) and stop.at == @received.size {
    @busy_until = now + stop.pause
    _ = @stops.pop()
  } else if @hang_up_at == @received.size {
    Net.close(@pipe.read_end)
    @state = :hung_up
    @busy_until = now
  } else if @filler > 0 {
    @discard_filler(@filler)
  } else {
    if @pipe.read(edit @received, @next_read_size()) is none { @state = :at_end }
  }
}

// A read doesn't go past the next stall or the hang-up.
fn OutputReader.next_read_size(self) -> Int {
  var size = pipes.capacity
  if @stops.last() is some(stop) { size = min(size, stop.at - @received.size) }
  if @hang_up_at is some(at) { size = min(size, at - @received.size) }
  size
}

const error_tail_bytes = 1024

// Standard error is always drained, and only its end is kept.
pub type ErrorReader {
  pub readonly pipe: Pipe,
  pub readonly is_reading: Bool = true,
  recent: List<u8> = [],
}

pub fn ErrorReader.open() -> ErrorReader { ErrorReader { pipe: pipes.open() } }

// Reads all that was in the pipe, since the run may be over. It stops after the most that a pipe
// can hold, so that even in a flood its thread gets to look at its deadline.
pub fn ErrorReader.advance(edit self) {
  var bytes_left = pipes.max_capacity
  while @is_reading and bytes_left > 0 {
    if @recent.size > error_tail_bytes { @recent.remove_range(0, @recent.size - error_tail_bytes) }
    match @pipe.read(edit @recent, pipes.capacity) {
      none => @is_reading = false
      some(0) => return
      some(count) => bytes_left -= count
    }
  }
}

pub fn ErrorReader.tail(self) -> [u8] { @recent.last_items(error_tail_bytes) }
