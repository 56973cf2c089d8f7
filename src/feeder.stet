// Writes the sample to the command's standard input, a fragment at a time.
//
// A pipe joins whatever is written to it, so a sleep between two writes doesn't make two reads. The
// feeder keeps a copy of the reading end, and only writes a fragment once it sees that the one
// before has been read. So the command's reads end at the same bytes however busy the machine is.
import net
import ./pieces
import ./pipes { Pipe }
import ./schedule { Step, Stop }

// The time limit only restarts between turns, when the watcher is told of the progress.
const turn = 1ms

pub type Feeder {
  pub readonly pipe: Pipe,
  pub readonly busy_until: MonotonicTime,  // when it last made progress, or when its pause ends
  pub readonly stops_read: Size = 0,       // how many the command has been seen to read up to
  stops: List<Stop>,                       // those still to come, with the next one last
  sent: Size = 0,
  piece_end: Size = 0,  // where the latest piece ends
  waits_for_reads: Bool = true,
  pub readonly is_closed: Bool = false,
}
  // No stop is ever skipped.
  claim every stop in @stops { stop.at >= @sent }
  claim schedule.is_in_order(@stops)
  claim @sent <= @piece_end

pub fn Feeder.open(steps: [Step]) -> Feeder {
  claim if succeeds { is_permutation(result.stops, schedule.input_stops(steps)) }
  claim if succeeds {
    result.sent == 0 and result.stops_read == 0 and result.waits_for_reads and not result.is_closed
  }

  stops = schedule.input_stops(steps).sorted_by(stop => -stop.at)
  Feeder { pipe: pipes.open(), busy_until: Clock.monotonic(), stops }
}

// Does all that's due without waiting, or as much as fits in a turn if the command keeps up.
pub fn Feeder.advance(edit self, sample: [u8], now: MonotonicTime, is_overdue: Bool = false) {
  claim @waits_for_reads == old @waits_for_reads
  claim if @has_moved_on_from(old self) {
    @busy_until >= now
  } else {
    @busy_until == old @busy_until
  }

  sent_before = @sent
  while not @is_closed and now >= @busy_until and @step(sample, now, is_overdue) {
    invariant @sent >= old @sent and @stops.size <= old @stops.size

    if not is_overdue and sent_before < @sent < sample.size and Clock.monotonic() - now > turn {
      break
    }
  }
}

spec fn Feeder.has_moved_on_from(self, earlier: Feeder) -> Bool {
  @sent > earlier.sent or @stops.size < earlier.stops.size
}

// Writes, passes a stop or ends the input. Returns false if it has to wait for the command.
fn Feeder.step(edit self, sample: [u8], now: MonotonicTime, is_overdue: Bool) -> Bool {
  // Nothing happens during a pause.
  proved require now >= @busy_until and not @is_closed

  // What goes into the pipe carries on from what went before, and `sent` counts just that.
  claim Pipe.write.calls.size <= 1
  claim if Pipe.write never called { @sent == old @sent }
  claim every Pipe.write(_, bytes) returned count {
    @sent == old @sent + count and bytes[..count] == sample[old @sent..@sent]
  }

  // A write ends at one of the schedule's stops or at the end of a piece, which is a calm place.
  claim @piece_end == old @piece_end or pieces.is_calm_split(sample, @piece_end)
  claim every Pipe.write(_, bytes) returned count {
    if count > 0 {
      old @sent + bytes.size == min(@piece_end, @stops.last()?.at else @piece_end)
    }
  }

  // The harms, whether or not it all goes in: a write runs past a cut, or ends where a filter may
  // break although the schedule has no step there.
  claim before Pipe.write(_, bytes) {
    end = old @sent + bytes.size
    bytes.size > 0
      and (every stop in old @stops { end <= stop.at })
      and (end == (old @stops).last()?.at
        or end == old @piece_end
        or pieces.is_calm_split(sample, end))
  }

  // A stop is only passed once the command has read all before it, and then its pause begins.
  claim if @stops != old @stops {
    (old @stops).last() is some(stop)
      and old @stops == @stops + [stop]
      and stop.at == @sent
      and @busy_until == now + stop.pause
      and Pipe.write never called
      and (Pipe.has_unread_bytes returned false or not @waits_for_reads)
  }

  claim @waits_for_reads == old @waits_for_reads

  // A stop counts as read when it's passed, unless it's at the very start or has been given up.
  claim @stops_read
    == old @stops_read + if @stops != old @stops and @sent > 0 and @waits_for_reads { 1 } else { 0 }

  // The harm: a command that isn't reading gets more time.
  claim if @stops_read > old @stops_read { Pipe.has_unread_bytes returned false }

  // Input restarts the time limit, and apart from a stop, nothing else here does.
  claim @busy_until == old @busy_until or @sent > old @sent or @stops != old @stops
  claim if @sent > old @sent { @busy_until == now }

  // It only waits if the command has something to read, and otherwise it gets somewhere.
  claim if succeeds { result == (@has_moved_on_from(old self) or @is_closed) }
  claim if succeeds and not result { Pipe.has_unread_bytes returned true or Pipe.write returned 0 }

  // Unless the command is overdue, the sample alone decides the pieces, whatever the schedule is.
  claim if not is_overdue and @piece_end != old @piece_end {
    old @sent >= old @piece_end and @piece_end == pieces.end(sample, old @sent)
  }

  // A piece is only begun if the pipe can't split it: the pipe is empty, or the write is atomic.
  claim before Pipe.write(_, bytes) {
    if old @sent == old @piece_end { Pipe.has_unread_bytes returned false or bytes.size <= 4096 }
  }

  // The input doesn't end early.
  claim if Net.close called {
    @sent == sample.size and every stop in @stops { stop.at > @sent }
  }

  claim @is_closed == Net.close called

  if @stops.last() is some(stop) and stop.at == @sent {
    if @waits_for_reads and @pipe.has_unread_bytes() { return false }
    if @waits_for_reads and stop.at > 0 { @stops_read += 1 }
    @busy_until = now + stop.pause
    _ = @stops.pop()
  } else if @sent == sample.size {
    Net.close(@pipe.write_end)
    @is_closed = true
  } else {
    piece_end = @next_split(sample, is_overdue) else return false
    fragment_end = min(@stops.last()?.at else piece_end, piece_end)
    count = @pipe.write(sample[@sent..fragment_end])
    if count == 0 { return false }
    @sent += count
    @piece_end = piece_end
    @busy_until = now
  }

  true
}

// Returns where the piece to write ends, or none if it has to wait for the last one to be read.
// There's no telling how much room is left behind unread bytes, so only an atomic write is safe.
fn Feeder.next_split(self, sample: [u8], is_overdue: Bool) -> Size? {
  if @sent < @piece_end { return @piece_end }
  if not @pipe.has_unread_bytes() { return pieces.end(sample, @sent) }
  if is_overdue { pieces.end_of_lines(sample, @sent, pipes.atomic_write) } else { none }
}

// A command may be reading slowly, or fairly leave a fragment unread until more has come. So before
// a run is called hung, the schedule's cuts are given up, and the pipe is topped up with whole
// lines. Returns false if neither gives the command another chance.
pub fn Feeder.offer_more(edit self, sample: [u8], now: MonotonicTime) -> Bool {
  proved require now > @busy_until  // Otherwise it would cut a pause short.

  // Apart from the first, each chance uses up some input or a stop, so they run out.
  claim if succeeds {
    result == ((old @waits_for_reads and not old @is_closed) or @has_moved_on_from(old self))
  }

  claim @stops_read == old @stops_read
  claim if succeeds and result { not @waits_for_reads }
  claim if succeeds and not result { @busy_until == old @busy_until }

  if @is_closed { return false }
  if @waits_for_reads { @busy_until = now }
  @waits_for_reads = false
  @advance(sample, now, is_overdue: true)
  @busy_until >= now
}
