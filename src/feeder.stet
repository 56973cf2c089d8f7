// Writes the sample to the command's standard input, a fragment at a time.
//
// A pipe joins whatever is written to it, so a sleep between two writes doesn't make two reads. The
// feeder keeps a copy of the reading end, and only writes a fragment once it sees that the one
// before has been read. So the command's reads end at the same bytes however busy the machine is.
import net
import ./pipes { Pipe }

pub type Feeder {
  pub readonly pipe: Pipe,
  pub readonly busy_until: MonotonicTime,  // when it last made progress
  sent: Size = 0,
  fragment_end: Size = 0,
  waits_for_reads: Bool = true,
  is_closed: Bool = false,
}

pub fn Feeder.open() -> Feeder { Feeder { pipe: pipes.open(), busy_until: Clock.monotonic() } }

// Does all that's due without waiting.
pub fn Feeder.advance(edit self, sample: [u8], now: MonotonicTime) {
  while not @is_closed {
    if @sent < @fragment_end {
      count = @pipe.write(sample[@sent..@fragment_end])
      if count == 0 { return }
      @sent += count
      @busy_until = now
    } else if @sent == sample.size {
      Net.close(@pipe.write_end)
      @is_closed = true
    } else {
      if @waits_for_reads and @pipe.has_unread_bytes() { return }
      @fragment_end = min(@sent + pipes.capacity, sample.size)
    }
  }
}

// A command may fairly leave a fragment unread until more has come. So before a run is called hung,
// the rest of the sample is offered as an ordinary writer would. Returns false if that has been
// tried, or there's nothing more to offer.
pub fn Feeder.stop_waiting_for_reads(edit self, now: MonotonicTime) -> Bool {
  if @is_closed or not @waits_for_reads { return false }
  @waits_for_reads = false
  @busy_until = now
  true
}
