// Serves each of the command's streams on a thread of its own, and starts a run's threads.
// process.stet has the order of a run.
//
// Linux locks a pipe while a process waits in `splice`. Until that returns, any read, write or
// close of the pipe waits too, even a nonblocking one. So a stream may be held up for as long as
// the command lives, and nothing else may depend on it.
import clock { Timer }
import cores
import exec { Stream }
import net
import tasks
import ./board { Board, InputNews, OutputNews, Received, Thread }
import ./child { Program }
import ./feeder { Feeder }
import ./handover
import ./pipes { Pipe }
import ./progress { Progress }
import ./readers { ErrorReader, OutputReader }
import ./schedule { Step }
import ./subject { CannotTest, Sample, SharedAnswer }
import ./watchdog

const longest_wait = 2ms
const quick_looks = 200  // They take about as long as the shortest sleep.

pub type Job =
  | feed(sample: Sample, steps: List<Step>)
  | read_output(steps: List<Step>, answer: SharedAnswer?, max_bytes: Size)
  | read_errors
  | run_command

fn Job.thread(self) -> Thread {
  match self {
    :feed(_, _) => :feeder
    :read_output(_, _, _) => :output_reader
    :read_errors => :error_reader
    :run_command => :holder
  }
}

locked port Threads = cores.Crew<Job>

default Threads = cores.Crew<Job>.new()

// Jobs can be started during `body`, and `program` is the command that they run. Only main's own
// task can call this.
pub inline fn with_threads<R: Copy + Owned, E: Copy>(
  program: Program,
  body: concurrent fn() -> R fails E,
) -> R {
  cores.with_threads(Threads, body, job => serve(job, program))
}

pub fn start(take job: Job) {
  thread = job.thread()
  if Threads.start(job) { return }
  Board.sign_off(thread, CannotTest { reason: "can't start a thread" })
}

fn serve(job: Job, program: Program) {
  // A stream never asks to wait, and only the sample and the filler go into the pipes.
  claim Net.read never called and Net.write never called
  claim never uses Net.write except [
    Feeder.advance,
    Feeder.offer_more,
    OutputReader.open,
    handover.Handover.pack,
  ]

  claim before feed(fed, given) {
    job is :feed(sample, steps) and fed == sample.value and given == steps
  }

  claim before read_output(given, expected, limit) {
    job is :read_output(steps, answer, max_bytes)
      and given == steps
      and expected == (answer?.output else [])
      and limit == max_bytes
  }

  claim before Board.post_received(posted) { read_output returned posted }
  claim Board.sign_off.calls.size == 1

  match job {
    :feed(sample, steps) => feed(sample, steps)
    :read_output(steps, answer, max_bytes) =>
      Board.post_received(read_output(steps, answer?.output else [], max_bytes))
    :read_errors => read_errors()
    :run_command => child.run(program)
  } catch e {
    return Board.sign_off(job.thread(), e)
  }

  Board.sign_off(job.thread(), none)
}

fn feed(sample: [u8], steps: [Step]) {
  claim before Feeder.open(given) { given == steps }
  claim before Feeder.advance(_, fed) { fed == sample }
  claim before Feeder.offer_more(_, fed, _) { fed == sample }
  claim before Board.post_input(news) { last tend_input returned news }

  var feeder = Feeder.open(steps)

  // What's due at once is done before the command starts, so that the two can't race.
  Board.post_input(tend_input(edit feeder, sample))
  handover.send(:input, feeder.pipe.read_end)
  while not feeder.is_closed and board.needs_pipes() {
    wait_for_read(feeder.pipe, Clock.monotonic() - feeder.busy_until)
    Board.post_input(tend_input(edit feeder, sample))
  }

  wait_to_close()
}

fn tend_input(edit feeder: Feeder, sample: [u8]) -> InputNews {
  claim if succeeds {
    result.busy_until == feeder.busy_until
      and result.stops_read == feeder.stops_read
      and result.is_spent == (feeder.is_closed or Feeder.offer_more returned false)
  }

  // The cuts are only given up if the watcher found the command overdue, and it's read nothing
  // since.
  claim before Feeder.offer_more(offering, _, _) {
    last Board.orders returned orders and orders.overdue_at == offering.busy_until
  }

  now = Clock.monotonic()
  feeder.advance(sample, now)
  is_overdue = Board.orders().overdue_at == feeder.busy_until and now > feeder.busy_until
  has_run_out = is_overdue and not feeder.offer_more(sample, now)
  InputNews {
    busy_until: feeder.busy_until,
    stops_read: feeder.stops_read,
    is_spent: has_run_out or feeder.is_closed,
  }
}

// Stops reading once it has more than `max_bytes`.
fn read_output(steps: [Step], answer: [u8], max_bytes: Size) -> Received {
  claim before OutputReader.open(given) { given == steps }
  claim before Progress.note(_, _, expected, _) { expected == answer }
  claim before Board.post_output(news) { last tend_output returned news }

  // It returns all that the reader took, and a hang-up only if the schedule has it.
  claim if succeeds {
    last tend_output(reader, _, _) returned _
      and result.output == reader.received
      and result.reader_left == reader.has_left()
  }

  claim if succeeds and result.reader_left { steps.has(:hang_up(result.output.size)) }

  var reader = OutputReader.open(steps), progress = Progress { at: Clock.monotonic() }
  Board.post_output(tend_output(edit reader, edit progress, answer))
  hand_over_write_end(:output, reader.pipe)
  while not reader.is_finished() and reader.received.size <= max_bytes and board.needs_pipes() {
    Board.post_output(tend_output(edit reader, edit progress, answer))
    if reader.wants_input(Clock.monotonic()) {
      wait_for_bytes(reader.pipe)
    } else if not reader.is_finished() {
      _ = Timer.sleep(min(reader.busy_until - Clock.monotonic(), longest_wait))
    }
  }

  wait_to_close()
  Received { reader_left: reader.has_left(), output: reader.received }
}

fn tend_output(edit reader: OutputReader, edit progress: Progress, answer: [u8]) -> OutputNews {
  claim before OutputReader.advance(_, _, has_exited) {
    last Board.news returned news and has_exited == (news.exit is not none)
  }

  claim reader.hang_up_at is none or reader.hang_up_at == old reader.hang_up_at

  // All of the output has been compared with the answer.
  claim before Progress.note(_, _, _, now) { last Clock.monotonic() returned now }
  claim if succeeds {
    (last Progress.note(_, output, _, _) returned _ and output == reader.received)
      and result.busy_until == max(reader.busy_until, progress.at)
      and result.size == reader.received.size
      and result.is_finished == reader.is_finished()
  }

  now = Clock.monotonic()
  reader.advance(now, command_has_exited: Board.news().exit is not none)

  // Only the right output counts as progress, or a command that prints forever would never be
  // stopped. The read may have been held up, so the clock is read again.
  progress.note(reader.received, answer, Clock.monotonic())
  OutputNews {
    busy_until: max(reader.busy_until, progress.at),
    looked_at: now,
    size: reader.received.size,
    is_finished: reader.is_finished(),
  }
}

// Reads until the stream ends, or until the time that the watcher gives when the run ends.
fn read_errors() {
  // The harm: it stops while a complaint could still count.
  claim before Board.post_error_tail(_) {
    (last ErrorReader.advance(reader) returned _ and not reader.is_reading)
      or last board.needs_pipes returned false
      or (last Board.orders returned orders
        and orders.complaint_deadline is some(end)
        and any Clock.monotonic() returned now { now >= end })
  }

  var reader = ErrorReader.open()
  hand_over_write_end(:error, reader.pipe)
  loop {
    is_last_look = Board.orders().complaint_deadline is some(end) and Clock.monotonic() >= end
    reader.advance()
    if is_last_look or not reader.is_reading or not board.needs_pipes() { break }
    wait_for_bytes(reader.pipe)
  }

  Board.post_error_tail(copy reader.tail())
  wait_to_close()
}

// The pipe doesn't end while the tester has its writing end. Only the last copy's close takes the
// lock, so this one outlasts the start's, unless that's held up anyway.
fn hand_over_write_end(stream: Stream, pipe: Pipe) {
  handover.send(stream, pipe.write_end)
  _ = board.wait_until(watchdog.time_to_answer, () => {
    Board.news().launch is :started or Board.orders().phase is not :running
  })

  Net.close(pipe.write_end)
}

// Nothing announces that a pipe has been emptied, so this looks again soon after a write, and less
// often as time passes. `tasks.sleep` would round that up to a millisecond.
fn wait_for_read(pipe: Pipe, idle: Duration) {
  // A fast command takes less time than the shortest sleep does.
  if 0s <= idle < 50us {
    for _ in 0..quick_looks {
      if not pipe.has_unread_bytes() { return }
    }
  }

  _ = Timer.sleep((idle.abs() / 4).clamp(10us, longest_wait))
}

fn wait_for_bytes(pipe: Pipe) {
  targets: List<exec.Awaited> = [:readable(pipe.read_end.id())]
  if tasks.limit_waits(longest_wait, () => Exec.wait_for_any(targets)) is :unknown {
    _ = Timer.sleep(longest_wait)
  }
}

// A stream's pipe closes when its function returns, so each waits here first (see `board.Phase`).
// Unlike its loop, this wait goes on after an interruption, while the command is being killed.
fn wait_to_close() {
  _ = as_cleanup(() => board.wait_until(test: () => not Board.orders().phase.needs_pipes))
}
