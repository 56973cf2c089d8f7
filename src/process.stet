// Runs the real command. Linux may hold up any call on one of its pipes, so a run has five threads:
// - The watcher, in this file, keeps the time limit, and never touches a pipe.
// - The holder (child.stet) starts the command, and waits for it to exit.
// - The feeder, the output reader and the error reader (streams.stet) each serve one stream.
//
// They pass orders and news by board.stet, and pipes by handover.stet. A run goes in this order:
// 1. The watcher clears the board, and starts the other four (`run_once`).
// 2. Each stream's thread makes its pipe, and sends the command's end of it to the holder. The
//    feeder and the output reader first do the steps that are due at once.
// 3. The holder starts the command, and the watcher starts its clock. The readers then close their
//    copies of the command's ends, so that those streams can end.
// 4. The streams are served until the command has exited and its output has ended, or it has hung
//    or printed too much (`wait_for_ending`).
// 5. The watcher gives the error reader a deadline, and waits for what it has read (`watch`).
// 6. The phase becomes `stopping` (`end_run`). The holder drops the command, which kills it, and
//    the watcher kills what it left behind. That frees any thread that's held up by a pipe.
// 7. The phase becomes `over`. The streams' threads close their pipes and sign off, and the watcher
//    takes the output.
import exec
import net
import tasks
import ./board { Board, News, Thread }
import ./handover
import ./leftovers { Bystanders }
import ./schedule { Step }
import ./streams
import ./subject { CannotTest, Limits, Sample, SharedAnswer, Subject }
import ./verdict { Ending, Run }
import ./watchdog { Watchdog }

// A slow start may not have made the command yet, so it's looked for again, for 5 s in all.
const max_rescues = 20

pub type Process {}

pub fn Process.new() -> Process {
  leftovers.adopt()
  Process {}
}

// It runs the program of the `streams.with_threads` that it's called inside.
pub Process is Subject {
  fn run(
    self,
    sample: Sample,
    steps: [Step],
    limits: Limits,
    answer: SharedAnswer?,
  ) -> Subject.run {
    // The record is that of one run, made just as it was asked for.
    claim run_once.calls.size <= 1
    claim before run_once(fed, asked, given, expected) {
      fed == sample and asked == steps and given == limits and expected == answer
    }

    claim if result is :finished(record) { run_once returned record }

    (:finished(run_once(sample, steps, limits, answer))) catch e { :failed(e.reason) }
  }
}

data Outcome { ending: Ending, elapsed: Duration }

fn run_once(sample: Sample, steps: [Step], limits: Limits, answer: SharedAnswer?) -> Run {
  // Any of these on one of the command's pipes is how a tester would deadlock.
  claim Net.read never called and Net.read_some never called
  claim Net.write never called and Net.write_some never called and Net.close never called
  claim exec.start never called

  // The streams are served by this schedule, sample and answer.
  claim before streams.start(job) {
    match job {
      :feed(fed, given) => fed == sample and given == steps
      :read_output(given, expected, max_bytes) =>
        given == steps and expected == answer and max_bytes == limits.output_bytes
      :read_errors | :run_command => true
    }
  }

  claim before wait_for_ending(given, _) { given == limits }

  // However a run ends, what it left behind is killed, and what was there before it is spared.
  claim after watch(_) returned _ { leftovers.kill called }
  claim after watch(_) failed _ { leftovers.kill called }
  claim if succeeds { leftovers.kill returned _ }
  claim before leftovers.bystanders() { watch never called }
  claim before leftovers.kill(spared) { leftovers.bystanders returned spared }

  // The record has the command's own ending, and a hang-up only if the schedule has it.
  claim if succeeds { wait_for_ending returned result.ending }
  claim if succeeds {
    match result.ending {
      :exited(_) | :killed(_) => any Board.news() returned news { news.exit == result.ending }
      :overflowed => any Board.news() returned news {
        news.output is some(read) and read.size > limits.output_bytes
      }
      :hung => true
    }
  }

  claim if succeeds and result.reader_left { steps.has(:hang_up(result.output.size)) }

  // Its output is what the reader posted, and isn't taken until the reader has ended.
  claim before Board.take_received() {
    any Board.news() returned news { news.signed_off.has(:output_reader) }
  }

  claim if succeeds {
    any Board.take_received() returned posted {
      result.output == posted.output and result.reader_left == posted.reader_left
    }
  }

  claim if succeeds {
    last Board.news returned news and news.error_tail == result.error_tail
  }

  bystanders = leftovers.bystanders()
  Board.clear()
  handover.clear()
  streams.start(:feed(sample, copy steps))
  streams.start(:read_output(copy steps, answer, limits.output_bytes))
  streams.start(:read_errors)
  streams.start(:run_command)
  outcome = watch(limits) catch e {
    end_run(bystanders)
    fail e
  }

  end_run(bystanders)
  received = Board.take_received()
  if received.reader_left and not steps.has(:hang_up(received.output.size)) {
    panic("what's received is this run's")
  }

  Run {
    reader_left: received.reader_left,
    output: received.output,
    ending: outcome.ending,
    error_tail: Board.news().error_tail else panic("standard error has been read"),
    elapsed: outcome.elapsed,
  }
}

// Only killing all of the command's processes is sure to free a thread that they hold up.
fn end_run(bystanders: Bystanders) {
  // The harm: the other threads are left waiting, and the tester with them.
  claim Board.set_phase(:over) called

  Board.set_phase(:stopping)
  for _ in 0..max_rescues {
    if has_let_go() { break }
    leftovers.kill_held(bystanders)
  }

  // Dropping the child has killed it, but not what it left behind if it exited by itself.
  leftovers.kill(bystanders) catch e {
    Board.set_phase(:over)
    fail e
  }

  Board.set_phase(:over)
  wait_for_news(news => Thread.all.all(thread => news.signed_off.has(thread)))
}

fn has_let_go() -> Bool {
  as_cleanup(() => {
    board.wait_until(watchdog.time_to_answer, () => Board.news().signed_off.has(:holder))
  })
}

// Fails if a thread has failed, or if the run is interrupted first.
fn wait_for_news(is_awaited: nonblocking fn(News) -> Bool) {
  _ = board.wait_until(test: () => {
    latest = Board.news()
    is_awaited(latest) or latest.failure is not none
  })

  news = Board.news()
  if news.failure is some(failure) { fail failure }
  if not is_awaited(news) { fail interruption() }
}

// Returns once the run has ended, and standard error has been read.
fn watch(limits: Limits) -> Outcome {
  // After a nonzero exit, standard error is read for just the wait that's given. That's not part of
  // the run's length.
  claim before Board.set_complaint_deadline(end) {
    last wait_for_ending returned ending
      and last Clock.monotonic() returned now
      and end
        == now + if ending is :exited(code) and code != 0 { limits.complaint_wait } else { 0s }
  }

  claim before Watchdog.elapsed(_, _) { Board.set_complaint_deadline never called }
  claim if succeeds {
    Board.set_complaint_deadline called and Watchdog.elapsed returned result.elapsed
  }

  wait_for_news(news => news.launch is not :preparing)
  var timer = Watchdog { last_look: Clock.monotonic() }
  ending = wait_for_ending(limits, edit timer)
  elapsed = timer.elapsed(Clock.monotonic())

  wait = if ending is :exited(code) and code != 0 { limits.complaint_wait } else { 0s }
  Board.set_complaint_deadline(Clock.monotonic() + wait)
  _ = board.wait_until(wait + watchdog.time_to_answer, () => Board.news().error_tail is not none)
  Outcome { ending, elapsed }
}

// Waits until the command has exited and its output has ended, or it has to be stopped.
fn wait_for_ending(limits: Limits, edit timer: Watchdog) -> Ending {
  // A run is only over once the command has exited and its output has ended.
  claim if succeeds and result is :exited(_) | :killed(_) {
    last Board.news returned news and news.output is some(read) and read.is_finished
  }

  // It has only hung if the time limit has passed since the last input, pause, stall or right
  // output. If the command could still be offered more, it has passed twice.
  claim if succeeds and result is :hung {
    last Clock.monotonic() returned now
      and last Board.news returned news
      and news.input is some(fed)
      and news.output is some(read)
      and now - max(fed.busy_until, read.busy_until)
        >= limits.time_after(fed.stops_read) * if fed.is_spent { 1 } else { 2 }
  }

  // Until the limit, the schedule's cuts hold.
  claim before Board.set_overdue(overdue) {
    overdue is none
      or (last Clock.monotonic() returned now
        and last Board.news returned news
        and news.input is some(fed)
        and overdue == fed.busy_until
        and now - fed.busy_until >= limits.time_after(fed.stops_read))
  }

  // The harm: it goes on waiting for a stream that the command holds up.
  claim before board.wait_until(_, _) {
    last Watchdog.look returned idle
      and last Board.news returned news
      and news.input is some(fed)
      and idle < limits.time_after(fed.stops_read) * (if fed.is_spent { 1 } else { 2 }) + 250ms
  }

  while tasks.yield_now() {
    now = Clock.monotonic()
    news = Board.news()
    input = news.input else panic("a stream posts news before it sends its pipe")
    output = news.output else panic("a stream posts news before it sends its pipe")
    if news.failure is some(failure) { fail failure }
    if output.size > limits.output_bytes { return :overflowed }
    if news.exit is some(exit) and output.is_finished { return exit }

    // The tester's own delays don't count against the command.
    busy_until = max(input.busy_until, output.busy_until)
    idle = timer.look(now, busy_until)
    limit = limits.time_after(input.stops_read)
    has_seen_output = output.is_finished or output.looked_at - busy_until >= limit
    if idle >= watchdog.patience(limit, input.is_spent, has_seen_output) { return :hung }
    Board.set_overdue(if idle >= limit { input.busy_until } else { none })

    _ = board.wait_until(1ms, () => Board.news().exit != news.exit)
  }

  fail interruption()
}

fn interruption() -> CannotTest { CannotTest { reason: "interrupted" } }
