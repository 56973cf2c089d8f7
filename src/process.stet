// Runs the real command. One loop serves its three pipes, and never waits on any one of them.
import clock { Timer }
import exec
import net
import system
import tasks
import ./feeder { Feeder }
import ./leftovers
import ./progress { Progress }
import ./readers { ErrorReader, OutputReader }
import ./schedule { Step }
import ./subject { CannotTest, Limits, Sample, SharedAnswer, Subject }
import ./verdict { Ending, Run }
import ./watchdog { Watchdog }

pub type Process { command: Command, name: Text }

pub fn Process.new(program: Setting, arguments: [Text]) -> Process {
  leftovers.adopt()
  Process { command: exec.any_program(program, arguments), name: "{program}" }
}

pub Process is Subject {
  fn run(
    self,
    sample: Sample,
    steps: [Step],
    limits: Limits,
    answer: SharedAnswer?,
  ) -> Subject.run {
    // The record is that of one run, made just as it was asked for.
    claim Process.run_once.calls.size <= 1
    claim before Process.run_once(_, fed, asked, given, expected) {
      fed == sample and asked == steps and given == limits and expected == answer
    }

    claim if result is :finished(record) { Process.run_once returned record }

    // However a run ends, what it left behind is killed, and what was there before it is spared.
    claim after Process.run_once(_) returned _ { leftovers.kill called }
    claim after Process.run_once(_) failed _ { leftovers.kill called }
    claim if result is :finished(_) { leftovers.kill returned _ }
    claim before leftovers.bystanders() { Process.run_once never called }
    claim before leftovers.kill(spared) { leftovers.bystanders returned spared }

    bystanders = leftovers.bystanders() catch e { return :failed(e.reason) }
    outcome: Subject.run = (:finished(@run_once(sample, steps, limits, answer))) catch e {
      :failed(e.reason)
    }

    // Dropping the child has killed it, but not what it left behind if it exited by itself.
    leftovers.kill(bystanders) catch e { return :failed(e.reason) }
    outcome
  }
}

type Streams {
  input: Feeder,
  output: OutputReader,
  errors: ErrorReader,
  progress: Progress,
  timer: Watchdog,
}

fn Process.run_once(
  self,
  sample: Sample,
  steps: [Step],
  limits: Limits,
  answer: SharedAnswer?,
) -> Run {
  // A blocking read or write is how a tester would deadlock.
  claim Net.read never called and Net.write never called
  claim before exec.wait_for_end(_) { last Exec.has_ended returned true }

  // The pipes are set up by this schedule, and only the sample and the filler go into them.
  claim before Feeder.open(given) { given == steps }
  claim before OutputReader.open(given) { given == steps }
  claim before Feeder.advance(_, fed) { fed == sample.value }
  claim before Streams.serve(_, _, fed, given, expected) {
    fed == sample.value and given == limits and expected == (answer?.output else [])
  }

  claim never uses Net.write except [Feeder.advance, OutputReader.open]

  // The record has the command's own ending, and a hang-up only if the schedule has it.
  claim if succeeds { Streams.serve returned result.ending }
  claim if succeeds {
    match result.ending {
      :exited(code) => exec.wait_for_end returned :exited(code)
      :killed(signal) => exec.wait_for_end returned :killed(signal)
      :overflowed => result.output.size > limits.output_bytes
      :hung => true
    }
  }

  claim if succeeds and result.reader_left { steps.has(:hang_up(result.output.size)) }

  // Its output is all that the reader took, until the output ended or the reader left.
  claim if succeeds {
    any Streams.serve(served) returned _ {
      result.output == served.output.received and result.reader_left == served.output.has_left()
    }
  }

  var streams = Streams {
    input: Feeder.open(steps),
    output: OutputReader.open(steps),
    errors: ErrorReader.open(),
    progress: Progress { at: Clock.monotonic() },
    timer: Watchdog { last_look: Clock.monotonic() },
  }

  // What's due at once is done before the command starts, so that the two can't race.
  started_at = Clock.monotonic()
  streams.input.advance(sample, started_at)
  streams.output.advance(started_at, command_has_exited: false)
  child = @start(streams)
  ending = streams.serve(child, sample, limits, answer?.output else [])

  Run {
    output: streams.output.received,
    ending,
    reader_left: streams.output.has_left(),
    error_tail: copy streams.errors.tail(),
    elapsed: streams.timer.elapsed(Clock.monotonic()),
  }
}

fn Process.start(self, streams: Streams) -> exec.Child {
  options = exec.Start {
    input: :conn(streams.input.pipe.read_end.id()),
    output: :conn(streams.output.pipe.write_end.id()),
    error: :conn(streams.errors.pipe.write_end.id()),
    // As in a shell's pipeline, a process that the command leaves behind may finish the answer.
    group: :tree_until_exit,
  }

  child = match exec.start(@command, options) {
    :started(started) => started
    :not_runnable => fail CannotTest { reason: "can't run {@name}: it isn't a program" }
    :failed(cause) => fail CannotTest { reason: "can't run {@name}: {cause}" }
  }

  // The command has its own copies, and the pipes don't end while these are open.
  Net.close(streams.output.pipe.write_end)
  Net.close(streams.errors.pipe.write_end)
  child
}

// Serves the pipes until the command has exited and its output has ended, or it has to be stopped.
fn Streams.serve(
  edit self,
  child: exec.Child,
  sample: [u8],
  limits: Limits,
  answer: [u8],
) -> Ending {
  // A run is only over once the command has exited and its output has ended.
  claim if succeeds and result is :exited(_) | :killed(_) { @output.is_finished() }

  // The reader is told if the command has exited, so that it doesn't leave one that has.
  claim before OutputReader.advance(_, _, has_exited) { last Exec.has_ended returned has_exited }
  claim @output.hang_up_at is none or @output.hang_up_at == old @output.hang_up_at

  // It has only hung if the time limit has passed since the last input, pause, stall or right
  // output, and the command can't be offered more.
  claim if succeeds and result is :hung {
    any Clock.monotonic() returned now {
      limit = limits.time_after(@input.stops_read)
      now - @input.busy_until >= limit
        and now - @output.busy_until >= limit
        and now - @progress.at >= limit
    }
  }

  claim if succeeds and result is :hung { last Feeder.offer_more returned false }

  // By then all of its output has been compared with the answer.
  claim before Progress.note(_, _, expected, now) {
    expected == answer and last Clock.monotonic() returned now
  }

  claim if succeeds and result is :hung {
    last Progress.note(_, output, _, _) returned _ and output == @output.received
  }

  // Until then, the schedule's cuts hold.
  claim before Feeder.offer_more(feeder, _, now) {
    now - feeder.busy_until >= limits.time_after(feeder.stops_read)
  }

  // Once the time is up, it only goes on waiting if the command was given another chance.
  claim before Streams.wait_for_output(waiting) {
    (last Watchdog.look returned idle and idle < limits.time_after(waiting.input.stops_read))
      or last Feeder.offer_more returned true
  }

  while tasks.yield_now() {
    now = Clock.monotonic()
    has_exited = Exec.has_ended(child)
    @output.advance(now, has_exited)
    @errors.advance()
    @input.advance(sample, now)

    if @output.received.size > limits.output_bytes { return :overflowed }
    if has_exited and @output.is_finished() { return ending_of(child) }

    // The tester's own delays don't count against the command. Only the right output counts as
    // progress, or a command that prints forever would never be stopped.
    @progress.note(@output.received, answer, now)
    idle = @timer.look(now, max(max(@input.busy_until, @output.busy_until), @progress.at))
    is_overdue = idle >= limits.time_after(@input.stops_read)
    if is_overdue and not @input.offer_more(sample, now) { return :hung }

    // Nothing announces that a pipe has been emptied, so the loop looks again soon after a write,
    // and less often as time passes. That's how it notices an exit too, since a wait for the child
    // would return at once, again and again, if the child had been suspended.
    @wait_for_output(now, (idle.abs() / 4).clamp(10us, 2ms))
  }

  fail CannotTest { reason: "interrupted" }
}

fn Streams.wait_for_output(self, now: MonotonicTime, longest: Duration) {
  var targets = List<exec.Awaited>()
  if @output.wants_input(now) { targets.push(:readable(@output.pipe.read_end.id())) }
  if @errors.is_reading { targets.push(:readable(@errors.pipe.read_end.id())) }

  // A time limit or `tasks.sleep` would round the wait up to a millisecond.
  if targets.is_empty()
      or tasks.cancel_when(() => Exec.wait_for_any(targets), () => { _ = Timer.sleep(longest) })
        is :unknown {
    _ = Timer.sleep(longest)
  }
}

fn ending_of(child: exec.Child) -> Ending {
  match exec.wait_for_end(child) {
    :exited(code) => :exited(code)
    :killed(signal) => :killed(signal)
    :timed_out => fail CannotTest { reason: "interrupted" }
    :gone => panic("a child is only waited for once")
  }
}
