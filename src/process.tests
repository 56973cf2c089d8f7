// These run scripted commands on fake pipes, in simulated time.
import exec { FakeExec, FakeStreams, Orphan, Script, ScriptStep, Scripts }
import sim
import ./bench { Bench, Failure }
import ./child { Program }
import ./fakes { DirectHandover, bench_with_answer, sample_of, small_limits }
import ./handover { Handover }

with Exec, Scripts = FakeExec.new(), Net = FakeStreams.new(), Handover = DirectHandover {}

fn filter() -> Program { Program.new("filter", []) }

fn run_script(script: List<ScriptStep>, steps: [Step] = [], sample: Str = "a\nb\n") -> Run {
  Exec.register("filter", Script { steps: script })
  leftovers.adopt()
  streams.with_threads(filter(), () => run_once(sample_of(sample), steps, small_limits, none))
}

// A scripted command takes its input at once. This makes each write look unread for a while, and
// for an hour if it has a "!".
type SlowReader { delay: Duration }

type LastWrite { unread_until: MonotonicTime? = none }

fn LastWrite.hold(edit self, until: MonotonicTime) { @unread_until = until }
fn LastWrite.is_held(self, now: MonotonicTime) -> Bool { @unread_until is some(end) and now < end }

locked port Unread = LastWrite { hold, is_held }

with Unread = LastWrite {}

SlowReader is Net {
  forward listen,
    listen_as,
    accept,
    connect,
    connect_public,
    read,
    write,
    write_pieces,
    write_counted,
    read_some,
    wait_for_any,
    wait_for_close,
    bytes_written,
    unacked_bytes,
    peer_key,
    cancel_on_close,
    shutdown,
    cancel_holder,
    close,
    reset_on_close,
    is_open,
    keep_open,
    attach_to_task

  fn write_some(self, c: net.Conn, bytes: [u8]) -> Net.write_some {
    is_filler = bytes.has(0)  // That goes into the output pipe, before or after the input's write.
    if not is_filler {
      Unread.hold(Clock.monotonic() + if bytes.has('!') { 1h } else { @delay })
    }

    Net.write_some(c, bytes)
  }

  fn peek(self, _c: net.Conn) -> Net.peek {
    if Unread.is_held(Clock.monotonic()) { :has_input } else { :quiet }
  }
}

fn run_slow_reader(script: List<ScriptStep>, steps: [Step], delay: Duration) -> Run {
  with Net = SlowReader { delay } { run_script(script, steps) }
}

// The loop looks every 2 ms, so it may notice things that much later.
fn Run.took(self, time: Duration) -> Bool { time <= @elapsed <= time + 10ms }

test "a command has just the time limit to finish" {
  in_time = run_script([:read_to_end, :sleep(990ms), :stdout("done")])
  expect in_time.ending == :exited(0) and in_time.output == "done"

  late = run_script([:read_to_end, :sleep(1010ms), :stdout("done")])
  expect late.ending == :hung and late.took(1s)
}

test "in a calm run, printing doesn't put off a hang" {
  printing: ScriptStep = each(:stdout("."), :stderr("."))
  run = run_script(List.filled(20, printing).flat_map(step => [step, :sleep(300ms)]))
  expect run.ending == :hung and run.took(1s)
}

fn Bench.attempt_process(self, steps: [Step]) -> Failure? {
  streams.with_threads(filter(), () => with Subject = Process.new() { @attempt(steps) })
}

// An awkward run, whose time limit is 2 s.
fn attempt_script(script: List<ScriptStep>, calm_output: Str) -> Failure? {
  rig = bench_with_answer(calm_output)
  Exec.register("filter", Script { steps: script })
  rig.attempt_process([:cut(1)])
}

type Gap = Int where 0 <= it <= 1990

// Reads its input, and then prints an x after each of the gaps.
fn trickle(gaps: [Gap]) -> List<ScriptStep> {
  var script: List<ScriptStep> = [:read_to_end]
  for ms in gaps { script.append([:sleep(Duration.from_ms(ms)), :stdout("x")]) }
  script
}

test "a command that keeps printing more of the calm answer passes" (gaps: [Gap; 3]) {
  sim.set_max_delay(0ms)
  expect attempt_script(trickle(gaps), "xxx") is none
}

test "once it stops doing so it has just the time limit, whatever else it prints" (gaps: [Gap; 2]) {
  sim.set_max_delay(0ms)
  (calm_output, printing): (Str, ScriptStep) =
    each(("xx", :stdout("x")), ("xxabc", :stdout("b")), ("xxabc", :stderr("a")))
  noise = List.filled(20, printing).flat_map(step => [:sleep(300ms), step])
  failure = attempt_script(trickle(gaps) + noise, calm_output) else panic("it passed")
  expect failure.fault == :hung and failure.run.took(Duration.from_ms(gaps[0] + gaps[1]) + 2s)
}

// Tries a command that reads its input up to the first "!", and is silent for `work` before it
// prints "done".
fn Bench.attempt_silent(self, steps: [Step], work: Duration) -> Failure? {
  sim.set_max_delay(0ms)
  Exec.register("filter", Script { steps: [:read_to_end, :sleep(work), :stdout("done")] })
  with Net = SlowReader { delay: 0s } { @attempt_process(steps) }
}

fn a_byte_at_a_time(cuts: Int) -> List<Step> { List.filled_by(cuts, at => Step.cut(at + 1)) }

type CalmMillis = Int where 50 <= it <= 150
type CutCount = Int where 0 <= it <= 200

test "by default, a command may need a calm run's time for each cut that it has read" (
  ms: CalmMillis,
  cuts: CutCount,
) {
  calm_run = Duration.from_ms(ms)
  rig = bench_with_answer("done", calm_run, sample: "a".repeat(cuts + 1))
  work = calm_run * (cuts + 1)
  expect rig.attempt_silent(a_byte_at_a_time(cuts), work) is none
}

type Place = Int where 0 <= it <= 6
type StepKind = cut | pause | stall | clog | hang_up
type Schedule = List<(StepKind, Place)> where it.size <= 12

fn steps_of(drawn: Schedule) -> List<Step> {
  drawn.map(((kind, at)) => match kind {
    :cut => Step.cut(at)
    :pause => Step.pause(at, 1)
    :stall => Step.stall(at, 1)
    :clog => Step.clog(at, 1)
    :hang_up => Step.hang_up(at)
  })
}

test "a hang is found at a limit that only the cuts and pauses that were read add to" (
  drawn: Schedule,
  bytes_read: Place,
  ms: CalmMillis,
) {
  timeout: Duration? = each(none, 1s)
  calm_run = Duration.from_ms(ms)
  places = drawn.filter_map(((kind, at)) => if kind is :cut | :pause { at } else { none })
  limit = timeout else (2s + calm_run * (10 + places.count(at => 0 < at <= bytes_read)))

  // A command that leaves a fragment unread gets the same limit again, once the rest is given up.
  due = if places.any(at => at > bytes_read) { limit * 2 } else { limit }

  sample = "a".repeat(bytes_read).pad_end(6, '!')
  failure = bench_with_answer("done", calm_run, timeout, sample).attempt_silent(steps_of(drawn), 1h)
    else panic("it passed")

  // The schedule's own waits add a little, but less than a calm run would.
  expect failure.fault == :hung and due <= failure.run.elapsed < due + 25ms
}

test "the limit grows by 30 s at most" {
  (cuts, growth) = each((42, 29.4s), (43, 30s), (2048, 30s))
  rig = bench_with_answer("done", 700ms, sample: "a".repeat(cuts))
  failure = rig.attempt_silent(a_byte_at_a_time(cuts), 1h) else panic("it passed")
  expect failure.fault == :hung and failure.run.took(2s + 7s + growth)
}

test "each fragment that's read restarts the time limit" {
  sim.set_max_delay(0ms)
  run = run_slow_reader([:read_to_end], [:cut(1), :cut(2), :cut(3)], 900ms)
  expect run.ending == :exited(0) and run.took(2700ms)
}

test "the tester's own waits don't count, and a hang after one is still noticed" {
  sim.set_max_delay(0ms)
  step: Step = each(:pause(2, 3000), :pause(4, 3000), :stall(1, 3000), :clog(4096, 3000))
  expect run_script([:stdout("ab"), :read_to_end], [step]).ending == :exited(0)

  stuck = run_script([:stdout("ab"), :read_to_end, :sleep(1h)], [step])
  expect stuck.ending == :hung and stuck.took(4s)
}

test "a command that leaves a fragment unread gets the time limit once more" {
  steps: List<Step> = [:cut(1), :cut(2), :cut(3)]
  expect run_slow_reader([:read_to_end, :sleep(990ms)], steps, 1h).ending == :exited(0)

  stuck = run_slow_reader([:sleep(1h)], steps, 1h)
  expect stuck.ending == :hung and stuck.took(2s)
}

test "a command that never reads a large sample has hung" {
  stuck = run_script([:sleep(1h)], sample: "line\n".repeat(50_000))
  expect stuck.ending == :hung and stuck.took(2s)
}

test "a command is stopped once it has printed more than the limit" {
  expect run_script([:stdout("x".repeat(100))]).ending == :exited(0)
  expect run_script([:stdout("x".repeat(101)), :sleep(1h)]).ending == :overflowed
}

test "a process that was there before the run is left alone, however the run ends" (
  others: List<Bool>,
) {
  before = List.filled_by(others.size, at => Orphan { pid: 9000 + at, is_running: others[at] })
  Exec.orphans = before
  script: List<ScriptStep> = each([:read_to_end], [:sleep(1h)], [:stdout("x".repeat(101))])
  Exec.register("filter", Script { steps: script })
  _ = streams.with_threads(filter(), () => with Subject = Process.new() {
    subject.run(sample_of("a\n"), [], Limits { ..small_limits, time: 10ms })
  })

  expect Exec.orphans.filter(other => other.is_running) == before.filter(other => other.is_running)
}

// The tester's own clock, which jumps once, as it does if the tester is suspended.
type Suspended { at: MonotonicTime, length: Duration }

Suspended is Clock {
  forward now, monotonic_micros

  fn monotonic(self) -> MonotonicTime {
    now = Clock.monotonic()
    if now < @at { now } else { now + @length }
  }
}

type Instant = Int where 1 <= it <= 500

test "a suspension adds at most 100 ms to a run, whenever it comes" (ms: Instant, seconds: u16) {
  at = Clock.monotonic() + Duration.from_ms(ms)
  with Clock = Suspended { at, length: Duration.from_seconds(seconds) } {
    run = run_script([:read_to_end, :sleep(500ms)])
    expect run.ending == :exited(0) and 500ms <= run.elapsed <= 610ms
  }
}
