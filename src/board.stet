// All that the threads of a run tell each other. One of them watches the run, one holds the
// command, and each of the others serves one of its streams.
import tasks
import ./subject { CannotTest }

// The threads that the watcher starts for each run.
pub type Thread = feeder | output_reader | error_reader | holder

// Once a run is `over`, its processes are gone.
pub type Phase = running | stopping | over

// How far the command's own thread has got.
pub type Launch = preparing | starting | started

pub type OwnEnding = exited(code: Int) | killed(signal: Int)

pub data InputNews {
  busy_until: MonotonicTime,  // when it last made progress, or when its pause ends
  stops_read: Size = 0,
  is_spent: Bool = false,  // whether the command can't be offered more
}

pub data OutputNews {
  busy_until: MonotonicTime,  // when it last got more of the answer, stalled or hung up
  looked_at: MonotonicTime,
  size: Size = 0,
  is_finished: Bool = false,
}

pub data Received { output: List<u8> = [], reader_left: Bool = false }

type Notices {
  // From the watcher.
  current_phase: Phase = :running,
  overdue_at: MonotonicTime? = none,  // the input's `busy_until`, if the command is overdue
  errors_end_at: MonotonicTime? = none,
  // From the others.
  current_launch: Launch = :preparing,
  command_ending: OwnEnding? = none,
  input_news: InputNews? = none,
  output_news: OutputNews? = none,
  received: Received = Received {},
  errors: List<u8>? = none,
  first_failure: CannotTest? = none,
  ended: List<Thread> = [],
}

pub locked port Board = Notices {
  clear,
  enter,
  phase,
  set_overdue,
  overdue,
  end_errors,
  errors_end,
  post_launch,
  launch,
  post_ending,
  ending,
  post_input,
  input,
  post_output,
  output,
  post_received,
  take_received,
  post_error_tail,
  error_tail,
  post_failure,
  failure,
  post_end,
  has_ended,
}

default Board = Notices {}

const changed = tasks.Notify.new()

// Waits until `test` is true, and returns false if that takes too long or the run is interrupted.
// A new phase wakes it, and so does any post but a stream's news or what was received.
pub fn wait_until(longest: Duration = forever, test: nonblocking fn() -> Bool) -> Bool {
  changed.wait_until(longest, test)
}

// Call this after changing anything else that a `wait_until` tests.
pub fn wake_all() { changed.wake_all() }

fn Notices.clear(edit self) { self = Notices {} }

fn Notices.enter(edit self, phase: Phase) {
  @current_phase = phase
  changed.wake_all()
}

fn Notices.phase(self) -> Phase { @current_phase }
fn Notices.set_overdue(edit self, busy_until: MonotonicTime?) { @overdue_at = busy_until }
fn Notices.overdue(self) -> MonotonicTime? { @overdue_at }
fn Notices.end_errors(edit self, at: MonotonicTime) { @errors_end_at = at }
fn Notices.errors_end(self) -> MonotonicTime? { @errors_end_at }

fn Notices.post_launch(edit self, launch: Launch) {
  @current_launch = launch
  changed.wake_all()
}

fn Notices.launch(self) -> Launch { @current_launch }

fn Notices.post_ending(edit self, ending: OwnEnding) {
  @command_ending = ending
  changed.wake_all()
}

fn Notices.ending(self) -> OwnEnding? { @command_ending }
fn Notices.post_input(edit self, news: InputNews) { @input_news = news }
fn Notices.input(self) -> InputNews? { @input_news }
fn Notices.post_output(edit self, news: OutputNews) { @output_news = news }
fn Notices.output(self) -> OutputNews? { @output_news }
fn Notices.post_received(edit self, take received: Received) { @received = received }
fn Notices.take_received(edit self) -> Received { replace(edit @received, Received {}) }

fn Notices.post_error_tail(edit self, take tail: List<u8>) {
  @errors = tail
  changed.wake_all()
}

fn Notices.error_tail(self) -> List<u8>? { @errors }

fn Notices.post_failure(edit self, take failure: CannotTest) {
  if @first_failure is none { @first_failure = failure }
  changed.wake_all()
}

fn Notices.failure(self) -> CannotTest? { @first_failure }

fn Notices.post_end(edit self, thread: Thread) {
  @ended.push(thread)
  changed.wake_all()
}

fn Notices.has_ended(self, thread: Thread) -> Bool { @ended.has(thread) }
