// What the threads of a run tell each other. The watcher gives orders, and the others post news.
// process.stet says in which order.
import tasks
import ./subject { CannotTest }
import ./verdict { Ending }

// The threads that the watcher starts for each run.
pub type Thread = feeder | output_reader | error_reader | holder

// The pipes outlast the command. One that's being stopped mustn't first see its input end or its
// reader leave, since it might act on that.
pub table Phase | needs_command: Bool | needs_pipes: Bool {
  running       | true                | true
  stopping      | false               | true
  over          | false               | false
}

// How far the holder has got with starting the command.
pub type Launch = preparing | starting | started

// An ending that the system reports, unlike those that the watcher decides on.
pub type Exit = Ending where it is :exited(_) | :killed(_)

pub data InputNews {
  busy_until: MonotonicTime,  // when it last made progress, or when its pause ends
  stops_read: Size = 0,
  is_spent: Bool = false,  // whether the command can't be offered more
}

pub data OutputNews {
  busy_until: MonotonicTime,  // when it last got more of the answer, stalled or hung up
  looked_at: MonotonicTime,
  size: Size = 0,
  is_finished: Bool = false,
}

pub data Orders {
  phase: Phase = :running,
  overdue_at: MonotonicTime? = none,          // the input's `busy_until`, if the command is overdue
  complaint_deadline: MonotonicTime? = none,  // when to stop reading standard error
}

pub data News {
  launch: Launch = :preparing,
  exit: Exit? = none,
  input: InputNews? = none,
  output: OutputNews? = none,
  error_tail: List<u8>? = none,  // none until standard error has been read
  failure: CannotTest? = none,   // the first that any thread had
  signed_off: List<Thread> = [],
}

// The output may be large, so it's taken once, and isn't copied with the news.
pub data Received { output: List<u8> = [], reader_left: Bool = false }

type Notices {
  current_orders: Orders = Orders {},
  latest_news: News = News {},
  received: Received = Received {},
}

pub locked port Board = Notices {
  // The watcher calls these,
  clear,
  set_phase,
  set_overdue,
  set_complaint_deadline,
  take_received,
  // the other threads these,
  post_launch,
  post_exit,
  post_input,
  post_output,
  post_received,
  post_error_tail,
  sign_off,
  // and any thread these.
  orders,
  news,
}

default Board = Notices {}

const changed = tasks.Notify.new()

// Waits until `test` is true, and returns false if that takes too long or the run is interrupted.
// A new phase wakes it, and so does any post but a stream's news or what was received.
pub fn wait_until(longest: Duration = forever, test: nonblocking fn() -> Bool) -> Bool {
  changed.wait_until(longest, test)
}

// These are also false once the tester has been interrupted.
pub fn needs_command() -> Bool { tasks.yield_now() and Board.orders().phase.needs_command }
pub fn needs_pipes() -> Bool { tasks.yield_now() and Board.orders().phase.needs_pipes }

// Call this after changing anything else that a `wait_until` tests.
pub fn wake_all() { changed.wake_all() }

fn Notices.clear(edit self) { self = Notices {} }

fn Notices.set_phase(edit self, phase: Phase) {
  @current_orders.phase = phase
  wake_all()
}

fn Notices.set_overdue(edit self, at: MonotonicTime?) { @current_orders.overdue_at = at }

fn Notices.set_complaint_deadline(edit self, at: MonotonicTime) {
  @current_orders.complaint_deadline = at
}

fn Notices.take_received(edit self) -> Received { replace(edit @received, Received {}) }

fn Notices.post_launch(edit self, launch: Launch) {
  @latest_news.launch = launch
  wake_all()
}

fn Notices.post_exit(edit self, exit: Exit) {
  @latest_news.exit = exit
  wake_all()
}

fn Notices.post_input(edit self, input: InputNews) { @latest_news.input = input }
fn Notices.post_output(edit self, output: OutputNews) { @latest_news.output = output }
fn Notices.post_received(edit self, take received: Received) { @received = received }

fn Notices.post_error_tail(edit self, take tail: List<u8>) {
  @latest_news.error_tail = tail
  wake_all()
}

// This is the last thing that a thread does in a run.
fn Notices.sign_off(edit self, thread: Thread, take failure: CannotTest?) {
  if @latest_news.failure is none { @latest_news.failure = failure }
  @latest_news.signed_off.push(thread)
  wake_all()
}

fn Notices.orders(self) -> Orders { @current_orders }
fn Notices.news(self) -> News { @latest_news }
