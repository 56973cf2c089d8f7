// Counts how long a command has run, and how long it's been idle, which the time limit applies to.

// The tester looks at a run every few milliseconds. After a longer gap it was held up itself, as by
// Ctrl-Z, and the command may have been waiting for it. So a gap counts for no more than this.
const longest_gap = 100ms

pub data Watchdog { last_look: MonotonicTime, idle: Duration = 0s, watched: Duration = 0s }

pub fn Watchdog.elapsed(self, now: MonotonicTime) -> Duration {
  @watched + min(now - @last_look, longest_gap)
}

// Returns the idle time, which is negative until `busy_until`.
pub fn Watchdog.look(edit self, now: MonotonicTime, busy_until: MonotonicTime) -> Duration {
  claim result == @idle and @last_look == now

  // While the tester keeps up, it's the time since the command was last busy, and it's never more.
  claim result <= now - busy_until
  claim if old @idle == old @last_look - busy_until or busy_until >= old @last_look {
    now - old @last_look > 100ms or result == now - busy_until
  }

  // The harms: one long gap makes a hang, or long gaps keep a hang from ever being noticed.
  claim result <= max(old @idle, 0s) + 100ms
  claim if 0s <= old @idle <= old @last_look - busy_until and busy_until < old @last_look {
    result >= old @idle + min(now - old @last_look, 100ms)
  }

  idle_before = if busy_until >= @last_look { 0s } else { @idle }
  @idle = min(idle_before + min(now - @last_look, longest_gap), now - busy_until)
  @watched = @elapsed(now)
  @last_look = now
  @idle
}

// A thread that hasn't answered by then is taken to be held up by the command.
pub const time_to_answer = 250ms

// How long a command may be idle before it has hung. One that may yet be offered more input has the
// limit once more, as it would if the offer had gone in.
pub table patience(limit: Duration, input_is_spent: Bool, has_seen_output: Bool) -> Duration {
  _ | true  | true  => limit
  _ | true  | false => limit + time_to_answer
  _ | false | _     => limit * 2 + time_to_answer
}
