// A schedule is a list of steps, each of which is one awkward thing to do to a run. Their order
// doesn't matter, any of them can be left out, and a calm run has none.
import json { Json }

pub type Millis = Int where it >= 1

pub type Step =
  // After `at` bytes of input, wait until the command has read them.
  | cut(at: Size)
  // The same, and then wait `ms` longer.
  | pause(at: Size, ms: Millis)
  // After `at` bytes of output, read nothing for `ms`.
  | stall(at: Size, ms: Millis)
  // Start with the output pipe full but for `room` bytes, and read nothing for `ms`. So even a
  // short answer meets a full pipe.
  | clog(room: Size, ms: Millis)
  // After `at` bytes of output, close the reading end.
  | hang_up(at: Size)

pub Step is Json

pub fn Step.wait(self) -> Millis? {
  match self {
    :pause(_, ms) | :stall(_, ms) | :clog(_, ms) => ms
    :cut(_) | :hang_up(_) => none
  }
}

// A step that has no wait stays as it is.
pub fn Step.with_wait(self, ms: Millis) -> Step {
  match self {
    :pause(at, _) => :pause(at, ms)
    :stall(at, _) => :stall(at, ms)
    :clog(room, _) => :clog(room, ms)
    :cut(_) | :hang_up(_) => self
  }
}

// A place in a stream where the tester waits.
pub data Stop { at: Size, pause: Duration = 0s } where pause >= 0s

// Whether the stops are in the order in which they're kept, with the next one last.
pub spec fn is_in_order(stops: [Stop]) -> Bool {
  every later in 0..stops.size {
    every sooner in later..stops.size { stops[sooner].at <= stops[later].at }
  }
}

pub fn input_stops(steps: [Step]) -> List<Stop> {
  claim every step in steps {
    match step {
      :cut(at) => result.has(Stop { at })
      :pause(at, ms) => result.has(Stop { at, pause: Duration.from_ms(ms) })
      else => true
    }
  }

  claim result.size == steps.count(step => step is :cut(_) | :pause(_, _))

  steps.filter_map(step => match step {
    :cut(at) => Stop { at }
    :pause(at, ms) => Stop { at, pause: Duration.from_ms(ms) }
    :stall(_, _) | :clog(_, _) | :hang_up(_) => none
  })
}

pub fn output_stops(steps: [Step]) -> List<Stop> {
  claim every step in steps {
    match step {
      :stall(at, ms) => result.has(Stop { at, pause: Duration.from_ms(ms) })
      :clog(_, ms) => result.has(Stop { at: 0, pause: Duration.from_ms(ms) })
      else => true
    }
  }

  claim result.size == steps.count(step => step is :stall(_, _) | :clog(_, _))

  steps.filter_map(step => match step {
    :stall(at, ms) => Stop { at, pause: Duration.from_ms(ms) }
    :clog(_, ms) => Stop { at: 0, pause: Duration.from_ms(ms) }
    :cut(_) | :pause(_, _) | :hang_up(_) => none
  })
}

// How much room the output pipe starts with, or none if it starts empty.
pub fn clog_room(steps: [Step]) -> Size? {
  steps.filter_map(step => if step is :clog(room, _) { room } else { none }).min()
}

pub fn hang_up_at(steps: [Step]) -> Size? {
  claim if result is some(at) { steps.has(:hang_up(at)) }
  claim every step in steps {
    if step is :hang_up(at) { result is some(first) and first <= at }
  }

  steps.filter_map(step => if step is :hang_up(at) { at } else { none }).min()
}
