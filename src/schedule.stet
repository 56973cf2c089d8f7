// A schedule is a list of steps, each of which is one awkward thing to do to a run. Their order
// doesn't matter, any of them can be left out, and a calm run has none.

pub type Millis = Int where it >= 1

pub type Step =
  // After `at` bytes of input, wait until the command has read them.
  | cut(at: Size)
  // The same, and then wait `ms` longer.
  | pause(at: Size, ms: Millis)

// A place where the writer waits for the command to catch up.
pub data Stop { at: Size, pause: Duration = 0s }

pub fn input_stops(schedule: [Step]) -> List<Stop> {
  schedule.map(step => match step {
    :cut(at) => Stop { at }
    :pause(at, ms) => Stop { at, pause: Duration.from_ms(ms) }
  })
}
