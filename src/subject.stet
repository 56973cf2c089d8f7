// The command under test, as the rest of the tester sees it. src/process.stet runs a real one.
import ./schedule { Step }
import ./verdict { Answer, Run }

const max_growth = 30s

// These may be large, so the threads of a run share them.
pub type Sample = Frozen<List<u8>>
pub type SharedAnswer = Frozen<Answer>

pub data Limits {
  time: Duration,                // what the time limit starts at
  time_per_stop: Duration = 0s,  // what it grows by for each cut or pause that's been read up to
  output_bytes: Size,
  complaint_wait: Duration = 0s,  // how long standard error is read for after a nonzero exit
} where time > 0s and time_per_stop >= 0s

// A run has hung once the command has gone for this long without taking input, printing more of the
// calm answer or finishing. It may have queued its fragments, and still have them all to work on.
pub fn Limits.time_after(self, stops_read: Size) -> Duration {
  // The harm: enough fragments put off a hang for good.
  claim @time <= result <= @time + 30s

  @time + min(@time_per_stop * stops_read, max_growth)
}

pub port Subject {
  // Runs the command once on a sample. `answer` is the calm one, or none in a calm run.
  run(sample: Sample, steps: [Step], limits: Limits, answer: SharedAnswer?) within forever
    -> finished(Run) | failed(Text)
    // The reader only leaves where the schedule says, so a calm run is always on an open pipe.
    claim if result is :finished(record) and record.reader_left {
      steps.has(:hang_up(record.output.size))
    }
}

// The reason that there's no verdict. It's never the fault of a schedule.
pub data CannotTest { reason: Text }

pub fn run(sample: Sample, steps: [Step], limits: Limits, answer: SharedAnswer? = none) -> Run {
  // Other claims count calls of this function, so each has to be one run of just that schedule.
  claim Subject.run.calls.size == 1
  claim before Subject.run(fed, asked, given, expected) {
    fed == sample and asked == steps and given == limits and expected == answer
  }

  claim if succeeds {
    Subject.run returned :finished(result)
  } else {
    Subject.run never returned :finished(_)
  }

  match Subject.run(sample, steps, limits, answer) {
    :finished(finished) => finished
    :failed(reason) => fail CannotTest { reason }
    :timed_out | :canceled | :malformed => fail CannotTest { reason: "interrupted" }
  }
}
