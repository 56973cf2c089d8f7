// What a run of the command came to, and whether that's a fault. Nothing here touches the system.
import unix

// How a run ended. The tester stops a command that has `hung`, or that has `overflowed` its limit
// on output.
pub type Ending = exited(code: Int) | killed(signal: Int) | hung | overflowed

pub data Run {
  output: List<u8>,
  ending: Ending,
  reader_left: Bool = false,  // whether the tester closed the output pipe before its end
  error_tail: List<u8> = [],  // the last bytes of standard error
  elapsed: Duration = 0s,     // without any time in which the tester was held up
}

// Whether the run printed just this output, or the start of it if the reader left.
pub spec fn Run.shows(self, output: [u8]) -> Bool {
  @output == output or (@reader_left and output.starts_with(@output))
}

// What the command gives when nothing is awkward.
pub data Answer { output: List<u8>, exit_code: Int }

pub type Fault = hung | crashed | changed | truncated | extended | exit_code_changed

// Compares an awkward run with the calm answer. Returns none if the run is acceptable.
pub fn judge(calm: Answer, run: Run) -> Fault? {
  // On an open pipe, the calm output and exit code pass, and nothing else does.
  claim if not run.reader_left {
    (result is none) == (run.output == calm.output and run.ending == :exited(calm.exit_code))
  }

  // Once the reader has left, the command may exit or die of SIGPIPE, if it was right until then.
  claim if run.reader_left {
    (result is none)
      == (calm.output.starts_with(run.output) and run.ending is :exited(_) | :killed(13))
  }

  // The harms: a hang passes, or the reader is given a wrong byte and nobody is told.
  claim if run.ending is :hung { result == :hung }
  claim if result is none {
    every at, byte in run.output { at < calm.output.size and byte == calm.output[at] }
  }

  match run.ending {
    :hung => :hung
    :overflowed => output_fault(calm.output, run) else :extended
    :killed(signal) if run.reader_left and signal == unix.SignalKind.pipe.number =>
      output_fault(calm.output, run)
    :killed(_) => :crashed
    :exited(code) if run.reader_left or code == calm.exit_code => output_fault(calm.output, run)
    :exited(_) => output_fault(calm.output, run) else :exit_code_changed
  }
}

fn output_fault(expected: [u8], run: Run) -> Fault? {
  if not expected.starts_with(run.output) {
    return if run.output.starts_with(expected) { :extended } else { :changed }
  }

  if run.output.size < expected.size and not run.reader_left { :truncated } else { none }
}

pub fn signal_name(number: Int) -> Text {
  kind = unix.SignalKind.of_number(number) else return "signal {number}"
  "SIG{kind.name.upper_ascii()}"
}
