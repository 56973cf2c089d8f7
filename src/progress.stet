// Follows a run's output through the calm answer. A command that prints more of it hasn't hung.

pub data Progress {
  at: MonotonicTime,  // when it last printed more of the answer
  right_bytes: Size = 0,
}

// `output` is all that the command has printed so far.
pub fn Progress.note(edit self, output: [u8], answer: [u8], now: MonotonicTime) {
  // Output counts if all that's new in it is right. Each time uses up some of the answer, so a
  // command that prints forever is still stopped.
  claim if self != old self {
    old @right_bytes < output.size <= answer.size
      and @right_bytes == output.size
      and output[old @right_bytes..] == answer[old @right_bytes..output.size]
  }

  // The harm: more of the right answer goes unnoticed.
  claim if answer.starts_with(output) and output.size > old @right_bytes { @at == now }

  if @right_bytes < output.size <= answer.size
      and output[@right_bytes..] == answer[@right_bytes..output.size] {
    @right_bytes = output.size
    @at = now
  }
}
