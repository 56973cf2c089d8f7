// Stand-ins for the command, and the helpers that the tests share.
import net
import ./bench { Bench }
import ./calm
import ./handover { Handover }
import ./schedule { Step }
import ./subject { Limits, Sample, SharedAnswer, Subject }
import ./verdict { Ending, Run }

pub const small_limits = Limits { time: 1s, output_bytes: 100 }

pub fn run_of(output: Str, ending: Ending = :exited(0)) -> Run {
  Run { output: copy output.bytes, ending }
}

// Each letter is the output of one run.
pub fn runs_of(outputs: Str) -> List<Run> { outputs.char_list().map(letter => run_of("{letter}")) }

pub fn sample_of(text: Str) -> Sample { Frozen.of(copy text.bytes) }

// Gives these runs in turn, and then the last one again and again.
pub type Scripted { pub runs: List<Run>, pub count: Int = 0 }

pub Scripted is Subject {
  fn run(
    edit self,
    _sample: Sample,
    _steps: [Step],
    _limits: Limits,
    _answer: SharedAnswer?,
  ) -> Subject.run {
    @count += 1
    :finished(@runs[min(@count, @runs.size) - 1])
  }
}

// Makes two calm runs of whichever command is in use.
pub fn record_bench(sample: Str, timeout: Duration? = none) -> Bench {
  Bench.new(calm.record(sample_of(sample), 2, small_limits), timeout)
}

// A bench whose calm answer is this output, with exit code 0. It doesn't run the command in use.
pub fn bench_with_answer(
  output: Str,
  calm_run: Duration = 0s,
  timeout: Duration? = none,
  sample: Str = "a\nb\n",
) -> Bench {
  with Subject = Scripted { runs: [Run { ..run_of(output), elapsed: calm_run }] } {
    record_bench(sample, timeout)
  }
}

// Prints "wrong" if the schedule has each of the needed steps, or one like it with a longer wait.
// Otherwise it prints "right".
pub type Fragile { pub needed: List<Step> }

pub Fragile is Subject {
  fn run(
    self,
    _sample: Sample,
    steps: [Step],
    _limits: Limits,
    _answer: SharedAnswer?,
  ) -> Subject.run {
    breaks = @needed.all(wanted => steps.any(step => covers(step, wanted)))
    :finished(run_of(if breaks { "wrong" } else { "right" }))
  }
}

fn covers(step: Step, wanted: Step) -> Bool {
  if step is :pause(at, _) and wanted == :cut(at) { return true }
  least = wanted.wait() else return step == wanted
  step.wait() is some(ms) and ms >= least and step.with_wait(least) == wanted
}

// Copies its sample, unless that has each of the needed texts and is cut just after a "!".
pub type Picky { pub needed: List<Text> = [] }

pub Picky is Subject {
  fn run(
    self,
    sample: Sample,
    steps: [Step],
    _limits: Limits,
    _answer: SharedAnswer?,
  ) -> Subject.run {
    breaks = @needed.all(text => sample.contains(text))
      and steps.any(step => step is :cut(at) and sample.get(at - 1) == '!')
    :finished(
      if breaks { run_of("wrong") } else { Run { output: copy sample.value, ending: :exited(0) } }
    )
  }
}

// Copies its sample, and crashes on a broken pipe. A reader that leaves once the command is running
// takes `lag` bytes of output to do so, unless a pause holds the command back meanwhile.
pub type Racing { pub lag: Size }

pub Racing is Subject {
  fn run(
    self,
    sample: Sample,
    steps: [Step],
    _limits: Limits,
    _answer: SharedAnswer?,
  ) -> Subject.run {
    if schedule.hang_up_at(steps) is some(at) {
      is_held_back = steps.any(step => step is :pause(place, _) and at <= place < sample.size)
      if at == 0 or is_held_back or at + @lag < sample.size {
        return :finished(Run { output: copy sample[..at], ending: :killed(6), reader_left: true })
      }
    }

    :finished(Run { output: copy sample.value, ending: :exited(0) })
  }
}

// A fake pipe can't go through a socket, but any thread can use it as it is.
pub data DirectHandover {}

pub DirectHandover is Handover {
  fn pack(self, end: net.Conn) -> Handover.pack { :packed(end.id().into_owner().into_movable()) }

  fn unpack(self, take parcel: net.MovableConn) -> Handover.unpack {
    :unpacked(parcel.into_conn().into_id())
  }
}
