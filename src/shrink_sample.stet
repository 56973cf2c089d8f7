// Makes a failing case's sample smaller, by dropping whole lines.
import ./bench { Bench, Failure }
import ./calm { Complaint, NoAnswer, RunCount, Unstable }
import ./excerpt { Excerpt }
import ./shrink { total_wait }
import ./shrinking { Halving, Tries }
import ./subject { CannotTest }
import ./verdict

pub data Settings { runs: RunCount, timeout: Duration?, max_tries: Size }

pub data Shrunk {
  kept: Excerpt,
  rig: Bench,  // with the calm answer for the lines that are kept
  failure: Failure,
  ran_out_of_tries: Bool = false,
}

type Shrinker { smallest: Shrunk, settings: Settings, tries: Tries }

// `all` has every line of the sample that `failure` was found on. Any fault counts as a failure.
pub fn shrink(take all: Excerpt, rig: Bench, failure: Failure, settings: Settings) -> Shrunk {
  claim if succeeds { result.follows(Shrunk { kept: old all, rig, failure }) }

  // The harm: what the command makes of a smaller sample costs the failure that was found.
  claim if fails { subject.run failed _ }

  var shrinker = Shrinker {
    smallest: Shrunk { kept: all, rig, failure },
    settings,
    tries: Tries.new(settings.max_tries),
  }

  if not shrinking.keeps_lines_and_pauses(:steps_and_lines, failure.steps) { shrinker.drop_lines() }
  shrinker.smallest.ran_out_of_tries = shrinker.tries.have_run_out
  shrinker.smallest
}

fn Shrinker.drop_lines(edit self) {
  claim @smallest.follows(old @smallest) and @settings == old @settings
  claim if fails { subject.run failed _ }

  var halving = Halving.new(@smallest.kept.lines.size)
  while not @tries.have_run_out
      and halving.next_group(@smallest.kept.lines.size) is some((start, end)) {
    invariant @smallest.follows(old @smallest) and @settings == old @settings

    var candidate = copy @smallest.kept
    candidate.drop_lines(start, end)
    if not candidate.lines.is_empty() and not candidate.steps.is_empty() {
      @adopt_if_it_fails(candidate)
    }
  }
}

// As with a smaller schedule, a candidate has to fail twice in a row.
fn Shrinker.adopt_if_it_fails(edit self, take candidate: Excerpt) {
  claim @smallest.is_same_case(old @smallest)
    or (@smallest.kept == old candidate
      and @smallest.has_failed()
      and @smallest.is_judged_like(old @smallest))
  claim @settings == old @settings
  claim if fails { subject.run failed _ }
  claim if not @smallest.is_same_case(old @smallest) {
    (any calm.record returned baseline { baseline == @smallest.rig.baseline })
      and (any Bench.new returned made { made == @smallest.rig })
      and Bench.attempt.calls.size == 2
      and every Bench.attempt(used, tried) returned outcome {
        used == @smallest.rig and tried == @smallest.kept.steps and outcome is not none
      }
  }

  if not @tries.spend() { return }
  rig = record_if_comparable(candidate.bytes(), @smallest.rig, @settings) else return
  if rig.attempt(candidate.steps) is none { return }
  failure = rig.attempt(candidate.steps) else return
  @smallest = Shrunk { kept: candidate, rig, failure }
}

// Returns none if the sample is to be passed over. Another exit code than the larger sample's
// suggests that the command rejects this one, which would make any fault a different bug.
fn record_if_comparable(take sample: List<u8>, larger: Bench, settings: Settings) -> Bench? {
  claim before calm.record(_, runs, _) { runs == settings.runs }
  claim if fails { subject.run failed _ }

  baseline = calm.record(Frozen.of(sample), settings.runs, larger.baseline.limits) catch e {
    match e {
      Unstable(_) | Complaint(_) | NoAnswer(_) => return none
      CannotTest(problem) => fail problem
    }
  }

  if baseline.answer.exit_code != larger.baseline.answer.exit_code { return none }
  Bench.new(baseline, settings.timeout)
}

// Whether this is the earlier case, or one with fewer of its lines that has failed in its own
// right.
pub spec fn Shrunk.follows(self, earlier: Shrunk) -> Bool {
  @is_same_case(earlier)
    or (@has_failed()
      and @is_judged_like(earlier)
      and @kept.whole == earlier.kept.whole
      and @kept.whole_steps == earlier.kept.whole_steps
      and 0 < @kept.lines.size < earlier.kept.lines.size
      and 0 < @kept.steps.size <= earlier.kept.steps.size
      and total_wait(@kept.steps) <= total_wait(earlier.kept.steps))
}

spec fn Shrunk.is_same_case(self, other: Shrunk) -> Bool {
  @kept == other.kept and @rig == other.rig and @failure == other.failure
}

// Whether the calm answer is for just the lines that are kept, and their steps gave a fault by it.
spec fn Shrunk.has_failed(self) -> Bool {
  @rig.baseline.sample.value == excerpt.bytes_at(@kept.whole, excerpt.origins(@kept.lines))
    and @failure.steps == @kept.steps
    and verdict.judge(@rig.baseline.answer, @failure.run) == @failure.fault
}

spec fn Shrunk.is_judged_like(self, other: Shrunk) -> Bool {
  @rig.baseline.answer.exit_code == other.rig.baseline.answer.exit_code
    and @rig.baseline.limits == other.rig.baseline.limits
}
