// Makes a failing case's sample smaller, by dropping whole lines.
import ./bench { Bench, Failure }
import ./calm { Complaint, NoAnswer, RunCount, Unstable }
import ./excerpt { Excerpt }
import ./subject { CannotTest }

pub data Settings { runs: RunCount, timeout: Duration?, max_tries: Size }

pub data Shrunk {
  kept: Excerpt,
  rig: Bench,  // with the calm answer for the lines that are kept
  failure: Failure,
  ran_out_of_tries: Bool = false,
}

type Shrinker { smallest: Shrunk, settings: Settings, tries_left: Size }

// `all` has every line of the sample that `failure` was found on. Any fault counts as a failure.
pub fn shrink(take all: Excerpt, rig: Bench, failure: Failure, settings: Settings) -> Shrunk {
  var shrinker = Shrinker {
    smallest: Shrunk { kept: all, rig, failure },
    settings,
    tries_left: settings.max_tries,
  }

  shrinker.drop_lines()
  shrinker.smallest
}

// Drops halves, then quarters and so on, and then single lines until none can go.
fn Shrinker.drop_lines(edit self) {
  var width = @smallest.kept.lines.size
  while not @smallest.ran_out_of_tries {
    width = max(min(width, @smallest.kept.lines.size).ceil_div(2), 1)
    dropped_any = @drop_groups(width)
    if width == 1 and not dropped_any { return }
  }
}

// It works backward, so that the lines that remain are the earliest ones that will do.
fn Shrinker.drop_groups(edit self, width: Int) -> Bool {
  proved require width >= 1

  size_before = @smallest.kept.lines.size
  var end = size_before
  while end > 0 and not @smallest.ran_out_of_tries {
    start = max(end - width, 0)
    var candidate = copy @smallest.kept
    candidate.drop_lines(start, end)
    if not candidate.lines.is_empty() and not candidate.steps.is_empty() {
      @adopt_if_it_fails(candidate)
    }

    end = start
  }

  @smallest.kept.lines.size < size_before
}

// As with a smaller schedule, a candidate has to fail twice in a row.
fn Shrinker.adopt_if_it_fails(edit self, take candidate: Excerpt) {
  if @tries_left == 0 {
    @smallest.ran_out_of_tries = true
    return
  }

  @tries_left -= 1
  rig = bench_for(candidate.bytes(), @smallest.rig, @settings) else return
  if rig.attempt(candidate.steps) is none { return }
  failure = rig.attempt(candidate.steps) else return
  @smallest = Shrunk { kept: candidate, rig, failure }
}

// Returns none if the sample is to be passed over. Another exit code than the larger sample's
// suggests that the command rejects this one, which would make any fault a different bug.
fn bench_for(take sample: List<u8>, larger: Bench, settings: Settings) -> Bench? {
  baseline = calm.record(sample, settings.runs, larger.baseline.limits) catch e {
    match e {
      Unstable(_) | Complaint(_) | NoAnswer(_) => return none
      CannotTest(problem) => fail problem
    }
  }

  if baseline.answer.exit_code != larger.baseline.answer.exit_code { return none }
  Bench.new(baseline, settings.timeout)
}
