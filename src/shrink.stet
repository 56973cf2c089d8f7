// Makes a failing schedule smaller: first fewer steps, and then shorter waits.
import ./bench { Bench, Failure }
import ./schedule { Millis, Step }

const shortest_wait = 10ms

pub data Shrunk { failure: Failure, ran_out_of_tries: Bool }

type Shrinker {
  rig: read Bench,
  smallest: Failure,
  tries_left: Size,
  ran_out_of_tries: Bool = false,
}

// Any fault counts as a failure, even if it isn't the one that was first seen.
pub fn shrink(rig: Bench, take failure: Failure, max_tries: Size) -> Shrunk {
  claim if succeeds { result.failure.steps.size <= (old failure).steps.size }

  var shrinker = Shrinker { rig, smallest: failure, tries_left: max_tries }
  shrinker.drop_steps()
  for index in 0..shrinker.smallest.steps.size { shrinker.shorten_wait(index) }
  Shrunk { failure: shrinker.smallest, ran_out_of_tries: shrinker.ran_out_of_tries }
}

// Drops halves, then quarters and so on, and then single steps until none can go (delta debugging).
fn Shrinker.drop_steps(edit self) {
  var width = @smallest.steps.size
  while not @ran_out_of_tries {
    width = max(min(width, @smallest.steps.size).ceil_div(2), 1)
    dropped_any = @drop_groups(width)
    if width == 1 and not dropped_any { return }
  }
}

// It works backward, so that the steps that remain are the earliest ones that will do.
fn Shrinker.drop_groups(edit self, width: Int) -> Bool {
  size_before = @smallest.steps.size
  var end = size_before
  while end > 0 and not @ran_out_of_tries {
    start = max(end - width, 0)
    var candidate = copy @smallest.steps
    candidate.remove_range(start, end)
    if not candidate.is_empty() { _ = @adopt_if_it_fails(candidate) }
    end = start
  }

  @smallest.steps.size < size_before
}

fn Shrinker.shorten_wait(edit self, index: Size) {
  step = @smallest.steps[index]
  if step is :pause(at, _) and @replace_step(index, :cut(at)) { return }
  original = step.wait() else return

  // A wait that's shorter than a calm run would race with the command on a busier machine.
  shortest = max(shortest_wait, @rig.baseline.slowest).ms()
  var ms: Int = original
  while ms / 4 >= shortest and @replace_step(index, step.with_wait(ms / 4)) { ms /= 4 }

  // The shortest wait that fails may only just do so, and the case has to fail on another day too.
  if ms < original { _ = @replace_step(index, step.with_wait(ms * 2)) }
}

fn Shrinker.replace_step(edit self, index: Size, step: Step) -> Bool {
  var candidate = copy @smallest.steps
  candidate[index] = step
  @adopt_if_it_fails(candidate)
}

// A candidate has to fail twice in a row, or shrinking would drift toward cases that seldom fail.
fn Shrinker.adopt_if_it_fails(edit self, candidate: [Step]) -> Bool {
  if @tries_left == 0 {
    @ran_out_of_tries = true
    return false
  }

  @tries_left -= 1
  if @rig.attempt(candidate) is none { return false }
  @smallest = @rig.attempt(candidate) else return false
  true
}
