// Makes a failing schedule smaller: first fewer steps, and then shorter waits.
import ./bench { Bench, Failure }
import ./schedule { Step }
import ./shrinking { Halving, Scope, Tries }

const shortest_wait = 10ms

pub data Shrunk { failure: Failure, ran_out_of_tries: Bool }

type Shrinker { rig: read Bench, smallest: Failure, tries: Tries, scope: Scope }

// Any fault counts as a failure, even if it isn't the one that was first seen.
pub fn shrink(rig: Bench, take failure: Failure, max_tries: Size, scope: Scope) -> Shrunk {
  claim if succeeds { result.failure.steps.size <= (old failure).steps.size }
  claim if succeeds { is_no_larger(result.failure.steps, (old failure).steps) }

  // The harms: the case has a step that the failure never had, or takes longer to replay.
  claim if succeeds {
    every step in result.failure.steps {
      any first in (old failure).steps { includes(first, step) }
    }
  }

  claim if succeeds {
    total_wait(result.failure.steps) <= total_wait((old failure).steps)
  }

  // A case with no steps would be a calm run, and couldn't be replayed.
  claim if succeeds and not (old failure).steps.is_empty() { not result.failure.steps.is_empty() }

  var shrinker = Shrinker { rig, smallest: failure, tries: Tries.new(max_tries), scope }
  shrinker.drop_steps()
  for index in 0..shrinker.smallest.steps.size { shrinker.shorten_wait(index) }
  Shrunk { failure: shrinker.smallest, ran_out_of_tries: shrinker.tries.have_run_out }
}

fn Shrinker.drop_steps(edit self) {
  claim is_shrunk_from(@smallest.steps, old @smallest.steps)

  var halving = Halving.new(@smallest.steps.size)
  while not @tries.have_run_out and halving.next_group(@smallest.steps.size) is some((start, end)) {
    var candidate = copy @smallest.steps
    candidate.remove_range(start, end)
    if not candidate.is_empty() { _ = @adopt_if_it_fails(candidate) }
  }
}

fn Shrinker.shorten_wait(edit self, index: Size) {
  claim is_shrunk_from(@smallest.steps, old @smallest.steps)

  step = @smallest.steps[index]
  if step is :pause(at, _) and @replace_step(index, :cut(at)) { return }
  original = step.wait() else return

  // A wait that's shorter than a calm run would race with the command on a busier machine.
  shortest = max(shortest_wait, @rig.baseline.slowest).ms()
  var ms: Int = original
  while ms / 4 >= shortest and @replace_step(index, step.with_wait(ms / 4)) {
    invariant 1 <= ms <= original and (ms == original or ms * 4 <= original)
    invariant @smallest.steps == with_step(old @smallest.steps, index, step.with_wait(ms))

    ms /= 4
  }

  // The shortest wait that fails may only just do so, and the case has to fail on another day too.
  if ms < original { _ = @replace_step(index, step.with_wait(ms * 2)) }
}

fn Shrinker.replace_step(edit self, index: Size, step: Step) -> Bool {
  claim if succeeds and result {
    @smallest.steps == with_step(old @smallest.steps, index, step)
  } else {
    @smallest.steps == old @smallest.steps
  }

  var candidate = copy @smallest.steps
  candidate[index] = step
  @adopt_if_it_fails(candidate)
}

// A candidate has to fail twice in a row, or shrinking would drift toward cases that seldom fail.
fn Shrinker.adopt_if_it_fails(edit self, candidate: [Step]) -> Bool {
  claim @smallest.steps == if succeeds and result { candidate } else { old @smallest.steps[..] }
  claim if succeeds and result {
    Bench.attempt.calls.size == 2
      and every Bench.attempt(_, tried) returned outcome {
        tried == candidate and outcome is not none
      }
  }

  if shrinking.keeps_lines_and_pauses(@scope, candidate)
      and pauses(candidate) != pauses(@smallest.steps) {
    return false
  }

  if not @tries.spend() { return false }
  if @rig.attempt(candidate) is none { return false }
  @smallest = @rig.attempt(candidate) else return false
  true
}

fn pauses(steps: [Step]) -> List<Step> { steps.filter(step => step is :pause(_, _)) }

// Whether `case` can be made from `first` by dropping steps, shortening waits and turning pauses
// into cuts. Order doesn't matter in a schedule, so that's a matter of counts.
pub spec fn is_no_larger(case: [Step], first: [Step]) -> Bool {
  every part: Step {
    case.count(step => includes(step, part)) <= first.count(step => includes(step, part))
  }
}

// Whether a step does all that `part` does: the same thing, at the same place, for at least as
// long.
pub spec fn includes(step: Step, part: Step) -> Bool {
  match part {
    :cut(at) => step is :cut(place) | :pause(place, _) and place == at
    :pause(at, ms) => step is :pause(place, wait) and place == at and wait >= ms
    :stall(at, ms) => step is :stall(place, wait) and place == at and wait >= ms
    :clog(room, ms) => step is :clog(space, wait) and space == room and wait >= ms
    :hang_up(at) => step is :hang_up(place) and place == at
  }
}

pub spec fn total_wait(steps: [Step]) -> Int {
  steps.sum(step => if step is :pause(_, ms) | :stall(_, ms) | :clog(_, ms) { Int(ms) } else { 0 })
}

spec fn is_shrunk_from(case: [Step], first: [Step]) -> Bool {
  is_no_larger(case, first)
    and case.size <= first.size
    and total_wait(case) <= total_wait(first)
    and (first.is_empty() or not case.is_empty())
}

spec fn with_step(steps: [Step], index: Int, step: Step) -> [Step] {
  if 0 <= index < steps.size { steps[..index] + [step] + steps[index + 1..] } else { steps }
}
