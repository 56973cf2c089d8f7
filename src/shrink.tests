import ./fakes { Fragile, Scripted, bench_with_answer, runs_of }
import ./subject { Subject }

fn shrunk(steps: [Step], needed: List<Step>, max_tries: Size = 10_000) -> Shrunk {
  rig = bench_with_answer("right")
  with Subject = Fragile { needed } {
    shrink(rig, rig.attempt(steps) else panic("the whole schedule fails"), max_tries, :steps)
  }
}

fn cuts(count: Size) -> List<Step> { List.filled_by(count, at => Step.cut(at)) }

test "one cut is found among two thousand in a few tries" {
  found = shrunk(cuts(2000), [:cut(each(0, 777, 1999))], max_tries: 25)
  expect found.failure.steps.size == 1 and not found.ran_out_of_tries
}

test "just the steps that are needed remain" (picks: List<Bool>) {
  steps = cuts(picks.size + 1)
  needed = steps.filter(step => step is :cut(at) and (at == picks.size or picks[at]))
  expect shrunk(steps, needed).failure.steps == needed
}

test "a pause that isn't needed becomes a cut" {
  expect shrunk([:pause(3, 200), :hang_up(1)], [:cut(3)]).failure.steps == [:cut(3)]
}

test "a wait is shortened, but keeps a margin over the shortest that failed" {
  expect shrunk([:cut(1), :pause(3, 800)], [:pause(3, 50)]).failure.steps == [:pause(3, 100)]
  expect shrunk([:clog(0, 800)], [:clog(0, 1)]).failure.steps == [:clog(0, 24)]
  expect shrunk([:stall(9, 800)], [:stall(9, 300)]).failure.steps == [:stall(9, 800)]
}

test "when the tries run out, the smallest case so far is kept" {
  found = shrunk(cuts(64), [:cut(0)], max_tries: 2)
  expect found.failure.steps == cuts(16) and found.ran_out_of_tries
}

test "a wait isn't shrunk below the length of a calm run" {
  rig = bench_with_answer("right", calm_run: 150ms)
  with Subject = Fragile { needed: [:clog(0, 1)] } {
    failure = rig.attempt([:clog(0, 3200)]) else panic("the schedule fails")
    expect shrink(rig, failure, 100, :steps).failure.steps == [:clog(0, 400)]
  }
}

test "a smaller schedule that only fails once isn't kept" {
  rig = bench_with_answer("a")
  with Subject = Scripted { runs: runs_of("xxa") } {
    failure = rig.attempt(cuts(2)) else panic("the first run fails")
    expect shrink(rig, failure, 100, :steps).failure.steps == cuts(2)
  }
}
