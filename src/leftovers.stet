// Kills what a run leaves behind, so that it can't disturb the next run or outlive the tester.
import exec
import system
import tasks
import ./subject { CannotTest }

// They're killed a generation at a time, with at least a millisecond between rounds.
const max_rounds = 5000

// The children that the tester had before a run. A shell may hand it some, as bash does with the
// `tee` in `pipetest ... > >(tee log)`.
pub type Bystanders { pub readonly pids: List<Int> }

// From now on, whatever a run leaves behind becomes the tester's child, even if it's a daemon.
pub fn adopt() {
  if Exec.adopt_orphans() is :failed(cause) { fail lost_track(cause) }
}

pub fn bystanders() -> Bystanders {
  claim if succeeds { Exec.adopted returned :ok(result.pids) }

  Bystanders { pids: running_children() }
}

pub fn kill(spared: Bystanders) {
  // The harms: it kills a process that isn't the command's, or stops while one of those remains.
  claim before Exec.signal_adopted(pid, _) { not spared.pids.has(pid) }
  claim if succeeds {
    last Exec.adopted returned :ok(pids) and every pid in pids { spared.pids.has(pid) }
  }

  for _ in 0..max_rounds {
    strays = running_children().filter(pid => not spared.pids.has(pid))
    for pid in strays { _ = Exec.signal_adopted(pid, :kill) }

    // One that has just exited may have left an orphan that wasn't listed yet.
    reaped_any = reap()
    if strays.is_empty() and not reaped_any { return }
    _ = as_cleanup(() => tasks.sleep(1ms))
  }

  fail CannotTest { reason: "can't stop the command's processes" }
}

// The command itself isn't among them until its Child has been dropped.
fn running_children() -> List<Int> {
  match Exec.adopted() {
    :ok(pids) => pids
    :failed(cause) => fail lost_track(cause)
  }
}

fn reap() -> Bool {
  var reaped_any = false
  while Exec.reap() is :exited(_, _) | :killed(_, _) { reaped_any = true }
  reaped_any
}

fn lost_track(cause: system.FsError) -> CannotTest {
  CannotTest { reason: "can't keep track of the command's processes: {cause}" }
}
