// Kills what a run leaves behind, so that it can't disturb the next run or outlive the tester.
import exec
import io
import system
import tasks
import unix { Process, ProcessControl }
import ./subject { CannotTest }

// They're killed a generation at a time, with at least a millisecond between rounds.
const max_rounds = 5000

// One that's still there after this many may be waiting for a pipe that a later generation has
// locked, and then not even SIGKILL ends it.
const patient_rounds = 20

// The children that the tester had before a run. A shell may hand it some, as bash does with the
// `tee` in `pipetest ... > >(tee log)`.
pub type Bystanders { pub readonly pids: List<Int> }

// From now on, whatever a run leaves behind becomes the tester's child, even if it's a daemon.
pub fn adopt() {
  if Exec.adopt_orphans() is :failed(cause) { fail lost_track(cause) }
}

pub fn bystanders() -> Bystanders {
  claim if succeeds { Exec.adopted returned :ok(result.pids) }

  Bystanders { pids: running_children() }
}

pub fn kill(spared: Bystanders) {
  // The harms: it kills a process that isn't the command's, or stops while one of those remains.
  claim before Exec.signal_adopted(pid, _) { not spared.pids.has(pid) }
  claim before kill_descendants(pid) { not spared.pids.has(pid) }
  claim if succeeds {
    last Exec.adopted returned :ok(pids) and every pid in pids { spared.pids.has(pid) }
  }

  for round in 0..max_rounds {
    strays = running_children().filter(pid => not spared.pids.has(pid))
    for pid in strays {
      _ = Exec.signal_adopted(pid, :kill)
      if round >= patient_rounds { kill_descendants(pid) }
    }

    // One that has just exited may have left an orphan that wasn't listed yet.
    reaped_any = reap()
    if strays.is_empty() and not reaped_any { return }
    _ = as_cleanup(() => tasks.sleep(1ms))
  }

  fail CannotTest { reason: "can't stop the command's processes" }
}

// Kills the command although its Child can't be dropped, and so `kill` wouldn't find it.
pub fn kill_held(spared: Bystanders) {
  claim before kill_descendants(pid) { not spared.pids.has(pid) }

  for pid in children_of(Process.pid()) {
    if not spared.pids.has(pid) { kill_descendants(pid) }
  }
}

fn kill_descendants(ancestor: Int) {
  var family: List<Int> = [ancestor]
  while family.pop() is some(parent) {
    for child in children_of(parent) {
      _ = ProcessControl.signal(child, :kill)
      family.push(child)
    }
  }
}

// A process may end at any time, and then it has none.
fn children_of(pid: Int) -> List<Int> {
  threads = io.list_names("/proc/{pid}/task") catch _ { return [] }
  threads.flat_map(thread => {
    listed = io.read_text("/proc/{pid}/task/{thread}/children") catch _ { "" }
    listed.words().filter_map(word => word.to_int())
  })
}

// The command itself isn't among them until its Child has been dropped.
fn running_children() -> List<Int> {
  match Exec.adopted() {
    :ok(pids) => pids
    :failed(cause) => fail lost_track(cause)
  }
}

fn reap() -> Bool {
  var reaped_any = false
  while Exec.reap() is :exited(_, _) | :killed(_, _) { reaped_any = true }
  reaped_any
}

fn lost_track(cause: system.FsError) -> CannotTest {
  CannotTest { reason: "can't keep track of the command's processes: {cause}" }
}
