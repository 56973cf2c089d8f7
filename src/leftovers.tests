import exec { FakeExec, Orphan, Scripts }
import system { FakeDisk }

with Exec, Scripts = FakeExec.new(), Fs, Disk, FileInfo, FileControl = FakeDisk.new()

test "every process that's new since the run began is killed and reaped" (strays: List<Bool>) {
  server = Orphan { pid: 9000, is_running: true }
  Exec.orphans = [server]
  adopt()
  spared = bystanders()
  for at, is_running in strays {
    Exec.orphans.push(Orphan { pid: 9001 + at, is_running, ignores_signals: true })
  }

  kill(spared)
  expect Exec.orphans == [server]
}

test "a process that can't be killed is reported" {
  adopt()
  spared = bystanders()
  Exec.orphans = [Orphan { pid: 9000, is_running: true }]
  for _ in 0..max_rounds { Exec.signal_adopted.answer_next(:failed(:denied)) }
  expect kill(spared) fails CannotTest { reason: "can't stop the command's processes" }
}
