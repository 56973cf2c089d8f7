// The holder starts the command and waits for it. It's a thread of its own because a start ends
// with closing the tester's copies of the pipes, which the command may have locked by then.
import exec
import system
import tasks
import ./board { Board }
import ./handover
import ./subject { CannotTest }

pub type Program { command: Command, name: Text }

pub fn Program.new(program: Setting, arguments: [Text]) -> Program {
  Program { command: exec.any_program(program, arguments), name: "{program}" }
}

// Returns once the command has ended, or is to be stopped. Dropping the child then kills it.
pub fn run(program: Program) {
  // Its ending is the one that the system gave.
  claim before Board.post_exit(exit) {
    match exit {
      :exited(code) => exec.wait_for_end returned :exited(code)
      :killed(signal) => exec.wait_for_end returned :killed(signal)
      :hung | :overflowed => false
    }
  }

  _ = board.wait_until(test: () => handover.has_all_pipes() or Board.orders().phase is not :running)
  if not board.needs_command() { return }
  options = exec.Start {
    input: :conn(handover.receive(:input)),
    output: :conn(handover.receive(:output)),
    error: :conn(handover.receive(:error)),
    // As in a shell's pipeline, a process that the command leaves behind may finish the answer.
    group: :tree_until_exit,
  }

  Board.post_launch(:starting)
  child = match exec.start(program.command, options) {
    :started(started) => started
    :not_runnable => fail CannotTest { reason: "can't run {program.name}: it isn't a program" }
    :failed(cause) => fail CannotTest { reason: "can't run {program.name}: {cause}" }
  }

  Board.post_launch(:started)
  while board.needs_command() {
    match tasks.limit_waits(2ms, () => exec.wait_for_end(child)) {
      :exited(code) => return Board.post_exit(:exited(code))
      :killed(signal) => return Board.post_exit(:killed(signal))
      :timed_out => {}
      :gone => panic("a child is only collected once")
    }
  }
}
