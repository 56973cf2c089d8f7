// Pipes that the tester reads and writes without ever waiting.
import exec
import net
import ./subject { CannotTest }

// What a Linux pipe usually holds, and the unit in which it gives out room.
pub const capacity = 65_536
pub const page = 4096

// How far Linux usually lets a command enlarge one.
pub const max_capacity = 1 << 20

// A write of up to this many bytes goes in whole or not at all (PIPE_BUF).
pub const atomic_write = 4096

pub data Pipe { read_end: net.Conn, write_end: net.Conn }

pub fn open() -> Pipe {
  match Exec.pipe() {
    :ok(read_end, write_end) => Pipe { read_end, write_end }
    :failed(cause) => fail CannotTest { reason: "can't make a pipe: {cause}" }
  }
}

// Appends up to `max_bytes` of what has arrived, and returns the count, or none at the pipe's end.
pub fn Pipe.read(self, edit into: List<u8>, max_bytes: Int) -> Int? {
  claim Net.read_some.calls.size == 1
  claim before Net.read_some(end, buffer, _) { end.id() == @read_end.id() and buffer == old into }
  claim every Net.read_some(_, buffer, _) returned _ { buffer == into }
  claim into.starts_with(old into)
  claim if succeeds { (result is none) == Net.read_some returned :closed }
  claim if succeeds and result is some(count) {
    0 <= count <= max(max_bytes, 0) and into.size == old into.size + count
  } else {
    into == old into
  }

  size_before = into.size
  outcome = Net.read_some(@read_end, edit into, max_bytes)
  if outcome is not :ok(_) and into.size != size_before { panic("a read counts all that it adds") }
  match outcome {
    :ok(count) => count
    :closed => none
    :broken => fail CannotTest { reason: "a read from the command's pipe failed" }
  }
}

// Writes as much as there's room for, and returns the count. The tester only writes to a pipe whose
// reading end it holds too, so the command can't make this fail.
pub fn Pipe.write(self, bytes: [u8]) -> Int {
  claim if succeeds { 0 <= result <= bytes.size }
  claim Net.write_some.calls.size == 1
  claim before Net.write_some(end, offered) { end.id() == @write_end.id() and offered == bytes }
  claim if succeeds { Net.write_some returned :sent(result) }

  :sent(count) = Net.write_some(@write_end, bytes)
    else fail CannotTest { reason: "a write to the command's pipe failed" }

  count
}

pub fn Pipe.has_unread_bytes(self) -> Bool {
  claim before Net.peek(end) { end.id() == @read_end.id() }
  claim Net.peek.calls.size == 1 and result == Net.peek returned :has_input

  Net.peek(@read_end) is :has_input
}
