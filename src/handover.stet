// Takes the command's end of a pipe from the thread that serves it to the one that starts the
// command. A pipe can't move between threads, but a socket can, with a copy of the pipe inside it.
import net
import sockets { Sockets }
import ./subject { CannotTest }

pub port Handover {
  pack(end: net.Conn) within 10s -> packed(net.MovableConn) | failed(Text)

  // The copy is closed by starting a command with it.
  unpack(take parcel: net.MovableConn) within 10s -> unpacked(net.ConnId) | failed(Text)
}

default Handover = BySocket {}

type BySocket {}

BySocket is Handover {
  fn pack(self, end: net.Conn) -> Handover.pack {
    (near, far) = match take Sockets.pair() {
      :ok(near, far) => (near, far)
      :failed(cause) => return :failed("{cause}")
    }

    match Sockets.send_descriptors(near, [0], [:stream(end.id())]) {
      :sent => :packed(far.into_movable())
      :failed(cause) => :failed("{cause}")
      :timed_out | :canceled | :malformed => :failed("interrupted")
    }
  }

  fn unpack(self, take parcel: net.MovableConn) -> Handover.unpack {
    match take sockets.receive_descriptors(parcel.into_conn(), 1) {
      :ok(_, descriptors) => {
        for descriptor in take descriptors {
          if take descriptor is :stream(end) { return :unpacked(end.into_id()) }
        }

        panic("a parcel holds a pipe")
      }
      :failed(cause) => :failed("{cause}")
      :timed_out | :canceled | :malformed => :failed("interrupted")
    }
  }
}

pub fn pack(end: net.Conn) -> net.MovableConn {
  match take Handover.pack(end) {
    :packed(parcel) => parcel
    :failed(cause) => fail failure(cause)
    else => fail failure("interrupted")
  }
}

pub fn unpack(take parcel: net.MovableConn) -> net.ConnId {
  match Handover.unpack(parcel) {
    :unpacked(end) => end
    :failed(cause) => fail failure(cause)
    else => fail failure("interrupted")
  }
}

fn failure(cause: Str) -> CannotTest {
  CannotTest { reason: "can't give the command its pipes: {cause}" }
}
