// Takes the command's end of a pipe from the thread that serves it to the one that starts the
// command. A pipe can't move between threads, but a socket can, with a copy of the pipe inside it.
import exec { Stream }
import net
import sockets { Sockets }
import ./board
import ./subject { CannotTest }

// The pipes that are on their way.
locked port Parcels = Shelf { clear, put, is_full, remove }

default Parcels = Shelf {}

type Shelf { parcels: Map<Stream, net.MovableConn> = Map() }

fn Shelf.clear(edit self) { self = Shelf {} }
fn Shelf.is_full(self) -> Bool { Stream.all.all(stream => @parcels.has(stream)) }
fn Shelf.remove(edit self, stream: Stream) -> net.MovableConn? { @parcels.swap_remove(stream) }

fn Shelf.put(edit self, stream: Stream, take parcel: net.MovableConn) {
  @parcels[stream] = parcel
  board.wake_all()
}

pub port Handover {
  pack(end: net.Conn) within 10s -> packed(net.MovableConn) | failed(Text)

  // The copy is closed by starting a command with it.
  unpack(take parcel: net.MovableConn) within 10s -> unpacked(net.ConnId) | failed(Text)
}

default Handover = BySocket {}

type BySocket {}

BySocket is Handover {
  fn pack(self, end: net.Conn) -> Handover.pack {
    (near, far) = match take Sockets.pair() {
      :ok(near, far) => (near, far)
      :failed(cause) => return :failed("{cause}")
    }

    match Sockets.send_descriptors(near, [0], [:stream(end.id())]) {
      :sent => :packed(far.into_movable())
      :failed(cause) => :failed("{cause}")
      :timed_out | :canceled | :malformed => :failed("interrupted")
    }
  }

  fn unpack(self, take parcel: net.MovableConn) -> Handover.unpack {
    match take sockets.receive_descriptors(parcel.into_conn(), 1) {
      :ok(_, descriptors) => {
        for descriptor in take descriptors {
          if take descriptor is :stream(end) { return :unpacked(end.into_id()) }
        }

        panic("a parcel holds a pipe")
      }
      :failed(cause) => :failed("{cause}")
      :timed_out | :canceled | :malformed => :failed("interrupted")
    }
  }
}

pub fn clear() { Parcels.clear() }
pub fn has_all_pipes() -> Bool { Parcels.is_full() }

pub fn send(stream: Stream, end: net.Conn) {
  match take Handover.pack(end) {
    :packed(parcel) => Parcels.put(stream, parcel)
    :failed(cause) => fail failure(cause)
    else => fail failure("interrupted")
  }
}

pub fn receive(stream: Stream) -> net.ConnId {
  parcel = Parcels.remove(stream) else panic("each stream has sent its pipe")
  match Handover.unpack(parcel) {
    :unpacked(end) => end
    :failed(cause) => fail failure(cause)
    else => fail failure("interrupted")
  }
}

fn failure(cause: Str) -> CannotTest {
  CannotTest { reason: "can't give the command its pipes: {cause}" }
}
