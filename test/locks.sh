#!/bin/sh
# Whichever of its processes keeps whichever of its pipes locked, a command gets the verdict that it
# would if that process were only asleep, and nothing of it is left running.
set -eu
. "$(dirname "$0")/helpers.sh"
limit_tester

# Usage: lock.py STREAM HOLDER AFTERWARD. If a holder's alarm goes off, it wasn't stopped in time.
cat > lock.py << 'END'
import fcntl, os, signal, socket, sys, termios, time
stream, holder, afterward = int(sys.argv[1]), sys.argv[2], sys.argv[3]

def enroll():
    with open("started", "a") as started:
        print(os.getpid(), file=started)

def hold():
    enroll()
    signal.signal(signal.SIGALRM, lambda *_: (open("outlived", "w"), os._exit(1)))
    signal.alarm(20)
    ours, theirs = socket.socketpair()
    while True:
        os.splice(*((0, ours.fileno()) if stream == 0 else (ours.fileno(), stream)), 1 << 16)

def daemon(work):
    if os.fork() == 0:
        os.setsid()
        if stream != 1:
            os.close(1)
        work()

# It waits for the lock that its child holds, and until then not even SIGKILL can end it.
def wait_behind_child():
    enroll()
    daemon(hold)
    while True:
        fcntl.ioctl(stream, termios.FIONREAD, bytes(4))

if holder == "command":
    hold()
daemon(hold if holder == "daemon" else wait_behind_child)
time.sleep(0.1 if afterward == "exits" else 100)
END

seq 120000 > large  # more than a socket holds
write_case large '{"cut":1}'

check() {
  expected=$1
  shift
  rm -f started
  expect_exit "$expected" -i large --runs 2 --replay case "$@"
  [ "$expected" = 0 ] || expect_text err "doesn't finish"
  expect_gone started
  [ ! -e outlived ] || fail "$*: the holder wasn't stopped"
}

for stream in 0 1 2; do
  for holder in command daemon grandchild; do
    check 2 --timeout 500ms "$python" -S lock.py $stream $holder hangs
  done
done

# Once the command has exited, only its output has to end.
for holder in daemon grandchild; do
  check 0 "$python" -S lock.py 0 $holder exits
  check 2 --timeout 500ms "$python" -S lock.py 1 $holder exits
  check 0 "$python" -S lock.py 2 $holder exits
done

# An interruption doesn't wait for the lock either.
for stream in 0 1 2; do
  expect_stop_by TERM 0.3 -i large "$python" -S lock.py $stream grandchild hangs
  [ ! -e outlived ] || fail "the holder of stream $stream wasn't stopped"
done
