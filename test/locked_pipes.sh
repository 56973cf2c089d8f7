#!/bin/sh
# Linux locks a pipe for as long as a process waits in splice between it and a socket. The command
# still gets the verdict that it would if that process were only asleep, and nothing of it is left
# running.
set -eu
. "$(dirname "$0")/helpers.sh"
limit_tester

# A sound relay passes, although it waits in splice during a pause.
printf 'a\nb\n' > lines
write_case lines '{"pause":[2,200]}'
expect_exit 0 -i lines --runs 2 --replay case "$python" -S "$filters" splices_its_output
expect_passing_replay 2 '4 bytes of output, exit code 0' '1 step'

expect_exit 0 -i lines --timeout 1s "$python" -S "$filters" splices_its_output

# It passes every schedule, whichever stream it locks, and with all of its pipes full.
seq 120000 > large  # more than a socket holds
for stream in input output errors; do
  expect_exit 0 -i large --pause 20ms --mixtures 2 "$python" -S "$filters" splices_its_$stream
  expect_text out '3 calm runs agree: 728,895 bytes of output, exit code 0'
done

# A command that hangs in splice is stopped at the time limit.
cat > stuck.py << 'END'
import os, socket, signal
signal.alarm(8)
a, b = socket.socketpair()
os.splice(b.fileno(), 1, 65536)
END
expect_exit 2 -i lines --runs 2 --timeout 1s "$python" -S stuck.py
expect_text err "doesn't finish"

# Any of its processes may hold the lock on any of its pipes.
# Usage: lock.py STREAM HOLDER AFTERWARD. If a holder's alarm goes off, it wasn't stopped in time.
cat > lock.py << 'END'
import fcntl, os, signal, socket, sys, termios, time
stream, holder, afterward = int(sys.argv[1]), sys.argv[2], sys.argv[3]

def enroll():
    with open("started", "a") as started:
        print(os.getpid(), file=started)

def hold():
    enroll()
    signal.signal(signal.SIGALRM, lambda *_: (open("outlived", "w"), os._exit(1)))
    signal.alarm(20)
    ours, theirs = socket.socketpair()
    while True:
        os.splice(*((0, ours.fileno()) if stream == 0 else (ours.fileno(), stream)), 1 << 16)

def daemon(work):
    if os.fork() == 0:
        os.setsid()
        if stream != 1:
            os.close(1)
        work()

# It waits for the lock that its child holds, and until then not even SIGKILL can end it.
def wait_behind_child():
    enroll()
    daemon(hold)
    while True:
        fcntl.ioctl(stream, termios.FIONREAD, bytes(4))

if holder == "command":
    hold()
daemon(hold if holder == "daemon" else wait_behind_child)
time.sleep(0.1 if afterward == "exits" else 100)
END

write_case large '{"cut":1}'

# Usage: expect_verdict CODE ARGUMENT...
expect_verdict() {
  expected=$1
  shift
  rm -f started
  expect_exit "$expected" -i large --runs 2 --replay case "$@"
  [ "$expected" = 0 ] || expect_text err "doesn't finish"
  expect_gone started
  [ ! -e outlived ] || fail "$*: the holder wasn't stopped"
}

for stream in 0 1 2; do
  for holder in command daemon grandchild; do
    expect_verdict 2 --timeout 500ms "$python" -S lock.py $stream $holder hangs
  done
done

# Once the command has exited, only its output has to end.
for holder in daemon grandchild; do
  expect_verdict 0 "$python" -S lock.py 0 $holder exits
  expect_verdict 2 --timeout 500ms "$python" -S lock.py 1 $holder exits
  expect_verdict 0 "$python" -S lock.py 2 $holder exits
done

# An interruption doesn't wait for the lock either.
for stream in 0 1 2; do
  expect_stop_by TERM 0.3 -i large "$python" -S lock.py $stream grandchild hangs
  [ ! -e outlived ] || fail "the holder of stream $stream wasn't stopped"
done

# A command may reopen a pipe and lock it before the tester has closed its own copy of that end.
# With one processor and no preemption, the command can suspend the tester before it gets to do so.
cpu=$("$python" -c 'import os; print(max(os.sched_getaffinity(0)))')
cat > early.sh << 'END'
kill -STOP "$TESTER_PID"
(sleep 0.3; kill -CONT "$TESTER_PID") <&- >&- 2>&- &
exec < /dev/stdin > /dev/stdout 2> /dev/stderr
echo $$ >> started
exec "$1" -S -c '
import os, signal, socket
signal.alarm(8)
a, b = socket.socketpair()
os.splice(b.fileno(), 1, 65536)'
END
rm started
launcher="timeout -s KILL 100 taskset -c $cpu chrt --batch 0"
expect_exit 2 -i sample --runs 6 --timeout 300ms sh early.sh "$python"
expect_text err "doesn't finish"
expect_gone started
