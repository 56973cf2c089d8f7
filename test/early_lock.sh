#!/bin/sh
# A command may reopen a pipe and lock it before the tester has closed its own copy of that end.
set -eu
. "$(dirname "$0")/helpers.sh"

# With one processor and no preemption, the command can suspend the tester before it gets to do so.
cpu=$("$python" -c 'import os; print(max(os.sched_getaffinity(0)))')
cat > early.sh << 'END'
kill -STOP "$TESTER_PID"
(sleep 0.3; kill -CONT "$TESTER_PID") <&- >&- 2>&- &
exec < /dev/stdin > /dev/stdout 2> /dev/stderr
echo $$ >> started
exec "$1" -S -c '
import os, signal, socket
signal.alarm(8)
a, b = socket.socketpair()
os.splice(b.fileno(), 1, 65536)'
END
launcher="timeout -s KILL 100 taskset -c $cpu chrt --batch 0"
expect_exit 2 -i sample --runs 6 --timeout 300ms sh early.sh "$python"
expect_text err "doesn't finish"
expect_gone started
