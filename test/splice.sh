#!/bin/sh
# Linux locks a pipe for as long as a process waits in splice between it and a socket.
set -eu
. "$(dirname "$0")/helpers.sh"
limit_tester

printf 'a\nb\n' > lines
write_case lines '{"pause":[2,200]}'
expect_exit 0 -i lines --runs 2 --replay case "$python" -S "$filters" splices_its_output
expect_passing_replay 2 '4 bytes of output, exit code 0' '1 step'

expect_exit 0 -i lines --timeout 1s "$python" -S "$filters" splices_its_output

# A sound relay passes every schedule, whichever stream it locks, and with all of its pipes full.
seq 120000 > large
for stream in input output errors; do
  expect_exit 0 -i large --pause 20ms --mixtures 2 "$python" -S "$filters" splices_its_$stream
  expect_text out '3 calm runs agree: 728,895 bytes of output, exit code 0'
done

cat > stuck.py << 'END'
import os, socket, signal
signal.alarm(8)
a, b = socket.socketpair()
os.splice(b.fileno(), 1, 65536)
END
expect_exit 2 -i lines --runs 2 --timeout 1s "$python" -S stuck.py
expect_text err "doesn't finish"
