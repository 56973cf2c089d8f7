#!/bin/sh
# However a complaint travels, it counts if it comes within 2 s of the run's end. Nothing else
# changes with the wait for one, and no logger is left running.
set -eu
. "$(dirname "$0")/helpers.sh"
limit_tester

# Usage: logs.py DELAY WAY, which fails at once, and leaves a daemon to complain later.
cat > logs.py << 'END'
import os, socket, sys, time
delay, way = float(sys.argv[1]), sys.argv[2]
if pid := os.fork():
    with open("started", "a") as started:
        print(pid, file=started)
    os._exit(7)

os.setsid()
os.close(1)
if way == "in_parts":
    os.write(2, b"log: ")
time.sleep(delay)
if way == "by_splice":
    ours, theirs = socket.socketpair()
    theirs.send(b"kaput\n")
    while True:
        os.splice(ours.fileno(), 2, 100)
os.write(2, b"kaput\n")
time.sleep(0 if way == "and_exits" else 100)
END

write_case sample '{"cut":1}'
for way in and_exits and_stays in_parts by_splice; do
  for delay in 0.05 1.2; do
    expect_exit 2 -i sample --runs 2 --timeout 1s "$python" -S logs.py $delay $way
    expect_text err 'complains and fails with exit code 7'
    expect_text err kaput
    expect_gone started
  done
done

expect_exit 0 -i sample --runs 2 --replay case "$python" -S logs.py 6 and_exits
expect_gone started

# A smaller sample that complains is passed over, although its exit code is the same.
printf 'name\ncafé\n' > table
cat > filter.sh << 'END'
dd bs=1000 count=1 2>/dev/null | tee first | sed s/é/e/; sed s/é/e/
grep -q name first || (sleep 0.3; echo no header) >&2 &
exit 1
END
expect_exit 1 -i table --runs 2 --shrink-sample sh filter.sh
expect_text out 'The sample has 2 lines'

# A full pipe lasts for twice a calm run, which the wait isn't part of.
expect_exit 1 -i sample --runs 2 --shrink-tries 0 --save waited sh -c \
  'sleep 100 > /dev/null & "$@"; exit 1' sh "$python" -S "$filters" drops_what_does_not_fit
ms=$(sed 's/.*"clog":\[0,\([0-9]*\)\].*/\1/' waited)
[ "$ms" -lt 4000 ] || fail "the wait for a complaint made a full pipe last $ms ms"
