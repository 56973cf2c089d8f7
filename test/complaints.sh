#!/bin/sh
# A command whose calm runs all fail with a complaint has no answer to test, even if the complaint
# comes late. Nothing else changes with the wait for one.
set -eu
. "$(dirname "$0")/helpers.sh"
limit_tester

expect_no_answer() {
  expect_exit 2 "$@"
  [ ! -s out ] || fail "$*: expected nothing on standard output"
}

printf 'one\ntwo\n' > words
write_case words '{"cut":2}'

expect_no_answer -i words --save unused.json sh -c 'echo >> runs; nosuch'
expect_text err 'exit code 127'
expect_text err 'nosuch'
[ "$(wc -l < runs)" = 3 ] || fail "a schedule was tried"
[ ! -e unused.json ] || fail "a case was saved"

expect_no_answer -i words --replay case sh -c 'echo header; printf "kaput\033[31m\n" >&2; exit 5'
cat > expected << 'END'
pipetest: even in calm runs, the command complains and fails with exit code 5
Its standard error ended with:
  kaput\x1b[31m
END
cmp expected err || fail "the complaint wasn't reported as expected"

# Even a blank line counts.
expect_no_answer -i words sh -c 'echo >&2; exit 1'

# A silent failure is an answer, and so is a success with warnings.
expect_exit 0 -i words --replay case grep three
expect_text out '3 calm runs agree: 0 bytes of output, exit code 1'
expect_exit 0 -i words --replay case sh -c 'echo warning >&2; cat'
expect_text out '3 calm runs agree: 8 bytes of output, exit code 0'

# This is how README.md tests a command that's meant to reject its sample.
expect_exit 0 -i words --replay case sh -c '"$0" -m json.tool 2>&1' "$python"
expect_text out 'exit code 1'

expect_exit 3 -i words sh -c 'echo $$; nosuch'
expect_text out 'UNSTABLE'

# The end of a long complaint is shown, even if it's all in an enlarged pipe when the command exits.
# The command suspends the tester meanwhile, as a busy machine might.
cat > long.py << 'END'
import fcntl, os, signal, time
tester = int(os.environ["TESTER_PID"])
fcntl.fcntl(2, fcntl.F_SETPIPE_SZ, 1 << 20)
os.close(1)
os.kill(tester, signal.SIGSTOP)
if os.fork() == 0:
    time.sleep(0.2)
    os.kill(tester, signal.SIGCONT)
else:
    os.write(2, b"more\n" * 150_000 + b"the end\n")
os._exit(1)
END
expect_exit 2 -i words "$python" -S long.py
expect_text err 'the end'

# A complaint counts even if a logger only passes it on after the command has exited.
printf 'a\nb\n' > lines
write_case lines '{"cut":1}'

cat > stamp.py << 'END'
import sys, time
for line in sys.stdin: print(time.strftime("%T"), line, end="")
END
cat > wrap.sh << 'END'
exec 2> >("$1" stamp.py >&2)
awk -f mistyped.awk
END
expect_no_answer -i lines bash wrap.sh "$python"
expect_text err 'complains and fails'
expect_text err mistyped.awk

cat > late.sh << 'END'
exec 2> >(exec >&2; sleep 0.5; cat)
cat
echo 'no licence' >&2
exit 4
END
expect_no_answer -i lines --runs 2 --replay case bash late.sh
expect_text err licence

# Silence is still an answer, and waiting for it isn't a hang.
expect_exit 0 -i lines --runs 2 --replay case --timeout 1s sh -c 'sleep 20 >/dev/null & cat; exit 1'
expect_passing_replay 2 '4 bytes of output, exit code 1' '1 step'

# However it travels, it counts if it comes within 2 s of the run's end, and no logger is left running.
# Usage: logs.py DELAY WAY, which fails at once, and leaves a daemon to complain later.
cat > logs.py << 'END'
import os, socket, sys, time
delay, way = float(sys.argv[1]), sys.argv[2]
if pid := os.fork():
    with open("started", "a") as started:
        print(pid, file=started)
    os._exit(7)

os.setsid()
os.close(1)
if way == "in_parts":
    os.write(2, b"log: ")
time.sleep(delay)
if way == "by_splice":
    ours, theirs = socket.socketpair()
    theirs.send(b"kaput\n")
    while True:
        os.splice(ours.fileno(), 2, 100)
os.write(2, b"kaput\n")
time.sleep(0 if way == "and_exits" else 100)
END

write_case sample '{"cut":1}'
for way in and_exits and_stays in_parts by_splice; do
  for delay in 0.05 1.2; do
    expect_exit 2 -i sample --runs 2 --timeout 1s "$python" -S logs.py $delay $way
    expect_text err 'complains and fails with exit code 7'
    expect_text err kaput
    expect_gone started
  done
done

expect_exit 0 -i sample --runs 2 --replay case "$python" -S logs.py 6 and_exits
expect_gone started

# A smaller sample that complains is passed over, although its exit code is the same.
printf 'name\ncafé\n' > table
cat > filter.sh << 'END'
dd bs=1000 count=1 2>/dev/null | tee first | sed s/é/e/; sed s/é/e/
grep -q name first || (sleep 0.3; echo no header) >&2 &
exit 1
END
expect_exit 1 -i table --runs 2 --shrink-sample sh filter.sh
expect_text out 'The sample has 2 lines'

# A full pipe lasts for twice a calm run, which the wait isn't part of.
expect_exit 1 -i sample --runs 2 --shrink-tries 0 --save waited sh -c \
  'sleep 100 > /dev/null & "$@"; exit 1' sh "$python" -S "$filters" drops_what_does_not_fit
ms=$(sed 's/.*"clog":\[0,\([0-9]*\)\].*/\1/' waited)
[ "$ms" -lt 4000 ] || fail "the wait for a complaint made a full pipe last $ms ms"
