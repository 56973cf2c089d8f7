#!/bin/sh
# A command whose calm runs all fail with a complaint has no answer to test.
set -eu
. "$(dirname "$0")/helpers.sh"

expect_no_answer() {
  expect_exit 2 "$@"
  [ ! -s out ] || fail "$*: expected nothing on standard output"
}

printf 'one\ntwo\n' > words
write_case words '{"cut":2}'

expect_no_answer -i words --save unused.json sh -c 'echo >> runs; nosuch'
expect_text err 'exit code 127'
expect_text err 'nosuch'
[ "$(wc -l < runs)" = 3 ] || fail "a schedule was tried"
[ ! -e unused.json ] || fail "a case was saved"

expect_no_answer -i words --replay case sh -c 'echo header; printf "kaput\033[31m\n" >&2; exit 5'
cat > expected << 'END'
pipetest: even in calm runs, the command complains and fails with exit code 5
Its standard error ended with:
  kaput\x1b[31m
END
cmp expected err || fail "the complaint wasn't reported as expected"

# Even a blank line counts.
expect_no_answer -i words sh -c 'echo >&2; exit 1'

# A silent failure is an answer, and so is a success with warnings.
expect_exit 0 -i words --replay case grep three
expect_text out '3 calm runs agree: 0 bytes of output, exit code 1'
expect_exit 0 -i words --replay case sh -c 'echo warning >&2; cat'
expect_text out '3 calm runs agree: 8 bytes of output, exit code 0'

# This is how README.md tests a command that's meant to reject its sample.
expect_exit 0 -i words --replay case sh -c '"$0" -m json.tool 2>&1' "$python"
expect_text out 'exit code 1'

expect_exit 3 -i words sh -c 'echo $$; nosuch'
expect_text out 'UNSTABLE'

# The end of a long complaint is shown, even if it's all in an enlarged pipe when the command exits.
# The command suspends the tester meanwhile, as a busy machine might.
cat > long.py << 'END'
import fcntl, os, signal, time
tester = int(os.environ["TESTER_PID"])
fcntl.fcntl(2, fcntl.F_SETPIPE_SZ, 1 << 20)
os.close(1)
os.kill(tester, signal.SIGSTOP)
if os.fork() == 0:
    time.sleep(0.2)
    os.kill(tester, signal.SIGCONT)
else:
    os.write(2, b"more\n" * 150_000 + b"the end\n")
os._exit(1)
END
expect_exit 2 -i words "$python" -S long.py
expect_text err 'the end'
