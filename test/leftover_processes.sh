#!/bin/sh
# The tester leaves none of the command's processes running, and kills no others.
set -eu
. "$(dirname "$0")/helpers.sh"

# A process that it leaves behind may finish the answer, and is killed once the run is over.
expect_exit 0 -i sample --pause 20ms sh -c 'exec 3<&0; (sleep 0.02; cat <&3) &'
expect_text out '40 bytes'
expect_exit 0 -i sample --pause 20ms sh -c 'setsid sleep 100 > /dev/null & echo $! >> daemons; cat'
expect_gone daemons
expect_exit 2 -i sample --timeout 500ms sh -c 'trap "" TERM; setsid sleep 100 & echo $! $$ >> stuck; wait'
expect_gone stuck

# It hangs, with a child and a daemon, and they all ignore SIGTERM. None outlives its run, whether
# that's the first failure, a replay or a try at shrinking.
expect_exit 1 -i sample --timeout 1s --runs 2 "$python" -S "$filters" hangs_with_helpers_on_half_a_line_ending
expect_text out 'FAIL: the command hung'
expect_text out 'The case has 1 step, down from 2'
expect_gone started
[ ! -s survivors ] || fail "a process was still there in the next run"

# A shell may hand the tester children of its own, which it spares.
# This is how bash starts the reader in `pipetest ... > >(tee log)`.
: > out
mkfifo report
sh -c 'cat report > out & exec "$@" > report' sh "$PROGRAM" -i sample --pause 1ms cat 2> err ||
  fail "the tester ended with $?"
for _ in $(seq 100); do grep -q PASS out || sleep 0.1; done
expect_text out 'PASS'
