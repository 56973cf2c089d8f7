#!/bin/sh
# The time limits that a command gets by default, and with --timeout.
set -eu
. "$(dirname "$0")/helpers.sh"

printf 'one\n' > word
write_case word '{"cut":2}'

hung='2 calm runs agree: 4 bytes of output, exit code 0
  FAIL  the saved case (1 step)

FAIL: the command hung.
  calm     4 bytes of output, exit code 0
  awkward  0 bytes of output, stopped at the time limit
The outputs part after 0 bytes, in line 1:
  calm     one\n<end>
  awkward  <end>
           ^

The case has 1 step:
  cut the input after 2 bytes
    on | e\n<end>
It failed again in 2 of 2 replays.'

# Usage: sh sleeps.sh SECONDS SECONDS_MORE_IF_CUT
cat > sleeps.sh << 'END'
a=$(dd bs=100 count=1 2>/dev/null); b=$(cat); sleep "$1"; [ -z "$b" ] || sleep "$2"; echo "$a$b"
END

# A hang after a cut is still found.
expect_exit 1 -i word --runs 2 --replay case sh sleeps.sh 0 100
expect_output "$hung"

# A --timeout doesn't grow, although one more calm run would have been enough.
expect_exit 1 -i word --runs 2 --replay case --timeout 1s sh sleeps.sh 0.5 0.8
expect_output "$hung"

# The default allows for ten calm runs, where 2 s and one for the cut wouldn't do.
expect_exit 0 -i word --runs 2 --replay case sh sleeps.sh 0.3 2.3
expect_passing_replay 2 '4 bytes of output, exit code 0' '1 step'

# By default, a calm run may take far longer than the others.
expect_exit 0 -i word --runs 2 --replay case sh -c 'mkdir once 2>/dev/null && sleep 4; cat'
expect_passing_replay 2 '4 bytes of output, exit code 0' '1 step'

# A calm run has just the limit for its last piece, however steadily it reads and prints.
seq 20 > lines
expect_exit 2 -i lines --runs 2 --timeout 1s sh -c 'while read l; do sleep 0.1; echo $l; done'
expect_output ''
expect_text err --timeout
