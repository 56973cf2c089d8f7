#!/bin/sh
# A command whose calm runs disagree is called unstable, and no schedule is blamed.
set -eu
. "$(dirname "$0")/helpers.sh"

# Its answer changes after the first calm runs, for a reason of its own.
expect_exit 3 -i sample sh -c 'cat; echo >> count; [ $(wc -l < count) -le 4 ] || echo drifted'
expect_text out 'UNSTABLE'
! grep -q FAIL out || fail "a schedule was blamed for an unstable command"

expect_exit 3 -i sample sh -c 'cat; echo $$'
expect_text out 'UNSTABLE'
expect_text out 'in line 4'

# The report shows two runs that disagree.
echo a > letter
expect_exit 3 -i letter sh -c 'echo >> runs; wc -l < runs'
expect_output 'UNSTABLE: calm runs disagree, so no schedule can be blamed.
  first  2 bytes of output, exit code 0
  later  2 bytes of output, exit code 0
The outputs part after 0 bytes, in line 1:
  first  1\n<end>
  later  2\n<end>
         ^'

# If only one awkward run differs, and no calm one does, that's a failure, but is called intermittent.
rm runs
echo '{"sample_base64": "b25lCg==", "steps": [{"stall": [0, 10]}]}' > case
expect_exit 1 --runs 2 --replay case sh -c 'cat; echo >> runs; [ $(wc -l < runs) != 3 ] || echo more'
expect_output '2 calm runs agree: 4 bytes of output, exit code 0
  FAIL  the saved case (1 step)

FAIL: the command printed more than the answer.
  calm     4 bytes of output, exit code 0
  awkward  9 bytes of output, exit code 0
The outputs part after 4 bytes, in line 2:
  calm     one\n<end>
  awkward  one\nmore\n<end>
                ^

The case has 1 step:
  stop reading for 10ms after 0 bytes of output
It failed again in 0 of 2 replays.
So the failure is intermittent, and the schedule may not be its cause.'
