#!/bin/sh
# A sound command passes, however it uses its streams and whatever it does about a broken pipe.
set -eu
. "$(dirname "$0")/helpers.sh"

expect_exit 0 -i sample cat
expect_text out '3 calm runs agree: 40 bytes of output, exit code 0'
expect_text out 'PASS'
expect_exit 0 -i - -- grep -c nothing < sample
expect_text out '2 bytes of output, exit code 1'

expect_exit 0 -i /dev/null cat

# Once the reader has left, cat dies of SIGPIPE, as it did above. A command may also report the
# write error, or leave quietly.
expect_exit 0 -i sample --pause 20ms sh -c 'trap "" PIPE; cat'
expect_exit 0 -i sample --pause 20ms sh -c 'cat; exit 0'
echo '{"sample_base64": "b25lCg==", "steps": [{"hang_up": 0}]}' > case
expect_exit 0 --runs 2 --replay case cat
expect_passing_replay 2 '4 bytes of output, exit code 0' '1 step'

# These read all of a large sample before they write, or only a part of it.
seq 60000 > large
expect_exit 0 -i large --pause 20ms sort
expect_text out 'ok    a stall halfway'
expect_exit 0 -i large --pause 20ms head -n 1

# It prints more than a pipeful before it reads, never reads, or closes its streams.
expect_exit 0 -i large --pause 20ms sh -c 'cat large; cat'
expect_text out '697,788 bytes'
expect_exit 0 -i large --pause 20ms echo hello
expect_text out '6 bytes'
expect_exit 0 -i large --pause 20ms sh -c 'exec <&- >&- 2>&-; sleep 0.02'
