#!/bin/sh
# --shrink-sample doesn't turn a steady failure into a case that passes by chance.
set -eu
. "$(dirname "$0")/helpers.sh"

# It aborts whenever it meets a broken pipe after its first line.
cat > mid.sh << 'END'
exec 2>/dev/null
trap '' PIPE
n=
while read -r l; do echo "$l" || { [ "$n" ] && kill -ABRT $$; exit; }; n=1; done
END
ulimit -c 0

# That's long enough for the reader to leave in time, even on a busy machine.
seq 60000 > lines
write_case lines '{"hang_up":1}'
expect_exit 1 -i lines --replay case --shrink-sample --save small sh mid.sh
expect_text out 'It failed again in 3 of 3 replays.'
expect_exit 1 --runs 20 --replay small sh mid.sh
expect_text out 'It failed again in 20 of 20 replays.'

# The search's case keeps its pause, which a shorter sample needs on a busy machine.
seq 3000 > lines
expect_exit 1 -i lines --shrink-sample --save small sh mid.sh
expect_text out 'It failed again in 3 of 3 replays.'
expect_text small '"steps":[{"pause":[6946,200]},{"hang_up":1}]'
expect_exit 1 --runs 20 --replay small sh mid.sh
expect_text out 'It failed again in 20 of 20 replays.'

echo '{"sample_base64":"MQoyCg==","steps":[{"pause":[2,200]},{"hang_up":1}]}' > case
expect_exit 1 --runs 2 --replay case --shrink-sample sh mid.sh
expect_output '2 calm runs agree: 4 bytes of output, exit code 0
  FAIL  the saved case (2 steps)
Shrinking the sample...

FAIL: the command was killed by a signal.
  calm     4 bytes of output, exit code 0
  awkward  1 byte of output, killed by SIGABRT
The reader had left, so only what it read had to match.

The sample has 2 lines (4 bytes):
  line 1: 1\n
  line 2: 2\n
The case has 2 steps:
  pause the input for 200ms after 2 bytes
    1\n | 2\n<end>
  close the reading end after 1 byte of output
It failed again in 2 of 2 replays.
To keep this case, add --save FILE.'

# A reader that has left before the command starts races with nothing, so one line is enough.
write_case sample '{"hang_up":0}'
expect_exit 1 -i sample --replay case --shrink-sample "$python" -S "$filters" crashes_on_a_broken_pipe
expect_text out 'The sample has 1 line'
