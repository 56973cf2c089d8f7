#!/bin/sh
# A flood of standard error is no fault, and a flood of output in an awkward run is stopped and fails.
set -eu
. "$(dirname "$0")/helpers.sh"

seq 60000 > large  # several pipefuls

# It floods standard error before it reads, and again before it exits.
expect_exit 0 -i large --pause 20ms sh -c 'head -c 3000000 /dev/zero >&2; cat; head -c 3000000 /dev/zero >&2'
expect_text out '348,894 bytes'

# It prints without end, after the first 14 bytes of its 40-byte answer.
expect_exit 1 -i sample "$python" -S "$filters" floods_on_half_a_line_ending
expect_text out 'FAIL  cuts between CR and LF'
expect_text out 'FAIL: the answer changed'
expect_text out 'cut the input after 14 bytes'
expect_text out 'It failed again in 3 of 3 replays'

# It's stopped by the first read that's over 64 KiB past that answer, and a read takes a pipeful.
size=$(sed -n 's/^  awkward  \(.*\) bytes of output, stopped for printing too much$/\1/p' out | tr -d ,)
[ "$size" -gt $((40 + 65536)) ] && [ "$size" -le $((40 + 2 * 65536)) ] || fail "it was stopped after '$size' bytes"

# It gives the whole answer and exits with 0, and a process that it leaves behind floods.
write_case sample '{"cut":4}'
expect_exit 1 -i sample --replay case sh -c \
  'dd bs=100 count=1 2> /dev/null | tee first; cat; cmp -s first sample || { yes & echo $! >> flooders; }'
expect_text out 'FAIL: the command printed more than the answer'
expect_text out 'stopped for printing too much'
expect_gone flooders

# A flood of standard error isn't a fault, even while the output pipe is full.
write_case sample '{"cut":14},{"clog":[0,200]}'
expect_exit 0 -i sample --timeout 20s --replay case "$python" -S "$filters" floods_errors_on_half_a_line_ending
[ -e flooded ] || fail "the command didn't flood"
