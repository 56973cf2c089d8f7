#!/bin/sh
# A late start and a full pipe last long enough for a command that's slow to start to meet them.
set -eu
. "$(dirname "$0")/helpers.sh"

printf 'a' > one-byte

# It's sound, and records that it found its output pipe full.
expect_exit 0 -i one-byte --runs 2 --mixtures 0 "$python" -S "$filters" starts_slowly_and_logs_a_full_pipe
expect_output '2 calm runs agree: 1 byte of output, exit code 0
  ok    a late start (1 step)
  ok    a late end of input (1 step)
  ok    a full output pipe (1 step)
  ok    a reader that has already left (1 step)
  ok    a reader that leaves a full pipe (2 steps)
PASS: no fault in 5 awkward runs.'
[ "$(cat seen)" = full ] || fail "the command never met a full pipe"

# Checks which schedule fails a filter that takes half a second to start.
# Usage: expect_caught FILTER SCHEDULE
expect_caught() {
  expect_exit 1 -i one-byte --runs 2 --mixtures 0 --shrink-tries 0 \
    sh -c 'sleep 0.5; exec "$@"' sh "$python" -S "$filters" "$1"
  expect_text out "FAIL  $2"
}

expect_caught drops_what_does_not_fit 'a full output pipe'
expect_caught takes_silence_for_the_end 'a late start'
