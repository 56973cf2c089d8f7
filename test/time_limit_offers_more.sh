#!/bin/sh
# A command that leaves a piece unread for the whole time limit still gets whole lines.
set -eu
. "$(dirname "$0")/helpers.sh"

# It starts late.
seq -f '%040000g' 3 > long-lines
write_case long-lines '{"cut":40001}'
expect_exit 0 -i long-lines --runs 2 --timeout 2s --replay case \
  sh -c 'sleep 2.2; exec "$@"' sh "$python" -S "$filters" logs_its_reads
expect_reads '40001 40001 40001;'

# It only finishes a piece once more has come. Each line has 100 bytes.
seq -f '%099g' 1500 > lines
write_case lines '{"cut":100},{"cut":70000},{"pause":[80000,10]}'
expect_exit 0 -i lines --runs 2 --timeout 1s --replay case "$python" -S "$filters" stays_a_byte_behind
expect_text out '2 calm runs agree: 150,000 bytes of output'
expect_text written 65500
! grep -v '00$' written || fail "the input stopped inside a line"

# It takes over three time limits for the first piece. Lines of 4,096 bytes still fit in behind that.
seq -f '%04095g' 40 > lines
write_case lines '{"cut":1}'
expect_exit 0 -i lines --runs 2 --timeout 1s --replay case "$python" -S "$filters" is_slow_on_its_first_pipeful

# Longer ones aren't split to fit, so there's no calm answer.
seq -f '%04096g' 40 > lines
expect_exit 2 -i lines --runs 2 --timeout 1s "$python" -S "$filters" is_slow_on_its_first_pipeful
expect_text err "doesn't finish within --timeout"
