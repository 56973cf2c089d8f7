#!/bin/sh
# A command that leaves a piece unread for the whole time limit still gets whole lines.
set -eu
. "$(dirname "$0")/helpers.sh"

# It starts late.
seq -f '%040000g' 3 > long-lines
write_case long-lines '{"cut":40001}'
expect_exit 0 -i long-lines --runs 2 --timeout 2s --replay case \
  sh -c 'sleep 2.2; exec "$@"' sh "$python" -S "$filters" logs_its_reads
expect_reads '40001 40001 40001;'

# It only finishes a piece once more has come. Each line has 100 bytes.
seq -f '%099g' 1500 > lines
write_case lines '{"cut":100},{"cut":70000},{"pause":[80000,10]}'
expect_exit 0 -i lines --runs 2 --timeout 1s --replay case "$python" -S "$filters" stays_a_byte_behind
expect_text out '2 calm runs agree: 150,000 bytes of output'
expect_text written 65500
! grep -v '00$' written || fail "the input stopped inside a line"
