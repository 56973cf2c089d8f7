#!/bin/sh
# A filter that prints nothing while it reads takes about as long to test as one that does.
set -eu
. "$(dirname "$0")/helpers.sh"

seq 6400000 > large
write_case large '{"cut":1}'

milliseconds_for() {
  start=$(date +%s%N)
  expect_exit 0 -i large --runs 2 --replay case sh -c "$1" >&2
  echo $((($(date +%s%N) - start) / 1000000))
}

# The best of three tries is compared, since a busy machine can slow any one of them.
for _ in 1 2 3; do
  milliseconds_for 'wc -l' >> quiet
  milliseconds_for 'tee /dev/stderr | wc -l' >> loud
done

quiet=$(sort -n quiet | head -n 1)
loud=$(sort -n loud | head -n 1)
[ "$quiet" -lt $((loud * 2)) ] || fail "the quiet filter took $quiet ms, and the loud one $loud ms"
