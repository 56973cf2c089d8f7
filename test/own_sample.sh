#!/bin/sh
# A case that holds its sample replays by itself, and one that doesn't still needs --input.
set -eu
. "$(dirname "$0")/helpers.sh"

printf 'a\nb\nc\nd\n' > letters
printf '{"sample_base64": "YQpiCmMKZAo=", "steps": [{"cut": 6}]}' > case

expect_exit 0 --replay case sh -c 'tee fed'
cmp letters fed || fail "other bytes were replayed"
expect_exit 1 --replay case dd bs=1000 count=1
expect_text out 'cut the input after 6 bytes'
expect_exit 0 -i letters --replay case cat

printf 'a\nb\nc\ne\n' > other
expect_exit 2 -i other --runs 2 --replay case cat
expect_output ''
expect_text err different

write_case letters '{"cut":6}'
expect_exit 2 --replay case cat < letters
expect_output ''
expect_text err '--input is needed'
