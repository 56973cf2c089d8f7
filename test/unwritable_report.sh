#!/bin/sh
# A PASS whose report can't be written gives exit code 101, and any other verdict keeps its own.
set -eu
. "$(dirname "$0")/helpers.sh"

to_full_disk() { "$@" > /dev/full; }
launcher=to_full_disk

write_case sample '{"cut":4}'
expect_exit 101 -i sample --replay case cat
expect_text err "couldn't write"
expect_exit 1 -i sample --replay case dd bs=100 count=1
expect_exit 3 -i sample sh -c 'echo $$'
