#!/bin/sh
# The time limit starts again with each fragment, pause or piece of the answer, so a slow command
# isn't said to hang.
set -eu
. "$(dirname "$0")/helpers.sh"

# It doesn't read until the input has ended, so it leaves every fragment unread.
printf 'a' > one-byte
expect_exit 0 -i one-byte --mixtures 0 --timeout 2s "$python" -S "$filters" waits_for_the_end

# Pauses that are longer than the time limit aren't a hang.
expect_exit 0 -i one-byte --mixtures 0 --timeout 1s --pause 1200ms cat

# It spends longer than the time limit on all of the fragments, but not on any one.
expect_exit 0 -i sample --mixtures 0 --timeout 1s --pause 1ms "$python" -S "$filters" is_slow_on_each_read

# It queues up the fragments, and then takes longer than the time limit to print the right answer.
write_case sample "$(seq -s , -f '{"cut":%g}' 20)"
expect_exit 0 -i sample --runs 2 --timeout 1s --replay case "$python" -S "$filters" works_through_a_backlog
