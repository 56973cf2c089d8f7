#!/bin/sh
# A command whose calm runs disagree is called unstable, and no schedule is blamed.
set -eu
. "$(dirname "$0")/helpers.sh"

# Its answer changes after the first calm runs, for a reason of its own.
expect_exit 3 -i sample sh -c 'cat; echo >> count; [ $(wc -l < count) -le 4 ] || echo drifted'
expect_text out 'UNSTABLE'
! grep -q FAIL out || fail "a schedule was blamed for an unstable command"

expect_exit 3 -i sample sh -c 'cat; echo $$'
expect_text out 'UNSTABLE'
expect_text out 'in line 4'
