#!/bin/sh
# A saved case fails again by the command line that the report gives, and passes once it's mended.
set -eu
. "$(dirname "$0")/helpers.sh"

expect_exit 1 -i sample --save 'my case.json' --timeout 20s "$python" -S "$filters" converts_each_read
expect_text 'my case.json' '"steps":[{"cut":14}]'

expect_replay_line_exit 1 out
expect_text out 'FAIL  the saved case (1 step)'
expect_text out 'cut the input after 14 bytes, between CR and LF'

expect_exit 0 -i sample --replay 'my case.json' sed 's/\r$//'
expect_text out 'PASS'

# Nothing is saved if nothing fails, or if the command is unstable.
expect_exit 0 -i sample --pause 1ms --save unused.json cat
expect_exit 3 -i sample --save unused.json sh -c 'echo $$'
[ ! -e unused.json ] || fail "a case was saved"

# A case that can't be saved is still shown.
expect_exit 2 -i sample --save no/such/folder "$python" -S "$filters" converts_each_read
expect_text out 'cut the input after 14 bytes'

# A full pipe and a hang-up are replayed too. Waits are in replay_waits.sh, and two steps at once in
# mixtures.sh.
expect_case_replays '\{"clog":\[0,[0-9]+\]\}' drops_what_does_not_fit sample --pause 500ms
expect_case_replays '\{"hang_up":0\}' retries_a_broken_pipe sample --timeout 1s

# The line repeats the limits, since a calm run may need them.
expect_exit 1 -i sample --save big.json --timeout 1500ms --max-output 300 "$python" -S "$filters" converts_each_read
expect_text out ' --timeout=1.5s --max-output=300 -- '
expect_replay_line_exit 1 out
