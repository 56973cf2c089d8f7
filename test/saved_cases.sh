#!/bin/sh
# A saved case fails again by the command line that the report gives, and passes once it's mended.
set -eu
. "$(dirname "$0")/helpers.sh"

expect_exit 1 -i sample --save 'my case.json' --timeout 20s "$python" -S "$filters" converts_each_read
expect_text 'my case.json' '"steps":[{"cut":14}]'

expect_replay_line_exit 1 out
expect_text out 'FAIL  the saved case (1 step)'
expect_text out 'cut the input after 14 bytes, between CR and LF'

expect_exit 0 -i sample --replay 'my case.json' sed 's/\r$//'
expect_text out 'PASS'

# Nothing is saved if nothing fails, or if the command is unstable.
expect_exit 0 -i sample --pause 1ms --save unused.json cat
expect_exit 3 -i sample --save unused.json sh -c 'echo $$'
[ ! -e unused.json ] || fail "a case was saved"

# A case that can't be saved is still shown.
expect_exit 2 -i sample --save no/such/folder "$python" -S "$filters" converts_each_read
expect_text out 'cut the input after 14 bytes'

# A full pipe and a hang-up are replayed too. Waits are in saved_waits.sh, and two steps at once in
# catches_mixed_faults.sh.
expect_case_replays '\{"clog":\[0,[0-9]+\]\}' drops_what_does_not_fit sample --pause 500ms
expect_case_replays '\{"hang_up":0\}' retries_a_broken_pipe sample --timeout 1s

# A case that holds its sample replays by itself, and one that doesn't still needs --input.
printf 'a\nb\nc\nd\n' > letters
printf '{"sample_base64": "YQpiCmMKZAo=", "steps": [{"cut": 6}]}' > case

expect_exit 0 --replay case sh -c 'tee fed'
cmp letters fed || fail "other bytes were replayed"
expect_exit 1 --replay case dd bs=1000 count=1
expect_text out 'cut the input after 6 bytes'
expect_exit 0 -i letters --replay case cat

printf 'a\nb\nc\ne\n' > other
expect_exit 2 -i other --runs 2 --replay case cat
expect_output ''
expect_text err different

write_case letters '{"cut":6}'
expect_exit 2 --replay case cat < letters
expect_output ''
expect_text err '--input is needed'
