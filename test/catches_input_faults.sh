#!/bin/sh
# Filters that mishandle fragments or pauses are caught.
set -eu
. "$(dirname "$0")/helpers.sh"

expect_exit 1 -i sample "$python" -S "$filters" decodes_each_read
expect_text out 'FAIL: the answer changed'
expect_text out 'FAIL  cuts inside multibyte characters'
expect_text out 'awkward  caf\xef\xbf\xbd'
expect_text out 'The case has 1 step, down from 6'
expect_text out 'cut the input after 4 bytes, inside a character'

expect_exit 1 -i sample "$python" -S "$filters" converts_each_read
expect_text out 'FAIL  cuts between CR and LF'
expect_text out 'cut the input after 14 bytes, between CR and LF'

expect_exit 1 -i sample "$python" -S "$filters" drops_a_lone_last_byte
expect_text out 'FAIL: the command reported success with only part of the answer'
expect_text out 'FAIL  a cut just before the last byte'

expect_exit 1 -i sample --pause 1s "$python" -S "$filters" takes_silence_for_the_end
expect_text out 'FAIL  a late start'

expect_exit 1 -i sample --timeout 1s --runs 2 "$python" -S "$filters" hangs_on_half_a_line_ending
expect_text out 'FAIL: the command hung'
expect_text out 'The case has 1 step, down from 2'

# A cut holds even if the command is slow to start reading.
expect_exit 1 -i sample sh -c 'sleep 0.1; dd bs=1000 count=1'
expect_text out 'FAIL  cuts inside multibyte characters'
