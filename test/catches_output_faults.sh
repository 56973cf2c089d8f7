#!/bin/sh
# Filters that mishandle a full pipe, or a reader that leaves, are caught.
set -eu
. "$(dirname "$0")/helpers.sh"

# The answer is only 40 bytes, and still meets a full pipe.
expect_exit 1 -i sample "$python" -S "$filters" drops_what_does_not_fit
expect_text out 'FAIL  a full output pipe'
expect_text out 'FAIL: the command reported success with only part of the answer'

seq 2000 > pages
expect_exit 1 -i pages "$python" -S "$filters" ignores_short_writes
expect_text out 'FAIL  a nearly full output pipe'
expect_text out 'awkward  4,096 bytes of output, exit code 0'

expect_exit 1 -i sample --timeout 1s --runs 2 "$python" -S "$filters" retries_a_broken_pipe
expect_text out 'FAIL  a reader that has already left'
expect_text out 'FAIL: the command hung'

expect_exit 1 -i sample "$python" -S "$filters" crashes_on_a_broken_pipe
expect_text out 'killed by SIGSEGV'

expect_exit 1 -i sample --timeout 1s --runs 2 "$python" -S "$filters" hangs_if_the_reader_leaves_midway
expect_text out 'FAIL  a reader that leaves after one byte'
