#!/bin/sh
# Sound commands pass, and unstable ones don't get a schedule blamed.
set -eu
. "$(dirname "$0")/helpers.sh"

expect_exit 0 -i sample cat
expect_text out '3 calm runs agree: 40 bytes of output, exit code 0'
expect_exit 0 -i - -- grep -c nothing < sample
expect_text out '2 bytes of output, exit code 1'

expect_exit 3 -i sample sh -c 'cat; echo $$'
expect_text out 'UNSTABLE'
expect_text out 'in line 4'
