#!/bin/sh
# This fault needs a cut and a full pipe at once, so only a random mixture finds it.
set -eu
. "$(dirname "$0")/helpers.sh"

expect_exit 1 -i sample --mixtures 40 "$python" -S "$filters" loses_a_byte_if_cut_and_clogged
expect_text out 'FAIL  random mixture'
expect_text out 'The case has 2 steps'
