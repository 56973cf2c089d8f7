#!/bin/sh
# This fault needs a cut and a full pipe at once, so only a random mixture finds it. Its case
# is saved and replayed with both.
set -eu
. "$(dirname "$0")/helpers.sh"

expect_case_replays '\{"cut":[0-9]+\},\{"clog":\[0,[0-9]+\]\}' loses_a_byte_if_cut_and_clogged sample --mixtures 40
expect_text report 'FAIL  random mixture'
expect_text report 'The case has 2 steps'
