#!/bin/sh
# A saved case that needs a wait fails again when it's replayed, with no --pause to go by.
set -eu
. "$(dirname "$0")/helpers.sh"

expect_case_replays '\{"pause":\[4,1000\]\}' takes_a_pause_for_the_end sample --pause 1s

seq 60000 > large
expect_case_replays '\{"stall":\[174447,[0-9]+\]\}' gives_up_on_a_reader_that_slows_down large --pause 800ms
