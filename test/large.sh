#!/bin/sh
# A 50 MB sample gets through every schedule, and its one awkward character is found.
set -eu
. "$(dirname "$0")/helpers.sh"

{ seq 6400000; printf 'café\n'; seq 1000; } > large

expect_exit 0 -i large cat
expect_text out "PASS"

expect_exit 1 -i large "$python" -S "$filters" decodes_each_read
expect_text out 'cut the input after 50,088,900 bytes, inside a character'
