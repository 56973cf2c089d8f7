#!/bin/sh
# A 50 MB sample gets through every schedule, and its one awkward character is found.
set -eu
. "$(dirname "$0")/helpers.sh"

{ seq 6400000; printf 'café\n'; seq 1000; } > large

expect_exit 0 -i large cat
expect_text out "PASS"

expect_exit 1 -i large --expect large head -c -1
expect_text out 'The outputs part after 50,092,794 bytes, in line 6401001:'

expect_exit 1 -i large "$python" -S "$filters" decodes_each_read
expect_text out 'cut the input after 50,088,900 bytes, inside a character'

expect_exit 1 -i large --shrink-sample "$python" -S "$filters" decodes_each_read
expect_text out 'The sample has 1 line (6 bytes), down from 6,401,001 lines (50,092,795 bytes):'
expect_text out 'line 6400001: caf\xc3\xa9\n'
