#!/bin/sh
# A sample that's larger than a pipe still gets calm runs, so its size doesn't hide a fault.
set -eu
. "$(dirname "$0")/helpers.sh"

letters() { head -c "$1" /dev/zero | tr '\0' a; }

seq -f '{"id": %g, "text": "a line that is long enough to fill a few pipes"}' 4000 > records
expect_exit 1 -i records "$python" -S "$filters" parses_each_read
expect_text out '3 calm runs agree: 5 bytes of output, exit code 0'
expect_text out 'The case has 1 step'
expect_text out 'cut the input after'

{ letters 65535; printf 'é\n'; } > character
expect_exit 1 -i character "$python" -S "$filters" decodes_each_read
expect_text out '3 calm runs agree: 65,538 bytes of output'
expect_text out 'cut the input after 65,536 bytes, inside a character'

{ letters 65535; printf '\r\n'; } > line-ending
expect_exit 1 -i line-ending "$python" -S "$filters" converts_each_read
expect_text out '3 calm runs agree: 65,536 bytes of output'
expect_text out 'cut the input after 65,536 bytes, between CR and LF'

{ letters 65532; printf '\nsecond\n'; } > lines
write_case lines '{"cut":65536}'
expect_exit 1 -i lines --replay case "$python" -S "$filters" counts_lines_in_each_read
expect_text out 'calm     2\n<end>'
expect_text out 'awkward  3\n<end>'
