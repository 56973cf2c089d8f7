#!/bin/sh
# The command meets just the schedule that a case describes.
set -eu
. "$(dirname "$0")/helpers.sh"

# A calm run takes one read. The steps may be in any order, repeated, or at either end.
write_case sample '{"cut":39},{"cut":4},{"pause":[5,10]},{"cut":5},{"cut":0},{"cut":40}'
expect_exit 0 -i sample --replay case "$python" -S "$filters" logs_its_reads
expect_reads '4 1 34 1;40;'

# Every run splits a large sample after the last line that fits, and a cut doesn't move those places.
seq -f '%099g' 1500 > lines
write_case lines '{"cut":65536},{"pause":[131000,10]}'
expect_exit 0 -i lines --replay case "$python" -S "$filters" logs_its_reads
expect_reads '65500 36 65464 19000;65500 65500 19000;'

# With no lines or characters to keep whole, it's split after each pipeful.
head -c 150000 /dev/urandom | LC_ALL=C tr '\n\302-\364' '\200' > large
write_case large '{"cut":70000},{"clog":[4096,10]},{"stall":[10,10]}'
expect_exit 0 -i large --replay case "$python" -S "$filters" logs_its_reads
expect_reads '65536 4464 61072 18928;65536 65536 18928;'

# A stall midway lets the pipe fill, so the answer gets a pipeful further and no more.
write_case large '{"stall":[8192,1500]}'
expect_exit 1 -i large --runs 2 --replay case "$python" -S "$filters" gives_up_on_a_slow_reader
expect_text out 'FAIL: the command reported success with only part of the answer'
expect_text out 'awkward  73,728 bytes of output'

# A command that exits before the reader gets to leave owes the whole answer.
write_case sample '{"clog":[0,1500]},{"hang_up":0}'
expect_exit 1 -i sample --runs 2 --replay case "$python" -S "$filters" drops_what_does_not_fit
expect_text out 'FAIL: the command reported success with only part of the answer'

# A clog's room comes in whole pages, so with less than one, not even a short answer fits.
never_waits='dd oflag=nonblock 2>/dev/null; exit 0'
echo '{"sample_base64": "b25lCg==", "steps": [{"clog": [0, 700]}]}' > case
expect_exit 1 --runs 2 --replay case sh -c "$never_waits"
expect_output '2 calm runs agree: 4 bytes of output, exit code 0
  FAIL  the saved case (1 step)

FAIL: the command reported success with only part of the answer.
  calm     4 bytes of output, exit code 0
  awkward  0 bytes of output, exit code 0
The outputs part after 0 bytes, in line 1:
  calm     one\n<end>
  awkward  <end>
           ^

The case has 1 step:
  start with the output pipe full, and read nothing for 700ms
It failed again in 2 of 2 replays.'
write_case sample '{"clog":[4095,700]}'
expect_exit 1 -i sample --runs 2 --replay case sh -c "$never_waits"
write_case sample '{"clog":[4096,700]}'
expect_exit 0 -i sample --runs 2 --replay case sh -c "$never_waits"
