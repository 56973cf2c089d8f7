#!/bin/sh
# Filters that mishandle fragments or pauses are caught.
set -eu
. "$(dirname "$0")/helpers.sh"

expect_exit 1 -i sample "$python" -S "$filters" decodes_each_read
expect_text out 'FAIL: the answer changed'
expect_text out 'FAIL  cuts inside multibyte characters'
expect_text out 'awkward  caf\xef\xbf\xbd'
expect_text out 'The case has 1 step, down from 6'
expect_text out 'cut the input after 4 bytes, inside a character'

expect_exit 1 -i sample "$python" -S "$filters" converts_each_read
expect_text out 'FAIL  cuts between CR and LF'
expect_text out 'cut the input after 14 bytes, between CR and LF'

expect_exit 1 -i sample "$python" -S "$filters" drops_a_lone_last_byte
expect_text out 'FAIL: the command reported success with only part of the answer'
expect_text out 'FAIL  a cut just before the last byte'

expect_exit 1 -i sample --pause 1s "$python" -S "$filters" takes_silence_for_the_end
expect_text out 'FAIL  a late start'

expect_exit 1 -i sample --timeout 1s --runs 2 "$python" -S "$filters" hangs_on_half_a_line_ending
expect_text out 'FAIL: the command hung'
expect_text out 'The case has 1 step, down from 2'

# A cut holds even if the command is slow to start reading.
expect_exit 1 -i sample sh -c 'sleep 0.1; dd bs=1000 count=1'
expect_text out 'FAIL  cuts inside multibyte characters'

# The sample may come on standard input.
printf 'a\r\nb\r\n' | expect_exit 1 -i - --runs 2 sh -c 'dd bs=1000 count=1 2>/dev/null'
expect_output '2 calm runs agree: 6 bytes of output, exit code 0
  FAIL  cuts between CR and LF (2 steps)
Shrinking...

FAIL: the command reported success with only part of the answer.
  calm     6 bytes of output, exit code 0
  awkward  2 bytes of output, exit code 0
The outputs part after 2 bytes, in line 1:
  calm     a\r\nb\r\n<end>
  awkward  a\r<end>
              ^

The case has 1 step, down from 2:
  cut the input after 2 bytes, between CR and LF
    a\r | \nb\r\n<end>
It failed again in 2 of 2 replays.
To keep this case, add --save FILE.'

# Another exit code is a fault, even with the right output.
echo '{"sample_base64": "b25lCg==", "steps": [{"cut": 3}]}' > case
cat > filter.sh << 'END'
a=$(dd bs=1000 count=1 2>/dev/null | wc -c)
cat > /dev/null
echo done
[ $a = 4 ] || { echo short read >&2; exit 5; }
END
expect_exit 1 --runs 2 --replay case sh filter.sh
expect_output '2 calm runs agree: 5 bytes of output, exit code 0
  FAIL  the saved case (1 step)

FAIL: the exit code changed.
  calm     5 bytes of output, exit code 0
  awkward  5 bytes of output, exit code 5
Its standard error ended with:
  short read

The case has 1 step:
  cut the input after 3 bytes, just before the last byte
    one | \n<end>
It failed again in 2 of 2 replays.'
