#!/bin/sh
# --shrink-sample drops the lines that a failure doesn't need, and keeps the rest in the case.
set -eu
. "$(dirname "$0")/helpers.sh"

printf 'one\ntwo\ncafé\nfour\nfive\n' > sample
cat > filter.sh << 'END'
dd bs=1000 count=1 2>/dev/null | sed s/é/e/; sed s/é/e/
END
expect_exit 1 -i sample --runs 2 --shrink-sample --save case sh filter.sh
expect_output '2 calm runs agree: 23 bytes of output, exit code 0
  FAIL  cuts inside multibyte characters (1 step)
Shrinking...
Shrinking the sample...

FAIL: the answer changed.
  calm     5 bytes of output, exit code 0
  awkward  6 bytes of output, exit code 0
The outputs part after 3 bytes, in line 1:
  calm     cafe\n<end>
  awkward  caf\xc3\xa9\n<end>
              ^

The sample has 1 line (6 bytes), down from 5 lines (24 bytes):
  line 3: caf\xc3\xa9\n
The case has 1 step:
  cut the input after 4 bytes, inside a character
    caf\xc3 | \xa9\n<end>
It failed again in 2 of 2 replays.
Saved. To replay it:
  pipetest --replay=case -- sh filter.sh'
expect_text case '{"sample_base64":"Y2Fmw6kK","steps":[{"cut":4}]}'

expect_exit 1 --runs 2 --replay case sh filter.sh
expect_output '2 calm runs agree: 5 bytes of output, exit code 0
  FAIL  the saved case (1 step)

FAIL: the answer changed.
  calm     5 bytes of output, exit code 0
  awkward  6 bytes of output, exit code 0
The outputs part after 3 bytes, in line 1:
  calm     cafe\n<end>
  awkward  caf\xc3\xa9\n<end>
              ^

The case has 1 step:
  cut the input after 4 bytes, inside a character
    caf\xc3 | \xa9\n<end>
It failed again in 2 of 2 replays.'

# With no tries, the whole sample is listed and saved.
expect_exit 1 -i sample --shrink-sample --shrink-tries 0 --save case sh filter.sh
expect_text out 'The sample has 5 lines (24 bytes):'
! grep -q Shrinking out || fail "expected no shrinking"
expect_text case "{\"sample_base64\":\"$(base64 < sample)\","

# A sample without its header is passed over, since the command rejects it.
printf 'name\nann\nbob\ncat\ndan\n' > sample
write_case sample '{"cut":14},{"cut":19}'
cat > filter.sh << 'END'
dd bs=1000 count=1 2>/dev/null >first
grep -q name first || { echo no header >&2; exit 3; }
sed s/cat/dog/ first; sed s/cat/dog/
END
expect_exit 1 -i sample --runs 2 --replay case --shrink-sample sh filter.sh
expect_output '2 calm runs agree: 21 bytes of output, exit code 0
  FAIL  the saved case (2 steps)
Shrinking the sample...

FAIL: the answer changed.
  calm     9 bytes of output, exit code 0
  awkward  9 bytes of output, exit code 0
The outputs part after 5 bytes, in line 2:
  calm     name\ndog\n<end>
  awkward  name\ncat\n<end>
                 ^

The sample has 2 lines (9 bytes), down from 5 lines (21 bytes):
  line 1: name\n
  line 4: cat\n
The case has 1 step, down from 2:
  cut the input after 6 bytes
    name\nc | at\n<end>
It failed again in 2 of 2 replays.
To keep this case, add --save FILE.'

# So is one that makes it unstable, or changes its exit code.
echo '{"sample_base64": "eApzZWVkCnkNCnplcm8NCnoK/2NhdA==", "steps": [{"pause": [20, 20]}, {"stall": [0, 20]}]}' > case
cat > filter.sh << 'END'
export LC_ALL=C
dd bs=1000 count=1 2>/dev/null >first
grep -aq seed first || echo $$
sed s/cat/dog/ first; sed s/cat/dog/
grep -aq zero first
END
expect_exit 1 --runs 2 --replay case --shrink-sample sh filter.sh
expect_output '2 calm runs agree: 22 bytes of output, exit code 0
  FAIL  the saved case (2 steps)
Shrinking the sample...

FAIL: the answer changed.
  calm     15 bytes of output, exit code 0
  awkward  15 bytes of output, exit code 0
The outputs part after 12 bytes, in line 3:
  calm     seed\nzero\r\n\xffdog<end>
  awkward  seed\nzero\r\n\xffcat<end>
                             ^

The sample has 3 lines (15 bytes), down from 6 lines (22 bytes):
  line 2: seed\n
  line 4: zero\r\n
  line 6: \xffcat
The case has 2 steps:
  pause the input for 20ms after 13 bytes
    seed\nzero\r\n\xffc | at<end>
  stop reading for 20ms after 0 bytes of output
It failed again in 2 of 2 replays.
To keep this case, add --save FILE.'

# A replayed case can be saved again, even over a copy of itself.
echo '{"sample_base64": "YQpiCmMKZAo=", "steps": [{"cut": 6}]}' > case
cp case small
cat > filter.sh << 'END'
dd bs=1000 count=1 2>/dev/null
END
expect_exit 1 --runs 2 --replay case --shrink-sample --save small sh filter.sh
expect_output '2 calm runs agree: 8 bytes of output, exit code 0
  FAIL  the saved case (1 step)
Shrinking the sample...

FAIL: the command reported success with only part of the answer.
  calm     4 bytes of output, exit code 0
  awkward  2 bytes of output, exit code 0
The outputs part after 2 bytes, in line 2:
  calm     c\nd\n<end>
  awkward  c\n<end>
              ^

The sample has 2 lines (4 bytes), down from 4 lines (8 bytes):
  line 3: c\n
  line 4: d\n
The case has 1 step:
  cut the input after 2 bytes
    c\n | d\n<end>
It failed again in 2 of 2 replays.
Saved. To replay it:
  pipetest --replay=small -- sh filter.sh'
expect_text small '{"sample_base64":"YwpkCg==","steps":[{"cut":2}]}'

# A PASS is unchanged.
printf 'a\nb\nc\nd\n' > sample
expect_exit 0 -i sample --runs 2 --replay case --shrink-sample cat
expect_passing_replay 2 '8 bytes of output, exit code 0' '1 step'
