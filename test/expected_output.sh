#!/bin/sh
# --expect gives the right output, so a filter that's wrong on every pipe no longer passes.
set -eu
. "$(dirname "$0")/helpers.sh"

echo cat > sample
echo cat > want
echo 'if [ -f /dev/stdin ]; then cat; fi' > filter.sh
expect_exit 1 -i sample --expect want --save case sh filter.sh
expect_output "3 calm runs agree: 0 bytes of output, exit code 0

FAIL: even a calm run gives the wrong output.
  expected  4 bytes of output
  calm      0 bytes of output, exit code 0
The outputs part after 0 bytes, in line 1:
  expected  cat\\n<end>
  calm      <end>
            ^
No schedule was tried, so there's no case to save."
[ ! -e case ] || fail "a case was saved"

expect_exit 0 -i sample --pause 1ms sh filter.sh
expect_exit 0 -i sample --pause 1ms --expect want cat
expect_text out "That's the expected output."

# A last line feed counts, also in a replay.
echo '{"sample_base64": "YgphCg==", "steps": [{"cut": 1}]}' > case
printf 'a\nb' > want
expect_exit 1 --runs 2 --replay case --expect want sort
expect_output "2 calm runs agree: 4 bytes of output, exit code 0

FAIL: even a calm run gives the wrong output.
  expected  3 bytes of output
  calm      4 bytes of output, exit code 0
The outputs part after 3 bytes, in line 2:
  expected  a\\nb<end>
  calm      a\\nb\\n<end>
                ^
No schedule was tried, so there's no case to save."

# Only the calm runs are made, and their standard error is only shown in the opening.
expect_exit 1 --runs 2 --replay case --expect want sh -c 'echo run >> runs; echo hmm >&2'
[ "$(wc -l < runs)" = 2 ] || fail "a schedule was tried"
[ "$(grep -n hmm out)" = '3:  hmm' ] || fail "expected the warning once"

# The file may be empty, and the right exit code is the calm one.
echo '{"sample_base64": "Y2F0Cg==", "steps": [{"cut": 1}]}' > case
: > want
expect_exit 0 --runs 2 --replay case --expect want grep dog
expect_passing_replay 2 '0 bytes of output, exit code 1' '1 step' "That's the expected output."
expect_exit 1 --replay case --expect want cat

# It's read once, before any run, and may be a pipe or hold any bytes.
echo cat > want
expect_exit 0 --replay case --expect want sh -c 'echo dog > want; cat'
printf '\377\0\r\n' | expect_exit 0 --replay case --expect /dev/stdin printf '\377\0\r\n'

# A command that has no calm answer, or no steady one, is treated as it is without the option.
echo cat > want
expect_exit 2 -i sample --expect want sh -c 'echo grumble >&2; exit 3'
expect_output ''
expect_text err grumble
expect_exit 3 -i sample --expect want sh -c 'echo $$'
expect_exit 3 --runs 2 --replay case --expect want sh -c 'echo >> count; [ $(wc -l < count) -gt 2 ] || cat'

# The command isn't run if the file can't be read.
expect_exit 2 -i sample --expect missing touch ran
expect_text err 'no such file'
expect_exit 2 -i sample --expect . touch ran
[ ! -e ran ] || fail "the command was run"
