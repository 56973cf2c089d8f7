#!/bin/sh
# The line that replays a case can be copied from a terminal, runs the very same command, and repeats
# the options that the case needs.
set -eu
. "$(dirname "$0")/helpers.sh"

# It logs its arguments, and only reads once.
cat > reads_once.sh << 'END'
printf '%s\0' "$@" > arguments
dd bs=100 count=1
END

# Usage: expect_same_command SAMPLE CASE ARGUMENT...
expect_same_command() {
  input=$1 saved=$2
  shift 2
  expect_exit 1 -i "$input" --save "$saved" sh reads_once.sh "$@"
  rm arguments

  expect_replay_line_exit 1 out
  printf '%s\0' "$@" | cmp - arguments || fail "other arguments were replayed: $(cat replay_line)"
  ! LC_ALL=C grep -q '[[:cntrl:]]' replay_line || fail "a terminal wouldn't show $(cat -v replay_line)"
}

# As for `tr é e` in Latin-1, and for tr -d with a CR.
expect_same_command sample case "$(printf '\351')"
expect_same_command sample case "$(printf '\r')"

# Every byte that an argument can hold: alone, all together, and beside quotes and line feeds.
set -- '' 'é€🍰' "$(printf '\364\217\273\251 \342\200\256')"
all=
for number in $(seq 255); do
  byte=$(printf "\\$(printf %o "$number")."); byte=${byte%.}
  all=$all$byte
  set -- "$@" "$byte" "$byte'1
"
done
odd=$(printf '\351\t.')
cp sample "sample$odd"
expect_same_command "sample$odd" "case$odd" "$all" "$@"

# The line repeats the limits, since a calm run may need them.
expect_exit 1 -i sample --save big.json --timeout 1500ms --max-output 300 "$python" -S "$filters" converts_each_read
expect_text out ' --timeout=1.5s --max-output=300 -- '
expect_replay_line_exit 1 out

# It repeats --expect, unless the case's sample has shrunk to one with another output.
faulty='dd bs=1000 count=1 2>/dev/null | sed s/é/e/; sed s/é/e/'

echo café > sample
echo cafe > want
echo "$faulty" > filter.sh
expect_exit 1 -i sample --runs 2 --timeout 5s --expect want --save case sh filter.sh
expect_output "2 calm runs agree: 5 bytes of output, exit code 0
That's the expected output.
  FAIL  cuts inside multibyte characters (1 step)
Shrinking...

FAIL: the answer changed.
  calm     5 bytes of output, exit code 0
  awkward  6 bytes of output, exit code 0
The outputs part after 3 bytes, in line 1:
  calm     cafe\\n<end>
  awkward  caf\\xc3\\xa9\\n<end>
              ^

The case has 1 step:
  cut the input after 4 bytes, inside a character
    caf\\xc3 | \\xa9\\n<end>
It failed again in 2 of 2 replays.
Saved. To replay it:
  pipetest --input=sample --replay=case --expect=want --timeout=5s -- sh filter.sh"

expect_exit 0 --input=sample --replay=case --expect=want --timeout=5s -- sed s/é/e/
expect_passing_replay 3 '5 bytes of output, exit code 0' '1 step' "That's the expected output."

# The case is the same without the option.
expect_exit 1 -i sample --save plain sh filter.sh
cmp case plain || fail "the option changed the case"

# The name is quoted, a copy of the file can be replaced, and a wrong fix is caught.
cp want "it's right"
expect_exit 1 -i sample --expect "it's right" --save want sh filter.sh
cp out report
echo cat > filter.sh
expect_replay_line_exit 1 report
expect_text out 'even a calm run gives the wrong output'
echo 'sed s/é/e/' > filter.sh
expect_replay_line_exit 0 report

# A smaller sample goes by its own calm runs, so its case fails until the filter is mended.
printf 'one\ncafé\nthree\n' > sample
printf 'one\ncafe\nthree\n' > want
echo "$faulty" > filter.sh
expect_exit 1 -i sample --expect want --shrink-sample --save case sh filter.sh
expect_text out 'The sample has 1 line (6 bytes), down from 3 lines'
expect_text case '{"sample_base64":"Y2Fmw6kK","steps":[{"cut":4}]}'
cp out report
[ "$(tail -n 1 report)" = '  pipetest --replay=case -- sh filter.sh' ] || fail "expected no --expect"
expect_replay_line_exit 1 report
expect_text out 'FAIL  the saved case'
echo 'sed s/é/e/' > filter.sh
expect_replay_line_exit 0 report

# The option stays if no line goes, or if those that go make no difference to the output.
echo "$faulty" > filter.sh
expect_exit 1 -i sample --expect want --shrink-sample --shrink-tries 0 --save case sh filter.sh
expect_text out 'pipetest --replay=case --expect=want -- sh filter.sh'

echo cafe > want
echo "{ $faulty; } | grep -a caf" > filter.sh
expect_exit 1 --replay case --expect want --shrink-sample --save small sh filter.sh
expect_text out 'The sample has 1 line (6 bytes), down from 3 lines'
expect_text out 'pipetest --replay=small --expect=want -- sh filter.sh'
