# Shared by the scripts in this folder, which run the built tester, $PROGRAM, in an empty folder.

filters=$(dirname "$0")/filters.py
python=$(python3 -c 'import sys; print(sys.executable)')  # A wrapper script would be slow.

fail() {
  echo "$1"
  cat out err
  exit 1
}

# The words that expect_exit puts before the tester's name, if any.
launcher=

# From now on, a tester that has deadlocked is given up on, with an exit code that no check expects.
limit_tester() {
  launcher='timeout -s KILL 60'
}

# Runs the tester, saves what it prints in the files out and err, and checks its exit code.
#
# A command that suspends the tester finds its process ID in TESTER_PID. Nobody knows that before
# the process exists, so a shell exports its own ID and then becomes the tester.
expect_exit() {
  expected_code=$1
  shift
  code=0
  $launcher sh -c 'export TESTER_PID=$$; exec "$@"' sh "$PROGRAM" "$@" > out 2> err || code=$?
  [ "$code" = "$expected_code" ] || fail "$*: expected exit code $expected_code, but got $code"
}

# Signals the tester a while after its command has listed some processes in the file started. It has
# to end quietly by that signal, and leave none of them running.
# Usage: expect_stop_by SIGNAL SECONDS ARGUMENT...
expect_stop_by() {
  stop_signal=$1 stop_delay=$2
  shift 2
  rm -f started
  # A shell starts a background job with SIGINT and SIGQUIT ignored, which env undoes.
  env --default-signal "$PROGRAM" "$@" > out 2> err &
  until [ -s started ]; do sleep 0.05; done
  sleep "$stop_delay"
  kill -s "$stop_signal" $!
  code=0
  wait $! || code=$?
  [ "$code" -gt 128 ] && [ "$(kill -l "$code")" = "$stop_signal" ] ||
    fail "expected to end by SIG$stop_signal, but got $code"
  expect_gone started
  [ ! -s err ] || fail "SIG$stop_signal was reported as an error"
}

# Runs the replay line that ends a report, as a user who pastes it would, and checks its exit code.
# The line is left in the file replay_line.
# Usage: expect_replay_line_exit CODE REPORT
expect_replay_line_exit() {
  replay_code=$1
  sed '1,/^Saved/d' "$2" > replay_line
  [ -s replay_line ] || fail "expected a replay line in $2"
  pipetest() { expect_exit "$replay_code" "$@"; }
  . ./replay_line
}

expect_text() {
  grep -qF -- "$2" "$1" || fail "expected '$2' in $1"
}

# Checks all that the tester printed on standard output.
expect_output() {
  [ "$(cat out)" = "$1" ] || fail "expected the output: $1"
}

# Checks the whole report of a replay that passed. A remark is a line that follows the calm answer.
# Usage: expect_passing_replay RUNS ANSWER STEPS [REMARK]
expect_passing_replay() {
  expect_output "$(
    echo "$1 calm runs agree: $2"
    [ $# = 3 ] || echo "$4"
    for _ in $(seq "$1"); do echo "  ok    the saved case ($3)"; done
    echo "PASS: no fault in $1 awkward runs."
  )"
}

# Checks the sizes that logs_its_reads saw, with runs that are alike listed once.
expect_reads() {
  actual=$(sort -u reads | tr '\n' ';')
  [ "$actual" = "$1" ] || fail "expected reads of $1 but got $actual"
  rm reads
}

# Checks that none of the processes listed in a file is still there.
expect_gone() {
  [ -s "$1" ] || fail "no process wrote to $1"
  for pid in $(cat "$1"); do
    [ ! -d "/proc/$pid" ] || fail "process $pid was left running"
  done
}

# Checks that the tester fails a filter from filters.py, and saves steps that match a pattern. Then
# the line that it prints has to show the same fault and case, and cat has to pass that case. The
# first report is left in the file report.
# Usage: expect_case_replays STEPS FILTER SAMPLE [OPTION...]
expect_case_replays() {
  steps=$1 filter=$2 input=$3
  shift 3
  expect_exit 1 -i "$input" --save saved.json "$@" "$python" -S "$filters" "$filter"
  grep -qE "\"steps\":\[$steps\]" saved.json || fail "$filter: expected $steps in $(cat saved.json)"
  cp out report

  expect_replay_line_exit 1 report
  expect_text out 'FAIL  the saved case'
  [ "$(verdict_and_case out)" = "$(verdict_and_case report)" ] || fail "$filter: expected a replay of $(cat report)"

  expect_exit 0 -i "$input" --replay saved.json cat
}

verdict_and_case() {
  sed -n '/^FAIL:/p; /^The case has/,/^It failed again/ { /^  /p }' "$1"
}

# Saves some steps for a sample in the file case.
write_case() {
  printf '{"sample_sha256":"%s","steps":[%s]}' "$(sha256sum < "$1" | cut -d ' ' -f 1)" "$2" > case
}

printf 'café au lait\r\n€5 for 🍰\r\nlast line\n' > sample
