# Shared by the scripts in this folder, which run the built tester, $PROGRAM, in an empty folder.

filters=$(dirname "$0")/filters.py
python=$(python3 -c 'import sys; print(sys.executable)')  # A wrapper script would be slow.

fail() {
  echo "$1"
  cat out err
  exit 1
}

# Runs the tester, saves what it prints in the files out and err, and checks its exit code.
expect_exit() {
  expected_code=$1
  shift
  code=0
  "$PROGRAM" "$@" > out 2> err || code=$?
  [ "$code" = "$expected_code" ] || fail "$*: expected exit code $expected_code, but got $code"
}

# From now on, a tester that has deadlocked is given up on, with an exit code that no check expects.
limit_tester() {
  tester=$PROGRAM
  limited() { timeout -s KILL 60 "$tester" "$@"; }
  PROGRAM=limited
}

expect_text() {
  grep -qF -- "$2" "$1" || fail "expected '$2' in $1"
}

# Checks all that the tester printed on standard output.
expect_output() {
  [ "$(cat out)" = "$1" ] || fail "expected the output: $1"
}

# Checks the sizes that logs_its_reads saw, with runs that are alike listed once.
expect_reads() {
  actual=$(sort -u reads | tr '\n' ';')
  [ "$actual" = "$1" ] || fail "expected reads of $1 but got $actual"
  rm reads
}

# Checks that none of the processes listed in a file is still there.
expect_gone() {
  [ -s "$1" ] || fail "no process wrote to $1"
  for pid in $(cat "$1"); do
    [ ! -d "/proc/$pid" ] || fail "process $pid was left running"
  done
}

# Checks that the tester fails a filter from filters.py, and saves steps that match a pattern. Then
# the line that it prints has to show the same fault and case, and cat has to pass that case. The
# first report is left in the file report.
# Usage: expect_replay STEPS FILTER SAMPLE [OPTION...]
expect_replay() {
  steps=$1 filter=$2 input=$3
  shift 3
  expect_exit 1 -i "$input" --save saved.json "$@" "$python" -S "$filters" "$filter"
  grep -qE "\"steps\":\[$steps\]" saved.json || fail "$filter: expected $steps in $(cat saved.json)"
  cp out report

  pipetest() { expect_exit 1 "$@"; }
  eval "$(tail -n 1 out)"
  expect_text out 'FAIL  the saved case'
  [ "$(verdict_and_case out)" = "$(verdict_and_case report)" ] || fail "$filter: expected a replay of $(cat report)"

  expect_exit 0 -i "$input" --replay saved.json cat
}

verdict_and_case() {
  sed -n '/^FAIL:/p; /^The case has/,/^It failed again/ { /^  /p }' "$1"
}

# Saves some steps for a sample in the file case.
write_case() {
  printf '{"sample_sha256":"%s","steps":[%s]}' "$(sha256sum < "$1" | cut -d ' ' -f 1)" "$2" > case
}

printf 'café au lait\r\n€5 for 🍰\r\nlast line\n' > sample
