#!/bin/sh
# A signal that ends the tester ends the command's processes too.
set -eu
. "$(dirname "$0")/helpers.sh"
ulimit -c 0

# Usage: expect_cleanup SIGNAL SCRIPT, where the script writes its processes to the file started.
expect_cleanup() {
  rm -f started
  env --default-signal "$PROGRAM" -i sample sh -c "$2" > out 2> err &
  until [ -s started ]; do sleep 0.05; done
  kill -s "$1" $!
  code=0
  wait $! || code=$?
  [ "$(kill -l "$code")" = "$1" ] || fail "expected to end by SIG$1, but got $code"
  expect_gone started
  [ ! -s err ] || fail "SIG$1 was reported as an error"
}

# These are all that Stet lets a program clean up after.
for signal in HUP INT TERM QUIT XCPU; do
  # The command is still running, with a daemon.
  expect_cleanup $signal 'setsid sleep 20 & echo $! $$ > started; wait'

  # It has exited, and a process that it left behind holds its output open.
  expect_cleanup $signal '(sleep 0.2; exec sh -c "echo \$\$ > started; exec sleep 20") &'
done
