#!/bin/sh
# A signal that ends the tester ends the command's processes too.
set -eu
. "$(dirname "$0")/helpers.sh"
ulimit -c 0

# These are all that Stet lets a program clean up after.
for signal in HUP INT TERM QUIT XCPU; do
  # The command is still running, with a daemon.
  expect_stop_by $signal 0 -i sample sh -c 'setsid sleep 20 & echo $! $$ > started; wait'

  # It has exited, and a process that it left behind holds its output open.
  expect_stop_by $signal 0 -i sample sh -c '(sleep 0.2; exec sh -c "echo \$\$ > started; exec sleep 20") &'
done

# A flood of standard error doesn't keep the signal from being noticed.
expect_stop_by TERM 0 -i sample sh -c 'sleep 100 & echo $! $$ > started; yes >&2'
