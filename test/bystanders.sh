#!/bin/sh
# The tester only kills the command's processes, although a shell may hand it others as children.
set -eu
. "$(dirname "$0")/helpers.sh"

# This is how bash starts the reader in `pipetest ... > >(tee log)`.
mkfifo report
sh -c 'cat report > out & exec "$@" > report' sh "$PROGRAM" -i sample --pause 1ms cat 2> err ||
  fail "the tester ended with $?"
for _ in $(seq 100); do grep -q PASS out || sleep 0.1; done
expect_text out 'PASS'
