#!/bin/sh
# A command that never finishes a calm run, dies in each or can't be started gives exit code 2.
set -eu
. "$(dirname "$0")/helpers.sh"

seq 60000 > large  # several pipefuls

# It never ends: silently, flooding standard error, or flooding standard output.
expect_exit 2 -i large --timeout 300ms sleep 100
expect_text err "doesn't finish"
expect_exit 2 -i sample --timeout 300ms sh -c 'yes >&2'
expect_text err "doesn't finish"
expect_exit 2 -i sample --max-output 1 yes
expect_output ''
expect_text err 'prints more than --max-output'

# It suspends itself, or kills its whole process group.
expect_exit 2 -i sample --timeout 300ms sh -c 'kill -STOP $$'
expect_text err "doesn't finish"
expect_exit 2 -i sample sh -c 'kill 0'
expect_text err 'killed by SIGTERM'

# It doesn't exist.
expect_exit 2 -i sample no-such-command
expect_text err "can't run no-such-command"
