#!/bin/sh
# Whatever a command does with its streams, the tester finishes and leaves nothing running.
set -eu
. "$(dirname "$0")/helpers.sh"

seq 60000 > large  # several pipefuls

# It floods standard error before it reads, and again before it exits.
expect_exit 0 -i large --pause 20ms sh -c 'head -c 3000000 /dev/zero >&2; cat; head -c 3000000 /dev/zero >&2'
expect_text out '348,894 bytes'

# It prints more than a pipeful before it reads, never reads, or closes its streams.
expect_exit 0 -i large --pause 20ms sh -c 'cat large; cat'
expect_text out '697,788 bytes'
expect_exit 0 -i large --pause 20ms echo hello
expect_text out '6 bytes'
expect_exit 0 -i large --pause 20ms sh -c 'exec <&- >&- 2>&-; sleep 0.02'

# It never ends: silently, flooding standard error, or flooding standard output.
expect_exit 2 -i large --timeout 300ms sleep 100
expect_text err "doesn't finish"
expect_exit 2 -i sample --timeout 300ms sh -c 'yes >&2'
expect_text err "doesn't finish"
expect_exit 2 -i sample --max-output 1 yes
expect_text err 'prints more than'

# It suspends itself, or kills its whole process group.
expect_exit 2 -i sample --timeout 300ms sh -c 'kill -STOP $$'
expect_text err "doesn't finish"
expect_exit 2 -i sample sh -c 'kill 0'
expect_text err 'killed by SIGTERM'

# A process that it leaves behind may finish the answer, and is killed once the run is over.
expect_exit 0 -i sample --pause 20ms sh -c 'exec 3<&0; (sleep 0.02; cat <&3) &'
expect_text out '40 bytes'
expect_exit 0 -i sample --pause 20ms sh -c 'setsid sleep 100 > /dev/null & echo $! >> daemons; cat'
expect_gone daemons
expect_exit 2 -i sample --timeout 500ms sh -c 'trap "" TERM; setsid sleep 100 & echo $! $$ >> stuck; wait'
expect_gone stuck

# A signal ends the tester, and the command with it.
expect_stop_by TERM 0 -i sample sh -c 'sleep 100 & echo $! $$ > started; yes >&2'

expect_exit 2 -i sample no-such-command
expect_text err "can't run no-such-command"
