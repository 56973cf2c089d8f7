#!/bin/sh
# A command that's slow, or that the tester itself holds up, isn't said to hang.
set -eu
. "$(dirname "$0")/helpers.sh"

# It doesn't read until the input has ended, so it leaves every fragment unread.
printf 'a' > one-byte
expect_exit 0 -i one-byte --mixtures 0 --timeout 2s "$python" -S "$filters" waits_for_the_end

# Pauses that are longer than the time limit aren't a hang.
expect_exit 0 -i one-byte --mixtures 0 --timeout 1s --pause 1200ms cat

# It spends longer than the time limit on all of the fragments, but not on any one.
expect_exit 0 -i sample --mixtures 0 --timeout 1s --pause 1ms "$python" -S "$filters" is_slow_on_each_read

# It queues up the fragments, and then takes longer than the time limit to print the right answer.
write_case sample "$(seq -s , -f '{"cut":%g}' 20)"
expect_exit 0 -i sample --runs 2 --timeout 1s --replay case "$python" -S "$filters" works_through_a_backlog

# The tester is suspended for longer than the time limit, as by Ctrl-Z, in the first awkward run.
# Meanwhile the command finishes, or waits for room in its output pipe.
cat > suspends.sh << 'END'
cat > /dev/null
echo >> runs
if [ "$(wc -l < runs)" = 3 ]; then
  kill -STOP "$TESTER_PID"
  (sleep 2.5; kill -CONT "$TESTER_PID") > /dev/null 2>&1 &
fi
seq "$1"
END
write_case sample '{"cut":4}'
for count in 3 60000; do
  rm -f runs
  expect_exit 0 -i sample --runs 2 --timeout 2s --replay case sh suspends.sh "$count"
done

# It's suspended for 4 s in the first calm run. A wait is twice a calm run, which that isn't part of.
cat > suspends_once.sh << 'END'
if mkdir suspended 2> /dev/null; then
  kill -STOP "$TESTER_PID"
  (sleep 4; kill -CONT "$TESTER_PID") > /dev/null 2>&1 &
fi
exec "$1" -S "$2" drops_what_does_not_fit
END
expect_exit 1 -i one-byte --runs 2 --shrink-tries 0 --save waited sh suspends_once.sh "$python" "$filters"
ms=$(sed 's/.*"clog":\[0,\([0-9]*\)\].*/\1/' waited)
[ "$ms" -lt 8000 ] || fail "the suspension made the tester wait for $ms ms"
