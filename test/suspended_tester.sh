#!/bin/sh
# Time in which the tester is suspended doesn't count against the command, or as part of a calm run.
set -eu
. "$(dirname "$0")/helpers.sh"

# The tester is suspended for longer than the time limit, as by Ctrl-Z, in the first awkward run.
# Meanwhile the command finishes, or waits for room in its output pipe.
cat > suspends.sh << 'END'
cat > /dev/null
echo >> runs
if [ "$(wc -l < runs)" = 3 ]; then
  kill -STOP "$TESTER_PID"
  (sleep 2.5; kill -CONT "$TESTER_PID") > /dev/null 2>&1 &
fi
seq "$1"
END
write_case sample '{"cut":4}'
for count in 3 60000; do
  rm -f runs
  expect_exit 0 -i sample --runs 2 --timeout 2s --replay case sh suspends.sh "$count"
done

# It's suspended for 4 s in the first calm run. A wait is twice a calm run, which that isn't part of.
printf 'a' > one-byte
cat > suspends_once.sh << 'END'
if mkdir suspended 2> /dev/null; then
  kill -STOP "$TESTER_PID"
  (sleep 4; kill -CONT "$TESTER_PID") > /dev/null 2>&1 &
fi
exec "$1" -S "$2" drops_what_does_not_fit
END
expect_exit 1 -i one-byte --runs 2 --shrink-tries 0 --save waited sh suspends_once.sh "$python" "$filters"
ms=$(sed 's/.*"clog":\[0,\([0-9]*\)\].*/\1/' waited)
[ "$ms" -lt 8000 ] || fail "the suspension made the tester wait for $ms ms"
