#!/bin/sh
# A complaint counts even if a logger only passes it on after the command has exited.
set -eu
. "$(dirname "$0")/helpers.sh"

printf 'a\nb\n' > lines
write_case lines '{"cut":1}'

cat > stamp.py << 'END'
import sys, time
for line in sys.stdin: print(time.strftime("%T"), line, end="")
END
cat > wrap.sh << 'END'
exec 2> >("$1" stamp.py >&2)
awk -f mistyped.awk
END
expect_exit 2 -i lines bash wrap.sh "$python"
expect_output ''
expect_text err 'complains and fails'
expect_text err mistyped.awk

cat > late.sh << 'END'
exec 2> >(exec >&2; sleep 0.5; cat)
cat
echo 'no licence' >&2
exit 4
END
expect_exit 2 -i lines --runs 2 --replay case bash late.sh
expect_output ''
expect_text err licence

# Silence is still an answer, and waiting for it isn't a hang.
expect_exit 0 -i lines --runs 2 --replay case --timeout 1s sh -c 'sleep 20 >/dev/null & cat; exit 1'
expect_passing_replay 2 '4 bytes of output, exit code 1' '1 step'
