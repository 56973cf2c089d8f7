#!/bin/sh
# A sound filter that queues its input, and silently works through the fragments, passes.
set -eu
. "$(dirname "$0")/helpers.sh"

# Usage: write_filter SECONDS_PER_CHUNK
write_filter() {
  cat > filter.py << PYTHON
import os, time
chunks = list(iter(lambda: os.read(0, 65536), b""))
for c in chunks: time.sleep($1)
print(sum(map(len, chunks)))
PYTHON
}

# In a replay of 150 steps, of which every tenth is a pause.
write_filter 0.02
seq 100 > lines
write_case lines "$(seq -s , -f '{"cut":%g}' 150 | sed 's/"cut":\([0-9]*0\)}/"pause":[\1,1]}/g')"
expect_exit 0 -i lines --runs 2 --replay case "$python" -S filter.py
expect_passing_replay 2 '4 bytes of output, exit code 0' '150 steps'

# In the search, up to the most cuts that a schedule has. Shrinking a false hang would take minutes.
write_filter 0.005
seq 600 > lines
expect_exit 0 -i lines --shrink-tries 0 "$python" filter.py
expect_text out 'ok    cuts on both sides of line ends (1,199 steps)'
expect_text out 'ok    a byte at a time (2,048 steps)'
