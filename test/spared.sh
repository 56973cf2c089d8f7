#!/bin/sh
# --save never replaces the command, or a file that's one of its arguments.
set -eu
. "$(dirname "$0")/helpers.sh"

printf 'café\n' > sample
cat > filter.py << END
#!$python -S
import os
open("ran", "w")
while b := os.read(0, 65536): os.write(1, b.decode(errors="replace").encode())
END
cp filter.py original

# Usage: expect_refusal FILE COMMAND...
expect_refusal() {
  expect_exit 2 -i sample --save "$@"
  expect_output ''
  expect_text err '--save would overwrite'
  [ ! -e ran ] || fail "$*: the command was run"
  cmp original "$1" || fail "$*: the file was replaced"
}

expect_refusal ./filter.py "$python" filter.py
