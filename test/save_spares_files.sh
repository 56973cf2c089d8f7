#!/bin/sh
# --save never replaces the sample, the expected output, the case that's replayed, the command or a
# file that's one of its arguments.
set -eu
. "$(dirname "$0")/helpers.sh"

# The sample isn't overwritten, even if it comes on standard input.
cp sample only-copy
expect_exit 2 -i - --save only-copy "$python" -S "$filters" converts_each_read < only-copy
cmp sample only-copy || fail "the sample was overwritten"

# Any other file is replaced, even one of the same size.
tr a b < sample > other
expect_exit 1 -i - --save other "$python" -S "$filters" converts_each_read < sample
expect_text other '"steps":[{"cut":14}]'

# The expected output is spared under any name, or if it comes through a pipe.
echo dog > want
ln -s want soft
ln want hard
for name in ./want soft hard; do
  expect_exit 2 -i sample --expect want --save $name touch ran
  expect_output ''
  expect_text err overwrite
  expect_exit 2 -i sample --expect $name --save want touch ran
  expect_text err overwrite
done

expect_exit 2 -i sample --expect /dev/stdin --save want touch ran < want
expect_text err overwrite
cat want | expect_exit 2 -i sample --expect /dev/stdin --save want touch ran
expect_text err overwrite

# So is the case that's replayed.
echo '{"sample_base64": "YQpiCmMKZAo=", "steps": [{"cut": 6}]}' > case
ln -sf case soft
ln -f case hard
for name in ./case soft hard; do
  expect_exit 2 --runs 2 --replay case --shrink-sample --save $name touch ran
  expect_output ''
  expect_text err overwrite
done

expect_exit 2 --replay /dev/stdin --shrink-sample --save case touch ran < case
expect_text err overwrite
cat case | expect_exit 2 --replay /dev/stdin --shrink-sample --save case touch ran
expect_text err overwrite
[ ! -e ran ] || fail "the command was run"

# The command is spared, and so is a file that's one of its arguments.
rm soft hard
printf 'café\n' > sample
cat > filter.py << END
#!$python -S
import os
open("ran", "w")
while b := os.read(0, 65536): os.write(1, b.decode(errors="replace").encode())
END
cp filter.py original

# Usage: expect_refusal FILE COMMAND...
expect_refusal() {
  expect_exit 2 -i sample --save "$@"
  expect_output ''
  expect_text err '--save would overwrite'
  [ ! -e ran ] || fail "$*: the command was run"
  cmp original "$1" || fail "$*: the file was replaced"
}

expect_refusal ./filter.py "$python" filter.py
expect_refusal filter.py ./filter.py  # It can't even be run yet.

# Either side may have any of its names, as the program or as any argument.
chmod +x filter.py
mkdir bin
odd=$(printf 'caf\351 -x')
ln filter.py hard
ln filter.py "$odd"
ln -s filter.py soft
ln -s ../filter.py bin/installed
PATH=$PWD/bin:$PATH
for save in filter.py hard soft "$odd" bin/installed "$PWD/bin/../filter.py"; do
  expect_refusal "$save" installed
  for name in ./filter.py ./hard ./soft "./$odd" "$PWD/filter.py"; do
    expect_refusal "$save" "$name"
    expect_refusal "$save" "$python" -S "$name"
    expect_refusal "$save" env -u unused "$python" "$name" last
  done
done

write_case sample '{"cut":4}'
expect_refusal filter.py --replay case --shrink-sample "$python" filter.py
expect_refusal original ./original

# An empty file is spared too, and so is one that only appears once the command has run.
: > empty
expect_exit 2 -i sample --save empty ./filter.py empty
expect_text err '--save would overwrite'
expect_exit 2 -i sample --save log sh -c 'echo mine > "$0"; ./filter.py' log
expect_text out 'FAIL: the answer changed'
expect_text err '--save would overwrite'
expect_text log mine

# Usage: expect_saved FILE COMMAND...
expect_saved() {
  expect_exit 1 -i sample --runs 2 --save "$@"
  expect_text "$1" '"steps":[{"cut":4}]'
}

# A copy is replaced, and so is a file that only shares the name of a program in PATH, or that's
# only named inside an argument.
cp filter.py copy
expect_saved copy ./filter.py
cp filter.py installed
expect_saved installed installed
cp filter.py inside
expect_saved inside sh -c './filter.py inside' --file=inside

# An argument that names no regular file is no obstacle.
ln -s loop loop
mkfifo fifo
expect_saved case ./filter.py '' - . loop fifo sample/x missing "$(printf '%05000d' 0)" /dev/stdin
expect_exit 1 -i sample --runs 2 --save /dev/null ./filter.py /dev/null
