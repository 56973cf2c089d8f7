#!/bin/sh
# The line that replays a case can be copied from a terminal, and runs the very same command.
set -eu
. "$(dirname "$0")/helpers.sh"

# It logs its arguments, and only reads once.
cat > reads_once.sh << 'END'
printf '%s\0' "$@" > arguments
dd bs=100 count=1
END

# Usage: expect_same_command SAMPLE CASE ARGUMENT...
expect_same_command() {
  input=$1 saved=$2
  shift 2
  expect_exit 1 -i "$input" --save "$saved" sh reads_once.sh "$@"
  rm arguments

  expect_replay_line_exit 1 out
  printf '%s\0' "$@" | cmp - arguments || fail "other arguments were replayed: $(cat replay_line)"
  ! LC_ALL=C grep -q '[[:cntrl:]]' replay_line || fail "a terminal wouldn't show $(cat -v replay_line)"
}

# As for `tr é e` in Latin-1, and for tr -d with a CR.
expect_same_command sample case "$(printf '\351')"
expect_same_command sample case "$(printf '\r')"

# Every byte that an argument can hold: alone, all together, and beside quotes and line feeds.
set -- '' 'é€🍰' "$(printf '\364\217\273\251 \342\200\256')"
all=
for number in $(seq 255); do
  byte=$(printf "\\$(printf %o "$number")."); byte=${byte%.}
  all=$all$byte
  set -- "$@" "$byte" "$byte'1
"
done
odd=$(printf '\351\t.')
cp sample "sample$odd"
expect_same_command "sample$odd" "case$odd" "$all" "$@"
