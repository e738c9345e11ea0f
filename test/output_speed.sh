#!/bin/sh
# Tests that the built program, $PROGRAM, replays a run's output about as quickly as it recorded it.
set -eu
. "$(dirname "$0")/timing"

if ! script -qec true /dev/null < /dev/null > /dev/null 2>&1; then
  echo "it needs util-linux's script command, for a terminal" > "$SKIP_FILE"
  exit 0
fi

to_terminal() { script -qec "\"\$PROGRAM\" $* 2> /dev/null" /dev/null < /dev/null > /dev/null; }

# Compares the two on one kind of output. The program's lines are separated by slashes.
check() {
  printf '%s\n' "$2" | tr / '\n' > p.asm
  expect_within_twice "$1: $2" "$1 record p.asm p.log --seed 1 --max-cycles $3" "$1 replay p.asm p.log"
}

check to_terminal 'again: output "sample 1234 ok\n" / jump again' 2000000
