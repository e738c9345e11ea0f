#!/bin/sh
# Tests that a replay by the built program, $PROGRAM, doesn't hold its output back.
set -eu
. "$(dirname "$0")/timing"

# A log of a run that was stopped at branch 2^56, and has no other event.
printf 'IRRL\1\0\0\0\0\100\200\200\200\200\200\200\200\200\1\0\0\0\0\0\0\0\0\0\0\0\0\0\25\137\264\16' > endless.log

# Each of these replays p.asm for a second, with its output on the way to the file `seen`.
replay='timeout -s KILL 1 "$PROGRAM" replay p.asm $log 2> /dev/null'
to_pipe() { eval "$replay" | cat > seen; }

# The whole of $2 has to arrive within half a second. A busy machine gets several tries.
check() {
  for _ in 1 2 3; do
    : > seen
    started=$(now_ms)
    $1 2> /dev/null &
    until grep -q "$2" seen || [ $(($(now_ms) - started)) -gt 500 ]; do sleep 0.02; done
    took=$(($(now_ms) - started))
    wait
    [ $took -gt 500 ] || return 0
  done

  echo "$1, with $log: '$2' didn't arrive within half a second"
  exit 1
}

export log=endless.log
printf 'output "booted\\n"\nhang: jump hang\n' > p.asm
check to_pipe booted
