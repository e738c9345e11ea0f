#!/bin/sh
# Tests that a replay by the built program, $PROGRAM, doesn't hold its output back.
set -eu
. "$(dirname "$0")/helpers"

write_endless_log

# Each of these replays p.asm for a second, with its output on the way to the file `seen`.
replay='timeout -s KILL 1 "$PROGRAM" replay p.asm $log 2> /dev/null'
to_pipe() { eval "$replay" | cat > seen; }
to_file() { eval "$replay" > seen; }
to_terminal() { on_terminal "$replay" > seen; }

outputs='to_pipe to_file'
if has_terminal; then outputs="$outputs to_terminal"; fi

# The whole of $2 has to arrive within half a second. A busy machine gets several tries.
check() {
  for _ in 1 2 3; do
    : > seen
    started=$(now_ms)
    $1 2> /dev/null &
    until grep -q "$2" seen || [ $(($(now_ms) - started)) -gt 500 ]; do sleep 0.02; done
    took=$(($(now_ms) - started))
    wait
    [ $took -gt 500 ] || return 0
  done

  echo "$1, with $log: '$2' didn't arrive within half a second"
  exit 1
}

export log=endless.log
printf 'output "booted\\n"\nhang: jump hang\n' > p.asm
check to_pipe booted

check_each_output() { for output in $outputs; do check $output "$1"; done; }

# The text has no newline, and the second part comes after the first has been written.
prints='output "boo"
wait: add r1, 1
bne r1, 5000000, wait
output "ted"'

# However the program hangs: in a short loop, in a copy, or with as few branches as can be.
for hang in nop "$(printf 'mov r1, 0\nmov r2, 0\nmov r3, 16384\ncopy r1, r2, r3')" \
  "$(yes 'add r1, 1' | head -n 65000)"; do
  printf '%s\nhang: %s\njump hang\n' "$prints" "$hang" > p.asm
  check_each_output booted
done
