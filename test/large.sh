#!/bin/sh
# Records and replays long runs, and the longest program, with the built program, $PROGRAM.
set -eu
sieve=$(dirname "$0")/../examples/sieve.asm

replays_exactly() {
  source=$1
  shift
  "$PROGRAM" record "$source" log --memory before "$@" > recorded
  "$PROGRAM" replay "$source" log --memory after > replayed
  test -s recorded
  cmp recorded replayed
  cmp before after
}

# A billion instructions and 1.5 million interrupts, in under 15 bytes for each thousand instructions.
replays_exactly "$sieve" --max-cycles 1000000000
test "$(wc -c < log)" -lt 15000000

# As many events as there can be.
replays_exactly "$sieve" --max-cycles 5000000 --checksum-every 1 --timer-period 12

# Interrupts land all along a program that fills the address space.
{
  printf '.on timer, tick\nenable\ntop:\n'
  awk 'BEGIN { for (i = 0; i < 65531; i++) print "add r1, 1" }'
  printf 'jump top\ntick: output r1\nresume\n'
} > longest.asm
replays_exactly longest.asm --max-cycles 10000000

# Interrupts land all through the longest copies. The second spreads word 0 over all of memory.
cat > copies.asm <<'END'
.on timer, tick
        enable
again:  mov r1, 0
        mov r2, 0
        mov r3, 16384
        copy r1, r2, r3
        mov r1, 1
        mov r2, 0
        mov r3, 16383
        copy r1, r2, r3
        jump again
tick:   add r4, 1
        store r4, [0]
        output r3
        resume
END
replays_exactly copies.asm --max-cycles 200000000
