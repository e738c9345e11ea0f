#!/bin/sh
# Records and replays a billion instructions of waiting, with the built program, $PROGRAM.
set -eu
. "$(dirname "$0")/helpers"

check() {
  write_program "$1"

  # A limit on the file's size, in blocks of 512 bytes, stops a log that would take gigabytes.
  (ulimit -f 78125; exec "$PROGRAM" record p.asm log --seed 1 --max-cycles 1000000000) > recorded ||
    { echo "$1: the log doesn't fit in 40 MB"; exit 1; }
  "$PROGRAM" replay p.asm log > replayed
  test -s recorded
  cmp recorded replayed
}

check 'poll: input r1, serial / beq r1, 0, poll / output r1 / jump poll'

# The loop calls a routine to read, and the timer interrupts it.
check '.on timer, tick / enable / poll: call read / beq r1, 0, poll / output r1 / jump poll
  read: input r1, serial / ret / tick: resume'
