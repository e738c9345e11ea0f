#!/bin/sh
# Records and replays a billion instructions of waiting, with the built program, $PROGRAM.
set -eu

printf 'poll: input r1, serial\nbeq r1, 0, poll\noutput r1\njump poll\n' > poll.asm

# A limit on the file's size, in blocks of 512 bytes, stops a log that would take gigabytes.
(ulimit -f 78125; exec "$PROGRAM" record poll.asm log --seed 1 --max-cycles 1000000000) > recorded ||
  { echo "the log doesn't fit in 40 MB"; exit 1; }
"$PROGRAM" replay poll.asm log > replayed
test -s recorded
cmp recorded replayed
