#!/bin/sh
# Tests that a search by the built program, $PROGRAM, is about as quick with many watches as with one.
set -eu
. "$(dirname "$0")/helpers"

# Crosses the run both ways, with the words from $1 to $2 watched.
search() {
  { seq -f 'watch [%g]' "$1" "$2"; printf 'continue\nreverse\n'; } |
    (ulimit -t 10; exec "$PROGRAM" debug p.asm p.log) > "answers$1" ||
    { echo "with [$1] to [$2] watched, the search failed or took over 10 seconds"; exit 1; }
}

# The program in $1 mustn't change a word from $2 to $3, or word 12000. $4 has any more options for
# its recording.
check() {
  write_program "$1"
  "$PROGRAM" record p.asm p.log --seed 1 --max-cycles 20000000 ${4-} 2> /dev/null
  expect_within_twice "$1" 'search 12000 12000' "search $2 $3"
  cmp answers12000 "answers$2"
}

check 'again: mov r1, 8000 / mov r2, 0 / mov r3, 4000 / copy r1, r2, r3 / jump again' 5000 5255
check 'again: push r1 / call f / pop r1 / jump again / f: ret' 5000 5255

# Nor does it matter what the program does. Each of these loops has one kind of step, and those that
# write memory put a word's own value back in it. All the words below 10000 are watched.
for body in 'add r1, 1' 'load r1, [5]' 'store r0, [5]' 'push r0 / pop r1' \
  'mov r1, 0 / mov r2, 4000 / mov r3, 4000 / copy r1, r2, r3' 'input r1, serial' 'input r1, noise' \
  'output r1' 'enable / disable'; do
  check "mov sp, 100 / again: $body / jump again" 0 9999
done

check 'mov sp, 100 / again: call f / jump again / f: ret' 100 11999
check '.on timer, tick / enable / again: jump again / tick: resume' 0 9999 '--timer-period 3'

# A long search still finds the one word of a buffer that a copy changes, both ways.
write_program 'mov r5, 10000
  again: mov r1, 8000 / mov r2, 0 / mov r3, 4000 / copy r1, r2, r3 / sub r5, 1 / bne r5, 0, again
  mov r5, 7 / store r5, [102] / mov r1, 4900 / mov r2, 0 / mov r3, 104 / copy r1, r2, r3 / halt'
"$PROGRAM" record p.asm p.log --seed 1 2> /dev/null
{ seq -f 'watch [%g]' 5000 5255; printf 'continue\ncontinue\nreverse\nreverse\n'; } |
  "$PROGRAM" debug p.asm p.log > answers
cmp answers - <<'END'
branch 40000101, address 12 (line 13): copy r1, r2, r3
  [5002]: 0 -> 7
branch 40000102, address 13 (line 14): the program halted
branch 40000101, address 12 (line 13): copy r1, r2, r3
  [5002]: 0 -> 7
branch 0, address 0 (line 1): mov r5, 10000
END
