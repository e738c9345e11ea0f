#!/bin/sh
# Debugs a billion instructions, and the longest program, with the built program, $PROGRAM.
set -eu
sieve=$(dirname "$0")/../examples/sieve.asm

# This log has only its ending, so it's no help in finding a moment, and it's the quickest to replay.
"$PROGRAM" record "$sieve" log --max-cycles 1000000000 \
  --timer-period 1000000000 --checksum-every 1000000000 --seed 1 > /dev/null 2>&1
started=$(date +%s)
"$PROGRAM" replay "$sieve" log > output 2> ending
replay_seconds=$(($(date +%s) - started + 1))

# Each of the two crossings may take five times as long as the replay.
{
  printf 'break wrong\nwatch [16100]\nwatch r9\nwatch output\n'
  printf 'continue 99999\nprint output\nreverse 99999\n'
} | (ulimit -t $((10 * replay_seconds)); exec "$PROGRAM" debug "$sieve" log) > answers

# It ends where the replay does, and stops at each byte of output, both ways.
bytes=$(($(wc -c < output)))
last="$(sed 's/.* stopped at //' ending): the program was stopped"
test "$(sed -n "$((2 * bytes + 1))p" answers)" = "$last"
test "$(sed -n "$((2 * bytes + 2))p" answers)" = "output = $bytes"
test "$(tail -n 1 answers)" = 'branch 0, address 0 (line 10): enable'
head -n $((2 * bytes)) answers | paste - - > forwards
sed "1,$((2 * bytes + 2))d;\$d" answers | paste - - |
  awk '{ lines[NR] = $0 } END { for (i = NR; i > 0; i--) print lines[i] }' | cmp - forwards

# After one crossing, 100 backs from all over the run may take a tenth of a second each.
awk 'BEGIN { for (i = 100; i > 0; i--) print "goto " i * 3800000 " 0\nback" }' |
  (ulimit -t $((5 * replay_seconds + 10)); exec "$PROGRAM" debug "$sieve" log) > answers
test "$(wc -l < answers)" -eq 200

# An interrupt lands just past the last instruction of a program that fills the address space.
{
  printf '.on timer, tick\njump top\ntick: halt\ntop:\n'
  awk 'BEGIN { for (i = 0; i < 65532; i++) print "add r1, 1" }'
  echo enable
} > longest.asm
"$PROGRAM" record longest.asm log 2> /dev/null
printf 'break 65537\ncontinue\nstep 9\nreverse\nprint r1\n' | "$PROGRAM" debug longest.asm log > answers
cmp answers - <<'END'
branch 1, address 65534 (line 65537): enable
branch 1, address 65535: timer interrupt
branch 2, address 1 (line 3): the program halted
branch 1, address 65534 (line 65537): enable
r1 = 65532
END
