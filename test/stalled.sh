#!/bin/sh
# Tests that the built program, $PROGRAM, can be stopped while nobody is reading what it prints.
set -eu

# Waits for a process to end, and sets `code`. After 30 seconds, it's killed.
wait_for() {
  tries=0
  while kill -0 "$1" 2> /dev/null && [ $tries -lt 300 ]; do
    sleep 0.1
    tries=$((tries + 1))
  done

  kill -KILL "$1" 2> /dev/null || true
  code=0
  wait "$1" || code=$?
}

printf 'again: output 0\njump again\n' > forever.asm
mkfifo pipe
exec 3<> pipe
"$PROGRAM" record forever.asm log > pipe 2> err &
recorder=$!
dd bs=1 count=1 <&3 > /dev/null 2>&1
kill -INT $recorder
wait_for $recorder
[ $code = 130 ] || { echo "expected Ctrl-C to end the recording, but got $code"; exit 1; }
"$PROGRAM" replay forever.asm log > /dev/null
