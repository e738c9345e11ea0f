#!/bin/sh
# Tests that the built program, $PROGRAM, can be stopped while nobody is reading what it prints.
set -eu

# Waits for a process to end, and sets `code`. After 30 seconds, it's killed.
wait_for() {
  tries=0
  while kill -0 "$1" 2> /dev/null && [ $tries -lt 300 ]; do
    sleep 0.1
    tries=$((tries + 1))
  done

  kill -KILL "$1" 2> /dev/null || true
  code=0
  wait "$1" || code=$?
}

printf 'again: output 0\njump again\n' > forever.asm

# Signals a recording whose output has stalled. It has to end by that signal, and leave a whole log.
# `messages` is the file err, or the stalled pipe too. `memory` may be a place that can't be saved.
check() {
  signal=${1%:*} expected_code=${1#*:} messages=$2 memory=$3 name="$*"
  cd "$(mktemp -d ./case.XXXXXX)"
  mkfifo pipe
  "$PROGRAM" record ../forever.asm log --memory "$memory" > pipe 2> "$messages" &
  recorder=$!
  exec 3< pipe
  dd bs=1 count=1 <&3 > recorded 2> /dev/null
  sleep 1  # The pipe fills up.
  kill -"$signal" $recorder
  wait_for $recorder
  [ $code = "$expected_code" ] || { echo "$name: got exit code $code"; exit 1; }
  "$PROGRAM" replay ../forever.asm log > replayed 2> /dev/null || { echo "$name: no log"; exit 1; }

  # It says that output was lost if, and only if, some was.
  [ "$messages" = err ] || return 0
  cat <&3 >> recorded
  if cmp -s recorded replayed; then is_lost=no; else is_lost=yes; fi
  if grep -q 'standard output' err; then is_reported=yes; else is_reported=no; fi
  [ $is_lost = $is_reported ] || { echo "$name: lost: $is_lost, reported: $is_reported"; exit 1; }
}

# The cases mostly wait, so they run side by side.
cases=
for pair in INT:130 TERM:143; do
  for messages in err pipe; do
    for memory in ram missing/ram; do
      check $pair $messages $memory &
      cases="$cases $!"
    done
  done
done

failures=0
for case in $cases; do wait "$case" || failures=$((failures + 1)); done
[ $failures = 0 ]
