#!/bin/sh
# Tests the output and exit codes of the built program, $PROGRAM. It runs in an empty folder.
set -eu
. "$(dirname "$0")/helpers"
examples=$(dirname "$0")/../examples

# Runs a command, saves what it prints in the files out and err, and checks its exit code.
expect_exit() {
  expected_code=$1
  shift
  code=0
  "$@" > out 2> err || code=$?
  if [ "$code" != "$expected_code" ]; then
    echo "$*: expected exit code $expected_code, but got $code: $(cat err)"
    exit 1
  fi
}

expect_text() {
  grep -qF -- "$2" "$1" || { echo "expected '$2' in $1, but got: $(cat "$1")"; exit 1; }
}

expect_exit 0 "$PROGRAM" --help
expect_text out usage

expect_exit 0 "$PROGRAM" record "$examples/logger.asm" good.log --seed 2
expect_text out ' ok'

# With no seed, each run is different, and each is replayed exactly.
for _ in 1 2 3 4 5 6 7 8 9 10; do
  recorded_code=0
  "$PROGRAM" record "$examples/logger.asm" run.log --memory before > recorded 2> err ||
    recorded_code=$?
  expect_text err 'recorded with seed'
  expect_exit "$recorded_code" "$PROGRAM" replay "$examples/logger.asm" run.log --memory after
  cmp recorded out
  cmp before after
done

# A signal stops a program that hangs, and leaves a log that replays up to that point.
cat > hang.asm <<'END'
.on timer, tick
      enable
spin: add r1, 1
      jump spin
tick: output r1
      store r1, [0]
      resume
END

# SIGHUP is left to src/end_to_end/record.tests, since it would be ignored here under nohup.
for pair in INT:130 TERM:143; do
  rm -f hung hang.log before
  "$PROGRAM" record hang.asm hang.log --memory before --max-cycles 20000000000 > hung 2> err &
  recorder=$!
  while [ ! -s hung ] && kill -0 $recorder; do sleep 0.05; done
  kill -"${pair%:*}" $recorder
  code=0
  wait $recorder || code=$?
  [ $code = "${pair#*:}" ] || { echo "expected $pair to end the recording, but got $code"; exit 1; }
  expect_text err 'the program was stopped'

  # Left to use up --max-cycles, it would print 20 million bytes, and then end by the signal too.
  [ "$(wc -c < hung)" -lt 10000000 ] || { echo "$pair didn't cut the recording short"; exit 1; }
  expect_exit 0 "$PROGRAM" replay hang.asm hang.log --memory after
  cmp hung out
  cmp before after
done

# A program that's moved to the log's name in mid-run isn't replaced either.
rm hung
"$PROGRAM" record hang.asm late --max-cycles 20000000000 > hung 2> err &
recorder=$!
while [ ! -s hung ] && kill -0 $recorder; do sleep 0.05; done
cp hang.asm late
kill -TERM $recorder
code=0
wait $recorder || code=$?
cmp hang.asm late
[ $code = 2 ] || { echo "expected the recording to be refused, but got $code"; exit 1; }
expect_text err 'recording with seed'

# A device or a standard stream isn't replaced, so it's written whatever it holds.
expect_exit 0 "$PROGRAM" record "$examples/logger.asm" /dev/null --seed 2
expect_exit 0 "$PROGRAM" replay "$examples/logger.asm" good.log --memory /dev/null
expect_exit 0 "$PROGRAM" replay "$examples/logger.asm" good.log --memory ram
cat out ram > both
for stream in /dev/stdout /dev/fd/1; do
  expect_exit 0 "$PROGRAM" replay "$examples/logger.asm" good.log --memory $stream
  cmp out both
  "$PROGRAM" replay "$examples/logger.asm" good.log --memory $stream 2> err | cmp - both
done

for stream in /dev/stderr /dev/fd/2; do
  expect_exit 0 "$PROGRAM" replay "$examples/logger.asm" good.log --memory $stream
  tail -c 65536 err | cmp - ram
done

# Output that can't be written is never reported as a success.
if [ -w /dev/full ]; then
  for command in record replay show; do
    code=0
    "$PROGRAM" $command "$examples/logger.asm" good.log > /dev/full 2> err || code=$?
    [ $code = 2 ] || { echo "expected $command to fail on a full disk, but got $code"; exit 1; }
  done
fi

printf 'again: output 0\njump again\n' > forever.asm
write_endless_log

# Runs a command that would never end, with 10 seconds of CPU, and saves its exit code in a file.
limited() {
  code=0
  (ulimit -t 10; exec "$PROGRAM" "$@") < commands 2> err || code=$?
  echo $code > code
}

expect_stopped() {
  [ "$(cat code)" = "$1" ] || { echo "$2: expected exit code $1, but got $(cat code)"; exit 1; }
}

# However its output is lost, a command stops there.
echo step 99999999999999999999 > commands
for command in 'record forever.asm new.log' 'replay forever.asm endless.log' \
  'debug forever.asm endless.log'; do
  if [ -w /dev/full ]; then
    limited $command > /dev/full
    expect_stopped 2 "$command, on a full disk"
    expect_text err 'standard output: the disk is full'
  fi

  limited $command 1< forever.asm
  expect_stopped 2 "$command, to a file that's open for reading"

  limited $command | true
  case $command in
    record*) expect_stopped 2 "$command, with no reader" ;;
    replay* | debug*) expect_stopped 141 "$command, with no reader" ;;
  esac
done
