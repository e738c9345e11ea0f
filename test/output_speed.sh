#!/bin/sh
# Tests that the built program, $PROGRAM, replays a run's output about as quickly as it recorded it.
set -eu
. "$(dirname "$0")/helpers"

if ! has_terminal; then
  echo "it needs util-linux's script command, for a terminal" > "$SKIP_FILE"
  exit 0
fi

to_terminal() { on_terminal "\"\$PROGRAM\" $* 2> /dev/null" > /dev/null; }
to_pipe() { "$PROGRAM" "$@" 2> /dev/null | cat > /dev/null; }
to_file() { "$PROGRAM" "$@" 2> /dev/null > output; }
to_nowhere() { "$PROGRAM" "$@" 2> /dev/null > /dev/null; }

# Compares the two on one kind of output.
check() {
  write_program "$2"
  expect_within_twice "$1: $2" "$1 record p.asm p.log --seed 1 --max-cycles $3" "$1 replay p.asm p.log"
}

# The output comes in lines, with no line's end, among the log's events, and now and then.
for output in to_terminal to_pipe to_file to_nowhere; do
  check $output 'again: output "sample 1234 ok\n" / jump again' 5000000
  check $output 'again: output "." / jump again' 10000000
  check $output 'again: input r1, sensor / output r1 / jump again' 10000000
  check $output 'again: output 10 / wait: add r1, 0x1000000 / bne r1, 0, wait / jump again' 50000000
done

# A list of events takes no longer to reach a terminal by itself than it does through a pipe.
echo 'again: jump again' > p.asm
to_nowhere record p.asm p.log --max-cycles 1000000 --checksum-every 1
expect_within_twice show 'to_terminal show p.asm p.log "| cat"' 'to_terminal show p.asm p.log'
