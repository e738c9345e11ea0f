#!/bin/sh
# Runs README.md's example with the built program, $PROGRAM, and compares what it prints.
set -eu
top=$(dirname "$0")/..
mkdir tmp
ln -s "$PROGRAM" tmp/irr
cp -R "$top/examples" .

# In an indented block, a command follows a $, and goes on to the next line after a |.
awk '
  !/^    / { is_session = 0; next }
  { line = substr($0, 5) }
  sub(/^\$ /, "", line) || is_continued {
    is_session = 1
    is_continued = line ~ /\|$/
    print line > "commands"
    next
  }
  is_session { print line > "expected" }
' "$top/README.md"

test -s expected
sh commands 2>&1 | diff expected -
