# What the scripts in this folder share.

# Saves a program as p.asm. Its lines are separated by slashes.
write_program() { printf '%s\n' "$1" | tr / '\n' > p.asm; }

# Saves endless.log, which has a run that was stopped at branch 2^56, and no other event. So a replay
# that carries on won't end.
write_endless_log() {
  printf 'IRRL\1\0\0\0\0\100\200\200\200\200\200\200\200\200\1\0\0\0\0\0\0\0\0\0\0\0\0\0\25\137\264\16' > endless.log
}

# Runs a command line with a terminal for its output, which is passed on.
on_terminal() { script -qec "$1" /dev/null < /dev/null; }

has_terminal() { on_terminal true > /dev/null 2>&1; }

now_ms() { echo $(($(date +%s%N) / 1000000)); }

# Runs a command, and sets `took` to its milliseconds.
measure() {
  started=$(now_ms)
  eval "$1"
  took=$(($(now_ms) - started))
}

# The second command may take twice as long as the first. Other scripts run beside this one and can
# hold either up, so there are several tries.
expect_within_twice() {
  for _ in 1 2 3 4 5; do
    measure "$2"
    limit=$((2 * took))
    measure "$3"
    [ $took -gt $limit ] || return 0
  done

  printf '%s\n' "$1: took $took ms, but the limit is $limit ms"
  exit 1
}
