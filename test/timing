# For the scripts that compare how long two commands take.

now_ms() { echo $(($(date +%s%N) / 1000000)); }

# Runs a command, and sets `took` to its milliseconds.
measure() {
  started=$(now_ms)
  eval "$1"
  took=$(($(now_ms) - started))
}

# The second command may take twice as long as the first. Other scripts run beside this one and can
# hold either up, so there are several tries.
expect_within_twice() {
  for _ in 1 2 3 4 5; do
    measure "$2"
    limit=$((2 * took))
    measure "$3"
    [ $took -gt $limit ] || return 0
  done

  printf '%s\n' "$1: took $took ms, but the limit is $limit ms"
  exit 1
}
