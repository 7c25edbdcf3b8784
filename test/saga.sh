#!/bin/sh
# Times the built program on a long story with many short-lived flags, beside one that reads the same.
set -eu

# Each of 600 chapters sets a flag, which only the next recalls. The first eight are kept for the
# ending. With "spelled-out", the other choice sets the flag to what it is already.
saga() {
  for n in $(seq 0 599); do echo "variable v$n: no, yes"; done
  for n in $(seq 0 599); do
    printf '%s\n' "== s$n" "Chapter $n."
    if [ "$n" -gt 8 ]; then echo "{if v$((n - 1))}You said yes.{end}"; fi
    printf '%s\n' "* Yes -> s$((n + 1))" "set v$n to yes" "* No -> s$((n + 1))"
    if [ "$1" = spelled-out ]; then echo "set v$n to no"; fi
  done
  printf '%s\n' '== s600' '{if v0 and v1 and v2 and v3 and v4 and v5 and v6 and v7}You win.{end}'
}

# Compiles a story, and prints the processor time that it took, which a busy machine hardly changes.
milliseconds() {
  ("$PROGRAM" "$1" -o "$1.book" 2> "$1.report"; times) |
    awk -F '[ms]' 'NR == 2 { print int(($1 * 60 + $2) * 1000) }'
}

saga plain > plain
saga spelled-out > spelled-out
plain_time=$(milliseconds plain)
spelled_out_time=$(milliseconds spelled-out)
echo "$plain_time ms, against $spelled_out_time ms"
grep -q '303,359 situations, 2,383 passages, about 476.5 pages' plain.report
cmp plain.book spelled-out.book
cmp plain.report spelled-out.report
test "$plain_time" -le $((3 * spelled_out_time))
