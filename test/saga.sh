#!/bin/sh
# A variable that a story hasn't got to yet shouldn't slow it down. This times the built program on
# long stories that have many, each beside a twin that gets the same book and report.
set -eu

# Each chapter changes a variable of its own, which only the next recalls. The first eight are kept for
# the ending. In the twin, each is first set to what it is already, so it isn't needed before then.
saga() {
  for n in $(seq 0 $((chapters - 1))); do echo "variable v$n: $values"; done
  for n in $(seq 0 $((chapters - 1))); do
    printf '%s\n' "== s$n" "Chapter $n."
    if [ "$n" -gt 8 ]; then echo "{if v$((n - 1)) is $changed}You said yes.{end}"; fi
    for label in Yes No; do
      echo "* $label -> s$((n + 1))"
      if [ "$label" = Yes ]; then printf "$change\n" "v$n"; fi
      if [ "$1" = twin ] && [ $((n + 1)) -lt "$chapters" ]; then echo "set v$((n + 1)) to $start"; fi
    done
  done
  echo "== s$chapters"
  echo "{if $(seq -s ' and ' -f "v%g is $changed" 0 7)}You win.{end}"
}

# Compiles a story, and prints the processor time that it took, which a busy machine hardly changes.
milliseconds() {
  ("$PROGRAM" "$1" -o "$1.book" 2> "$1.report"; times) |
    awk -F '[ms]' 'NR == 2 { print int(($1 * 60 + $2) * 1000) }'
}

slow=0
compare() {
  chapters=$1 values=$2 start=$3 change=$4 changed=$5
  saga plain > plain
  saga twin > twin
  plain_time=$(milliseconds plain)
  twin_time=$(milliseconds twin)
  echo "$values, with '$change': $plain_time ms, against $twin_time ms"
  grep -q "^$((chapters + 1)) scenes" plain.report
  cmp plain.book twin.book
  cmp plain.report twin.report
  if [ "$plain_time" -gt $((3 * twin_time)) ]; then slow=1; fi
}

compare 600 'no, yes' no 'set %s to yes' yes
grep -q '303,359 situations, 2,383 passages, about 476.5 pages' plain.report
compare 400 'no, yes (starts at yes)' yes 'set %s to no' no
compare 400 '0, 1, 2 (starts at 1)' 1 'raise %s' 2
compare 400 'low, fair, high' low 'set %s to high if v0 is not fair' high
test "$slow" = 0
