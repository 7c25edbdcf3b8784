#!/bin/sh
# Runs the built program on stories that have about as many situations as the limit allows.
set -eu

# A clock with a million readings, of which only the last looks different. Nothing can merge, and
# finding that out a step at a time would take a million passes over the book.
values=$(seq -s ', ' 0 99)
cat > clock <<STORY
variable a: $values
variable b: $values
variable c: $values
== tick
{if a is 99 and b is 99 and c is 99}Midnight.{else}Tick.{end}
-> tick
  only if c is not 99
  raise c
-> tick
  only if c is 99 and b is not 99
  set c to 0
  raise b
-> tick
  only if c is 99 and b is 99
  set c to 0 if a is not 99
  set b to 0 if a is not 99
  raise a if a is not 99
STORY
"$PROGRAM" clock --seed 7 -o book 2> report
grep -q '1,000,000 situations, 1,000,000 passages' report
test "$(grep -c '^Turn to' book)" = 1000000

# Following the printed numbers from 1 visits every passage, and gets to midnight last.
awk '
  $1 == "—" { here = $2 + 0 }
  $1 == "Midnight." { midnight = here }
  $1 == "Turn" { leads_to[here] = $3 + 0 }
  END {
    at = 1
    for (read = 1; at != midnight && read <= 1000000; read++) at = leads_to[at]
    exit !(midnight && read == 1000000)
  }
' book

# A row of $1 forks that each set a flag, and an ending that shows only the first flag. It also
# tests the first $2 flags, to no effect, so that those can't be forgotten.
forks() {
  for n in $(seq "$1"); do echo "variable v$n: no, yes"; done
  for n in $(seq "$1"); do
    printf '%s\n' "== s$n" "Fork $n." "* No -> s$((n + 1))" "* Yes -> s$((n + 1))" "set v$n to yes"
  done
  printf '%s\n' "== s$(($1 + 1))" 'You said {v1}.'
  for n in $(seq "$2"); do echo "{if v$n}{end}"; done
}

forks 18 18 > wide
"$PROGRAM" wide -o book 2> report
grep -q '524,287 situations, 37 passages' report
grep -Eq '^v1 +[0-9.]+ +18 ' report

forks 40 40 > huge
code=0
"$PROGRAM" huge > book 2> report || code=$?
test "$code" = 1
test ! -s book
grep -q 'more than 1,000,000 situations' report

# The other flags are never read, so they don't count.
forks 2000 1 > long
"$PROGRAM" long -o book 2> report
grep -q '4,001 situations, 4,001 passages' report
