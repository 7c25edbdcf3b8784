#!/bin/sh
# Pages books of some 50,000 passages, which should take seconds, and checks what's printed.
set -eu

# Pages the story $1 at $2 lines, and expects $3 passages, no long page and no spoiler.
check_pages() {
  timeout 60 "$PROGRAM" "$1" --paged --lines "$2" -o book 2> report
  awk -v most="$2" -v passages="$3" '
    { turns = gsub(/\f/, ""); if (turns) { page += turns; lines = 0 } }
    ++lines > most { bad = 1 }
    lines == 1 || !NF { next }
    $1 == "—" { if ($2 != ++here) bad = 1; first[here] = int((page + 1) / 2) }
    { last[here] = int((page + 1) / 2) }
    /([Tt]urn to|dis one) [0-9]/ { from[++choices] = here; to[choices] = $NF + 0 }
    END {
      for (at = 1; at <= choices; at++) {
        a = from[at]; b = to[at]
        if (!(b in first) || (a != b && first[a] <= last[b] && first[b] <= last[a])) bad = 1
      }
      exit bad || here != passages
    }
  ' book
}

# A row of 50,000 rooms, each of which also leads to $1 endings of $2 paragraphs.
rooms() {
  awk -v endings="$1" -v paragraphs="$2" 'BEGIN {
    for (n = 1; n <= 50000; n++) {
      print "== r" n "\nRoom " n "."
      if (n < 50000) print "* On -> r" n + 1
      for (e = 1; e <= endings; e++) print "* Out -> e" e
    }
    for (e = 1; e <= endings; e++) {
      print "== e" e
      for (p = 1; p <= paragraphs; p++) print "Ending " e ".\n"
    }
  }'
}

rooms 1 1 > one_ending
for lines in 10 40 200; do check_pages one_ending "$lines" 50001; done

rooms 10 1 > ten_endings
check_pages ten_endings 200 50010

# The ending is on thousands of spreads, and everything else is linked to it.
rooms 1 50000 > long_ending
check_pages long_ending 10 50001

# The widest words for "turn to" make each way out take two lines.
printf '%s\n' 'turn to: abeg waka go dis one' 'the end: E don finish' > own_words
sed 's/^\* Out/* Comot from dis room sharp sharp/' ten_endings >> own_words
check_pages own_words 40 50010
test "$(grep -cE '^    sharp \.+ abeg waka go dis one [0-9]+$' book)" = 500000
test "$(grep -c 'E don finish$' book)" = 10
