#!/bin/sh
# Runs the built program, $PROGRAM, on far more than any orchestra needs.
set -eu

printf 'sections: flute, oboe\npic = piccolo\n' > house

# 300,000 flutes, of whom every seventh doubles, and a bare 300,000 oboes.
awk 'BEGIN {
  printf "300000[1"
  for (i = 2; i <= 300000; i++) printf ".%d%s", i, (i % 7 ? "" : "/pic")
  print "] 300000"
}' > shorthand
"$PROGRAM" expand -c house < shorthand > list
test "$(tail -n 1 list)" = '600000 players in all'
"$PROGRAM" collapse -c house list > back
cmp shorthand back

# The same list with a remark on every line.
sed 's/$/ # Lee, Ann, doubling fee agreed/' list | "$PROGRAM" collapse -c house > back
cmp shorthand back

# A doubling is noticed at the end of a comment with a million commas.
awk 'BEGIN {
  printf "oboe: 0\nflute: 1\n1. flute # Lee"
  for (i = 0; i < 1000000; i++) printf ", Ann"
  print ", doubling piccolo"
}' > list
code=0
"$PROGRAM" collapse -c house list > back 2> err || code=$?
test "$code" = 1
test ! -s back
grep -q 'flute: line 3 may have a doubling in its comment' err

# 50,000 sections, each with an abbreviation of its own.
awk 'BEGIN { for (i = 1; i <= 50000; i++) printf "sections: s%d\na%d = other %d\n", i, i, i }' > wide
awk 'BEGIN { for (i = 1; i <= 50000; i++) printf "1[1/a%d]%s", i, (i < 50000 ? " - " : "\n") }' > shorthand
"$PROGRAM" expand -c wide < shorthand > list
"$PROGRAM" collapse -c wide list > back
cmp shorthand back

# A headcount whose list could never fit in memory is printed as it goes.
test "$("$PROGRAM" expand -c house '1000000000000 0' | head -n 3 | tail -n 1)" = '  2. flute'
