#!/bin/sh
# Runs the built program, $PROGRAM, on far more than any orchestra needs.
set -eu

printf 'sections: flute, oboe\npic = piccolo\n' > house

# 300,000 flutes, of whom every seventh doubles, and a bare 300,000 oboes.
awk 'BEGIN {
  printf "300000[1"
  for (i = 2; i <= 300000; i++) printf ".%d%s", i, (i % 7 ? "" : "/pic")
  print "] 300000"
}' > shorthand
"$PROGRAM" expand -c house < shorthand > list
test "$(tail -n 1 list)" = '600000 players in all'
"$PROGRAM" collapse -c house list > back
cmp shorthand back

# The same list with a remark on every line.
sed 's/$/ # Lee, Ann, doubling fee agreed/' list | "$PROGRAM" collapse -c house > back
cmp shorthand back

# A doubling is noticed at the end of a comment with a million commas.
awk 'BEGIN {
  printf "oboe: 0\nflute: 1\n1. flute # Lee"
  for (i = 0; i < 1000000; i++) printf ", Ann"
  print ", doubling piccolo"
}' > list
code=0
"$PROGRAM" collapse -c house list > back 2> err || code=$?
test "$code" = 1
test ! -s back
grep -q 'flute: line 3 may have a doubling in its comment' err

# 50,000 sections, each with an abbreviation of its own.
awk 'BEGIN { for (i = 1; i <= 50000; i++) printf "sections: s%d\na%d = other %d\n", i, i, i }' > wide
awk 'BEGIN { for (i = 1; i <= 50000; i++) printf "1[1/a%d]%s", i, (i < 50000 ? " - " : "\n") }' > shorthand
"$PROGRAM" expand -c wide < shorthand > list
"$PROGRAM" collapse -c wide list > back
cmp shorthand back

# A headcount whose list could never fit in memory is printed as it goes.
test "$("$PROGRAM" expand -c house '1000000000000 0' | head -n 3 | tail -n 1)" = '  2. flute'

# So is a concert's.
printf 'Solo: 1[pic] 0\nCrowd: 1000000000000 0\n' > programme
test "$("$PROGRAM" concert -c house programme | head -n 8 | tail -n 1)" = '  2. flute'

# A concert with 600,000 players, of whom all but three are extras.
printf 'Winds: 300000 0\nReeds: 2[1.pic] 300000\n' > programme
"$PROGRAM" concert -c house --staff '2 1' programme > list
test "$(sed -n 3p list)" = '# to hire as extras: 599997 players'
test "$(grep -c '^    # extra$' list)" = 599997
"$PROGRAM" collapse -c house list > back
test "$(head -c 17 back)" = '300000[1.2/pic.3.'

# 50,000 works, each of which gives the same chair another instrument.
awk 'BEGIN { print "sections: flute"; for (i = 1; i <= 50000; i++) printf "a%d = other %d\n", i, i }' > many
awk 'BEGIN { for (i = 1; i <= 50000; i++) printf "No. %d: 1[a%d]\n", i, i }' > programme
"$PROGRAM" concert -c many --staff 1 programme > list
test "$(grep -c '^    # No' list)" = 50000
test "$(grep '^  1\. ' list | tr , '\n' | wc -l)" -eq 50000

# A concert of one work is that work's own list, here with 50,000 sections.
{ printf 'Only: '; cat shorthand; } | "$PROGRAM" concert -c wide | tail -n +3 > list
"$PROGRAM" expand -c wide < shorthand | cmp - list

# A brief list of 600,000 players, which has the same chairs as the full one.
printf 'Winds: 300000 0\nReeds, in E: 2[1.pic] 300000\n' > programme
"$PROGRAM" concert -c house --brief programme > list
test "$(grep -c '\. flute  # only in Winds$' list)" = 299998
test "$(grep -c '\. oboe  # only in Reeds, in E$' list)" = 300000
"$PROGRAM" collapse -c house list > back
"$PROGRAM" concert -c house programme | "$PROGRAM" collapse -c house | cmp - back

# A remark that names 50,000 works, each with a comma in its title.
awk 'BEGIN { print "Interval: 0 0"; for (i = 1; i <= 50000; i++) printf "No. %d, in E: 1 0\n", i }' > programme
"$PROGRAM" concert -c house --brief programme > list
test "$(grep '^  1\. flute  # only in ' list | tr ';' '\n' | wc -l)" -eq 50000
test "$("$PROGRAM" collapse -c house list)" = '1 0'

# A title whose 500,000 colons each start a run of headcounts that's just one short of 50,000 sections.
awk 'BEGIN {
  for (i = 0; i < 500000; i++) printf ": 1["
  printf "]"
  for (i = 2; i < 50000; i++) printf " 1"
}' > title
{ cat title; printf ': '; cat shorthand; } | "$PROGRAM" concert -c wide > list
test "$(tail -n 1 list)" = '50000 players in all'

# One more headcount makes it shorthand.
code=0
{ cat title; printf ' 1: '; cat shorthand; } | "$PROGRAM" concert -c wide > list 2> err || code=$?
test "$code" = 1
test ! -s list
grep -q 'line 1: the title holds shorthand' err

# A work that's commented out after a million spaces and a million zero-width ones.
awk 'BEGIN { for (i = 0; i < 1000000; i++) printf " \342\200\213"; print "# Cut: 9 9\nAir: 1 0" }' > programme
test "$("$PROGRAM" concert -c house programme | tail -n 1)" = '1 player in all'
