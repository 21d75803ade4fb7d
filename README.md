# chairs

Expands an orchestra's wind and brass shorthand into a chair list for hiring players, and turns such
a list back into shorthand. A player who doubles counts once. If anything disagrees or would have to
be guessed, it names the section and converts nothing.

Build it with `stet build -o tmp/chairs`, and then:

    $ tmp/chairs expand -c conventions/standard.txt '3[1.2.3/piccolo] 2[1.Eh] 0 0 - 1 0 0 0' > tmp/list
    $ cat tmp/list
    flute: 3 players
      1. flute
      2. flute
      3. flute, doubling piccolo
    oboe: 2 players
      1. oboe
      2. English horn
    clarinet: 0 players
    bassoon: 0 players
    horn: 1 player
      1. horn
    trumpet: 0 players
    trombone: 0 players
    tuba: 0 players

    6 players in all
    $ tmp/chairs collapse -c conventions/standard.txt tmp/list
    3[1.2.3/pic] 2[1.Eh] 0 0 - 1 0 0 0
    $ tmp/chairs expand -c conventions/standard.txt '4[1.2.3/pic] 2 2 2 - 4 2 3 1'
    chairs: flute: the headcount is 4, but 3 chairs are listed

Both commands read standard input if they're given no shorthand or list. The exit code is 1 for a
refusal, 2 for a bad command line, convention or file, and 3 if the output couldn't be written.

## The convention
You supply the section order and the abbreviations in a file, such as a copy of
[conventions/standard.txt](conventions/standard.txt):

    sections: flute, oboe, clarinet, bassoon
    sections: horn, trumpet, trombone, tuba
    pic = piccolo
    Eh = English horn  # a comment

Each `sections:` line is a group, and a section is named after its own instrument. An instrument may
have several abbreviations, of which the first is the one written, but a word can have only one
meaning. Capitals count, so `Tb` and `tb` can differ. A name starts with a letter, and has none of
`[ ] . / , : = #`.

## The shorthand
Write one entry for every section, in order, with spaces between. A dash, with a space on each side,
may separate two groups. It's worth writing, since it helps to catch an entry that's missing.

| Entry | Meaning, for the flutes |
|-|-|
| `0` | no players |
| `3` | three players, all on flute |
| `3[1.2.3/pic]` | three players, and the third doubles piccolo |
| `3[1.2.pic]` | three players, and the third plays only piccolo |
| `2[1/pic/afl.pic/fl]` | the first doubles piccolo and alto flute; the second plays piccolo and doubles flute |

Dots separate chairs, and there has to be one chair for each player. A chair starts with its own
number, for the section's instrument, or with another instrument. Each slash adds a doubling. Write an
instrument by its abbreviation or its full name. Anything else is refused, including `*3`, `3d1`,
`2+1` and `3/pic`, which don't say who plays what.

## The chair list
You can edit a list before you collapse it. Every section needs its heading, even with 0 players, and
the heading has to agree with the numbered lines below it. Sections may come in any order. The total
is optional, but is checked if it's there. A `#` starts a comment, such as the name of a player.

## How sure it is
Both commands read their text into entries, and put those through the same check. This is **proved**,
for every entry and convention:
- An entry is accepted exactly when any chairs that it lists match its headcount, and each has the
  right number (if it has one), at least one instrument, and no unknown or repeated instrument. One
  bad entry refuses them all, and each bad entry's refusal has its section's name.
- An accepted section has one chair for each player, holding just the instruments that were written
  for it. The total is the sum of the headcounts, so doublings never add to it.
- Abbreviating an accepted section gives an entry that's accepted too, with the same players and the
  same instruments on each chair.
- An instrument's abbreviation reads back as that instrument.

The text itself is **only tested**: reading a convention, shorthand or a list, matching entries to
sections, and printing the results and the refusals. So the round trip from text to text is tested,
against a separate model on generated orchestras, on damaged input, and at 600,000 players.
