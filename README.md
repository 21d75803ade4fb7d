# chairs

Expands an orchestra's wind and brass shorthand into a chair list for hiring players, and turns such
a list back into shorthand. A player who doubles counts once. If anything disagrees or would have to
be guessed, it names the section and converts nothing.

Build it with `stet build -o tmp/chairs`, and then:

    $ tmp/chairs expand -c conventions/standard.txt '3[1.2.3/piccolo] 2[1.Eh] 0 0 - 1 0 0 0' > tmp/list
    $ cat tmp/list
    flute: 3 players
      1. flute
      2. flute
      3. flute, doubling piccolo
    oboe: 2 players
      1. oboe
      2. English horn
    clarinet: 0 players
    bassoon: 0 players
    horn: 1 player
      1. horn
    trumpet: 0 players
    trombone: 0 players
    tuba: 0 players

    6 players in all
    $ tmp/chairs collapse -c conventions/standard.txt tmp/list
    3[1.2.3/pic] 2[1.Eh] 0 0 - 1 0 0 0
    $ tmp/chairs expand -c conventions/standard.txt '4[1.2.3/pic] 2 2 2 - 4 2 3 1'
    chairs: flute: the headcount is 4, but 3 chairs are listed

Both commands read standard input if they're given no shorthand or list. The exit code is 1 for a
refusal, 2 for a bad command line, convention or file, and 3 if the output couldn't be written. A pipe
that's closed early, as by `| head`, gives 141.

## The convention
You supply the section order and the abbreviations in a file, such as a copy of
[conventions/standard.txt](conventions/standard.txt):

    sections: flute, oboe, clarinet, bassoon
    sections: horn, trumpet, trombone, tuba
    pic = piccolo
    Eh = English horn  # a comment

Each `sections:` line is a group, and a section is named after its own instrument. An instrument may
have several abbreviations, of which the first is the one written, but a word can have only one
meaning. Capitals count, so `Tb` and `tb` can differ. A name starts with a letter, and has none of
`[ ] . / , : = #`, so write a sharp as `F♯` or `F-sharp`.

Here and in a chair list, a `#` at the start of a line, or after a space, starts a comment.

## The shorthand
Write one entry for every section, in order, with spaces between. A dash, with a space on each side,
may separate two groups. It's worth writing, since it helps to catch an entry that's missing.

| Entry | Meaning, for the flutes |
|-|-|
| `0` | no players |
| `3` | three players, all on flute |
| `3[1.2.3/pic]` | three players, and the third doubles piccolo |
| `3[1.2.pic]` | three players, and the third plays only piccolo |
| `2[1/pic/afl.pic/fl]` | the first doubles piccolo and alto flute; the second plays piccolo and doubles flute |

Dots separate chairs, and there has to be one chair for each player. A chair starts with its own
number, for the section's instrument, or with another instrument. Each slash adds a doubling. Write an
instrument by its abbreviation or its full name. Anything else is refused, including `*3`, `3d1`,
`2+1` and `3/pic`, which don't say who plays what. A chair's number is its place in the brackets, so
`3[1.pic.2]` is refused too.

Shorthand comes back from a list in one standard spelling, so `2[1.2]` comes back as `2`.

## The chair list
You can edit a list before you collapse it. Every section needs its heading, even with 0 players, and
the heading has to agree with the numbered lines below it. Sections may come in any order. The total
is optional, but is checked if it's there. Do keep it: without it, a list that's cut off in its last
chair, as in `1. tuba` for `1. tuba, doubling euphonium`, looks whole and can lose a doubling unnoticed.
`collapse` accepts such a list, so check that yours still ends with its total.

A comment, such as the name of a player, goes at the end of its line, after all the doublings. A line
such as `3. flute # Ann, doubling piccolo` could hold a remark or a doubling, so the list is refused.
The rule takes the text after each comma in a chair's comment, up to the next comma, the next `#` or
the end of the line. It refuses the list if any such piece is, as a whole, the name or abbreviation of
an instrument in the convention, with or without `doubling` before it.

Every other comment is a remark, such as `# Lee, Ann` or `# Ann, doubling fee agreed`. So a doubling in
a comment still goes unnoticed if it's misspelled, or has no comma before it, as in `# piccolo` and
`# Ann doubling piccolo`. A comment on a heading, on the total, on a line of its own or in a convention
is always a remark.

## How sure it is
Both commands read their text into entries, and put those through the same check. This is **proved**,
for every convention and every run that finishes.

The check:
- An entry is accepted exactly when any chairs that it lists match its headcount, and each has the
  right number (if it has one), at least one instrument, and no unknown or repeated instrument.
- One bad entry refuses them all. The check names every section at fault, in order, and no other.
- An accepted section has one chair for each player, holding just the instruments of its entry. The
  total is the sum of the headcounts, so doublings never add to it.

Reading and printing:
- Accepted shorthand, or an accepted list, gives each section of the convention once, in its order.
- A list whose lines can be read, and whose sections are all there and pass the check, is accepted
  exactly when its total, if it has one, is the sum of its headcounts. That goes by value, so `06` is 6.
- No list is accepted if the rule for comments objects to one on a chair's line. That rule objects to
  every comment that ends as a printed doubling does, and to none that has no comma.
- A conversion prints just the sections that were read, in the layout above. If it's refused, none
  of it is printed, and the exit code isn't 0.
- No name in a convention starts with a digit, or has a mark that shorthand or a list is split at,
  apart from a space.
- No index or sum in this program's own code can crash it.

The round trip, from text to text (src/round_trip.stet):
- Any list that `expand` prints is accepted by `collapse`, and any shorthand that `collapse` prints is
  accepted by `expand`. Each reads back with the same players, and the same instruments on each chair.
- **That proof supposes one thing.** The readers first even out spaces, accents and line breaks, and
  drop a list's comments. It supposes that this takes only the indents and the line endings off the
  printed text.

These are **only tested**:
- What the round trip supposes. It's tried on generated conventions, and with every assigned Unicode
  character in a name, apart from those for private use.
- That a list is refused if a heading disagrees with the lines below it, or a chair's line is wrong.
  The check is proved, but not that a faulty list reaches it just as it was written.
- That a convention file is read as it was meant: its order, its groups and its abbreviations, and that
  a word with two meanings is refused.
- That text in any spelling but the printed one is read as it was meant, or else refused. That covers
  extra spaces, comments, line endings, a list in another order, a missing or extra entry, and marks
  such as `*3`.
- That a line is parted from its comment in the right place, and the rest of the rule for comments:
  a piece in the middle or in another spelling, and a remark that has a comma.
- That the right section is blamed for text that can't be read, and that each refusal gets from the
  check to standard error, in the right words.
- That `collapse` chooses the standard spelling, such as `2` for `2[1.2]`.
- The command line, that each command runs the right conversion, reading files, and the exact exit
  codes.

The tests compare both commands with a separate model, on generated conventions and orchestras, with
right and wrong headcounts. They also try damaged input, 600,000 players and 50,000 sections.
