# chairs

`chairs` is a command for orchestra librarians. It expands the shorthand for a work's winds and brass,
such as `3[1.2.3/pic] 2 2 2 - 4 2 3 1`, into a list of chairs for hiring players. It also turns such a
list back into shorthand, and makes one list for a whole concert.

A chair is one player's seat. A player who also picks up another instrument is said to double, and
still counts once. If anything disagrees or would have to be guessed, the program names the section and
converts nothing.

## Getting started
Build the program with `stet build -o tmp/chairs`. Then `expand` turns shorthand into a list, and
`collapse` turns it back. The file after `-c` gives the order of the sections and the abbreviations.

    $ tmp/chairs expand -c conventions/standard.txt '3[1.2.3/piccolo] 2[1.Eh] 0 0 - 1 0 0 0' > tmp/list
    $ cat tmp/list
    flute: 3 players
      1. flute
      2. flute
      3. flute, doubling piccolo
    oboe: 2 players
      1. oboe
      2. English horn
    clarinet: 0 players
    bassoon: 0 players
    horn: 1 player
      1. horn
    trumpet: 0 players
    trombone: 0 players
    tuba: 0 players

    6 players in all
    $ tmp/chairs collapse -c conventions/standard.txt tmp/list
    3[1.2.3/pic] 2[1.Eh] 0 0 - 1 0 0 0
    $ tmp/chairs expand -c conventions/standard.txt '4[1.2.3/pic] 2 2 2 - 4 2 3 1'
    chairs: flute: the headcount is 4, but 3 chairs are listed

Each command reads standard input if it's given no shorthand, list or programme. The exit code is 1 for
a refusal, 2 for a bad command line, convention or file, and 3 if the output couldn't be written. A pipe
that's closed early, as by `| head`, gives 141.

## The shorthand
Write one entry for every section, in order, with spaces between. A dash, with a space on each side,
may separate two groups of sections. It's worth writing, since it helps to catch an entry that's missing.

| Entry | Meaning, for the flutes |
|-|-|
| `0` | There are no players. |
| `3` | There are three players, all on flute. |
| `3[1.2.3/pic]` | There are three players, and the third doubles piccolo. |
| `3[1.2.pic]` | There are three players, and the third plays only piccolo. |
| `2[1/pic/afl.pic/fl]` | The first doubles piccolo and alto flute. The second plays piccolo and doubles flute. |

Dots separate chairs, and there has to be one chair for each player. A chair starts with its own
number, for the section's instrument, or with another instrument. Each slash adds a doubling. Write an
instrument by its abbreviation or its full name. Anything else is refused, including `*3`, `3d1`,
`2+1` and `3/pic`, which don't say who plays what. A chair's number is its place in the brackets, so
`3[1.pic.2]` is refused too.

Shorthand comes back from a list in one standard spelling, so `2[1.2]` comes back as `2`.

## The convention
Libraries differ in their section order and their abbreviations, so you supply yours in a file. You can
start from a copy of [conventions/standard.txt](conventions/standard.txt).

    sections: flute, oboe, clarinet, bassoon
    sections: horn, trumpet, trombone, tuba
    pic = piccolo
    Eh = English horn  # a comment

Each `sections:` line is a group, and a section is named after its own instrument. An instrument may
have several abbreviations, of which the first is the one written, but a word can have only one
meaning. Capitals count, so `Tb` and `tb` can differ. A name starts with a letter, and has none of
`[ ] . / , : = #`, so write a sharp as `F♯` or `F-sharp`.

Here, in a chair list and in a programme, a `#` at the start of a line, or after a space, starts a
comment.

## Editing a chair list
You can edit a list before you collapse it. Every section needs its heading, even with 0 players, and
the heading has to agree with the numbered lines below it. Sections may come in any order.

The total is optional, but is checked if it's there. Do keep it. Without it, `collapse` accepts a list
that's cut off in its last chair, as in `1. tuba` for `1. tuba, doubling euphonium`, and the doubling is
lost unnoticed.

A comment, such as the name of a player, goes at the end of its line, after all the doublings. A line
such as `3. flute # Ann, doubling piccolo` could hold a remark or a doubling, so the list is refused.

## A concert
A programme has a line for each work, with its title and its shorthand, parted at the last colon.
`concert` merges the works into one chair list, which `collapse` accepts like any other.

    $ echo 'Overture: 2 1 0 0 - 1 0 0 0' > tmp/programme
    $ echo 'Dvořák: Carnival: 3[1.2.pic] 1[1/Eh] 0 0 - 1 0 0 0' >> tmp/programme
    $ tmp/chairs concert -c conventions/standard.txt --staff '2 1 0 0 - 2 0 0 0' tmp/programme
    # Overture: 4 players
    # Dvořák: Carnival: 5 players
    # to hire as extras: 1 player

    flute: 3 players
      1. flute
      2. flute
      3. piccolo
        # extra
        # Overture: tacet
        # Dvořák: Carnival: piccolo
    oboe: 1 player
      1. oboe, doubling English horn
        # staff player also needs English horn
        # Overture: oboe
        # Dvořák: Carnival: oboe, doubling English horn
    clarinet: 0 players
    bassoon: 0 players
    horn: 1 player
      1. horn
    trumpet: 0 players
    trombone: 0 players
    tuba: 0 players

    5 players in all

**Chairs are matched by place alone,** and nobody is reseated. If the piccolo is the second flute chair
in one work and the third in another, then both chairs need a piccolo.

A section is as large as in its largest work. A chair has each instrument that it plays in any work, in
the order first met on that chair, but the section's own goes first if it leads the chair in any work.
The work notes below a chair say what it plays in each work, or `tacet` if it sits that work out. They're
left out if they'd all read the same.

`--staff` is optional, and gives your permanent players. It only adds notes. They give the number of
extras to hire, `# extra` on each chair beyond the staff's headcount in its section, and any instruments
that the staff's chair in that place lacks. Spare staff in one section never fill another.

`--brief` shortens each chair that's tacet in at least one work, and is worded the same in all the
others. Its work notes go, and its own line names the works that it plays, with semicolons between them.

    $ tmp/chairs concert -c conventions/standard.txt --brief tmp/programme | grep piccolo
      3. piccolo  # only in Dvořák: Carnival

A title can't be empty or the same as an earlier one, and capitals count. Write `No. 5` and not `#5`,
which starts a comment. Any fault refuses the whole concert. One run reports the staff's faults, and then
each line's, in messages like these:

    chairs: staff: oboe: the headcount is 3, but 2 chairs are listed
    chairs: line 2, Concerto: flute: the headcount is 4, but 3 chairs are listed
    chairs: line 3: "Overture" is already the title of line 1

## What is proved
Every command first tidies its text. That evens out spaces and accents, and splits a list or a programme
into lines and their comments. It then reads an entry for each section, which is a headcount and any
chairs, and puts the entries through the same check.

The compiler proves the rules below, for every convention and every run that finishes. They start from
the tidied text, since the tidying itself is only tested.

**The check is exact.**
- An entry is accepted exactly when any chairs that it lists match its headcount, and each has the
  right number (if it has one), at least one instrument, and no unknown or repeated instrument.
- One bad entry refuses them all. The check names every section at fault, in order, and no other.
- An accepted section has one chair for each player, holding just the instruments of its entry. The
  total is the sum of the headcounts, so doublings never add to it.

**These rules hold for reading and printing.**
- Accepted shorthand, or an accepted list, gives each section of the convention once, in its order.
- A list whose lines can be read, and whose sections are all there and pass the check, is accepted
  exactly when its total, if it has one, is the sum of its headcounts. That goes by value, so `06` is 6.
- A list is refused if a chair's comment ends as a printed doubling does, such as `, doubling piccolo`
  or `, piccolo`. A comment with no comma is never taken for a doubling.
- `expand` and `collapse` print just the sections that were read, in the layout above.
- If any command's input is refused, nothing goes to standard output, and the exit code isn't 0.
- No name in a convention starts with a digit, or has any of `[ ] . / , : #`.
- No index or sum in this program's own code can crash it.

**The round trip keeps every chair,** from text to text, under one convention (src/round_trip.stet).
- Any list that `expand` prints is accepted by `collapse`, and any shorthand that `collapse` prints is
  accepted by `expand`. Each reads back with the same players, and the same instruments on each chair.
- That proof supposes that tidying the printed text takes off only its indents and line endings.

**A concert has just the chairs that its works need,** as it's worked out before it's printed.
- An accepted programme has a work for each line that isn't blank or a comment, in order. Each has its
  line's title, which no other has, and the chairs that `expand` finds in its shorthand.
- No title has a control character.
- A section's headcount is its largest in any work. A chair has every instrument that any work gives
  that place, once, and no other. The section's own is first if it leads the chair in any work.
- The total is the sum of those headcounts. The extras are the chairs beyond the staff's, counted section
  by section, so there are enough for every work.
- The instruments that a staff player lacks are just those of the chair that aren't on the staff's chair
  in that place. The staff changes no headcount, and no chair's instruments.

**A brief list names the right works,** as each chair is written before it's printed.
- A chair gets an `only in` remark exactly when it sits out a work, has the same instruments in the same
  order in all the others, and `collapse` wouldn't take the remark for a doubling.
- The remark has the title of every work that has the chair, in the programme's order, and no other.
- The remark takes the place of the work notes, and the rest of the chair's text stays the same. A chair
  with no remark is written just as it is without `--brief`.

## What is only tested
The tests compare the commands with separate models, on generated conventions, concerts and orchestras,
the last with right and wrong headcounts. They also try damaged input, 600,000 players, 50,000 sections
and 50,000 works. They alone check the rules below.
- The command line is read correctly, each command reads its files and runs the right conversion, and
  the exit codes are exactly as above.
- Tidying loses no line, and finds each comment in the right place. It takes only the indents and line
  endings off printed text, as the round trip's proof supposes.
- A convention file is read as it was meant, with its order, its groups and its abbreviations. A word
  with two meanings is refused.
- Text in any spelling but the printed one is read as it was meant, or else refused. That covers extra
  spaces, comments, line endings, a list in another order, a missing or extra entry, and marks such
  as `*3`.
- A list is refused if a heading disagrees with the lines below it, or a chair's line is wrong. The check
  is proved, but not that a faulty list reaches it just as it was written.
- The right section is blamed for text that can't be read, and each refusal gets from the check to
  standard error in the right words.
- `collapse` chooses the standard spelling, such as `2` for `2[1.2]`.
- `concert` prints what it worked out, with the right work notes and staff notes, and a chair has its
  other instruments in the order first met. `--brief` leaves the top lines, the headings and the total
  alone.
- `collapse` accepts a concert's list, brief or not, and keeps its chairs.
- A programme with no fault is accepted, and a faulty one gets all its messages, in order, including the
  one about a `#`.
- A doubling is noticed in the middle of a comment, or with other spacing, and a harmless comma isn't
  taken for one. So `collapse` accepts `# Lee, Ann`, and `--brief` shortens a chair that's only in
  `Symphony No. 7, in E`.
- A title is refused for holding shorthand just as the rule below says. So two good works' lines that are
  run together, the first with no comment, are refused.
- Invisible characters at the start of a programme's line never change the answer, and no title puts a
  control character into the list as it's printed.

Each invisible character is tried at the start of a line. Every assigned Unicode character, apart from
those for private use, is tried in a name for the round trip, and in a title if it can start one.

## Rare input
**Doublings in comments.** `collapse` takes the text after each comma in a chair's comment, up to the
next comma, the next `#` or the end of the line. It refuses the list if any such piece is, as a whole,
the name or abbreviation of an instrument in the convention, with or without `doubling` before it. Every
other comment is a remark, such as `# Lee, Ann` or `# Ann, doubling fee agreed`. A comment on a heading,
on the total, on a line of its own or in a convention is always a remark.

So that `collapse` accepts every list, `--brief` keeps a chair's work notes if this rule would take its
remark for a doubling, as it would `# only in Duo for flute, oboe`. To have that chair shortened, reword
the title, as in `Duo for flute and oboe`.

**Two works on one line.** Each work needs a line of its own. So a title is refused if any colon in it
is followed at once, spaces aside, by a headcount for each of the convention's sections, as in
`Firebird: 4 4 4 4 - 4 3 3 1, or the suite: 2 2 2 2 - 4 2 3 1`. The headcounts are parted by spaces, or
by a dash between spaces, and each may have brackets. What's in the brackets, and what follows the last
headcount, make no difference. `Tchaikovsky: 1812 Overture` is a good title, unless the convention has
just one section. This fault takes the place of any other on its line.

**A title that a `#` cuts short.** If a programme's line is refused, and its comment has a digit, 0 to 9,
straight after the opening `#`, then one more message points that out, after the line's others.

**Control characters.** A title can't have a control character, such as escape, though a tab is a space
and a line break ends the line. This fault takes the place of any other on its line, except shorthand in
the title.

**Spaces, accents and invisible characters.** Runs of spaces, and how an accent was typed, make no
difference to a name or a title. The invisible characters are those that Unicode calls default ignorable,
such as a byte-order mark, a zero-width space or a soft hyphen. At the start of a programme's line, any
mix of them and spaces is ignored, and a line with nothing else is blank. A byte-order mark that starts a
file or standard input is ignored too. Anywhere else they count like any other character, so two words
that look the same can differ.

**Slips that can go unnoticed.** A doubling in a comment is missed if it's misspelled, has no comma
before it, or has other words after it, as in `# piccolo`, `# Ann doubling piccolo` and
`# Ann, doubling piccolo (confirmed)`. A work that's joined on to the end of a comment is part of that
comment. A convention or a programme that's cut short may still be accepted.
