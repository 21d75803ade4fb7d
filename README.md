# chairs

Expands an orchestra's wind and brass shorthand into a chair list for hiring players, and turns such
a list back into shorthand. It also makes one list for a whole concert. A player who doubles counts
once. If anything disagrees or would have to be guessed, it names the section and converts nothing.

Build it with `stet build -o tmp/chairs`, and then:

    $ tmp/chairs expand -c conventions/standard.txt '3[1.2.3/piccolo] 2[1.Eh] 0 0 - 1 0 0 0' > tmp/list
    $ cat tmp/list
    flute: 3 players
      1. flute
      2. flute
      3. flute, doubling piccolo
    oboe: 2 players
      1. oboe
      2. English horn
    clarinet: 0 players
    bassoon: 0 players
    horn: 1 player
      1. horn
    trumpet: 0 players
    trombone: 0 players
    tuba: 0 players

    6 players in all
    $ tmp/chairs collapse -c conventions/standard.txt tmp/list
    3[1.2.3/pic] 2[1.Eh] 0 0 - 1 0 0 0
    $ tmp/chairs expand -c conventions/standard.txt '4[1.2.3/pic] 2 2 2 - 4 2 3 1'
    chairs: flute: the headcount is 4, but 3 chairs are listed

Each command reads standard input if it's given no shorthand, list or programme. The exit code is 1 for
a refusal, 2 for a bad command line, convention or file, and 3 if the output couldn't be written. A pipe
that's closed early, as by `| head`, gives 141.

## The convention
You supply the section order and the abbreviations in a file, such as a copy of
[conventions/standard.txt](conventions/standard.txt):

    sections: flute, oboe, clarinet, bassoon
    sections: horn, trumpet, trombone, tuba
    pic = piccolo
    Eh = English horn  # a comment

Each `sections:` line is a group, and a section is named after its own instrument. An instrument may
have several abbreviations, of which the first is the one written, but a word can have only one
meaning. Capitals count, so `Tb` and `tb` can differ. A name starts with a letter, and has none of
`[ ] . / , : = #`, so write a sharp as `F♯` or `F-sharp`. Runs of spaces, and how an accent was typed,
make no difference to a name. An invisible character does, so two words that look the same can differ.

Here, in a chair list and in a programme, a `#` at the start of a line, or after a space, starts a
comment.

## The shorthand
Write one entry for every section, in order, with spaces between. A dash, with a space on each side,
may separate two groups. It's worth writing, since it helps to catch an entry that's missing.

| Entry | Meaning, for the flutes |
|-|-|
| `0` | no players |
| `3` | three players, all on flute |
| `3[1.2.3/pic]` | three players, and the third doubles piccolo |
| `3[1.2.pic]` | three players, and the third plays only piccolo |
| `2[1/pic/afl.pic/fl]` | the first doubles piccolo and alto flute; the second plays piccolo and doubles flute |

Dots separate chairs, and there has to be one chair for each player. A chair starts with its own
number, for the section's instrument, or with another instrument. Each slash adds a doubling. Write an
instrument by its abbreviation or its full name. Anything else is refused, including `*3`, `3d1`,
`2+1` and `3/pic`, which don't say who plays what. A chair's number is its place in the brackets, so
`3[1.pic.2]` is refused too.

Shorthand comes back from a list in one standard spelling, so `2[1.2]` comes back as `2`.

## The chair list
You can edit a list before you collapse it. Every section needs its heading, even with 0 players, and
the heading has to agree with the numbered lines below it. Sections may come in any order. The total
is optional, but is checked if it's there. Do keep it: without it, a list that's cut off in its last
chair, as in `1. tuba` for `1. tuba, doubling euphonium`, looks whole and can lose a doubling unnoticed.
`collapse` accepts such a list, so check that yours still ends with its total.

A comment, such as the name of a player, goes at the end of its line, after all the doublings. A line
such as `3. flute # Ann, doubling piccolo` could hold a remark or a doubling, so the list is refused.
The rule takes the text after each comma in a chair's comment, up to the next comma, the next `#` or
the end of the line. It refuses the list if any such piece is, as a whole, the name or abbreviation of
an instrument in the convention, with or without `doubling` before it.

Every other comment is a remark, such as `# Lee, Ann` or `# Ann, doubling fee agreed`. So a doubling in
a comment still goes unnoticed if it's misspelled, has no comma before it, or has other words after it,
as in `# piccolo`, `# Ann doubling piccolo` and `# Ann, doubling piccolo (confirmed)`. A comment on a
heading, on the total, on a line of its own or in a convention is always a remark.

## A concert
`concert` merges a programme's works into one chair list, which `collapse` accepts like any other:

    $ cat tmp/programme
    Overture: 2 1 0 0 - 1 0 0 0
    Dvořák: Carnival: 3[1.2.pic] 1[1/Eh] 0 0 - 1 0 0 0
    $ tmp/chairs concert -c conventions/standard.txt --staff '2 1 0 0 - 2 0 0 0' tmp/programme
    # Overture: 4 players
    # Dvořák: Carnival: 5 players
    # to hire as extras: 1 player

    flute: 3 players
      1. flute
      2. flute
      3. piccolo
        # extra
        # Overture: tacet
        # Dvořák: Carnival: piccolo
    oboe: 1 player
      1. oboe, doubling English horn
        # staff player also needs English horn
        # Overture: oboe
        # Dvořák: Carnival: oboe, doubling English horn
    clarinet: 0 players
    bassoon: 0 players
    horn: 1 player
      1. horn
    trumpet: 0 players
    trombone: 0 players
    tuba: 0 players

    5 players in all

Each line is a title and the work's shorthand, parted at the last colon. A title can't be empty or the
same as an earlier one. Capitals count, but runs of spaces and how an accent was typed don't. Nor can it
have a control character, such as escape, though a tab is a space and a line break ends the line.

Write `No. 5` and not `#5`, which starts a comment. If a line is refused, and its comment has a digit, 0
to 9, straight after the opening `#`, then one more message says so, after the line's others.

Each work needs a line of its own. So a title is refused if any colon in it is followed at once, spaces
aside, by a headcount for each of the convention's sections, as in
`Firebird: 4 4 4 4 - 4 3 3 1, or the suite: 2 2 2 2 - 4 2 3 1`. The headcounts are parted by spaces, or
by a dash between spaces, and each may have brackets. What's in the brackets, and what follows the last
headcount, make no difference. `Tchaikovsky: 1812 Overture` is a good title, unless the convention has
just one section.

At the start of a programme's line, any mix of spaces and invisible characters is ignored, and a line with
nothing else is blank. Those are the characters that Unicode calls default ignorable, such as a byte-order
mark, a zero-width space or a soft hyphen. Further along the line, and in a convention or a list, they
count like any other character, apart from a byte-order mark that starts the file.

Two slips can still go unnoticed. A work that's joined on to the end of a comment is part of that
comment. And a convention or a programme that's cut short may still be accepted.

**Chairs are matched by place alone,** and nobody is reseated. If the piccolo is the second flute chair
in one work and the third in another, then both chairs need a piccolo.

A section is as large as in its largest work. A chair has each instrument that it plays in any work, in
the order first met on that chair, but the section's own goes first if it leads the chair in any work.
The notes below a chair say what it plays in each work, and are left out if they'd all read the same.

`--staff` is optional, and gives your permanent players. It only adds notes: the number of extras to
hire, `# extra` on each chair beyond the staff's headcount in its section, and any instruments that the
staff's chair in that place lacks. Spare staff in one section never fill another.

Any fault refuses the whole concert. One run reports the staff's faults, and then each line's:

    chairs: staff: oboe: the headcount is 3, but 2 chairs are listed
    chairs: line 2, Concerto: flute: the headcount is 4, but 3 chairs are listed
    chairs: line 3: "Overture" is already the title of line 1
    chairs: line 4: the title holds shorthand, but each work needs a line of its own
    chairs: line 5: the title has a control character
    chairs: line 6: expected a title, a colon and the work's shorthand
    chairs: line 6: a # after a space starts a comment, so write "No. 5" and not "#5"

Shorthand in a title takes the place of any other fault on its line. Failing that, a control character in
the title does.

### A brief list
`--brief` shortens each chair that's tacet in at least one work, and is worded the same in all the
others. Its work notes go, and its own line names the works that it plays:

    $ cat tmp/programme
    Overture: 2 1 0 0 - 1 0 0 0
    Concerto: 2[1.pic] 0 0 0 - 0 0 0 0
    Symphony No. 7, in E: 1 1 0 0 - 2[1.2/Wtb] 0 0 0
    $ tmp/chairs concert -c conventions/standard.txt --brief --staff '2[1.2/pic] 1 0 0 - 1 0 0 0' tmp/programme
    # Overture: 4 players
    # Concerto: 2 players
    # Symphony No. 7, in E: 4 players
    # to hire as extras: 1 player

    flute: 2 players
      1. flute
      2. flute, doubling piccolo
        # Overture: flute
        # Concerto: piccolo
        # Symphony No. 7, in E: tacet
    oboe: 1 player
      1. oboe  # only in Overture; Symphony No. 7, in E
    clarinet: 0 players
    bassoon: 0 players
    horn: 2 players
      1. horn  # only in Overture; Symphony No. 7, in E
      2. horn, doubling Wagner tuba  # only in Symphony No. 7, in E
        # extra
    trumpet: 0 players
    trombone: 0 players
    tuba: 0 players

    5 players in all

There's one exception, so that `collapse` accepts every list. A chair keeps its work notes if the rule
for comments would take its remark for a doubling, as it would `# only in Duo for flute, oboe`. To have
that chair shortened, reword the title, as in `Duo for flute and oboe`.

## How sure it is
Every command first tidies its text. That evens out spaces and accents, and splits a list or a programme
into lines and their comments. It then reads an entry for each section, which is a headcount and any
chairs, and puts the entries through the same check.

The rules below are **proved**, for every convention and every run that finishes. They start from the
tidied text. That tidying loses no line, and finds each comment in the right place, is only tested.

The check:
- An entry is accepted exactly when any chairs that it lists match its headcount, and each has the
  right number (if it has one), at least one instrument, and no unknown or repeated instrument.
- One bad entry refuses them all. The check names every section at fault, in order, and no other.
- An accepted section has one chair for each player, holding just the instruments of its entry. The
  total is the sum of the headcounts, so doublings never add to it.

Reading and printing:
- Accepted shorthand, or an accepted list, gives each section of the convention once, in its order.
- A list whose lines can be read, and whose sections are all there and pass the check, is accepted
  exactly when its total, if it has one, is the sum of its headcounts. That goes by value, so `06` is 6.
- A list is refused if a chair's comment ends as a printed doubling does, such as `, doubling piccolo`
  or `, piccolo`. A comment with no comma is never taken for a doubling.
- `expand` and `collapse` print just the sections that were read, in the layout above.
- If any command's input is refused, nothing goes to standard output, and the exit code isn't 0.
- No name in a convention starts with a digit, or has any of `[ ] . / , : #`.
- No index or sum in this program's own code can crash it.

The round trip, from text to text, under one convention (src/round_trip.stet):
- Any list that `expand` prints is accepted by `collapse`, and any shorthand that `collapse` prints is
  accepted by `expand`. Each reads back with the same players, and the same instruments on each chair.
- **That proof supposes one thing:** that tidying the printed text takes off only its indents and line
  endings.

A concert, as it's worked out before it's printed:
- An accepted programme has a work for each line that isn't blank or a comment, in order. Each has its
  line's title, which no other has, and the chairs that `expand` finds in its shorthand.
- No title has a control character.
- A section's headcount is its largest in any work. A chair has every instrument that any work gives
  that place, once, and no other. The section's own is first if it leads the chair in any work.
- The total is the sum of those headcounts. The extras are the chairs beyond the staff's, counted section
  by section, so there are enough for every work.
- The instruments that a staff player lacks are just those of the chair that aren't on the staff's chair
  in that place. The staff changes no headcount, and no chair's instruments.

A chair of a brief list, as it's written before it's printed:
- It gets an `only in` remark exactly when it sits out a work, has the same instruments in the same
  order in all the others, and `collapse` wouldn't take the remark for a doubling.
- The remark has the title of every work that has the chair, in the programme's order, and no other.
- The remark takes the place of the work notes, and the rest of the chair's text stays the same. A chair
  with no remark is written just as it is without `--brief`.

These are **only tested**:
- That `concert` prints what it worked out, with the right work notes and staff notes, and that `--brief`
  leaves the top lines, the headings and the total alone.
- That a concert's chair has its other instruments in the order first met.
- That `collapse` accepts a concert's list, brief or not, and keeps its chairs. It's tried on generated
  concerts, and with every assigned Unicode character that can start a title, apart from those for
  private use.
- That a programme with no fault is accepted, and that a faulty one gets all its messages, in order,
  including the one about a `#`.
- That two good works' lines that are run together, the first with no comment, are refused, and which
  other titles hold shorthand.
- That invisible characters at the start of a programme's line never change the answer. Dropping them is
  part of tidying, and each one is tried.
- That no title puts a control character into the list as it's printed.
- What the round trip supposes. It's tried on generated conventions, and with every assigned Unicode
  character in a name, apart from those for private use.
- That a list is refused if a heading disagrees with the lines below it, or a chair's line is wrong.
  The check is proved, but not that a faulty list reaches it just as it was written.
- That a convention file is read as it was meant: its order, its groups and its abbreviations, and that
  a word with two meanings is refused.
- That text in any spelling but the printed one is read as it was meant, or else refused. That covers
  extra spaces, comments, line endings, a list in another order, a missing or extra entry, and marks
  such as `*3`.
- That a doubling is noticed in the middle of a comment, or with other spacing.
- That a harmless comma isn't taken for a doubling. So `collapse` accepts `# Lee, Ann`, and `--brief`
  shortens a chair that's only in `Symphony No. 7, in E`.
- That the right section is blamed for text that can't be read, and that each refusal gets from the
  check to standard error, in the right words.
- That `collapse` chooses the standard spelling, such as `2` for `2[1.2]`.
- The command line, that each command runs the right conversion, reading files, and the exact exit
  codes.

The tests compare the commands with separate models, on generated conventions, concerts and orchestras,
the last with right and wrong headcounts. They also try damaged input, 600,000 players, 50,000 sections
and 50,000 works.
