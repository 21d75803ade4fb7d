# Reviews

## 2027-01-06, at 7a3aff2 (after `--brief`)
One small bug was found. The examples use conventions/standard.txt.

### What was tried
- About 3,000 random concerts against a separate model, with and without `--brief` and `--staff`. Names
  and titles looked like the list's own words. Each list was collapsed, expanded and collapsed again.
  All agreed.
- About 80 odd entries, comments, programmes and command lines, by hand. A list was cut off, and had a
  comment put in, at every character.
- Files joined together, UTF-16 and other text that isn't UTF-8, a link, pipes, and a full or closed output.
- A million players, 50,000 works, and 50,000 faulty works, each in under a second. Collapsing one chair
  with 50,000 instruments took 3 seconds.

### Bug: a work that's commented out is hired for, after a byte-order mark
Two halves of a concert are saved as UTF-8 with a byte-order mark, as some editors do. The second begins
with a work that has been dropped:

    printf '\357\273\277Overture: 2 2 2 2 - 2 2 0 0\n' > tmp/first
    printf '\357\273\277# Fanfare: 0 0 0 0 - 4 3 3 1\nSymphony: 2 2 2 2 - 2 2 0 0\n' > tmp/second
    cat tmp/first tmp/second | tmp/main concert -c conventions/standard.txt --staff '2 2 2 2 - 2 2 0 0'

- **The right answer** is two works, 12 players and no extras, or else a refusal of line 2. README.md says
  that a `#` at the start of a line starts a comment, and the mark can't be seen. Each file is read
  rightly by itself.
- **The program** counts `# Fanfare` as a third work, and prints `# to hire as extras: 7 players` and
  `19 players in all`, with exit code 0.
- Likewise a repeated title isn't refused if the repeat is the second file's first line.

### For the owner to decide
Each of these was seen. They follow the rules as written, but could hurt a user.

1. **Two works on one line lose the first.** Joining a file that has no final line break to another gives
   `Symphony: 3 3 3 3 - 4 3 3 1Encore: 1 0 0 0 - 0 0 0 0`. All before the last colon is the title, so the
   list has 1 player and not 23, with exit code 0. Should a title that holds shorthand be refused?
2. **A work whose title starts with `#` is left out,** with no message, as in
   `#1 Fanfare: 0 0 0 0 - 4 3 3 1`. README.md warns of it.
3. **A doubling in a comment is lost if anything is added to it.** `3. flute # Ann, doubling piccolo
   (confirmed)` collapses to a plain flute, with exit code 0. So do `doubling piccolo and alto flute`,
   `Doubling piccolo`, and `doubling piccolo.` with a full stop. Should `doubling` and an instrument be
   refused, whatever follows them?
4. **A comment inside a name can change the instrument.** `2. piccolo # Ann trumpet` is accepted as a
   piccolo among the trumpets.
5. **`--brief` leaves some chairs long, and doesn't say why.** This is NOTES.md's open question, and real
   titles meet it. In a concert of `Quintet for piano, oboe, clarinet, horn and bassoon` and a flute solo,
   none of the quintet's four chairs is shortened, though the ticket asks for that. Nothing is lost.
6. **A semicolon in a title can make a remark ambiguous.** With works `A`, `B` and `A; B`, a chair in the
   first two and a chair in just the third both get `# only in A; B`.
7. **A title's control characters are printed as they are,** so a programme from someone else can clear
   the terminal that shows its list.

Two more gaps are still there, which the owner has already accepted. A list that's cut off at `1. tuba`
loses that chair's doubling, and two abbreviations that differ by a zero-width space can mean different
instruments.

## 2027-01-06, at db8af1f (a second look at the same code)
No new bug was found. The code hasn't changed, so the bug above is still open, and it's wider than was
reported. The examples use conventions/standard.txt.

### What was tried
- 30,000 randomly damaged shorthands and lists, against a separate reader. They had stray punctuation,
  comments and Unicode spaces, and entries or lines that were dropped, moved or repeated. Both accepted
  the same 5,003, with the same answers, and refused the rest.
- About 25 odd conventions: chained and reversed abbreviations, one pasted twice, and names in Persian,
  Hebrew, Hindi and Chinese. A convention and a programme were cut off at every character.
- Numbers around 2^32, 2^56 and 2^64, odd options, and one kind of file given in place of another.
- A terminal, slow non-blocking pipes, a closed input, and file names and arguments that aren't UTF-8.
- 20,000 works of about 80 players, 3,000 works of up to 3,000, two million entries, and a title with
  400,000 accents, each in under a second.

### More on the bug above: other invisible characters hide a `#` too
Text that's pasted from elsewhere can bring a zero-width space, with no joining of files:

    printf 'Overture: 2 2 2 2 - 2 2 0 0\n\342\200\213# Fanfare: 0 0 0 0 - 4 3 3 1\n' |
      tmp/main concert -c conventions/standard.txt --staff '2 2 2 2 - 2 2 0 0'

- **The right answer** is 12 players and no extras, or else a refusal of line 2, which looks just like a
  comment. The owner allowed invisible characters in a name, but said nothing of one before a `#`.
- **The program** prints `# to hire as extras: 7 players` and `19 players in all`, with exit code 0.
- A left-to-right mark (U+200E) and a word joiner (U+2060) also turn the comment into a work.

### For the owner to decide
Each of these was seen. They follow the rules as written, but could hurt a user. The numbers go on from
the list above.

8. **Gap 1 has two more forms,** both with exit code 0.
   `Firebird: 4 4 4 4 - 4 3 3 1, or the suite: 2 2 2 2 - 4 2 3 1` takes the suite's 18 players, and never
   reads the 27. And if the first of two joined files ends in a comment, as in
   `Overture: 2 2 2 2 - 2 2 0 0 # first halfSymphony: 3 3 3 3 - 4 3 3 1`, the symphony leaves no trace.
   Refusing a title that holds shorthand would catch only the first of these.
9. **A convention that's cut short can change an instrument.** If it ends at `pictp = piccolo`, for
   `pictp = piccolo trumpet`, the trumpets' `2[1.2/pictp]` is still accepted, and now means a piccolo. A
   programme that's cut at a line's end, or before its last brackets, is accepted too. README.md warns
   only of a list that's cut short. Should it warn of these?
10. **A near miss in a convention makes a second instrument.** Change the section to `Flute` or `flutes`,
    and leave `fl = flute`. Then `1[1/fl]` gives `Flute, doubling flute`, and a staff flautist can get
    `# staff player also needs flute`. Likewise, with NOTES.md's `pic2 = piccolo 2`, a staff piccolo player
    `also needs piccolo 2`. Should full names that differ only in capitals be refused?
11. **An extra can be hired while the staff's specialist sits out.** With a euphonium among the trombones
    in one work and the tubas in another, the list has two players. A staff euphonium in the tubas still
    leaves one extra to hire. The concert's ticket asks for that, but a note might save a fee.
12. **Two refusals point the wrong way.** A form feed on a line of its own counts as two lines, so a fault
    on the file's third line is reported as `line 4`. And `Symphony #5: 2 2 2 2 - 2 2 0 0` gets `expected a
    title, a colon and the work's shorthand`, which it seems to have, with no word of the `#`.
