# Reviews

## 2027-01-06, at 7a3aff2 (after `--brief`)
One small bug was found. The examples use conventions/standard.txt.

### What was tried
- About 3,000 random concerts against a separate model, with and without `--brief` and `--staff`. Names
  and titles looked like the list's own words. Each list was collapsed, expanded and collapsed again.
  All agreed.
- About 80 odd entries, comments, programmes and command lines, by hand. A list was cut off, and had a
  comment put in, at every character.
- Files joined together, UTF-16 and other text that isn't UTF-8, a link, pipes, and a full or closed output.
- A million players, 50,000 works, and 50,000 faulty works, each in under a second. Collapsing one chair
  with 50,000 instruments took 3 seconds.

### Bug: a work that's commented out is hired for, after a byte-order mark
Two halves of a concert are saved as UTF-8 with a byte-order mark, as some editors do. The second begins
with a work that has been dropped:

    printf '\357\273\277Overture: 2 2 2 2 - 2 2 0 0\n' > tmp/first
    printf '\357\273\277# Fanfare: 0 0 0 0 - 4 3 3 1\nSymphony: 2 2 2 2 - 2 2 0 0\n' > tmp/second
    cat tmp/first tmp/second | tmp/main concert -c conventions/standard.txt --staff '2 2 2 2 - 2 2 0 0'

- **The right answer** is two works, 12 players and no extras, or else a refusal of line 2. README.md says
  that a `#` at the start of a line starts a comment, and the mark can't be seen. Each file is read
  rightly by itself.
- **The program** counts `# Fanfare` as a third work, and prints `# to hire as extras: 7 players` and
  `19 players in all`, with exit code 0.
- Likewise a repeated title isn't refused if the repeat is the second file's first line.

### For the owner to decide
Each of these was seen. They follow the rules as written, but could hurt a user.

1. **Two works on one line lose the first.** Joining a file that has no final line break to another gives
   `Symphony: 3 3 3 3 - 4 3 3 1Encore: 1 0 0 0 - 0 0 0 0`. All before the last colon is the title, so the
   list has 1 player and not 23, with exit code 0. Should a title that holds shorthand be refused?
2. **A work whose title starts with `#` is left out,** with no message, as in
   `#1 Fanfare: 0 0 0 0 - 4 3 3 1`. README.md warns of it.
3. **A doubling in a comment is lost if anything is added to it.** `3. flute # Ann, doubling piccolo
   (confirmed)` collapses to a plain flute, with exit code 0. So do `doubling piccolo and alto flute`,
   `Doubling piccolo`, and `doubling piccolo.` with a full stop. Should `doubling` and an instrument be
   refused, whatever follows them?
4. **A comment inside a name can change the instrument.** `2. piccolo # Ann trumpet` is accepted as a
   piccolo among the trumpets.
5. **`--brief` leaves some chairs long, and doesn't say why.** This is NOTES.md's open question, and real
   titles meet it. In a concert of `Quintet for piano, oboe, clarinet, horn and bassoon` and a flute solo,
   none of the quintet's four chairs is shortened, though the ticket asks for that. Nothing is lost.
6. **A semicolon in a title can make a remark ambiguous.** With works `A`, `B` and `A; B`, a chair in the
   first two and a chair in just the third both get `# only in A; B`.
7. **A title's control characters are printed as they are,** so a programme from someone else can clear
   the terminal that shows its list.

Two more gaps are still there, which the owner has already accepted. A list that's cut off at `1. tuba`
loses that chair's doubling, and two abbreviations that differ by a zero-width space can mean different
instruments.
