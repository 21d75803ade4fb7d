# Notes

## Open questions
None.

## Rules that must always hold
1. A player counts once, in a total and among a concert's extras, however many instruments and works
   they play.
2. Nothing is guessed. Chairs that disagree with their headcount, an unknown instrument, a misnumbered
   or empty chair, a missing or extra entry, and an abbreviation with two meanings are all refused.
3. A refusal names the section at fault, or else the line, and no part of a conversion is printed. A
   programme with no works has neither to name.
4. Going to a chair list and back keeps every player, and leaves each doubling on the same chair.
   Likewise `collapse` accepts every list that `concert` prints, whatever the titles, and keeps each
   chair's instruments.
5. A comment that's put in just before any comma of a printed chair's line never costs that chair a
   doubling: the list is refused. A comma in an `only in` remark is in a comment already.
6. A comment with no comma, at the end of any line, never changes what's converted.
7. A list that's otherwise right is accepted exactly when its total, if it has one, equals its number
   of players.
8. Every work of a concert can be played from its list: each of the work's chairs is there, in the same
   section and place, with all its instruments. The list has no chair, and no instrument on a chair,
   that no work asks for.
9. Neither `--staff` nor `--brief` changes a chair, an instrument or a count. The staff only adds notes.
10. An `only in` remark names every work that has that chair, and no other. No chair loses its work notes
    without getting that remark.
11. Two good works' lines that are run together, the first with no comment, are always refused.
12. Invisible characters at the start of a programme's line never change the answer.
13. No title puts a control character into a printed list.

## Other rules that a user would notice
Refusals:
- Reading stops at the first entry, or line of a list, that can't be read. It also stops at the first
  section that a list leaves out. Otherwise every section that fails its check is reported, each with
  its first fault.
- A list's line that can't be read is blamed on the section above it, and quoted with its number. That
  includes a heading with no colon, and a misspelled total. A comment that may hold a doubling is only
  reported, by its line's number, if the rest of that line can be read.
- A list's wrong total, and a line before its first heading or after its total, belong to no section,
  so they're refused by their line number. A wrong total is quoted as it was written.
- With too few entries, the section named is the first one left without an entry, which may not be
  the one that was forgotten. With too many, it's the last section. So strings, percussion and the
  like have to be cut off, unless the convention gives them sections. But if the slip puts a dash where
  an entry belongs, that entry's section is named: a fifth wind entry is blamed on the trumpets.
- A programme's line takes its title even if its shorthand is faulty, so a later line can't have it.
- A fault in the staff is reported along with a programme that has no works. But if the convention or
  the programme can't be read at all, that alone is reported, with exit code 2.

Instruments:
- Any instrument in the convention can be played in any section. Its player counts only in that one.
- An instrument is known only if it's a section or has an abbreviation. So write `ocarina = ocarina` for
  one with no short form, and `pic2 = piccolo 2` for a numbered part.

Numbers, dashes and lines:
- A headcount, a chair's number or a list's total may have any number of leading zeros.
- A headcount has no limit but the machine's count, 2^56.
- A dash may be `-`, `--`, an en dash or an em dash. It never stands for 0.
- In a convention, a list or a programme, any of Unicode's line breaks ends a line and its comment. That
  includes a lone carriage return, a form feed and an editor's soft line break.
- Shorthand has no comments, whether it's given to `expand` or to `--staff`, so `collapse` doesn't keep
  a list's.

Concerts:
- `--staff` and `--brief` come after `concert`. A second `--staff` is refused, and a second `--brief`
  changes nothing.
- When a title is searched for shorthand, a dash may part any two headcounts, even within a group.
  Brackets may have a space before them, and end at the first `]`.
- To `--brief`, a chair is tacet only in a work that doesn't have it, even if an instrument is called
  `tacet`.
- A semicolon in a title is printed as it is in an `only in` remark, so one title can look like two.
- A control character is U+0000 to U+001F, or U+007F to U+009F. A mark that changes the direction of text
  isn't one, so inside a title it's printed in the list as it is. A message escapes both kinds.
