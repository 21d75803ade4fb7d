# Notes

## Open questions
None.

## Rules that must always hold
1. A player who doubles is counted once, however many instruments they pick up.
2. A section whose chairs disagree with its headcount is never converted.
3. Nothing is guessed. An unknown instrument, a misnumbered or empty chair, a missing or extra
   entry, and an abbreviation with two meanings are all refused.
4. A refusal names the section at fault, or else the line, and no part of a conversion is printed. A
   programme with no works has neither to name.
5. Going to a chair list and back keeps every player, and leaves each doubling on the same chair.
6. A comment that's put in just before any comma of a printed chair's line never costs that chair a
   doubling: the list is refused. A comma in an `only in` remark is in a comment already.
7. A comment with no comma, at the end of any line, never changes what's converted.
8. A list that's otherwise right is accepted exactly when its total, if it has one, equals its number
   of players.
9. Every work of a concert can be played from its list: each of the work's chairs is there, in the same
   section and place, with all its instruments. The list has no chair, and no instrument on a chair,
   that no work asks for.
10. A concert's player counts once, in the total and among the extras, however many works and
    instruments they play.
11. `collapse` accepts every list that `concert` prints, whatever the titles, and keeps each chair's
    instruments.
12. The staff only adds notes to a concert's list, and never changes a chair or a count.
13. An `only in` remark names every work that has that chair, and no other. No chair loses its work notes
    without getting that remark.
14. `--brief` never changes a chair, an instrument or a count.
15. Two good works' lines that are run together, the first with no comment, are always refused.
16. Invisible characters at the start of a programme's line never change the answer.
17. No title puts a control character into a printed list.

## Other rules that a user would notice
- Reading stops at the first entry, or line of a list, that can't be read. It also stops at the first
  section that a list leaves out. Otherwise every section that fails its check is reported, each with
  its first fault.
- A list's line that can't be read is blamed on the section above it, and quoted with its number. That
  includes a heading with no colon, and a misspelled total. A comment that may hold a doubling is only
  reported, by its line's number, if the rest of that line can be read.
- With too few entries, the section named is the first one left without an entry, which may not be
  the one that was forgotten. With too many, it's the last section. So strings, percussion and the
  like have to be cut off, unless the convention gives them sections. But if the slip puts a dash where
  an entry belongs, that entry's section is named: a fifth wind entry is blamed on the trumpets.
- A list's wrong total, and a line before its first heading or after its total, belong to no section,
  so they're refused by their line number.
- A headcount, a chair's number or a list's total may have any number of leading zeros. A wrong total
  is quoted as it was written.
- Any instrument in the convention can be played in any section. Its player counts only in that one.
- An instrument is known only if it's a section or has an abbreviation. For one with no short form,
  write `ocarina = ocarina`.
- Numbered parts, such as `pic2`, need a line of their own in the convention: `pic2 = piccolo 2`.
- A dash may be `-`, `--`, an en dash or an em dash. It never stands for 0.
- Runs of spaces, and how an accent was typed, make no difference to a name.
- A name may hold an invisible character, such as a zero-width space, so two words that look the same
  can have different meanings.
- In a convention, a list or a programme, any of Unicode's line breaks ends a line and its comment. That
  includes a lone carriage return, a form feed and an editor's soft line break.
- Comments in a list aren't kept in the shorthand.
- A headcount has no limit but the machine's count, 2^56.
- A programme's line takes its title even if its shorthand is faulty, so a later line can't have it.
- When a title is searched for shorthand, a dash may part any two headcounts, even within a group.
  Brackets may have a space before them, and end at the first `]`.
- A fault in the staff is reported along with a programme that has no works. But if the convention or
  the programme can't be read at all, that alone is reported, with exit code 2.
- `--staff` comes after `concert`, and only once. Its shorthand has no comments, just as `expand`'s.
- `--brief` may be given twice, which is the same as once.
- To `--brief`, a chair is tacet only in a work that doesn't have it, even if an instrument is called
  `tacet`.
- A semicolon in a title is printed as it is in an `only in` remark, so one title can look like two.
- A control character is U+0000 to U+001F, or U+007F to U+009F. A mark that changes the direction of text
  isn't one, so inside a title it's printed in the list as it is. A message escapes both kinds.
