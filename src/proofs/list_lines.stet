// Why each line of a written list reads back.
part of list_reader

// Cutting the line at its colon gives the section's name and headcount.
spec fn splits_as_heading(line: [u8], section: Section) -> Bool {
  (name, rest) = line.cut(':')
  line.has(':')
    and line[0] is not '0'..='9' | ':'
    and name.trim() == section.name
    and rest is some(count)
    and count.trim() == players_text(section.headcount)
}

proof fn heading_splits(section: Section) {
  require is_name(section.name)
  claim splits_as_heading(heading_line(section), section)
}

// What stands between the commas of a chair's line, for its first `count` instruments.
spec fn pieces_of(chair: Chair, count: Int) -> [[u8]] {
  claim if 0 <= count <= chair.instruments.size {
    result.size == count and every i in 0..count { result[i] == " " + piece(chair, i) }
  }

  if not 0 < count <= chair.instruments.size { return [] }
  pieces_of(chair, count - 1) + [" " + piece(chair, count - 1)]
}

spec fn piece(chair: Chair, index: Int) -> [u8] {
  name = chair.instruments.get(index) else return ""
  if index == 1 { "doubling " + name } else { name }
}

proof fn pieces_join(chair: Chair, count: Int) {
  require 2 <= count <= chair.instruments.size
  claim pieces_of(chair, count).join(",")
    == " " + chair.instruments[0] + ", doubling " + chair.instruments[1..count].join(", ")

  if count > 2 { pieces_join(chair, count - 1) }
}

// Cutting the line at its dot and commas gives the chair's number and pieces.
spec fn splits_as_chair(line: [u8], number: Int, chair: Chair) -> Bool {
  (digits, some(rest)) = line.cut('.') else return false
  digits.parse_digits(10) == some(number)
    and rest.parts(',').size == chair.instruments.size
    and every i in 0..chair.instruments.size {
      rest.parts(',')[i].trim() == piece(chair, i) and chair.instruments[i].size > 0
    }
}

proof fn chair_line_splits(section: Section, index: Int) {
  require 0 <= index < section.headcount
  require every name in section.chair(index).instruments { is_name(name) }

  spec line = chair_line(section, index)
  claim splits_as_chair(line, index + 1, section.chair(index))
  claim line.has('.') and line[0] is '0'..='9'

  spec chair = section.chair(index)
  spec count = chair.instruments.size
  if count > 1 { pieces_join(chair, count) }
  prove pieces_of(chair, count).join(",") == " " + instruments_text(chair)
  joining.is_undone_by_split(pieces_of(chair, count), ',')
  prove every i in 0..count { (" " + piece(chair, i)).trim() == piece(chair, i) } by {
    joining.space_is_trimmed(piece(chair, i))
  }

  number_reads_back(index + 1, 0)
  cut_join(signed_decimal(index + 1), '.', " " + instruments_text(chair))
}

spec fn adds_heading(before: Reading, after: Reading, section: Section) -> Bool {
  after.total is none
    and after.current == section.name
    and after.sections.size == before.sections.size + 1
    and after.sections.get(section.name) == Listed { headcount: section.headcount }
    and keeps_others(before, after, section.name)
}

spec fn adds_chair(before: Reading, after: Reading, name: Str, place: Int, chair: Chair) -> Bool {
  after.total is none
    and after.current == name
    and after.sections.size == before.sections.size
    and before.sections.get(name) is some(was)
    and after.sections.get(name) is some(now)
    and now.headcount == was.headcount
    and now.chairs == was.chairs + [WrittenChair { number: place, words: chair.instruments }]
    and keeps_others(before, after, name)
}

spec fn keeps_others(before: Reading, after: Reading, name: Str) -> Bool {
  every other: Text {
    other == name or after.sections.get(other) == before.sections.get(other)
  }
}
