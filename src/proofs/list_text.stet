// Why a printed list splits into the lines that were written.
part of list_reader

spec fn trimmed_lines(text: [u8]) -> [[u8]] { text.line_list().map(line => line.trim()) }

spec fn is_one_line(text: [u8]) -> Bool {
  text.size > 0 and text[0] > ' ' and text[text.size - 1] > ' ' and not text.has('\n')
}

proof fn line_comes_off(indent: [u8], line: [u8], rest: [u8]) {
  require indent == "" or indent == "  ", is_one_line(line)
  claim trimmed_lines(indent + line + "\n" + rest) == [line] + trimmed_lines(rest)

  prove (indent + line).trim() == line
}

proof fn chair_is_one_line(section: Section, index: Int) {
  require 0 <= index < section.headcount
  require every name in section.chair(index).instruments { is_name(name) }
  claim is_one_line(chair_line(section, index))
}

proof fn chairs_come_off(section: Section, count: Int, rest: [u8]) {
  require 0 <= count <= section.headcount
  require every index in 0..count {
    every name in section.chair(index).instruments { is_name(name) }
  }

  claim trimmed_lines(range_list(0, count).flat_map(index => chair_text(section, index)) + rest)
    == range_list(0, count).map(index => chair_line(section, index)) + trimmed_lines(rest)

  if count > 0 {
    chair_is_one_line(section, count - 1)
    line_comes_off("  ", chair_line(section, count - 1), rest)
    chairs_come_off(section, count - 1, chair_text(section, count - 1) + rest)
  }
}

proof fn sections_come_off(convention: Convention, sections: [Section], count: Int, rest: [u8]) {
  require is_orchestra(convention, sections), 0 <= count <= sections.size
  claim trimmed_lines(sections[..count].flat_map(section_text) + rest)
    == sections[..count].flat_map(section_lines) + trimmed_lines(rest)

  if count > 0 {
    spec section = sections[count - 1]
    prove trimmed_lines(section_text(section) + rest)
        == section_lines(section) + trimmed_lines(rest) by {
      seating.orchestra_has_names(convention, sections, count - 1)
      chairs_come_off(section, section.headcount, rest)
      line_comes_off("", heading_line(section), chairs_text(section) + rest)
    }

    sections_come_off(convention, sections, count - 1, section_text(section) + rest)
  }
}

// Reading would drop one from the first section's name.
proof fn has_no_byte_order_mark(convention: Convention, sections: [Section]) {
  require is_orchestra(convention, sections)
  claim not text_of(sections).starts_with("\u{feff}")

  if sections.size > 0 {
    spec name = sections[0].name
    seating.orchestra_has_names(convention, sections, 0)
    prove sections == [sections[0]] + sections[1..]
    prove text_of(sections)[name.size] == ':'
  }
}

// Tidying the list's lines takes off their indents, and changes nothing else.
pub spec fn is_tidy(list: Str) -> Bool {
  tidy_lines(list).size == list.lines().size and every i in 0..list.lines().size {
    tidy_lines(list)[i] == Line { text: list.lines()[i].trim() }
  }
}

pub proof fn printed_text_lists(convention: Convention, sections: [Section], list: Str) {
  require is_orchestra(convention, sections), list == text_of(sections), is_tidy(list)
  claim lists(convention, list, sections)

  spec ending = "\n" + total_line(sections) + "\n"
  line_comes_off("", total_line(sections), "")
  prove trimmed_lines(ending) == ["", total_line(sections)]
  sections_come_off(convention, sections, sections.size, ending)
  prove trimmed_lines(list) == lines_of(sections)
  has_no_byte_order_mark(convention, sections)
}
