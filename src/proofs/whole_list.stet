// Why a whole written list reads back, given that each of its lines does.
part of list_reader

// The number of lines that the first `count` sections take.
spec fn start_of(sections: [Section], count: Int) -> Int {
  if 0 <= count <= sections.size { sections[..count].flat_map(section_lines).size } else { 0 }
}

proof fn section_is_in_place(sections: [Section], index: Int) {
  require 0 <= index < sections.size

  spec section = sections[index]
  spec start = start_of(sections, index)
  claim start_of(sections, index + 1)
    == start + 1 + section.headcount
    <= start_of(sections, sections.size)
  claim lines_of(sections)[start] == heading_line(section)
  claim every at in start + 1..start + 1 + section.headcount {
    lines_of(sections)[at] == chair_line(section, at - start - 1)
  }

  prove sections == sections[..index] + [section] + sections[index + 1..]
  flat_map_join(sections[..index], [section], section_lines)
  flat_map_join(sections[..index + 1], sections[index + 1..], section_lines)
}

// The section's heading has been read, and its first `count` chairs.
spec fn has_section(reading: Reading, section: Section, count: Int) -> Bool {
  listed = reading.sections.get(section.name) else return false
  listed.headcount == section.headcount
    and listed.chairs.size == count <= section.headcount
    and every i in 0..count {
      listed.chairs[i].number == i + 1 and listed.chairs[i].words == section.chair(i).instruments
    }
}

// The reading holds just what the first `line_count` lines of the sections' list say.
spec fn has_read(reading: Reading, sections: [Section], line_count: Int) -> Bool {
  begun = reading.sections.size
  end = start_of(sections, sections.size)
  has_total = if line_count <= end + 1 {
    reading.total is none
  } else {
    reading.total is some(total)
      and total.digits == signed_decimal(sections.sum(section => section.headcount))
  }

  has_total
    and begun <= sections.size
    and (every i in 0..begun - 1 { has_section(reading, sections[i], sections[i].headcount) })
    and (every i in begun..sections.size { not reading.sections.has(sections[i].name) })
    and if begun == 0 {
      min(line_count, end) == 0
    } else {
      reading.current == sections[begun - 1].name
        and has_section(
          reading,
          sections[begun - 1],
          min(line_count, end) - start_of(sections, begun - 1) - 1,
        )
    }
}

// The next line is a heading if every section that was begun is complete.
spec fn awaits_heading(reading: Reading, sections: [Section], at: Int) -> Bool {
  reading.sections.size < sections.size and at == start_of(sections, reading.sections.size)
}

// The line at `at` meets the condition of one of `add_line`'s claims.
spec fn is_expected(
  convention: Convention,
  reading: Reading,
  sections: [Section],
  at: Int,
  line: [u8],
) -> Bool {
  begun = reading.sections.size
  end = start_of(sections, sections.size)
  if reading.total is not none { return false }
  if at == end { return line.size == 0 }
  if at > end {
    return states_total(line, signed_decimal(sections.sum(section => section.headcount)))
  }

  if awaits_heading(reading, sections, at) {
    next = sections[begun]
    return splits_as_heading(line, next)
      and convention.has_section(next.name)
      and not reading.sections.has(next.name)
  }

  section = sections.get(begun - 1) else return false
  place = at - start_of(sections, begun - 1)
  reading.current == section.name
    and 1 <= place <= section.headcount
    and splits_as_chair(line, place, section.chair(place - 1))
}

// That claim of `add_line` says this of the reading afterward.
spec fn adds_expected(before: Reading, after: Reading, sections: [Section], at: Int) -> Bool {
  begun = before.sections.size
  end = start_of(sections, sections.size)
  if at == end { return identical(after, before) }
  if at > end {
    return identical(after, Reading { ..before, total: after.total })
      and after.total is some(total)
      and total.digits == signed_decimal(sections.sum(section => section.headcount))
  }

  if awaits_heading(before, sections, at) { return adds_heading(before, after, sections[begun]) }
  section = sections.get(begun - 1) else return false
  place = at - start_of(sections, begun - 1)
  1 <= place <= section.headcount
    and adds_chair(before, after, section.name, place, section.chair(place - 1))
}

proof fn next_line_is_expected(
  convention: Convention,
  reading: Reading,
  sections: [Section],
  at: Int,
) {
  require is_orchestra(convention, sections),
    0 <= at < lines_of(sections).size,
    has_read(reading, sections, at)
  claim is_expected(convention, reading, sections, at, lines_of(sections)[at])

  spec begun = reading.sections.size
  if at < start_of(sections, sections.size) {
    if begun > 0 { section_is_in_place(sections, begun - 1) }
    if awaits_heading(reading, sections, at) {
      section_is_in_place(sections, begun)
      seating.orchestra_has_names(convention, sections, begun)
      heading_splits(sections[begun])
    } else {
      seating.orchestra_has_names(convention, sections, begun - 1)
      chair_line_splits(sections[begun - 1], at - start_of(sections, begun - 1) - 1)
    }
  }
}

proof fn reading_goes_on(
  convention: Convention,
  before: Reading,
  after: Reading,
  sections: [Section],
  at: Int,
) {
  require is_orchestra(convention, sections), 0 <= at < lines_of(sections).size
  require has_read(before, sections, at), adds_expected(before, after, sections, at)
  claim has_read(after, sections, at + 1)

  prove every i in 0..sections.size { sections[i].name == convention.sections()[i] }
}

spec fn has_read_all(reading: Reading, sections: [Section]) -> Bool {
  reading.total is some(total)
    and total.digits == signed_decimal(sections.sum(section => section.headcount))
    and every section in sections { has_section(reading, section, section.headcount) }
}

proof fn reading_ends(reading: Reading, sections: [Section]) {
  require has_read(reading, sections, lines_of(sections).size)
  claim has_read_all(reading, sections)
}
