// The chair list, which has a heading for each section, a line for each player, and a total:
//
//     flute: 2 players
//       1. flute
//       2. flute, doubling piccolo, alto flute
//     tuba: 0 players
//
//     2 players in all
//
// These spec functions say exactly how a list is spelled. The claims of list_writer and list_reader
// are stated in their terms, so keep them apart from the code of both.
import ./seating { Chair, Section }

pub spec fn players_text(count: Int) -> [u8] {
  signed_decimal(count) + if count == 1 { " player" } else { " players" }
}

pub spec fn heading_line(section: Section) -> [u8] {
  section.name + ": " + players_text(section.headcount)
}

pub spec fn instruments_text(chair: Chair) -> [u8] {
  names = chair.instruments
  if names.size == 1 { names[0] } else { names[0] + ", doubling " + names[1..].join(", ") }
}

pub spec fn chair_line(section: Section, index: Int) -> [u8] {
  if not 0 <= index < section.headcount { return "" }
  signed_decimal(index + 1) + ". " + instruments_text(section.chair(index))
}

pub spec fn total_line(sections: [Section]) -> [u8] {
  players_text(sections.sum(section => section.headcount)) + " in all"
}

pub spec fn chair_text(section: Section, index: Int) -> [u8] {
  opaque
  "  " + chair_line(section, index) + "\n"
}

pub spec fn heading_text(section: Section) -> [u8] { heading_line(section) + "\n" }

pub spec fn chairs_text(section: Section) -> [u8] {
  range_list(0, section.headcount).flat_map(index => chair_text(section, index))
}

pub spec fn section_text(section: Section) -> [u8] { heading_text(section) + chairs_text(section) }

pub spec fn text_of(sections: [Section]) -> [u8] {
  sections.flat_map(section_text) + "\n" + total_line(sections) + "\n"
}

pub spec fn section_lines(section: Section) -> List<[u8]> {
  [heading_line(section)]
    + range_list(0, section.headcount).map(index => chair_line(section, index))
}

// The lines of the sections' list, without their indents.
pub spec fn lines_of(sections: [Section]) -> [[u8]] {
  sections.flat_map(section_lines) + ["", total_line(sections)]
}
