// Writes the parts of a chair list, as chair_list spells them.
import ./chair_list { chair_text, instruments_text, players_text }
import ./seating { Chair, Section }

// Passes a section to `add` a line at a time, since a few digits of shorthand can make a long one.
pub fn write_section<E>(section: Section, add: fn(Str) fails E) {
  add(write_heading(section.name, section.headcount))
  for index in 0..section.headcount { add(write_chair(section, index)) }
}

pub fn write_heading(name: Str, headcount: Size) -> Text { "{name}: {players(headcount)}\n" }

fn write_chair(section: Section, index: Int) -> Text {
  require 0 <= index < section.headcount
  claim result == chair_text(section, index)

  write_numbered(index + 1, section.chair(index))
}

pub fn write_numbered(number: Int, chair: Chair, remark: Text? = none) -> Text {
  if remark is some(text) { return "  {number}. {describe(chair)}  # {text}\n" }
  "  {number}. {describe(chair)}\n"
}

// Returns what follows the last section: a blank line, and the total.
pub fn write_total(count: i128) -> Text {
  claim result == "\n" + players_text(count) + " in all\n"

  "\n{players(count)} in all\n"
}

pub fn players(count: i128) -> Text {
  claim result == players_text(count)

  if count == 1 { "1 player" } else { "{count} players" }
}

pub fn describe(chair: Chair) -> Text {
  claim result == instruments_text(chair)

  main = chair.instruments[0]
  doublings = chair.instruments[1..]
  if doublings.is_empty() { main } else { "{main}, doubling {doublings.join(", ")}" }
}
