// A concert's chair list. Each note is a comment on a line of its own, which `collapse` passes over
// whatever it says:
//
//     # Overture: 0 players
//     # Concerto: 1 player
//
//     flute: 1 player
//       1. piccolo
//         # Overture: tacet
//         # Concerto: piccolo
//
//     1 player in all
//
// In a brief list, a remark may take the place of a chair's work notes. It's on the chair's line,
// where `collapse` does look at what a comment says:
//
//       1. piccolo  # only in Concerto
import ./chair_comment { may_hold_doubling }
import ./concert { Concert, chair_in, lacking }
import ./convention { Convention }
import ./list_writer { describe, players }
import ./seating { Chair, Section, count_players }

// Returns what comes before the first section.
pub fn write_summary(concert: Concert) -> Text {
  var summary = ""
  for work in concert.works {
    summary.add("# {work.title}: {players(count_players(work.sections))}\n")
  }

  if concert.count_extras() is some(extras) {
    summary.add("# to hire as extras: {players(extras)}\n")
  }

  summary + "\n"
}

// Passes a section to `add` a chair at a time, since a few digits of shorthand can make a long one.
pub fn write_section<E>(
  convention: Convention,
  concert: Concert,
  at: Int,
  is_brief: Bool,
  add: fn(Str) fails E,
) {
  require 0 <= at < concert.names.size

  headcount = concert.headcount(at)
  add(list_writer.write_heading(concert.names[at], headcount))
  for index in 0..headcount { add(write_chair(convention, concert, at, index, is_brief)) }
}

fn write_chair(
  convention: Convention,
  concert: Concert,
  at: Int,
  index: Int,
  is_brief: Bool,
) -> Text {
  proved require 0 <= at < concert.names.size and 0 <= index < concert.headcount(at)

  // A chair has its work notes or else its remark, and --brief changes nothing more.
  spec line = "  " + signed_decimal(index + 1) + ". " + describe(concert.chair(at, index))
  spec staff_note = if concert.staff is some(staff) {
    write_staff_note(staff[at], index, concert.chair(at, index))
  } else {
    ""
  }

  claim if is_brief and write_remark(convention, concert, at, index) is some(remark) {
    result == line + "  # " + remark + "\n" + staff_note
  } else {
    result == line + "\n" + staff_note + write_work_notes(concert, at, index)
  }

  chair = concert.chair(at, index)
  remark = if is_brief { write_remark(convention, concert, at, index) } else { none }
  var text = list_writer.write_numbered(index + 1, chair, remark)
  if concert.staff is some(staff) { text.add(write_staff_note(staff[at], index, chair)) }
  if remark is none { text.add(write_work_notes(concert, at, index)) }
  text
}

// Returns none if the chair has to keep its work notes. That includes one whose remark `collapse`
// would refuse, as it does "only in Duo for flute, oboe".
fn write_remark(convention: Convention, concert: Concert, at: Int, index: Int) -> Text? {
  require 0 <= at < concert.names.size and index >= 0

  claim if concert.only_in(at, index) is some(titles) {
    if result is some(remark) {
      remark == "only in " + titles.join("; ")
    } else {
      may_hold_doubling(convention, "only in {titles.join("; ")}")
    }
  } else {
    result is none
  }

  claim if result is some(remark) { not may_hold_doubling(convention, remark) }

  titles = try concert.only_in(at, index)
  remark = "only in {titles.join("; ")}"
  if may_hold_doubling(convention, remark) { none } else { remark }
}

fn write_staff_note(staff: Section, index: Int, chair: Chair) -> Text {
  needed = lacking(staff, index, chair) else return "    # extra\n"
  if needed.is_empty() { "" } else { "    # staff player also needs {needed.join(", ")}\n" }
}

fn write_work_notes(concert: Concert, at: Int, index: Int) -> Text {
  require 0 <= at < concert.names.size

  parts = concert.works.map(work => describe_part(work.sections[at], index))
  if parts.all(part => part == parts[0]) { return "" }
  var notes = ""
  for i, work in concert.works { notes.add("    # {work.title}: {parts[i]}\n") }
  notes
}

fn describe_part(section: Section, index: Int) -> Text {
  if chair_in(section, index) is some(chair) { describe(chair) } else { "tacet" }
}
