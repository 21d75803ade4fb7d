// A concert's chair list. Each note is a comment on a line of its own, which `collapse` passes over
// whatever it says:
//
//     # Overture: 0 players
//     # Concerto: 1 player
//
//     flute: 1 player
//       1. piccolo
//         # Overture: tacet
//         # Concerto: piccolo
//
//     1 player in all
import ./chair_list { describe, players }
import ./concert { Concert, chair_in }
import ./seating { Chair, Section, count_players }

// Returns what comes before the first section.
pub fn write_summary(plan: Concert) -> Text {
  var summary = ""
  for work in plan.works {
    summary.add("# {work.title}: {players(count_players(work.sections))}\n")
  }

  if plan.count_extras() is some(extras) { summary.add("# to hire as extras: {players(extras)}\n") }

  summary + "\n"
}

// Passes a section to `add` a chair at a time, since a few digits of shorthand can make a long one.
pub fn write_section<E>(plan: Concert, at: Int, add: fn(Str) fails E) {
  require 0 <= at < plan.names.size

  headcount = plan.headcount(at)
  add(chair_list.write_heading(plan.names[at], headcount))
  for index in 0..headcount { add(write_chair(plan, at, index)) }
}

fn write_chair(plan: Concert, at: Int, index: Int) -> Text {
  proved require 0 <= at < plan.names.size and 0 <= index < plan.headcount(at)

  chair = plan.chair(at, index)
  var text = chair_list.write_numbered(index + 1, chair)
  if plan.staff is some(staff) { text.add(write_staff_note(staff[at], index, chair)) }
  text + write_work_notes(plan, at, index)
}

fn write_staff_note(staff: Section, index: Int, chair: Chair) -> Text {
  needed = concert.lacking(staff, index, chair) else return "    # extra\n"
  if needed.is_empty() { "" } else { "    # staff player also needs {needed.join(", ")}\n" }
}

fn write_work_notes(plan: Concert, at: Int, index: Int) -> Text {
  require 0 <= at < plan.names.size

  parts = plan.works.map(work => describe_part(work.sections[at], index))
  if parts.all(part => part == parts[0]) { return "" }
  var notes = ""
  for i, work in plan.works { notes.add("    # {work.title}: {parts[i]}\n") }
  notes
}

fn describe_part(section: Section, index: Int) -> Text {
  if chair_in(section, index) is some(chair) { describe(chair) } else { "tacet" }
}
