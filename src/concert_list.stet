// A concert's chair list. Each note is a comment on a line of its own, which `collapse` passes over
// whatever it says:
//
//     # Overture: 0 players
//     # Concerto: 1 player
//
//     flute: 1 player
//       1. piccolo
//         # Overture: tacet
//         # Concerto: piccolo
//
//     1 player in all
//
// In a brief list, a remark may take the place of a chair's work notes. It's on the chair's line,
// where `collapse` does look at what a comment says:
//
//       1. piccolo  # only in Concerto
import ./chair_comment { may_hold_doubling }
import ./concert { Concert, chair_in }
import ./convention { Convention }
import ./list_writer { describe, players }
import ./seating { Chair, Section, count_players }

// Returns what comes before the first section.
pub fn write_summary(plan: Concert) -> Text {
  var summary = ""
  for work in plan.works {
    summary.add("# {work.title}: {players(count_players(work.sections))}\n")
  }

  if plan.count_extras() is some(extras) { summary.add("# to hire as extras: {players(extras)}\n") }

  summary + "\n"
}

// Passes a section to `add` a chair at a time, since a few digits of shorthand can make a long one.
pub fn write_section<E>(
  convention: Convention,
  plan: Concert,
  at: Int,
  is_brief: Bool,
  add: fn(Str) fails E,
) {
  require 0 <= at < plan.names.size

  headcount = plan.headcount(at)
  add(list_writer.write_heading(plan.names[at], headcount))
  for index in 0..headcount { add(write_chair(convention, plan, at, index, is_brief)) }
}

fn write_chair(convention: Convention, plan: Concert, at: Int, index: Int, is_brief: Bool) -> Text {
  proved require 0 <= at < plan.names.size and 0 <= index < plan.headcount(at)

  // A chair has its work notes or else its remark, and --brief changes nothing more.
  spec line = "  " + signed_decimal(index + 1) + ". " + describe(plan.chair(at, index))
  spec staff_note = if plan.staff is some(staff) {
    write_staff_note(staff[at], index, plan.chair(at, index))
  } else {
    ""
  }

  claim if is_brief and write_remark(convention, plan, at, index) is some(remark) {
    result == line + "  # " + remark + "\n" + staff_note
  } else {
    result == line + "\n" + staff_note + write_work_notes(plan, at, index)
  }

  chair = plan.chair(at, index)
  remark = if is_brief { write_remark(convention, plan, at, index) } else { none }
  var text = list_writer.write_numbered(index + 1, chair, remark)
  if plan.staff is some(staff) { text.add(write_staff_note(staff[at], index, chair)) }
  if remark is none { text.add(write_work_notes(plan, at, index)) }
  text
}

// Returns none if the chair has to keep its work notes. That includes one whose remark `collapse`
// would refuse, as it does "only in Duo for flute, oboe".
fn write_remark(convention: Convention, plan: Concert, at: Int, index: Int) -> Text? {
  require 0 <= at < plan.names.size and index >= 0

  claim if plan.only_in(at, index) is some(titles) {
    if result is some(remark) {
      remark == "only in " + titles.join("; ")
    } else {
      may_hold_doubling(convention, "only in {titles.join("; ")}")
    }
  } else {
    result is none
  }

  claim if result is some(remark) { not may_hold_doubling(convention, remark) }

  titles = try plan.only_in(at, index)
  remark = "only in {titles.join("; ")}"
  if may_hold_doubling(convention, remark) { none } else { remark }
}

fn write_staff_note(staff: Section, index: Int, chair: Chair) -> Text {
  needed = concert.lacking(staff, index, chair) else return "    # extra\n"
  if needed.is_empty() { "" } else { "    # staff player also needs {needed.join(", ")}\n" }
}

fn write_work_notes(plan: Concert, at: Int, index: Int) -> Text {
  require 0 <= at < plan.names.size

  parts = plan.works.map(work => describe_part(work.sections[at], index))
  if parts.all(part => part == parts[0]) { return "" }
  var notes = ""
  for i, work in plan.works { notes.add("    # {work.title}: {parts[i]}\n") }
  notes
}

fn describe_part(section: Section, index: Int) -> Text {
  if chair_in(section, index) is some(chair) { describe(chair) } else { "tacet" }
}
