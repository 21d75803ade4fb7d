// A model of concerts, which works out their texts from the ticket's words. It takes each work's
// chairs from the list that the model of `expand` gives, and uses none of the program's code.
import ./model { InstrumentPlan, InstrumentPlans, Player, Texts, case_of, instruments_of }

// Titles are made of these, which include the words and marks of a list's own lines.
pub table TitleWord | printed: Str        | typed: Str {
  word              | "Suite"             | "Suite"
  small             | "suite"             | "suite"
  accented          | "Dvořák:"           | "Dvor\u{30c}a\u{301}k:"
  sharp             | "in F#"             | "in \u{a0}F#"
  heading           | "a: 2 players"      | "a:\t2 players"
  chair             | "1. a, doubling A"  | "1. a,  doubling A"
  total             | "3 players in all"  | "3 players in all"
  extras            | "to hire as extras" | "to hire as extras"
  scoring           | "for A, a"          | "for A,\u{a0}a"
  numbered          | "for a,é#2"         | "for a,e\u{301}#2"
  semicolon         | "a; A"              | "a; A"
}

type TitleWords = List<TitleWord> where 1 <= it.size <= 3
type Team = List<Player> where it.size <= 4

// The convention's instruments take these teams in turn.
pub type Teams = List<Team> where 1 <= it.size <= 3
pub data WorkPlan { title: TitleWords, teams: Teams }
pub type WorkPlans = List<WorkPlan> where 1 <= it.size <= 4

// A section's name, and each of its chairs as `expand` words it.
data Part { name: Text, chairs: List<Text> = [] }

// A work of the programme, with a part for each section.
data Work { title: Text, parts: List<Part> }

// `bare_list` is the list without its notes. No list is printed if there are refusals.
pub data ConcertCase {
  programme: Text = "",
  staff: Text?,
  list: Text = "",
  bare_list: Text = "",
  refusals: List<Text> = [],
}

pub const two_works = "the title holds shorthand, but each work needs a line of its own"
pub const control_fault = "the title has a control character"
pub const number_hint = `a # after a space starts a comment, so write "No. 5" and not "#5"`

pub fn is_control(char: Char) -> Bool { Int(char) is 0..=0x1f | 0x7f..=0x9f }

// A tab counts as a space.
pub fn has_control(title: Str) -> Bool {
  title.char_list().any(char => is_control(char) and char != '\t')
}

// Whether a title, as it would be printed, has a colon and then this many headcounts.
pub fn holds_shorthand(title: Str, sections: Int) -> Bool {
  (_, some(rest)) = title.cut(':') else return false
  starts_with_headcounts(rest.trim(), sections) or holds_shorthand(rest, sections)
}

fn starts_with_headcounts(text: Str, count: Int) -> Bool {
  digits = text.bytes.find_where(byte => byte is not '0'..='9') else text.size
  if digits == 0 { return false }
  if count == 1 { return true }
  var rest = text[digits..]
  if rest.starts_with("[") or rest.starts_with(" [") { rest = rest.cut(']').1 else return false }
  [" ", " - ", " -- ", " – ", " — "].any(gap => {
    rest.strip_prefix(gap) is some(next) and starts_with_headcounts(next, count - 1)
  })
}

fn texts_of(plans: InstrumentPlans, teams: Teams) -> Texts {
  seated =
    List.filled_by(plans.size, i => InstrumentPlan { ..plans[i], team: teams[i % teams.size] })
  case_of(seated, with_miscounts: false).texts
}

// A work's line, with no comment. Its shorthand is as typed, or else in the standard spelling.
pub fn line_of(plans: InstrumentPlans, work: WorkPlan, is_standard: Bool) -> Text {
  texts = texts_of(plans, work.teams)
  title = work.title.map(word => word.typed).join(" ")
  if is_standard { "{title}: {texts.collapsed.trim()}" } else { "{title} :{texts.typed}" }
}

fn parts_of(texts: Texts) -> List<Part> {
  var parts = List<Part>()
  for line in texts.listed.lines() {
    if line.cut(':') is (name, some(_)) { parts.push(Part { name }) }
    if line.cut_text(". ") is (_, some(chair)) { parts[parts.size - 1].chairs.push(chair) }
  }

  parts
}

fn instruments_in(chair: Str) -> List<Text> {
  (lead, some(rest)) = chair.cut_text(", doubling ") else return [chair]
  var names: List<Text> = [lead]
  for name in rest.split(',') { names.push(name.trim()) }
  names
}

fn merged(own: Str, chairs: [Text]) -> List<Text> {
  var names = List<Text>()
  for chair in chairs {
    for name in instruments_in(chair) { names.push_unique(name) }
  }

  if chairs.any(chair => instruments_in(chair)[0] == own) { names.sort_by(name => name != own) }
  names
}

fn players(count: Int) -> Text { count.with_noun("player") }

// Whether `collapse` refuses this comment on a chair's line, by the rule in README.md.
fn is_refused(plans: InstrumentPlans, comment: Str) -> Bool {
  words = instruments_of(plans).flat_map(known => known.words.map(word => word.printed))
  comment.split(',').list()[1..].any(piece => {
    phrase = piece.cut('#').0.trim()
    words.any(word => phrase == word or phrase == "doubling {word}")
  })
}

pub fn concert_of(
  plans: InstrumentPlans,
  work_plans: WorkPlans,
  staff_teams: Teams?,
  is_brief: Bool,
) -> ConcertCase {
  staff_texts = staff_teams.map(teams => texts_of(plans, teams))
  staff = staff_texts.map(parts_of)
  var case = ConcertCase { staff: staff_texts?.typed }, works = List<Work>(), top = ""
  for work_plan in work_plans {
    var title = work_plan.title.map(word => word.printed).join(" ")
    var typed = work_plan.title.map(word => word.typed).join(" ")
    while works.any(work => work.title == title) {
      title.add("!")
      typed.add("!")
    }

    texts = texts_of(plans, work_plan.teams)
    case.programme.add(" {typed} : {texts.typed} # parts: hired\n\n")
    parts = parts_of(texts)
    top.add("# {title}: {players(parts.sum(part => part.chairs.size))}\n")
    if holds_shorthand(title, parts.size) {
      case.refusals.push("line {2 * works.size + 1}: {two_works}")
    }

    works.push(Work { title, parts })
  }

  var body = "", total = 0, extras = 0
  for at, first in works[0].parts {
    var chair_lines = List<Text>(), noted = ""
    loop {
      index = chair_lines.size
      chairs = works.filter_map(work => work.parts[at].chairs.get(index))
      if chairs.is_empty() { break }
      names = merged(first.name, chairs)
      doublings = if names.size > 1 { ", doubling {names[1..].join(", ")}" } else { "" }
      line = "  {index + 1}. {names[0]}{doublings}"
      chair_lines.push("{line}\n")
      playing = works.filter(work => index < work.parts[at].chairs.size)
      remark = "# only in {playing.map(work => work.title).join("; ")}"
      is_short = is_brief
        and playing.size < works.size
        and Set.of(chairs).size == 1
        and not is_refused(plans, remark)
      noted.add(if is_short { "{line}  {remark}\n" } else { "{line}\n" })
      total += 1
      if staff is some(ours) {
        if ours[at].chairs.get(index) is some(held) {
          needs = names.filter(name => not instruments_in(held).has(name))
          if needs.size > 0 {
            noted.add("    # staff player also needs {needs.join(", ")}\n")
          }
        } else {
          noted.add("    # extra\n")
          extras += 1
        }
      }

      notes = works.map(work => work.parts[at].chairs.get(index) else "tacet")
      if is_short or Set.of(notes).size == 1 { continue }
      for i, work in works { noted.add("    # {work.title}: {notes[i]}\n") }
    }

    heading = "{first.name}: {players(chair_lines.size)}\n"
    body.add(heading + noted)
    case.bare_list.add(heading + chair_lines.join(""))
  }

  if staff is not none { top.add("# to hire as extras: {players(extras)}\n") }
  ending = "\n{players(total)} in all\n"
  case.list = "{top}\n{body}{ending}"
  case.bare_list.add(ending)
  case
}
