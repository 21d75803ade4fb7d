import server/scenarios { CommandResult, run_command }
import ./main { failure, with_tool }
import ./model { InstrumentPlans, case_of }
import ./printed { list_of, messages_of }
import ./samples { edited, hiring_list, marks, sample_list, small }

// Every section but the flutes.
const others = "oboe: 0 players\nhorn: 1 player\n1. horn\ntuba: 0 players\n"

fn refused(text: Str) -> Text { messages_of(() => read(small(), text)).join("\n") }

test "a list may have comments, abbreviations, any order of sections and no total" {
  text = "# Tour\r\n{others}\nflute : 2\n\t1.flute # Ann: booked\n 2. pic ,doubling  fl, alto flute"
  sections = read(small(), text)
  expect sections.map(section => "{section.name} {section.headcount}")
    == ["flute 2", "oboe 0", "horn 1", "tuba 0"]
  expect sections[0].chair(0).instruments == ["flute"]
  expect sections[0].chair(1).instruments == ["piccolo", "flute", "alto flute"]
}

test "a lost or added line is blamed on its section, and not on the total" {
  expect refused("flute: 2 players\n1. flute\n{others}3 players in all")
    == "flute: the headcount is 2, but 1 chair is listed"
  expect refused("flute: 2 players\n{others}")
    == "flute: the headcount is 2, but 0 chairs are listed"
  expect refused("flute: 0 players\n1. flute\n{others}")
    == "flute: the headcount is 0, but 1 chair is listed"
}

test "losing or repeating any one heading or chair of a list is noticed" {
  var lines = sample_list.lines()
  at = each(0..10)
  if each(true, false) { lines.insert(at, lines[at]) } else { _ = lines.remove(at) }
  expect read(small(), lines.join("\n")) fails _
}

test "one chair can't be on two lines" {
  expect refused("flute: 2 players\n1. flute\n1. piccolo\n{others}")
    == "flute: chair 2 is numbered 1, but chairs count up from 1"
}

test "each section of the convention is listed once, and no other" {
  expect refused(others) == "flute: it isn't in the list. Write \"flute: 0 players\" if it has none"
  expect refused("{others}oboe: 0 players") == "oboe: it's listed twice"
  expect refused("{others}harp: 0 players") == "harp: it isn't a section in the convention"
}

test "a heading needs a plain headcount" {
  expect refused("flute:\n{others}") == "flute: it has no headcount"
  expect refused("flute: 2 or 3 players\n{others}")
    == "flute: expected a headcount in plain digits, but found \"2 or 3\""
}

test "a line that isn't a chair is never skipped" {
  line = each(
    "flute",
    "1 flute",
    "1.",
    ": 2 players",
    "1-2. flute",
    "1. flute, pic",
    "1. flute, doubling",
    "1. flute, doubling pic,",
  )
  expect refused("flute: 1 player\n{line}\n{others}")
    == "flute: line 2, \"{line}\", isn't a chair such as \"3. flute, doubling piccolo\""
  expect refused("{line}\n{others}") == "line 1: expected a heading such as \"flute: 2 players\""
}

test "a mark that's attached to a chair's word is refused, and never hides the rest of the line" {
  before = "flute: 0\noboe: 1\n1. "
  chair = "English horn, doubling oboe, alto flute"
  after = "\nhorn: 0\ntuba: 0\n"
  expect read(small(), before + chair + after)[1].chair(0).instruments.size == 3
  at = each(1..=chair.size)
  if chair[at - 1] == ' ' { return }
  for mark in marks() {
    expect read(small(), "{before}{chair[..at]}{mark}{chair[at..]}{after}") fails _
  }
}

test "reading stops at a comment that may hold a doubling, even one that the chair has" {
  comment = each("#, flute", "# Ann, pic", "# Ann,, doubling piccolo,", "# Ann # booked, afl")
  expect refused("flute: 2 players\n1. flute, doubling piccolo {comment}\nharp: 1\n")
    == "flute: line 2 may have a doubling in its comment, but a comment goes after all the doublings"
}

test "a comment is a remark unless a whole piece of it is an instrument, with the same capitals" {
  comment = each(
    "# piccolo, Ann",
    "# Ann,",
    "# Ann, doubling",
    "# Ann, Piccolo",
    "# Ann, doubling doubling pic",
  )
  expect read(small(), "flute: 1 player\n1. flute {comment}\n{others}") succeeds
}

test "the total counts a doubling player once, and comes last" {
  list = "flute: 1 player\n1. flute, doubling piccolo\n{others}"
  expect read(small(), "{list}2 players in all\n\n# end") succeeds
  expect refused("{list}3 players in all")
    == "line 7: the total is 3, but the sections have 2 players"
  expect refused("{list}2 players in all\n1. tuba") == "line 8: nothing can follow the total"
}

test "a total may have leading zeros" with scenarios {
  nobody = "flute: 0 players\noboe: 0 players\nhorn: 0 players\n\n00 players in all\n"
  with_tool(() => {
    expect run_command("collapse -c hiring", input: edited(hiring_list, [
      (11, "06 players in all"),
    ])) == CommandResult { stdout: "3[1.2.3/pic] 2 - 1\n" }
    expect run_command("collapse -c hiring", input: nobody) == CommandResult { stdout: "0 0 - 0\n" }
    expect run_command("collapse -c hiring", input: edited(hiring_list, [
      (11, "060 players in all"),
    ])) == failure(1, ["line 11: the total is 060, but the sections have 6 players"])
  })
}

// Returns a printed list with zeros before each headcount and chair's number, and with no total.
fn padded_sections(list: Str, zeros: Str) -> Text {
  lines = list.lines()
  lines[..lines.size - 1].join("\n").replace(": ", ": {zeros}").replace("\n  ", "\n  {zeros}")
}

test "a list is accepted just if any total has the right value, whatever zeros lead its numbers" (
  plans: InstrumentPlans,
  zero_count: u8,
  other: u8,
) {
  case = case_of(plans, with_miscounts: false)
  convention = convention.parse(case.convention)
  zeros = "0".repeat(zero_count)
  sections = padded_sections(case.texts.listed, zeros)
  expect list_of(read(convention, sections)) == case.texts.listed

  lines = case.texts.listed.lines()
  players = i128(lines.count(line => line.starts_with(" ")))
  counted = lines[lines.size - 1].trim_suffix(" in all")
  for total in [players, 0, players + 1, players * 10, players + (i128(1) << 64), i128(other)] {
    list = "{sections}\n{zeros}{total} players in all\n"
    if total == players {
      expect list_of(read(convention, list)) == case.texts.listed
    } else {
      expect messages_of(() => read(convention, list))
        == ["line {lines.size}: the total is {zeros}{total}, but the sections have {counted}"]
    }
  }
}
