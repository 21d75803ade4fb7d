// Which comments make `collapse` refuse a list.
import server/scenarios { CommandResult, run_command }
import ./convention
import ./list_reader
import ./main { failure, with_tool }
import ./model {
  CommentPieces, InstrumentPlans, case_of, doubling_in_comment_reason, instruments_of,
}
import ./printed { list_of, messages_of }
import ./samples { LineEnd, edited, hiring_list }

test "a comment that may hold a doubling is refused" with scenarios {
  (section, line_number, line) = each(
    ("flute", 4, "  3. flute # Ann, doubling piccolo"),
    ("flute", 4, "  3. flute, doubling piccolo # hired, alto flute"),
    ("oboe", 7, "  2. oboe #2, Lee,doubling   Eh # paid"),
  )
  with_tool(() => {
    expect run_command("collapse -c hiring", input: edited(hiring_list, [(line_number, line)]))
      == failure(1, ["{section}: {doubling_in_comment_reason(line_number)}"])
  })
}

test "any other comment is a remark" with scenarios {
  on_chairs = edited(hiring_list, [
    (2, "  1. flute # Lee, Ann"),
    (3, "  2. flute # piccolo"),
    (4, "  3. flute, doubling piccolo # Ann, doubling fee agreed"),
    (6, "  1. oboe # Ann doubling piccolo"),
    (7, "  2. oboe # Lee, English horn not needed"),
  ])
  elsewhere = edited(hiring_list, [
    (1, "flute: 3 players # one, doubling piccolo"),
    (4, "  3. flute, doubling piccolo\n  # 4. flute, doubling alto flute"),
    (11, "6 players in all # to hire, piccolo"),
  ])
  list = each(on_chairs, elsewhere)
  with_tool(() => {
    expect run_command("collapse -c hiring", input: list)
      == CommandResult { stdout: "3[1.2.3/pic] 2 - 1\n" }
  })
}

// Returns a comment that holds the text, with spaces for anything that would end its line.
fn comment_of(text: Str) -> Text {
  var comment = " #{text}"
  for end in LineEnd.all { comment = comment.replace(end.text, " ") }
  comment
}

// Returns the section of the last heading above a line of a printed list.
fn section_above(lines: [Str], index: Int) -> Text {
  heading = lines[..index].last_where(line => line.has(':')) else panic("a heading comes first")
  heading.cut(':').0
}

test "under any convention, a comment before any comma of a chair's line is refused" (
  plans: InstrumentPlans,
  remark: Text,
) {
  case = case_of(plans, with_miscounts: false)
  convention = convention.parse(case.convention)
  lines = case.texts.listed.lines()
  for index, line in lines {
    for at, byte in line.bytes {
      if byte != ',' { continue }
      list = edited(case.texts.listed, [(index + 1, line[..at] + comment_of(remark) + line[at..])])
      expect messages_of(() => list_reader.read(convention, list))
        == ["{section_above(lines, index)}: {doubling_in_comment_reason(index + 1)}"]
    }
  }
}

test "a comment with no comma, at the end of any line, changes nothing" (
  plans: InstrumentPlans,
  remark: Text,
) {
  case = case_of(plans, with_miscounts: false)
  name = instruments_of(plans)[0].title()
  for text in [
    remark.replace(",", ""),
    name,
    " doubling {name}",
    "{remark.replace(",", "")} # {name}",
  ] {
    ending = "{comment_of(text)}\n"
    convention = convention.parse(case.convention.replace("\n", ending))
    sections = list_reader.read(convention, case.texts.listed.replace("\n", ending))
    expect list_of(sections) == case.texts.listed
  }
}

test "a comment is refused just if it's on a chair's line and could hold a doubling" (
  plans: InstrumentPlans,
  pieces: CommentPieces,
  position: u8,
) {
  case = case_of(plans, with_miscounts: false)
  known = instruments_of(plans)
  comment = " # Ann" + pieces.map(piece => piece.text(known)).join("")
  convention = convention.parse(case.convention.replace("\n", "{comment}\n"))

  // Every line that isn't a chair's gets the comment, and so does the chosen one.
  lines = case.texts.listed.lines()
  chosen = Int(position) % lines.size
  var list = ""
  for index, line in lines {
    list.add(
      if index == chosen or not line.starts_with(" ") { "{line}{comment}\n" } else { "{line}\n" }
    )
  }

  if lines[chosen].starts_with(" ") and pieces.any(piece => piece.phrase.could_double) {
    expect messages_of(() => list_reader.read(convention, list))
      == ["{section_above(lines, chosen)}: {doubling_in_comment_reason(chosen + 1)}"]
  } else {
    expect list_of(list_reader.read(convention, list)) == case.texts.listed
  }
}
