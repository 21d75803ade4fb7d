import server/scenarios { CommandResult, run_command, write_file }
import ./convention { BadConvention }
import ./list_reader
import ./main { failure, with_tool }
import ./model { InstrumentPlans, case_of }
import ./printed { messages_of }
import ./samples { LineEnd, sample_list, small }

test "a comment starts at a # that begins the line or follows any kind of space" {
  comment = each("#", "#Ann", "# Ann", "## Ann # booked")
  space = each(" ", "\t", "\u{a0}")
  expect tidy_line(each("", space) + comment) == Line { text: "", comment: comment[1..] }
  expect tidy_line("horn in F#{space}{comment}")
    == Line { text: "horn in F#", comment: comment[1..] }
}

test "a comment doesn't hide the chair on the next line, after a soft line break" with scenarios {
  list = "oboe: 0\nhorn: 0\ntuba: 0\nflute: 1 player\n1. flute # Ann\u{2028}2. piccolo # Bo\n"
  with_tool(() => {
    expect run_command("collapse -c house", input: list)
      == failure(1, ["flute: the headcount is 1, but 2 chairs are listed"])
  })
}

data LineStyle { end: LineEnd, has_comment: Bool }
type LineStyles = List<LineStyle> where it.size > 0

// Ends the lines in each of the styles in turn.
fn restyled(text: Str, styles: LineStyles) -> Text {
  var styled = ""
  for index, line in text.lines() {
    style = styles[index % styles.size]
    styled.add("{line}{if style.has_comment { " # Ann" } else { "" }}{style.end.text}")
  }

  styled
}

test "comments and the way that lines end make no difference to either command" (
  plans: InstrumentPlans,
  with_miscounts: Bool,
  styles: LineStyles,
) with scenarios {
  case = case_of(plans, with_miscounts)
  with_tool(() => {
    write_file("plain", case.convention)
    write_file("styled", restyled(case.convention, styles))
    expect run_command("expand -c styled", input: case.texts.typed)
      == run_command("expand -c plain", input: case.texts.typed)
    expect run_command("collapse -c plain", input: restyled(case.texts.listed, styles))
      == run_command("collapse -c plain", input: case.texts.listed)
  })
}

test "a line has the same number, however the lines before it end" with scenarios {
  styles = [LineStyle { end: each(LineEnd.all), has_comment: each(true, false) }]
  with_tool(() => {
    write_file("twice", restyled("sections: horn\n\nsections: horn", styles))
    expect run_command("expand -c twice 4")
      == failure(2, ["twice, line 3: the section horn is listed twice"])
    list = restyled(sample_list.replace("6 players", "9 players"), styles)
    expect run_command("collapse -c house", input: list)
      == failure(1, ["line 12: the total is 9, but the sections have 6 players"])
  })
}

test "a file may start with a byte-order mark, and mix its spaces and line breaks" with scenarios {
  with_tool(() => {
    expect run_command("expand -c hiring", input: "\u{feff}0\t1[Eh]\r\n0\r\n") == CommandResult {
      stdout: "flute: 0 players\noboe: 1 player\n  1. English horn\nhorn: 0 players\n\n1 player in all\n",
    }

    write_file(
      "clash",
      "\u{feff}# house style\rsections: horn\r\ncor = horn # French\u{2028}cor = cornet\n",
    )
    expect run_command("expand -c clash 4")
      == failure(2, ["clash, line 4: \"cor\" would mean both horn and cornet"])

    write_file(
      "list",
      "\u{feff}horn: 2\r\n1. horn # Ann\r2. horn\r\noboe: 0 players\r\n"
        + "flute: 2 players\r\n\t1. flute, doubling picc\r\n\t02. alto  flute\r\n",
    )
    expect run_command("collapse -c hiring list")
      == CommandResult { stdout: "2[1/pic.afl] 0 - 2\n" }
  })
}

test "a byte-order mark counts like any other character in an argument, or after the first"
    with scenarios {
  not_digits = failure(1, ["flute: expected a headcount in plain digits, but found \"\u{feff}0\""])
  with_tool(() => {
    expect run_command("expand -c hiring '\u{feff}0 0 0'") == not_digits
    expect run_command("expand -c hiring", input: "\u{feff}\u{feff}0 0 0") == not_digits
    expect run_command("collapse -c house", input: "\u{feff}\u{feff}\n{sample_list}")
      == failure(1, ["line 1: expected a heading such as \"flute: 2 players\""])

    write_file("marked", "\u{feff}\u{feff}sections: horn")
    expect run_command("expand -c marked 4") == failure(2, [
      "marked, line 1: expected a line such as \"sections: flute, oboe\" or \"pic = piccolo\"",
    ])
  })
}

test "an invisible character isn't ignored at the start of a convention's or a list's line" {
  expect convention.parse("sections: flute\n\u{200b}# house style") fails BadConvention {
    line_number: 2,
    ..,
  }

  expect messages_of(() => list_reader.read(small(), "\u{200b}# Spring\n{sample_list}"))
    == ["line 1: expected a heading such as \"flute: 2 players\""]
}

test "a list is refused if an invisible character hides the # of its first line" with scenarios {
  list = "\u{200b}# Spring\nflute: 0 players\noboe: 0 players\nhorn: 0 players\n"
  with_tool(() => {
    expect run_command("collapse -c hiring", input: list)
      == failure(1, ["line 1: expected a heading such as \"flute: 2 players\""])
  })
}
