import server/scenarios { run_command, write_file }
import ./chair_list { BadLine }
import ./convention { BadConvention }
import ./main { failure, with_tool }
import ./model { Plans, case_of }
import ./samples { LineEnd, sample_list, small }

test "a comment doesn't hide the chair on the next line, after a soft line break" with scenarios {
  list = "oboe: 0\nhorn: 0\ntuba: 0\nflute: 1 player\n1. flute # Ann\u{2028}2. piccolo # Bo\n"
  with_tool(() => {
    expect run_command("collapse -c house", input: list)
      == failure(1, ["flute: the headcount is 1, but 2 chairs are listed"])
  })
}

data LineStyle { end: LineEnd, has_comment: Bool }
type LineStyles = List<LineStyle> where it.size > 0

// Ends the lines in each of the styles in turn.
fn restyled(text: Str, styles: LineStyles) -> Text {
  var styled = ""
  for index, line in text.lines() {
    style = styles[index % styles.size]
    styled.add("{line}{if style.has_comment { " # Ann" } else { "" }}{style.end.text}")
  }

  styled
}

test "comments and the way that lines end make no difference to either command" (
  plans: Plans,
  with_miscounts: Bool,
  styles: LineStyles,
) with scenarios {
  case = case_of(plans, with_miscounts)
  with_tool(() => {
    write_file("plain", case.convention)
    write_file("styled", restyled(case.convention, styles))
    expect run_command("expand -c styled", input: case.texts.typed)
      == run_command("expand -c plain", input: case.texts.typed)
    expect run_command("collapse -c plain", input: restyled(case.texts.listed, styles))
      == run_command("collapse -c plain", input: case.texts.listed)
  })
}

test "a line has the same number, however the lines before it end" with scenarios {
  styles = [LineStyle { end: each(LineEnd.all), has_comment: each(true, false) }]
  with_tool(() => {
    write_file("twice", restyled("sections: horn\n\nsections: horn", styles))
    expect run_command("expand -c twice 4")
      == failure(2, ["twice, line 3: the section horn is listed twice"])
    list = restyled(sample_list.replace("6 players", "9 players"), styles)
    expect run_command("collapse -c house", input: list)
      == failure(1, ["line 12: the total is 9, but the sections have 6 players"])
  })
}

test "an invisible character isn't ignored at the start of a convention's or a list's line" {
  expect convention.parse("sections: flute\n\u{200b}# house style") fails BadConvention {
    line_number: 2,
    ..,
  }

  expect chair_list.read(small(), "\u{200b}# Spring\n{sample_list}") fails BadLine {
    line_number: 1,
    ..,
  }
}
