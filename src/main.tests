// These tests run the real main on a simulated machine.
import server/scenarios { CommandResult, run_command, start_command, write_file }
import ./model { Plans, Player, case_of, instrument, section_texts }
import ./printed { list_of }
import ./samples {
  LineEnd, hiring_convention, hiring_list, marks, sample_list, small, small_convention,
}

// Runs the scene on a machine that has two convention files, "house" and "hiring".
pub fn with_tool(scene: fn()) {
  scenarios.run(
    main,
    autostart: false,
    files: [("house", small_convention), ("hiring", hiring_convention)],
    scene,
  )
}

// A run that prints these messages, and nothing on standard output.
pub fn failure(exit_code: Int, lines: [Str]) -> CommandResult {
  CommandResult { exit_code, stderr: lines.map(line => "chairs: {line}\n").join("") }
}

test "shorthand is expanded from an argument or from standard input" with scenarios {
  text = "3[1.2.3/piccolo] 2[1.Eh/oboe/afl] - 1 0"
  with_tool(() => {
    expect run_command("expand -c house '{text}'") == CommandResult { stdout: sample_list }
    expect run_command("-c house expand", input: "\u{feff}{text}\r\n")
      == CommandResult { stdout: sample_list }
  })
}

test "the convention decides the order and what the abbreviations mean" with scenarios {
  with_tool(() => {
    write_file("other", "sections: trumpet, flute\npic = piccolo trumpet\n")
    expect run_command("expand -c other '1[pic] 0'").stdout
      == "trumpet: 1 player\n  1. piccolo trumpet\nflute: 0 players\n\n1 player in all\n"
  })
}

test "a refusal names each section, and nothing is converted" with scenarios {
  with_tool(() => {
    expect run_command("expand -c house '2 3[1.2/Eh] - 4 1[euph]'") == failure(1, [
      "oboe: the headcount is 3, but 2 chairs are listed",
      "tuba: chair 1 has \"euph\", which isn't in the convention",
    ])
    expect run_command("expand -c house '2 2 - *4 1'")
      == failure(1, ["horn: expected a headcount in plain digits, but found \"*4\""])
  })
}

test "a list is collapsed from a file or from standard input" with scenarios {
  expected = CommandResult { stdout: "3[1.2.3/pic] 2[1.Eh/oboe/afl] - 1 0\n" }
  with_tool(() => {
    write_file("list", "\u{feff}{sample_list}")
    expect run_command("collapse -c house list") == expected
    expect run_command("collapse -c house", input: sample_list) == expected
    expect run_command("collapse -c house -", input: sample_list) == expected
  })
}

test "a list can be collapsed by another convention" with scenarios {
  with_tool(() => {
    write_file(
      "other",
      "sections: tuba, horn, oboe, flute\nott = piccolo\nci = English horn\nob = oboe\nG = alto flute",
    )

    expect run_command("collapse -c other", input: sample_list)
      == CommandResult { stdout: "0 1 2[1.ci/ob/G] 3[1.2.3/ott]\n" }
  })
}

test "a list that disagrees with itself isn't converted" with scenarios {
  with_tool(() => {
    expect run_command("collapse -c house", input: sample_list.replace("  1. horn\n", ""))
      == failure(1, ["horn: the headcount is 1, but 0 chairs are listed"])
    expect run_command("collapse -c house", input: sample_list.replace("6 players", "9 players"))
      == failure(1, ["line 12: the total is 9, but the sections have 6 players"])
    expect run_command("collapse -c house gone") == failure(2, ["\"gone\": no such file or folder"])
  })
}

test "a convention or an input that can't be read exits with 2" with scenarios {
  with_tool(() => {
    write_file("clash", "sections: horn\ncor = horn\ncor = cornet\n")
    write_file("empty", "")
    expect run_command("expand -c clash 4")
      == failure(2, ["clash, line 3: \"cor\" would mean both horn and cornet"])
    expect run_command("expand -c empty 4")
      == failure(2, ["empty: there's no line such as \"sections: flute, oboe\""])
    expect run_command("expand -c gone 4") == failure(2, ["\"gone\": no such file or folder"])
    expect run_command("expand -c house", input: [0xff])
      == failure(2, ["the input isn't UTF-8 text"])
    expect run_command("expand 4").exit_code == 2
  })
}

test "a reader that goes away ends the tool with 141" with scenarios {
  with_tool(() => {
    process = start_command("expand -c house '2 2 4 1'")
    process.close_output()
    expect process.wait_for_exit(1m) == 141
  })
}

test "any orchestra goes to a list and back as the model says" (
  flutes: List<Player>,
  oboes: List<Player>,
  horns: List<Player>,
  tubas: List<Player>,
) with scenarios {
  known = [
    instrument(["flute", "fl"]),
    instrument(["oboe"]),
    instrument(["horn"]),
    instrument(["tuba"]),
    instrument(["piccolo", "pic", "picc"]),
    instrument(["alto flute", "afl"]),
    instrument(["English horn", "Eh"]),
  ]

  a = section_texts(known, known[0], flutes, flutes.size)
  b = section_texts(known, known[1], oboes, oboes.size)
  c = section_texts(known, known[2], horns, horns.size)
  d = section_texts(known, known[3], tubas, tubas.size)
  total = flutes.size + oboes.size + horns.size + tubas.size
  list = "{a.listed}{b.listed}{c.listed}{d.listed}\n{total.with_noun("player")} in all\n"
  collapsed = "{a.collapsed} {b.collapsed} - {c.collapsed} {d.collapsed}\n"
  with_tool(() => {
    expect run_command("expand -c house", input: "{a.typed} {b.typed} {c.typed} {d.typed}")
      == CommandResult { stdout: list }
    expect run_command("collapse -c house", input: list) == CommandResult { stdout: collapsed }
    expect run_command("expand -c house", input: collapsed) == CommandResult { stdout: list }
  })
}

test "under any convention, an orchestra goes to a list and back as the model says" (plans: Plans)
    with scenarios {
  case = case_of(plans, with_miscounts: false)
  list = CommandResult { stdout: case.texts.listed }
  with_tool(() => {
    write_file("own", case.convention)
    expect run_command("expand -c own", input: case.texts.typed) == list
    expect run_command("collapse -c own", input: case.texts.listed)
      == CommandResult { stdout: case.texts.collapsed }
    expect run_command("expand -c own", input: case.texts.collapsed) == list
  })
}

// The proofs in round_trip.stet suppose this.
test "under any convention, what's printed is already tidy" (plans: Plans) {
  case = case_of(plans, with_miscounts: false)
  rules = convention.parse(case.convention)
  sections = shorthand.read(rules, case.texts.typed)
  list = list_of(sections)
  expect convention.tidy_lines(list)
    == list.lines().map(line => convention.Line { text: line.trim() })
  collapsed = shorthand.write_entries(rules, seating.abbreviate_all(rules, sections))
  expect convention.tidy("{collapsed}\n") == collapsed
}

test "under any convention, both commands name just the miscounted sections" (plans: Plans)
    with scenarios {
  case = case_of(plans, with_miscounts: true)
  if case.refusals.is_empty() { return }
  refused = failure(1, case.refusals.map(message => message[..]))
  with_tool(() => {
    write_file("own", case.convention)
    expect run_command("expand -c own", input: case.texts.typed) == refused
    expect run_command("collapse -c own", input: case.texts.listed) == refused
  })
}

test "names that look like the list's own words survive the round trip" with scenarios {
  name = each("doubling", "doubling x", "x in all", "x players", "sections", "x - 2", "flûte", "笛")
  with_tool(() => {
    write_file("odd", "sections: {name}, horn")
    text = "2[1/horn.horn/{name}] 1[{name}]\n"
    list = run_command("expand -c odd", input: text).stdout
    expect run_command("collapse -c odd", input: list) == CommandResult { stdout: text }
  })
}

test "shorthand with any one slip names a section, or else survives the round trip" {
  rules = small()
  text = "3[1.2/afl.pic/fl] 2 - 2[1.2/tuba] 0"
  at = each(0..text.size)
  slip = each("", " ", "0", "2", "[", "]", ".", "/", "-", "#", "x", "é", "\n")
  damaged = text[..at] + slip + text[at + each(0, 1)..]
  sections = shorthand.read(rules, damaged) catch failure {
    match failure {
      Refusal(one) => expect rules.has_section(one.section)
      Refusals(many) =>
        expect many.all.size > 0 and many.all.all(one => rules.has_section(one.section))
    }

    return
  }

  list = list_of(sections)
  entries = seating.abbreviate_all(rules, chair_list.read(rules, list))
  collapsed = shorthand.write_entries(rules, entries)
  expect list_of(shorthand.read(rules, collapsed)) == list
}

test "no text makes a reader panic" (position: u16, junk: Text) {
  at = Int(position) % sample_list.size
  _ = chair_list.read(small(), sample_list[..at] + junk + sample_list[at..]) catch _ {}
  _ = shorthand.read(small(), junk) catch _ {}
  _ = convention.parse(junk) catch _ {}
}

test "a horn in F# is never taken for a horn in F" with scenarios {
  natural = "sections: horn\nhnF = horn in F\nWtb = Wagner tuba\n"
  with_tool(() => {
    write_file("natural", natural)
    write_file("sharp", "{natural}hnFs = horn in F#\n")
    expect run_command("expand -c sharp '2[hnF.hnFs]'") == failure(2, [
      "sharp, line 4: \"horn in F#\" can't be a name, which starts with a letter and has none of []./,:=#",
    ])

    list = "horn: 1 player\n1. horn in F#, doubling Wagner tuba\n"
    expect run_command("collapse -c natural", input: list)
      == failure(1, ["horn: chair 1 has \"horn in F#\", which isn't in the convention"])
  })
}

test "a convention keeps the whole of a name, whatever mark is in it, or else refuses it" {
  name = "horn in F"
  at = each(1..=name.size)
  if name[at - 1] == ' ' { return }
  for mark in marks() {
    typed = "{name[..at]}{mark}{name[at..]}"
    whole = convention.tidy(typed)
    rules = convention.parse("sections: tuba\nhn = {typed}") catch _ { continue }
    expect rules.instrument("hn") == whole
  }
}

test "a comment doesn't hide the chair on the next line, after a soft line break" with scenarios {
  list = "oboe: 0\nhorn: 0\ntuba: 0\nflute: 1 player\n1. flute # Ann\u{2028}2. piccolo # Bo\n"
  with_tool(() => {
    expect run_command("collapse -c house", input: list)
      == failure(1, ["flute: the headcount is 1, but 2 chairs are listed"])
  })
}

data LineStyle { end: LineEnd, has_comment: Bool }
type LineStyles = List<LineStyle> where it.size > 0

// Ends the lines in each of the styles in turn.
fn restyled(text: Str, styles: LineStyles) -> Text {
  var styled = ""
  for index, line in text.lines() {
    style = styles[index % styles.size]
    styled.add("{line}{if style.has_comment { " # Ann" } else { "" }}{style.end.text}")
  }

  styled
}

test "comments and the way that lines end make no difference to either command" (
  plans: Plans,
  with_miscounts: Bool,
  styles: LineStyles,
) with scenarios {
  case = case_of(plans, with_miscounts)
  with_tool(() => {
    write_file("plain", case.convention)
    write_file("styled", restyled(case.convention, styles))
    expect run_command("expand -c styled", input: case.texts.typed)
      == run_command("expand -c plain", input: case.texts.typed)
    expect run_command("collapse -c plain", input: restyled(case.texts.listed, styles))
      == run_command("collapse -c plain", input: case.texts.listed)
  })
}

test "a line has the same number, however the lines before it end" with scenarios {
  styles = [LineStyle { end: each(LineEnd.all), has_comment: each(true, false) }]
  with_tool(() => {
    write_file("twice", restyled("sections: horn\n\nsections: horn", styles))
    expect run_command("expand -c twice 4")
      == failure(2, ["twice, line 3: the section horn is listed twice"])
    list = restyled(sample_list.replace("6 players", "9 players"), styles)
    expect run_command("collapse -c house", input: list)
      == failure(1, ["line 12: the total is 9, but the sections have 6 players"])
  })
}

test "a chair's number is its place in the brackets, and not its part" with scenarios {
  with_tool(() => {
    expect run_command("expand -c house '3[1.pic.2] 0 - 0 0'")
      == failure(1, ["flute: chair 3 is numbered 2, but chairs count up from 1"])
  })
}

test "a programme, from a file or from standard input, gives one list" with scenarios {
  text = """
    Overture: 2 2 - 2
    Concerto: 3[1.2.pic] 1 - 0
    Symphony: 3[1.2.3/pic] 2[1.2/Eh] - 2

    """
  list = """
    # Overture: 6 players
    # Concerto: 4 players
    # Symphony: 7 players

    flute: 3 players
      1. flute
      2. flute
      3. flute, doubling piccolo
        # Overture: tacet
        # Concerto: piccolo
        # Symphony: flute, doubling piccolo
    oboe: 2 players
      1. oboe
      2. oboe, doubling English horn
        # Overture: oboe
        # Concerto: tacet
        # Symphony: oboe, doubling English horn
    horn: 2 players
      1. horn
        # Overture: horn
        # Concerto: tacet
        # Symphony: horn
      2. horn
        # Overture: horn
        # Concerto: tacet
        # Symphony: horn

    7 players in all

    """
  expected = CommandResult { stdout: list }
  with_tool(() => {
    write_file("programme", text)
    expect run_command("concert -c hiring programme") == expected
    expect run_command("concert -c hiring", input: text) == expected
    expect run_command("concert -c hiring -", input: text) == expected
    expect run_command("collapse -c hiring", input: list)
      == CommandResult { stdout: "3[1.2.3/pic] 2[1.2/Eh] - 2\n" }
  })
}

test "a programme that can't be read exits with 2" with scenarios {
  with_tool(() => {
    expect run_command("concert -c hiring gone") == failure(2, ["\"gone\": no such file or folder"])
    expect run_command("concert -c house", input: [0xff])
      == failure(2, ["the input isn't UTF-8 text"])
  })
}

test "only concert takes a staff, and only one" with scenarios {
  staff = "--staff '0 0 0 0'"
  (command, input) = each(
    ("expand {staff}", "0 0 0 0"),
    ("collapse {staff}", sample_list),
    ("concert {staff} {staff}", "Overture: 0 0 0 0"),
  )
  with_tool(() => {
    refused = run_command("-c house {command}", input: input)
    expect refused.exit_code == 2 and refused.stdout == "" and refused.stderr.contains("--staff")
  })
}

test "--brief comes only after concert" with scenarios {
  (command, input) = each(
    ("expand -c hiring --brief '2 2 - 2'", ""),
    ("collapse -c hiring --brief", hiring_list),
    ("--brief concert -c hiring", "Overture: 2 2 - 2"),
  )
  with_tool(() => {
    refused = run_command(command, input: input)
    expect refused.exit_code == 2 and refused.stdout == "" and refused.stderr.contains("--brief")
  })
}

test "an invisible character isn't ignored at the start of a convention's or a list's line" {
  expect convention.parse("sections: flute\n\u{200b}# house style") fails BadConvention {
    line_number: 2,
    ..,
  }

  expect chair_list.read(small(), "\u{200b}# Spring\n{sample_list}") fails BadLine {
    line_number: 1,
    ..,
  }
}
