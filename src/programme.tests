import unicode
import server/scenarios { CommandResult, run_command }
import ./concert_model { WorkPlan, control_fault, holds_shorthand, line_of, number_hint, two_works }
import ./main { failure, with_tool }
import ./model { InstrumentPlans, case_of }
import ./printed { messages_of }
import ./samples { LineEnd, small }
import ./tidying

fn titles(text: Str) -> List<Text> { read(small(), text).map(work => work.title) }

fn faults(text: Str) -> List<Text> { messages_of(() => read(small(), text)) }

test "a line is parted at its last colon, and its shorthand is read as usual" {
  works = read(small(), "Dvořák: Carnival:2[1.pic] 1 - 4 0")
  expect works.map(work => work.title) == ["Dvořák: Carnival"]
  expect works[0].sections.map(section => section.headcount) == [2, 1, 4, 0]
  expect works[0].sections[0].chair(1).instruments == ["piccolo"]
}

test "blank lines, comments and line breaks are as in a convention" {
  end = each(LineEnd.all).text
  text = "\u{feff}# Spring{end}{end}Suite in F#: 1 0 0 0 # hired: parts{end}#1: 1{end}B: 0 0 0 1"
  expect titles(text) == ["Suite in F#", "B"]
  expect faults("{text}{end}: 0 0 0 1") == ["line 6: the work has no title"]
}

test "a title's spaces and accents are evened out, and its capitals count" {
  expect titles("\t La \u{a0} Pe\u{301}ri : 1 0 0 0\nla péri: 1 0 0 0\n:: 1 0 0 0")
    == ["La Péri", "la péri", ":"]
  expect faults("La Péri: 1 0 0 0\nLa  Pe\u{301}ri : 1 0 0 0")
    == ["line 2: \"La Péri\" is already the title of line 1"]
}

test "every line's faults are reported, and a line with a bad title gets just one message" {
  text = """
    Concerto: 4[1.2.3/pic] 2[1.2/ca] - 2 0
    Interval
    Overture: 2 2 - 2 0

     : *3
    Concerto: *3
    Interval: 2 2
    Symphony #5: 2 2 - 2 0
    Concerto: 2 2 - 2 0
    :
    """
  expect faults(text) == [
    "line 1, Concerto: flute: the headcount is 4, but 3 chairs are listed",
    "line 1, Concerto: oboe: chair 2 has \"ca\", which isn't in the convention",
    "line 2: expected a title, a colon and the work's shorthand",
    "line 5: the work has no title",
    "line 6: \"Concerto\" is already the title of line 1",
    "line 7, Interval: horn: the shorthand ends before its entry. Write 0 for any section that has no players",
    "line 8: expected a title, a colon and the work's shorthand",
    "line 8: {number_hint}",
    "line 9: \"Concerto\" is already the title of line 1",
    "line 10: the work has no title",
  ]
}

test "a faulty programme gets a message for each fault, and no list" with scenarios {
  with_tool(() => {
    expect run_command(
      "concert -c hiring",
      input: "Overture: 2 2 - 2\nInterval\n\nConcerto: 4[1.2.3/pic] 2[1.2/ca] - 2\n",
    )
      == failure(1, [
        "line 2: expected a title, a colon and the work's shorthand",
        "line 4, Concerto: flute: the headcount is 4, but 3 chairs are listed",
        "line 4, Concerto: oboe: chair 2 has \"ca\", which isn't in the convention",
      ])
    expect run_command(
      "concert -c hiring",
      input: "Fanfare: 0 0 - 4\n# again after the interval\nFanfare : 0 0 - 4\n",
    ) == failure(1, ["line 3: \"Fanfare\" is already the title of line 1"])
    expect run_command("concert -c hiring", input: "\n# to come\n")
      == failure(1, ["the programme has no works"])
  })
}

test "a programme needs a work" {
  expect faults(each("", "\n \n", "# Overture: 2 2 - 2 0\n")) == ["the programme has no works"]
  expect faults("Interval") == ["line 1: expected a title, a colon and the work's shorthand"]
}

test "a numbered comment and an invisible line are no works, and get no hint" with scenarios {
  with_tool(() => {
    expect run_command("concert -c hiring", input: "\n#1 Fanfare: 0 0 - 4\n\u{200b}\n")
      == failure(1, ["the programme has no works"])
  })
}

test "two works on one line are refused" with scenarios {
  firebird = "Stravinsky: Firebird: 4[1.2.3/pic] 2 [1.English horn] 4, or the suite: 2 2 - 4"
  with_tool(() => {
    expect run_command("concert -c hiring", input: "Symphony: 3 3 - 4Encore: 1 0 - 0\n")
      == failure(1, ["line 1: {two_works}"])
    expect run_command("concert -c hiring", input: "Overture: 2 2 - 2\n{firebird}\n")
      == failure(1, ["line 2: {two_works}"])
  })
}

test "a title may have a colon and too few numbers to be shorthand" with scenarios {
  text = """
    Tchaikovsky: 1812\tOverture: 1 0 - 1 #2 in the folder, was: 3 3 - 4
    Dances: 1 - 3: 1 0 - 1

    """
  list = """
    # Tchaikovsky: 1812 Overture: 2 players
    # Dances: 1 - 3: 2 players

    flute: 1 player
      1. flute
    oboe: 0 players
    horn: 1 player
      1. horn

    2 players in all

    """
  with_tool(() => {
    expect run_command("concert -c hiring", input: text) == CommandResult { stdout: list }
  })
}

// Whatever the second line starts with comes straight after the first's last entry.
test "under any convention, two works' lines that are run together are refused" (
  plans: InstrumentPlans,
  first: WorkPlan,
  second: WorkPlan,
  is_standard: Bool,
) {
  convention = convention.parse(case_of(plans, with_miscounts: false).convention)
  line = line_of(plans, first, is_standard)
  next = line_of(plans, second, is_standard)
  for (dash, bracket) in [("-", "["), ("--", " ["), ("–", "\t[ "), ("—", "[")] {
    spelled = line.replace(" - ", " {dash} ").replace("[", bracket)
    for start in ["", " ", "\u{feff}", "\u{301}", "1812 ", "[", "]", ":", "- ", "/"] {
      expect messages_of(() => read(convention, "{spelled}{start}{next}"))
        == ["line 1: {two_works}"]
    }
  }
}

test "a title holds shorthand whatever is in its brackets, and whatever follows it" {
  title = each(
    ":1 2 3 4",
    "A: B:\t01 - 2 — 3 -- 99999999999999999999999 5",
    "A: 1[] 2 [x: 1[ ] 3[1.2] 4[",
    "A: 1[B: 1 2 3 4]",
    "A: 1[B: 1 2 3[] 4",
  )

  // That takes the place of a fault in the shorthand, and of a repeated title.
  expect faults("{title}: *3\n:\n{title}: 1 0 0 0")
    == ["line 1: {two_works}", "line 2: the work has no title", "line 3: {two_works}"]
}

test "a title needs a colon and then every section's headcount, to hold shorthand" {
  title = each(
    "1 2 3 4",
    "A: 1 2 3",
    "A: 1 2: 3 4",
    "A: Nos. 1 2 3 4",
    "A: - 1 2 3 4",
    "A: 1, 2, 3, 4",
    "A: 1 2-3 4 5",
    "A: 1 2 - - 3 4",
    "A: 1[]2 3 4 5",
    "A: 1[ 2 3 4",
    "A: 1 2] 3 4",
    "A: 1 2 3 ٤",
  )
  expect titles("{title}: 1 0 0 0") == [title]
}

test "with just one section, a colon and a number are shorthand" {
  convention = convention.parse("sections: horn")
  expect messages_of(() => read(convention, "Tchaikovsky: 1812 Overture: 4"))
    == ["line 1: {two_works}"]
}

// What may come between two numbers in a title.
table Gap      | text: Str {
  space        | " "
  colon        | ":"
  spaced_colon | ": "
  dash         | " - "
  long_dash    | " — "
  hyphen       | "-"
  open         | "["
  spaced_open  | " ["
  close        | "] "
  tight_close  | "]"
  word         | "é"
}

type Gaps = List<Gap> where 1 <= it.size <= 2

test "a title is refused just if the model finds shorthand in it" (between: List<Gaps>) {
  title = "A:1" + between.map(gaps => gaps.map(gap => gap.text).join("") + "20").join("")
  var house = ""
  for sections in 1..=4 {
    house.add("sections: s{sections}\n")
    convention = convention.parse(house)
    line = "{title}:{" 1".repeat(sections)}"
    if holds_shorthand(tidying.tidy(title), sections) {
      expect messages_of(() => read(convention, line)) == ["line 1: {two_works}"]
    } else {
      expect read(convention, line).size == 1
    }
  }
}

test "a title with a control character is refused" with scenarios {
  with_tool(() => {
    expect run_command("concert -c hiring", input: "Overture: 2 2 - 2\nFinale\u{1b}[2J: 2 2 - 4\n")
      == failure(1, ["line 2: {control_fault}"])
  })
}

test "a control character takes the place of a line's other faults, but not of shorthand in a title" {
  text = """
    Air\u{7}: *3
    Interval\u{7}
    Air\u{7}: 1 0 0 0
    Air\u{7}: 1 0 0 0Encore: 1 0 0 0
    Encore: 1 0 0 0 # \u{7}
    """
  expect faults(text) == [
    "line 1: {control_fault}",
    "line 2: expected a title, a colon and the work's shorthand",
    "line 3: {control_fault}",
    "line 4: {two_works}",
  ]
}

test "an invisible character doesn't hide the # of a work that's commented out" with scenarios {
  text = """
    \u{feff}Overture: 1 1 - 0
    \u{feff}# Fanfare: 0 0 - 4
     \u{200b} \u{200e}# March: 0 0 - 2
    \u{2060}
    \u{ad}Air: 1 1 - 0

    """
  list = """
    # Overture: 2 players
    # Air: 2 players
    # to hire as extras: 0 players

    flute: 1 player
      1. flute
    oboe: 1 player
      1. oboe
    horn: 0 players

    2 players in all

    """
  with_tool(() => {
    expect run_command("concert -c hiring --staff '1 1 - 0'", input: text)
      == CommandResult { stdout: list }
  })
}

test "an invisible character doesn't hide a repeated title" with scenarios {
  with_tool(() => {
    expect run_command("concert -c hiring", input: "Overture: 2 2 - 2\n\u{feff}Overture: 2 2 - 2\n")
      == failure(1, ["line 2: \"Overture\" is already the title of line 1"])
  })
}

fn invisible_chars() -> List<Char> {
  var chars = List<Char>()
  for code in 0..=0x10ffff {
    if Char.of(u32(code)) is some(char) and unicode.is_default_ignorable(char) { chars.push(char) }
  }

  chars
}

const invisibles = invisible_chars()

table SampleLine | text: Str {
  blank          | ""
  dropped        | "# Fanfare: 0 0 - 4 1"
  numbered       | "#1 Fanfare: 0 0 - 4 1"
  overture       | "Overture: 2 2 - 2 0"
  remarked       | "Air: 1[pic] 0 - 0 0 # encore: 1 1 1 1"
  accent         | "\u{301}Air: 1 0 - 0 0"
  untitled       | ": 1 0 - 0 0"
  no_colon       | "Interval"
  miscounted     | "Concerto: 2[1] 1[1.2] - 0 0"
  joined         | "Suite: 1 1 - 1 1Encore: 1 0 - 0 0"
}

fn answer(text: Str) -> (List<Work>, List<Fault>) {
  works = read(small(), text) catch refused { return ([], refused.faults) }
  (works, [])
}

type Unseen = space | tab | no_break_space | invisible(choice: u16)

fn Unseen.typed(self) -> Text {
  match self {
    :space => " "
    :tab => "\t"
    :no_break_space => "\u{a0}"
    :invisible(choice) => "{invisibles[Int(choice) % invisibles.size]}"
  }
}

test "no mix of spaces and invisible characters at the start of a line changes the answer" (
  lines: List<(List<Unseen>, SampleLine)>,
) {
  for end in ["\n", "\r\n", "\r", "\u{2028}"] {
    var plain = "", marked = ""
    for (start, line) in lines {
      plain.add("{line.text}{end}")
      marked.add("{start.map(unseen => unseen.typed()).join("")}{line.text}{end}")
      expect answer(marked) == answer(plain)
    }
  }
}

test "every invisible character is ignored at the start of every kind of line" {
  expect invisibles.size > 4000
  line = each(SampleLine.all).text
  expected = answer("Overture: 1 0 0 0\n{line}")
  for char in invisibles {
    expect answer("{char}Overture: 1 0 0 0\n{char}{line}") == expected
  }
}

test "an invisible character further along a line is kept" {
  expect titles("Air: 1 0 0 0\nAir\u{200b}: 1 0 0 0\nAir \u{200e}#2: 1 0 0 0")
    == ["Air", "Air\u{200b}", "Air \u{200e}#2"]
}

test "a refusal points to a # that cut a title short" with scenarios {
  with_tool(() => {
    expect run_command(
      "concert -c hiring",
      input: "Overture: 2 2 - 2\nBrahms: Symphony #4: 2 2 - 4\n",
    )
      == failure(1, [
        "line 2, Brahms: flute: expected a headcount in plain digits, but found \"Symphony\"",
        "line 2: {number_hint}",
      ])
    expect run_command("concert -c hiring", input: "Symphony #5: 2 2 - 2\n") == failure(1, [
      "line 1: expected a title, a colon and the work's shorthand",
      "line 1: {number_hint}",
    ])
  })
}

type Digit = Int where 0 <= it <= 9

// What else may come straight after a comment's #.
table Opening  | text: Str {
  space        | " "
  word         | "No"
  sharp        | "#"
  invisible    | "\u{200b}"
  arabic_digit | "٥"
  wide_digit   | "５"
}

type Comment = empty | number(Digit) | remark(Opening)

fn Comment.typed(self) -> Text {
  match self {
    :empty => " #"
    :number(digit) => " #{digit}, #6: 1 0 0 0"
    :remark(opening) => " #{opening.text}5, #6: 1 0 0 0"
  }
}

test "a refused line gets one hint after its messages, just if its comment starts with a digit" (
  lines: List<(SampleLine, Comment)>,
) {
  start = "Prelude: 1 0 0 0\n"
  plain = faults(start + lines.map(((line, _)) => "{line.text}\n").join(""))
  var text: Text = start, expected = List<Text>()
  for index, (line, comment) in lines {
    text.add("{line.text}{comment.typed()}\n")
    place = "line {index + 2}"
    own = plain.filter(
      message => message.starts_with("{place}:") or message.starts_with("{place},")
    )
    expected.extend(own)

    // If the line had a comment already, that one's # is the opening one.
    is_numbered = comment is :number(_) and not line.text.has('#')
    if is_numbered and not own.is_empty() { expected.push("{place}: {number_hint}") }
  }

  expect faults(text) == expected
}
