// From shorthand to a list and back, with good input and with damaged input.
import server/scenarios { CommandResult, run_command, write_file }
import ./convention
import ./list_reader
import ./main { with_tool }
import ./model { InstrumentPlans, Player, case_of, instrument, section_texts }
import ./printed { list_of }
import ./samples { sample_list, small }
import ./seating
import ./shorthand
import ./tidying

test "any orchestra goes to a list and back as the model says" (
  flutes: List<Player>,
  oboes: List<Player>,
  horns: List<Player>,
  tubas: List<Player>,
) with scenarios {
  known = [
    instrument(["flute", "fl"]),
    instrument(["oboe"]),
    instrument(["horn"]),
    instrument(["tuba"]),
    instrument(["piccolo", "pic", "picc"]),
    instrument(["alto flute", "afl"]),
    instrument(["English horn", "Eh"]),
  ]

  a = section_texts(known, known[0], flutes, flutes.size)
  b = section_texts(known, known[1], oboes, oboes.size)
  c = section_texts(known, known[2], horns, horns.size)
  d = section_texts(known, known[3], tubas, tubas.size)
  total = flutes.size + oboes.size + horns.size + tubas.size
  list = "{a.listed}{b.listed}{c.listed}{d.listed}\n{total.with_noun("player")} in all\n"
  collapsed = "{a.collapsed} {b.collapsed} - {c.collapsed} {d.collapsed}\n"
  with_tool(() => {
    expect run_command("expand -c house", input: "{a.typed} {b.typed} {c.typed} {d.typed}")
      == CommandResult { stdout: list }
    expect run_command("collapse -c house", input: list) == CommandResult { stdout: collapsed }
    expect run_command("expand -c house", input: collapsed) == CommandResult { stdout: list }
  })
}

test "under any convention, an orchestra goes to a list and back as the model says" (
  plans: InstrumentPlans,
) with scenarios {
  case = case_of(plans, with_miscounts: false)
  list = CommandResult { stdout: case.texts.listed }
  with_tool(() => {
    write_file("own", case.convention)
    expect run_command("expand -c own", input: case.texts.typed) == list
    expect run_command("collapse -c own", input: case.texts.listed)
      == CommandResult { stdout: case.texts.collapsed }
    expect run_command("expand -c own", input: case.texts.collapsed) == list
  })
}

// The proofs in round_trip.stet suppose this.
test "under any convention, what's printed is already tidy" (plans: InstrumentPlans) {
  case = case_of(plans, with_miscounts: false)
  convention = convention.parse(case.convention)
  sections = shorthand.read(convention, case.texts.typed)
  list = list_of(sections)
  expect tidying.tidy_lines(list) == list.lines().map(line => tidying.Line { text: line.trim() })
  collapsed = shorthand.write_entries(convention, seating.abbreviate_all(convention, sections))
  expect tidying.tidy("{collapsed}\n") == collapsed
}

test "names that look like the list's own words survive the round trip" with scenarios {
  name = each("doubling", "doubling x", "x in all", "x players", "sections", "x - 2", "flûte", "笛")
  with_tool(() => {
    write_file("odd", "sections: {name}, horn")
    text = "2[1/horn.horn/{name}] 1[{name}]\n"
    list = run_command("expand -c odd", input: text).stdout
    expect run_command("collapse -c odd", input: list) == CommandResult { stdout: text }
  })
}

test "shorthand with any one slip names a section, or else survives the round trip" {
  convention = small()
  text = "3[1.2/afl.pic/fl] 2 - 2[1.2/tuba] 0"
  at = each(0..text.size)
  slip = each("", " ", "0", "2", "[", "]", ".", "/", "-", "#", "x", "é", "\n")
  damaged = text[..at] + slip + text[at + each(0, 1)..]
  sections = shorthand.read(convention, damaged) catch refused {
    expect refused.faults.size > 0
    expect refused.faults.all(fault => fault.section is some(name) and convention.has_section(name))
    return
  }

  list = list_of(sections)
  entries = seating.abbreviate_all(convention, list_reader.read(convention, list))
  collapsed = shorthand.write_entries(convention, entries)
  expect list_of(shorthand.read(convention, collapsed)) == list
}

test "no text makes a reader panic" (position: u16, junk: Text) {
  at = Int(position) % sample_list.size
  _ = list_reader.read(small(), sample_list[..at] + junk + sample_list[at..]) catch _ {}
  _ = shorthand.read(small(), junk) catch _ {}
  _ = convention.parse(junk) catch _ {}
}
