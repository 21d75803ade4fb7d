// A concert's list and its notes. What --brief changes is in brief_list.tests.
import server/scenarios { CommandResult, run_command, write_file }
import ./concert_model { Teams, WorkPlans, concert_of, control_fault, has_control, is_control }
import ./main { failure, with_tool }
import ./model { InstrumentPlans, case_of }
import ./printed { list_for, list_of, messages_of }
import ./samples { LineEnd, assigned_chars, small, solo }
import ./shorthand
import ./list_reader

test "a chair's notes are left out only if its instruments come in the same order" with scenarios {
  text = """
    A: 3[1/afl/pic.afl.pic/flute] 1[Eh] - 0
    B: 3[1/pic/afl.pic/flute.piccolo/flute] 1[Eh/oboe] - 0
    C: 3[1/afl/pic.afl/pic.pic/flute] 1[1] - 0

    """
  list = """
    # A: 4 players
    # B: 4 players
    # C: 4 players

    flute: 3 players
      1. flute, doubling alto flute, piccolo
        # A: flute, doubling alto flute, piccolo
        # B: flute, doubling piccolo, alto flute
        # C: flute, doubling alto flute, piccolo
      2. alto flute, doubling piccolo, flute
        # A: alto flute
        # B: piccolo, doubling flute
        # C: alto flute, doubling piccolo
      3. piccolo, doubling flute
    oboe: 1 player
      1. oboe, doubling English horn
        # A: English horn
        # B: English horn, doubling oboe
        # C: oboe
    horn: 0 players

    4 players in all

    """
  with_tool(() => {
    expect run_command("concert -c hiring", input: text) == CommandResult { stdout: list }
  })
}

test "work notes are compared as they read, even for an instrument called tacet" with scenarios {
  with_tool(() => {
    write_file("odd", "sections: tacet")
    expect run_command("concert -c odd", input: "A: 1\nB: 0").stdout
      == "# A: 1 player\n# B: 0 players\n\ntacet: 1 player\n  1. tacet\n\n1 player in all\n"
  })
}

test "the staff's notes name the extras, and what a staff player lacks" with scenarios {
  text = """
    Suite: 3[1.2/afl/pic.pic] 2[1.2/Eh] - 1[1/Wtb]
    Encore: 2[1.2/pic] 2[1.2/Eh] - 1[1/Wtb]

    """
  list = """
    # Suite: 6 players
    # Encore: 5 players
    # to hire as extras: 2 players

    flute: 3 players
      1. flute
      2. flute, doubling alto flute, piccolo
        # staff player also needs alto flute, piccolo
        # Suite: flute, doubling alto flute, piccolo
        # Encore: flute, doubling piccolo
      3. piccolo
        # extra
        # Suite: piccolo
        # Encore: tacet
    oboe: 2 players
      1. oboe
      2. oboe, doubling English horn
        # extra
    horn: 1 player
      1. horn, doubling Wagner tuba
        # staff player also needs Wagner tuba

    6 players in all

    """
  with_tool(() => {
    expect run_command("concert -c hiring --staff '2[1/pic.2] 1 - 4[1.2/Wtb.3.4]'", input: text)
      == CommandResult { stdout: list }
  })
}

test "spare staff add no chair and no instrument" with scenarios {
  list = """
    # Serenade: 3 players
    # to hire as extras: 0 players

    flute: 2 players
      1. flute
      2. piccolo
    oboe: 1 player
      1. oboe
        # staff player also needs oboe
    horn: 0 players

    3 players in all

    """
  with_tool(() => {
    expect run_command(
      "concert -c hiring --staff '3[1.2/pic.3] 1[Eh] - 2'",
      input: "Serenade: 2[1.pic] 1 - 0\n",
    ) == CommandResult { stdout: list }
  })
}

test "under any convention, a concert's list is as the model says, and collapse keeps its chairs" (
  plans: InstrumentPlans,
  works: WorkPlans,
  staff: Teams?,
) with scenarios {
  house = case_of(plans, with_miscounts: false).convention
  with_tool(() => {
    write_file("own", house)
    for is_brief in [false, true] {
      case = concert_of(plans, works, staff, is_brief)
      var options = case.staff.map(text => "--staff \"{text}\"") else ""
      if is_brief { options.add(" --brief") }
      answer = run_command("concert -c own {options}", input: case.programme)
      if not case.refusals.is_empty() {
        expect answer == failure(1, case.refusals.map(message => message[..]))
        continue
      }

      expect answer == CommandResult { stdout: case.list }
      collapsed = run_command("collapse -c own", input: case.list).stdout
      expect run_command("expand -c own", input: collapsed)
        == CommandResult { stdout: case.bare_list }
    }
  })
}

test "a title may look like a chair, and collapse still accepts the list" with scenarios {
  text =
    "# Spring concert\r\n\r\n  Bach:  Suite in F#, flute, oboe : 1 0 0  # hired: parts, piccolo\r\n"
      + "# Cut: 9 9 9\r\nDvor\u{30c}a\u{301}k: No. 2, doubling piccolo:1[1/pic] 1 - 0\r\n"
  list = """
    # Bach: Suite in F#, flute, oboe: 1 player
    # Dvořák: No. 2, doubling piccolo: 2 players

    flute: 1 player
      1. flute, doubling piccolo
        # Bach: Suite in F#, flute, oboe: flute
        # Dvořák: No. 2, doubling piccolo: flute, doubling piccolo
    oboe: 1 player
      1. oboe
        # Bach: Suite in F#, flute, oboe: tacet
        # Dvořák: No. 2, doubling piccolo: oboe
    horn: 0 players

    2 players in all

    """
  with_tool(() => {
    expect run_command("concert -c hiring", input: text) == CommandResult { stdout: list }
    expect run_command("collapse -c hiring", input: list)
      == CommandResult { stdout: "1[1/pic] 1 - 0\n" }
  })
}

// The text may also end its line or make a comment of it, so the works aren't known in advance.
test "whatever a title holds, collapse keeps the chairs of any list that's printed" (title: Text) {
  convention = small()
  concert = concert.read(convention, "{title}: 1[pic] 0 0 0\nEncore: 1 1 0 0", "1 0 0 0") catch _ {
    return
  }

  for at, section in list_reader.read(convention, list_for(convention, concert)) {
    expect section.headcount == concert.headcount(at)
    for index in 0..section.headcount { expect section.chair(index) == concert.chair(at, index) }
  }
}

test "collapse accepts a list with any character at the start, middle and end of a title" {
  set_time_limit(120s)
  convention = solo()
  var text = "Encore: 1\n"
  for char in assigned_chars() {
    // These would end the programme's line, or start its comment.
    if char == '#' or LineEnd.all.any(end => end.text == "{char}") { continue }
    line = "{char}No. {Int(char)}. {char}flute, doubling piccolo{char}: 1[pic]\n"
    if has_control("{char}") {
      expect messages_of(() => concert.read(convention, line)) == ["line 1: {control_fault}"]
    } else {
      text.add(line)
    }
  }

  concert = concert.read(convention, text)
  expect concert.works.size == text.lines().size > 150_000
  expect list_of(list_reader.read(convention, list_for(convention, concert)))
    == list_of(shorthand.read(convention, "1[1/pic]"))
}

test "no title puts a control character into a list" {
  char = Char(u8(each(0..=0xff)))
  title = each("{char}Air", "A{char}ir", "Air{char}")
  convention = solo()
  concert = concert.read(convention, "{title}: 1\nInterval: 0") catch _ { return }
  for is_brief in [false, true] {
    expect not list_for(convention, concert, is_brief).replace("\n", "").char_list().any(is_control)
  }
}
