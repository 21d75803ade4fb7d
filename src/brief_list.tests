// What --brief changes in a concert's list. concert_list.tests also compares it with the model.
import server/scenarios { CommandResult, run_command, write_file }
import ./concert
import ./concert_model { control_fault, has_control, holds_shorthand, two_works }
import ./convention { Convention }
import ./list_reader
import ./main { failure, with_tool }
import ./model { CommentPieces, doubling_in_comment_reason, instrument }
import ./printed { list_for, list_of, messages_of }
import ./samples { assigned_chars, solo }
import ./tidying

test "a brief list shortens a chair that's the same in every work that it plays" with scenarios {
  text = """
    Overture: 2 2 - 2
    Concerto: 3[1.2.pic] 1 - 0
    Symphony: 3[1.2.3/pic] 2[1.2/Eh] - 3

    """
  list = """
    # Overture: 6 players
    # Concerto: 4 players
    # Symphony: 8 players

    flute: 3 players
      1. flute
      2. flute
      3. flute, doubling piccolo
        # Overture: tacet
        # Concerto: piccolo
        # Symphony: flute, doubling piccolo
    oboe: 2 players
      1. oboe
      2. oboe, doubling English horn
        # Overture: oboe
        # Concerto: tacet
        # Symphony: oboe, doubling English horn
    horn: 3 players
      1. horn  # only in Overture; Symphony
      2. horn  # only in Overture; Symphony
      3. horn  # only in Symphony

    8 players in all

    """
  with_tool(() => {
    write_file("programme", text)
    expect run_command("concert -c hiring --brief programme") == CommandResult { stdout: list }
    expect run_command("concert -c hiring --brief programme --brief")
      == CommandResult { stdout: list }
  })
}

test "a remark has the titles as they're printed, and goes by a chair's full wording"
    with scenarios {
  text = """
    Wagner:  Prelude : 2[1.pic] 0 - 1[1/Wtb]
    Air: 1 0 - 0  # after the interval
    Symphony No. 7, in E: 2[1.piccolo] 0 - 1[horn/Wtb]

    """
  list = """
    # Wagner: Prelude: 3 players
    # Air: 1 player
    # Symphony No. 7, in E: 3 players

    flute: 2 players
      1. flute
      2. piccolo  # only in Wagner: Prelude; Symphony No. 7, in E
    oboe: 0 players
    horn: 1 player
      1. horn, doubling Wagner tuba  # only in Wagner: Prelude; Symphony No. 7, in E

    3 players in all

    """
  with_tool(() => {
    expect run_command("concert -c hiring --brief", input: text) == CommandResult { stdout: list }
  })
}

test "a remark names just the works that have the chair, even for an instrument called tacet"
    with scenarios {
  with_tool(() => {
    write_file("odd", "sections: tacet")
    expect run_command("concert -c odd --brief", input: "A: 1\nB: 0").stdout
      == "# A: 1 player\n# B: 0 players\n\ntacet: 1 player\n  1. tacet  # only in A\n\n1 player in all\n"
  })
}

test "a staff note stays below a shortened chair" with scenarios {
  text = """
    Suite: 3[1.2/afl/pic.pic] 1[1/Eh] - 1
    Encore: 1 1 - 0

    """
  list = """
    # Suite: 5 players
    # Encore: 2 players
    # to hire as extras: 1 player

    flute: 3 players
      1. flute
      2. flute, doubling alto flute, piccolo  # only in Suite
        # staff player also needs alto flute, piccolo
      3. piccolo  # only in Suite
        # extra
    oboe: 1 player
      1. oboe, doubling English horn
        # staff player also needs English horn
        # Suite: oboe, doubling English horn
        # Encore: oboe
    horn: 1 player
      1. horn  # only in Suite

    5 players in all

    """
  with_tool(() => {
    expect run_command("concert -c hiring --staff '2 1 - 1' --brief", input: text)
      == CommandResult { stdout: list }
    expect run_command("concert -c hiring --brief --staff '2 1 - 1'", input: text)
      == CommandResult { stdout: list }
  })
}

test "a chair isn't shortened if its instruments come in another order" with scenarios {
  text = """
    A: 2[1/afl/pic.2/afl] 0 - 0
    B: 0 1[Eh] - 0
    C: 2[1/pic/afl.2/afl] 0 - 0

    """
  list = """
    # A: 2 players
    # B: 1 player
    # C: 2 players

    flute: 2 players
      1. flute, doubling alto flute, piccolo
        # A: flute, doubling alto flute, piccolo
        # B: tacet
        # C: flute, doubling piccolo, alto flute
      2. flute, doubling alto flute  # only in A; C
    oboe: 1 player
      1. English horn  # only in B
    horn: 0 players

    3 players in all

    """
  with_tool(() => {
    expect run_command("concert -c hiring --brief", input: text) == CommandResult { stdout: list }
  })
}

test "a concert of one work has nothing to shorten" with scenarios {
  text = """
    Serenade: 1 1[1/Eh] - 0

    """
  list = """
    # Serenade: 2 players
    # to hire as extras: 1 player

    flute: 1 player
      1. flute
    oboe: 1 player
      1. oboe, doubling English horn
        # extra
    horn: 0 players

    2 players in all

    """
  with_tool(() => {
    expect run_command("concert -c hiring --brief --staff '1 0 - 0'", input: text)
      == CommandResult { stdout: list }
  })
}

test "a brief concert is refused as any other is" with scenarios {
  with_tool(() => {
    expect run_command(
      "concert -c hiring --brief",
      input: "Overture: 2 2 - 2\nConcerto: 4[1.2.3/pic] 2 - 0\n",
    ) == failure(1, ["line 2, Concerto: flute: the headcount is 4, but 3 chairs are listed"])
  })
}

test "a chair keeps its work notes just if collapse would refuse its remark" with scenarios {
  text = """
    Duo for flute, oboe: 1 1 - 0
    Air: 0 1 - 1
    Fanfare: 0 0 - 1

    """
  list = """
    # Duo for flute, oboe: 2 players
    # Air: 2 players
    # Fanfare: 1 player

    flute: 1 player
      1. flute
        # Duo for flute, oboe: flute
        # Air: tacet
        # Fanfare: tacet
    oboe: 1 player
      1. oboe  # only in Duo for flute, oboe; Air
    horn: 1 player
      1. horn  # only in Air; Fanfare

    3 players in all

    """
  with_tool(() => {
    expect run_command("concert -c hiring --brief", input: text) == CommandResult { stdout: list }
    expect run_command("collapse -c hiring", input: list) == CommandResult { stdout: "1 1 - 1\n" }
  })
}

test "a title that ends like a doubling keeps the notes of its own chairs alone" with scenarios {
  text = "Duo for flute, oboe: 1 1 - 0\nAir: 0 1 - 1\n"
  list = """
    # Duo for flute, oboe: 2 players
    # Air: 2 players

    flute: 1 player
      1. flute
        # Duo for flute, oboe: flute
        # Air: tacet
    oboe: 1 player
      1. oboe
    horn: 1 player
      1. horn  # only in Air

    3 players in all

    """
  with_tool(() => {
    expect run_command("concert -c hiring --brief", input: text) == CommandResult { stdout: list }
  })
}

// Returns a brief list in which the flute plays only in one work, or none if the title would
// end its line or start a comment, or is rightly refused.
fn brief_solo_list(convention: Convention, title: Str) -> Text? {
  line = "{title}: 1[1/pic]"
  if tidying.tidy_lines(line) != [tidying.Line { text: tidying.tidy(line) }] { return none }

  if holds_shorthand(tidying.tidy(title), 1) {
    expect messages_of(() => concert.read(convention, line)) == ["line 1: {two_works}"]
    return none
  }

  if has_control(title) {
    expect messages_of(() => concert.read(convention, line)) == ["line 1: {control_fault}"]
    return none
  }

  list_for(convention, concert.read(convention, "{line}\nInterval: 0"), is_brief: true)
}

const solo_list = "flute: 1 player\n  1. flute, doubling piccolo\n\n1 player in all\n"

test "whatever follows a comma in a title, a chair is shortened just if collapse accepts that" (
  start: Text,
  pieces: CommentPieces,
) {
  convention = solo()
  known = [instrument(["flute"]), instrument(["piccolo", "pic"])]
  title = "Air{start}" + pieces.map(piece => piece.text(known)).join("")
  list = brief_solo_list(convention, title) else return
  expect list_of(list_reader.read(convention, list)) == solo_list

  printed = list.lines()[0].trim_prefix("# ").trim_suffix(": 1 player")
  shortened = solo_list.replace("piccolo\n", "piccolo  # only in {printed}\n")
  if list.ends_with(shortened) { return }
  expect messages_of(() => list_reader.read(convention, shortened))
    == ["flute: {doubling_in_comment_reason(2)}"]

  expect list.contains("    # {printed}: flute, doubling piccolo\n    # Interval: tacet\n")
}

test "collapse accepts a brief list with any character around an instrument in a title" {
  set_time_limit(120s)
  convention = solo()
  var tried = 0
  for char in assigned_chars() {
    list = brief_solo_list(convention, "{char}Air,{char}pic{char}") else continue
    expect list_of(list_reader.read(convention, list)) == solo_list
    tried += 1
  }

  expect tried > 150_000
}
