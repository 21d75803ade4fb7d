// The command line, where input comes from, and the exit codes. These tests run the real main on a
// simulated machine. A rule's own tests are beside its module, and may do so too, by `with_tool`.
import server/scenarios { CommandResult, run_command, start_command, write_file }
import ./samples { hiring_convention, hiring_list, sample_list, small_convention }

// Runs the scene on a machine that has two convention files, "house" and "hiring".
pub fn with_tool(scene: fn()) {
  scenarios.run(
    main,
    autostart: false,
    files: [("house", small_convention), ("hiring", hiring_convention)],
    scene,
  )
}

// A run that prints these messages, and nothing on standard output.
pub fn failure(exit_code: Int, lines: [Str]) -> CommandResult {
  CommandResult { exit_code, stderr: lines.map(line => "chairs: {line}\n").join("") }
}

test "shorthand is expanded from an argument or from standard input" with scenarios {
  text = "3[1.2.3/piccolo] 2[1.Eh/oboe/afl] - 1 0"
  with_tool(() => {
    expect run_command("expand -c house '{text}'") == CommandResult { stdout: sample_list }
    expect run_command("-c house expand", input: "\u{feff}{text}\r\n")
      == CommandResult { stdout: sample_list }
  })
}

test "the convention decides the order and what the abbreviations mean" with scenarios {
  with_tool(() => {
    write_file("other", "sections: trumpet, flute\npic = piccolo trumpet\n")
    expect run_command("expand -c other '1[pic] 0'").stdout
      == "trumpet: 1 player\n  1. piccolo trumpet\nflute: 0 players\n\n1 player in all\n"
  })
}

test "a refusal names each section, and nothing is converted" with scenarios {
  with_tool(() => {
    expect run_command("expand -c house '2 3[1.2/Eh] - 4 1[euph]'") == failure(1, [
      "oboe: the headcount is 3, but 2 chairs are listed",
      "tuba: chair 1 has \"euph\", which isn't in the convention",
    ])
    expect run_command("expand -c house '2 2 - *4 1'")
      == failure(1, ["horn: expected a headcount in plain digits, but found \"*4\""])
  })
}

test "a list is collapsed from a file or from standard input" with scenarios {
  expected = CommandResult { stdout: "3[1.2.3/pic] 2[1.Eh/oboe/afl] - 1 0\n" }
  with_tool(() => {
    write_file("list", "\u{feff}{sample_list}")
    expect run_command("collapse -c house list") == expected
    expect run_command("collapse -c house", input: sample_list) == expected
    expect run_command("collapse -c house -", input: sample_list) == expected
  })
}

test "a list can be collapsed by another convention" with scenarios {
  with_tool(() => {
    write_file(
      "other",
      "sections: tuba, horn, oboe, flute\nott = piccolo\nci = English horn\nob = oboe\nG = alto flute",
    )

    expect run_command("collapse -c other", input: sample_list)
      == CommandResult { stdout: "0 1 2[1.ci/ob/G] 3[1.2.3/ott]\n" }
  })
}

test "a list that disagrees with itself isn't converted" with scenarios {
  with_tool(() => {
    expect run_command("collapse -c house", input: sample_list.replace("  1. horn\n", ""))
      == failure(1, ["horn: the headcount is 1, but 0 chairs are listed"])
    expect run_command("collapse -c house", input: sample_list.replace("6 players", "9 players"))
      == failure(1, ["line 12: the total is 9, but the sections have 6 players"])
    expect run_command("collapse -c house gone") == failure(2, ["\"gone\": no such file or folder"])
  })
}

test "a programme, from a file or from standard input, gives one list" with scenarios {
  text = """
    Overture: 2 2 - 2
    Concerto: 3[1.2.pic] 1 - 0
    Symphony: 3[1.2.3/pic] 2[1.2/Eh] - 2

    """
  list = """
    # Overture: 6 players
    # Concerto: 4 players
    # Symphony: 7 players

    flute: 3 players
      1. flute
      2. flute
      3. flute, doubling piccolo
        # Overture: tacet
        # Concerto: piccolo
        # Symphony: flute, doubling piccolo
    oboe: 2 players
      1. oboe
      2. oboe, doubling English horn
        # Overture: oboe
        # Concerto: tacet
        # Symphony: oboe, doubling English horn
    horn: 2 players
      1. horn
        # Overture: horn
        # Concerto: tacet
        # Symphony: horn
      2. horn
        # Overture: horn
        # Concerto: tacet
        # Symphony: horn

    7 players in all

    """
  expected = CommandResult { stdout: list }
  with_tool(() => {
    write_file("programme", text)
    expect run_command("concert -c hiring programme") == expected
    expect run_command("concert -c hiring", input: text) == expected
    expect run_command("concert -c hiring -", input: text) == expected
    expect run_command("collapse -c hiring", input: list)
      == CommandResult { stdout: "3[1.2.3/pic] 2[1.2/Eh] - 2\n" }
  })
}

test "a convention or an input that can't be read exits with 2" with scenarios {
  with_tool(() => {
    write_file("clash", "sections: horn\ncor = horn\ncor = cornet\n")
    write_file("empty", "")
    expect run_command("expand -c clash 4")
      == failure(2, ["clash, line 3: \"cor\" would mean both horn and cornet"])
    expect run_command("expand -c empty 4")
      == failure(2, ["empty: there's no line such as \"sections: flute, oboe\""])
    expect run_command("expand -c gone 4") == failure(2, ["\"gone\": no such file or folder"])
    expect run_command("expand -c house", input: [0xff])
      == failure(2, ["the input isn't UTF-8 text"])
    expect run_command("expand 4").exit_code == 2
  })
}

test "a programme that can't be read exits with 2" with scenarios {
  with_tool(() => {
    expect run_command("concert -c hiring gone") == failure(2, ["\"gone\": no such file or folder"])
    expect run_command("concert -c house", input: [0xff])
      == failure(2, ["the input isn't UTF-8 text"])
  })
}

test "only concert takes a staff, and only one" with scenarios {
  staff = "--staff '0 0 0 0'"
  (command, input) = each(
    ("expand {staff}", "0 0 0 0"),
    ("collapse {staff}", sample_list),
    ("concert {staff} {staff}", "Overture: 0 0 0 0"),
  )
  with_tool(() => {
    refused = run_command("-c house {command}", input: input)
    expect refused.exit_code == 2 and refused.stdout == "" and refused.stderr.contains("--staff")
  })
}

test "--brief comes only after concert" with scenarios {
  (command, input) = each(
    ("expand -c hiring --brief '2 2 - 2'", ""),
    ("collapse -c hiring --brief", hiring_list),
    ("--brief concert -c hiring", "Overture: 2 2 - 2"),
  )
  with_tool(() => {
    refused = run_command(command, input: input)
    expect refused.exit_code == 2 and refused.stdout == "" and refused.stderr.contains("--brief")
  })
}

test "a reader that goes away ends the tool with 141" with scenarios {
  with_tool(() => {
    process = start_command("expand -c house '2 2 4 1'")
    process.close_output()
    expect process.wait_for_exit(1m) == 141
  })
}
