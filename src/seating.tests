import server/scenarios { run_command, write_file }
import ./main { failure, with_tool }
import ./model { InstrumentPlans, case_of }
import ./printed { messages_of }
import ./samples { small }

fn chair(number: Int?, take words: List<Text>) -> WrittenChair { WrittenChair { number, words } }

fn flutes(headcount: Size, take chairs: List<WrittenChair>?) -> Entry {
  Entry { section: "flute", headcount, chairs }
}

fn reason_for(entry: Entry) -> Text? {
  _ = check_entry(small(), entry) catch refused { return refused.faults[0].reason }
  none
}

test "a bare headcount is that many players on the section's own instrument" {
  section = check_entry(small(), flutes(2, none))
  expect section.headcount == 2
  expect section.chair(each(0, 1)).instruments == ["flute"]
}

test "a player who doubles on two instruments counts once" {
  chairs: List<WrittenChair> = [chair(1, ["flute"]), chair(2, ["fl", "pic", "alto flute"])]
  section = check_entry(small(), flutes(2, chairs))
  expect section.chair(1).instruments == ["flute", "piccolo", "alto flute"]
  expect count_players([section]) == 2
  expect reason_for(flutes(4, chairs)) == "the headcount is 4, but 2 chairs are listed"
  expect reason_for(flutes(1, chairs)) == "the headcount is 1, but 2 chairs are listed"
}

test "a chair that leaves something to be guessed is refused" {
  expect reason_for(flutes(1, [chair(2, ["flute"])]))
    == "chair 1 is numbered 2, but chairs count up from 1"
  expect reason_for(flutes(1, [chair(none, [])])) == "chair 1 is empty"
  expect reason_for(flutes(1, [chair(none, ["pc"])]))
    == "chair 1 has \"pc\", which isn't in the convention"
  expect reason_for(flutes(1, [chair(1, ["flute", "pic", "picc"])])) == "chair 1 has piccolo twice"
}

test "a chair's number is its place in the brackets, and not its part" with scenarios {
  with_tool(() => {
    expect run_command("expand -c house '3[1.pic.2] 0 - 0 0'")
      == failure(1, ["flute: chair 3 is numbered 2, but chairs count up from 1"])
  })
}

test "every section at fault is named" {
  entries = [
    flutes(1, []),
    Entry { section: "oboe", headcount: 2, chairs: none },
    Entry { section: "horn", headcount: 0, chairs: [chair(1, ["horn"])] },
  ]

  expect messages_of(() => check_entries(small(), entries)) == [
    "flute: the headcount is 1, but 0 chairs are listed",
    "horn: the headcount is 0, but 1 chair is listed",
  ]
}

test "a miscount doesn't hide a misnumbered chair in a later section" with scenarios {
  with_tool(() => {
    expect run_command("expand -c hiring '4[1.2.3/pic] 2 - 2[2.1]'") == failure(1, [
      "flute: the headcount is 4, but 3 chairs are listed",
      "horn: chair 1 is numbered 2, but chairs count up from 1",
    ])
  })
}

test "under any convention, both commands name just the miscounted sections" (
  plans: InstrumentPlans,
) with scenarios {
  case = case_of(plans, with_miscounts: true)
  if case.refusals.is_empty() { return }
  refused = failure(1, case.refusals.map(message => message[..]))
  with_tool(() => {
    write_file("own", case.convention)
    expect run_command("expand -c own", input: case.texts.typed) == refused
    expect run_command("collapse -c own", input: case.texts.listed) == refused
  })
}

test "the largest headcounts add up exactly" {
  section = check_entry(small(), flutes(1 << 56, none))
  expect count_players(List.filled(256, section)) == i128(1) << 64
}
