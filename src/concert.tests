import server/scenarios { run_command }
import ./main { failure, with_tool }
import ./samples { small }

// Returns a concert whose works have these flutes, and no other players.
fn with_flutes(entries: [Str]) -> Concert {
  var text = ""
  for index, entry in entries { text.add("No. {index}: {entry} 0 - 0 0\n") }
  read(small(), text) catch _ { panic("the sample programme is valid") }
}

fn first_flute(entries: [Str]) -> Text { with_flutes(entries).chair(0, 0).instruments.join("/") }

test "a section is as large as in its largest work, and each player counts once" {
  concert = read(small(), "A: 3[1.2.3/pic/afl] 1 - 0 0\nB: 2 2[1.Eh] - 0 1\nC: 1 1 - 0 1")
  expect List.filled_by(4, at => concert.headcount(at)) == [3, 2, 0, 1]
  expect concert.count_players() == 6
}

test "a chair has each of its instruments once, in the order first met on that chair" {
  expect first_flute(["1[pic/afl]", "0", "1[afl/Eh/picc]"]) == "piccolo/alto flute/English horn"
  expect with_flutes(["2[pic.afl]", "2[pic.pic]"]).chair(0, 1).instruments
    == ["alto flute", "piccolo"]
}

test "the section's own instrument goes first just if it leads the chair in some work" {
  expect first_flute(["1[pic]", "1"]) == "flute/piccolo"
  expect first_flute(["1[pic/fl/afl]", "1[fl]"]) == "flute/piccolo/alto flute"
  expect first_flute(["1[pic]", "1[afl/fl]"]) == "piccolo/alto flute/flute"
}

test "nobody is reseated to save a doubling" {
  concert = with_flutes(["2[1.pic]", "3[1.2.pic]"])
  expect concert.chair(0, 1).instruments == ["flute", "piccolo"]
  expect concert.chair(0, 2).instruments == ["piccolo"]
}

test "the largest headcount takes no memory" {
  concert = with_flutes(["1[pic]", "{1 << 56}"])
  expect concert.count_players() == 1 << 56
  expect concert.chair(0, (1 << 56) - 1).instruments == ["flute"]
}

fn first_flute_only_in(entries: [Str]) -> Text? {
  with_flutes(entries).only_in(0, 0).map(titles => titles.join("; "))
}

test "a chair that sits out a work, and is the same in the rest, is only in those" {
  expect first_flute_only_in(["0", "1[pic]"]) == "No. 1"
  expect first_flute_only_in(["2", "0", "1[fl]", "0"]) == "No. 0; No. 2"
}

test "a chair that plays in every work, or differs between two, isn't only in some" {
  expect first_flute_only_in(["1"]) is none
  expect first_flute_only_in(["1", "2"]) is none
  expect first_flute_only_in(["1", "0", "1", "1[pic]"]) is none
  expect first_flute_only_in(["1[1/pic/afl]", "0", "1[1/afl/pic]"]) is none
}

test "the staff's faults come before the programme's" with scenarios {
  staff = "--staff '2 3[1.Eh] - 4'"
  fault = "staff: oboe: the headcount is 3, but 2 chairs are listed"
  with_tool(() => {
    expect run_command("concert -c hiring {staff}", input: "Overture: 2 2 - 2\n")
      == failure(1, [fault])
    expect run_command("concert -c hiring {staff}", input: ": 2 2 - 2")
      == failure(1, [fault, "line 1: the work has no title"])
    expect run_command("concert -c hiring {staff}")
      == failure(1, [fault, "the programme has no works"])
    expect run_command("concert -c hiring {staff} gone")
      == failure(2, ["\"gone\": no such file or folder"])
    expect run_command("concert -c hiring --staff ''", input: "Overture: 2 2 - 2") == failure(1, [
      "staff: flute: the shorthand ends before its entry. Write 0 for any section that has no players",
    ])
  })
}
