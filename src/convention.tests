import server/scenarios { run_command, write_file }
import ./main { failure, with_tool }
import ./samples { assigned_chars, marks }
import ./tidying { Line, tidy }

fn mistake_in(text: Str) -> (Int?, Text)? {
  _ = parse(text) catch e { return (e.line_number, e.mistake.message()) }
  none
}

test "sections keep the file's order, and each line of them is a group" {
  convention = parse("sections: oboe, flute\n\n# brass\nsections: horn  # in F\n")
  expect convention.sections() == ["oboe", "flute", "horn"]
  expect not convention.separates("oboe", "flute")
  expect convention.separates("flute", "horn")
}

test "an instrument is known by its name and its abbreviations, and written by the first" {
  convention = parse("pic = piccolo\nsections: flute\npicc = piccolo\npic = piccolo")
  expect convention.instrument(each("pic", "picc", "piccolo")) == "piccolo"
  expect convention.instrument("flute") == "flute"
  expect convention.instrument("Pic") is none
  expect convention.abbreviation("piccolo") == "pic"
  expect convention.abbreviation("flute") == "flute"
}

test "spacing, line endings and the way an accent was typed make no difference" {
  convention = parse("\u{feff}sections:flu\u{302}te\r\n  Eh=English \u{a0}\thorn \r\n")
  expect convention.sections() == ["flûte"]
  expect convention.instrument("Eh") == "English horn"
}

test "a word can't have two meanings" {
  expect mistake_in("cor = horn\ncor = cornet") == (2, "\"cor\" would mean both horn and cornet")
  expect mistake_in("sections: horn\nhorn = cornet")
    == (2, "\"horn\" would mean both horn and cornet")
  expect mistake_in("horn = cornet\nsections: horn")
    == (2, "\"horn\" would mean both cornet and horn")
  expect mistake_in("pic = piccolo\np = pic") == (2, "\"pic\" would mean both piccolo and pic")
}

test "a name may hold an invisible character, which makes it another name" {
  convention = parse("sections: flute\npic = piccolo\npi\u{200b}c = piccolo trumpet")
  expect convention.instrument("pic") == "piccolo"
  expect convention.instrument("pi\u{200b}c") == "piccolo trumpet"
}

test "a name that the shorthand or the list couldn't hold is refused" {
  name = each("", "2", "1st", "-", "picc.", "a/b", "a[", "a]", "a,b", "a:b", "a=b", "a\u{1b}b")
  expect parse("x = {name}") fails BadConvention { line_number: 1, mistake: :bad_name(name) }
}

test "a horn in F# is never taken for a horn in F" with scenarios {
  natural = "sections: horn\nhnF = horn in F\nWtb = Wagner tuba\n"
  with_tool(() => {
    write_file("natural", natural)
    write_file("sharp", "{natural}hnFs = horn in F#\n")
    expect run_command("expand -c sharp '2[hnF.hnFs]'") == failure(2, [
      "sharp, line 4: \"horn in F#\" can't be a name, which starts with a letter and has none of []./,:=#",
    ])

    list = "horn: 1 player\n1. horn in F#, doubling Wagner tuba\n"
    expect run_command("collapse -c natural", input: list)
      == failure(1, ["horn: chair 1 has \"horn in F#\", which isn't in the convention"])
  })
}

test "a convention keeps the whole of a name, whatever mark is in it, or else refuses it" {
  name = "horn in F"
  at = each(1..=name.size)
  if name[at - 1] == ' ' { return }
  for mark in marks() {
    typed = "{name[..at]}{mark}{name[at..]}"
    whole = tidy(typed)
    convention = parse("sections: tuba\nhn = {typed}") catch _ { continue }
    expect convention.instrument("hn") == whole
  }
}

test "a convention needs sections, each listed once, and no other kind of line" {
  expect parse("pic = piccolo") fails BadConvention { line_number: none, mistake: :no_sections }
  expect mistake_in("sections: flute\nsections: flute") == (2, "the section flute is listed twice")
  expect parse("sections: flute,") fails BadConvention { line_number: 1, mistake: :bad_name("") }
  expect parse("pic piccolo") fails BadConvention { line_number: 1, mistake: :unreadable_line }
}

test "a line or a name that can't be read is told what's expected" {
  expect mistake_in("pic piccolo")
    == (1, "expected a line such as \"sections: flute, oboe\" or \"pic = piccolo\"")
  expect mistake_in("\npicc. = piccolo")
    == (2, "\"picc.\" can't be a name, which starts with a letter and has none of []./,:=#")
}

const standard_file: [u8] = embed "../conventions/standard.txt"

test "the convention that comes with the program can be read" {
  expect parse(standard_file.utf8_lossy()).sections()
    == ["flute", "oboe", "clarinet", "bassoon", "horn", "trumpet", "trombone", "tuba"]
}

// The proofs in round_trip.stet suppose this.
test "a name with any character stays tidy beside each mark that's printed" {
  set_time_limit(120s)
  var name_count = 0
  for char in assigned_chars() {
    for typed in ["{char}", "a{char}", "a {char}"] {
      name = parse_name(tidy(typed)) catch _ { continue }
      line = "{name}: 1. {name}, doubling {name} 3[{name}/{name}.{name}] {name}"
      expect tidy_lines(line) == [Line { text: line }]
      name_count += 1
    }
  }

  expect name_count > 400_000
}
