import server/scenarios { CommandResult, run_command }
import ./main { with_tool }
import ./printed { messages_of }
import ./samples { small }

fn refused(text: Str) -> Text { messages_of(() => read_entries(small(), text)).join("\n") }

test "entries go to the sections in order" {
  expect read_entries(small(), "2[1/pic.afl] 1 - 4 0") == [
    Entry {
      section: "flute",
      headcount: 2,
      chairs: [
        WrittenChair { number: 1, words: ["flute", "pic"] },
        WrittenChair { number: none, words: ["afl"] },
      ],
    },
    Entry { section: "oboe", headcount: 1, chairs: none },
    Entry { section: "horn", headcount: 4, chairs: none },
    Entry { section: "tuba", headcount: 0, chairs: none },
  ]
}

test "spacing and the dash between groups are free" {
  text = each(
    "2[1.2/alto flute] 1 4 0",
    " 2 [ 1 . 2 / alto  flute ]\t1\n4\u{a0}0\r\n",
    "2[1.2/alto flute] 1 — 4 0",
    "2[1.2/alto flute] 1 – 4 0",
    "2[1.2/alto flute] 1 -- 4 0",
  )

  expect read_entries(small(), text) == read_entries(small(), "2[1.2/alto flute] 1 - 4 0")
}

test "an entry may have leading zeros, and mix full names with any abbreviation" with scenarios {
  list = """
    flute: 3 players
      1. flute
      2. flute, doubling piccolo, alto flute
      3. piccolo, doubling flute
    oboe: 2 players
      1. oboe
      2. oboe
    horn: 0 players

    5 players in all

    """
  with_tool(() => {
    expect run_command("expand -c hiring '03 [1.2/picc/alto flute.pic/flute] 2 – 0'")
      == CommandResult { stdout: list }
  })
}

test "a missing entry isn't taken for 0, and an extra one isn't dropped" {
  ends = "the shorthand ends before its entry. Write 0 for any section that has no players"
  expect refused("") == "flute: {ends}"
  expect refused("2 2 - 4") == "tuba: {ends}"
  expect refused("2 2 - 4 1 - tmp str")
    == "tuba: it's the last section, but \"- tmp str\" comes after it"
}

test "a dash out of place is refused, even if the number of entries is right" {
  dash = "a dash is in its place, so an entry up to here is missing or extra"
  expect refused("- 2 2 4 1") == "flute: {dash}"
  expect refused("2 - 4 1 0") == "oboe: {dash}"
  expect refused("2 2 - - 4 1") == "horn: {dash}"
  expect refused("2 2 4 - 1") == "tuba: {dash}"
}

test "marks that hint at a doubling or a choice aren't headcounts" {
  entry = each("*3", "+3", "=3", "-3", "3d1", "2+1", "2-3", "3/Eh", "3(Eh)", "3?", "Eh", "3]")
  expect refused("2 {entry} - 4 1")
    == "oboe: expected a headcount in plain digits, but found \"{entry}\""
}

test "a headcount can't be left out, or be too large to count" {
  expect refused("[1.2] 2 4 1") == "flute: it has no headcount"
  digits = each("72057594037927937", "99999999999999999999")
  expect refused("2 2 {digits} 1") == "horn: the headcount {digits} is too large to count"
}

test "broken brackets are blamed on their own section" {
  expect refused(each("2 2[1.2 4 1", "2 2[1.2 2[1.2] 1")) == "oboe: its [ isn't closed"
  expect refused("2 2[1.2]4 1") == "oboe: \"4\" comes straight after its brackets"
  expect refused("2 2[1][2] 4 1") == "oboe: \"[2]\" comes straight after its brackets"
}

test "a blank chair or doubling is refused" {
  expect refused("0[] 2 4 1") == "flute: chair 1 has a blank in place of an instrument"
  chairs = each("1..3", "1.", "1.2/", "1./pic", "1.2//pic")
  expect refused("2[{chairs}] 2 4 1") == "flute: chair 2 has a blank in place of an instrument"
}

// A model of `split_entries`, which goes a word at a time.
fn split_by_words(text: Str) -> List<Text> {
  var tokens = List<Text>(), is_in_brackets = false
  for word in text.words() {
    if (is_in_brackets or word.starts_with("[")) and not tokens.is_empty() {
      tokens[tokens.size - 1].add(" {word}")
    } else {
      tokens.push(word)
    }

    if word.bytes.last_where(byte => byte is '[' | ']') is some(bracket) {
      is_in_brackets = bracket == '['
    }
  }

  tokens
}

test "every short text is split as the model says" {
  var texts: List<Text> = [""]
  for _ in 0..7 {
    texts = texts.flat_map(text => ["é", " ", "[", "]"].map(piece => text + piece))
    for text in texts {
      tidied = tidy(text)
      expect split_entries(tidied).map(token => copy token) == split_by_words(tidied)
    }
  }
}
