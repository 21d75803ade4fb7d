// The shorthand, such as `3[1.2.3/pic] 2 2 2 - 4 2 3 1`.
part proofs/shorthand

import ./convention { Convention, is_name }
import ./proofs/joining
import ./refusal { Refusal, blames }
import ./seating { Entry, Section, WrittenChair, is_writable, is_writable_chair, parse_headcount }
import ./tidying { tidy }

pub const dashes: List<Text> = ["-", "--", "–", "—"]

// The next few functions say exactly how entries are spelled, for the claims of the writer and the
// reader.
spec fn chair_words(chair: WrittenChair) -> [[u8]] {
  words = chair.words.map(word => word.bytes)
  if chair.number is some(number) and words.size > 0 {
    [signed_decimal(number)] + words[1..]
  } else {
    words
  }
}

spec fn chair_text(chair: WrittenChair) -> [u8] { chair_words(chair).join("/") }

spec fn entry_text(entry: Entry) -> [u8] {
  count = signed_decimal(entry.headcount)
  chairs = entry.chairs else return count
  count + "[" + chairs.map(chair_text).join(".") + "]"
}

// The first `count` entries, with a dash between groups.
spec fn tokens_of(convention: Convention, entries: [Entry], count: Int) -> [[u8]] {
  if not 0 < count <= entries.size { return [] }
  earlier = tokens_of(convention, entries, count - 1)
  entry = entries[count - 1]
  if count > 1 and convention.separates(entries[count - 2].section, entry.section) {
    earlier + ["-"] + [entry_text(entry)]
  } else {
    earlier + [entry_text(entry)]
  }
}

pub spec fn text_of(convention: Convention, entries: [Entry]) -> [u8] {
  tokens_of(convention, entries, entries.size).join(" ")
}

// There's an entry for each section, in order, and shorthand can hold each of them.
pub spec fn are_writable(convention: Convention, entries: [Entry]) -> Bool {
  entries.map(entry => entry.section) == convention.sections()
    and every entry in entries { is_writable(entry) }
}

// Returns the checked sections, in the convention's order.
pub fn read(convention: Convention, text: Str) -> List<Section> {
  claim if succeeds { seating.is_orchestra(convention, result) }

  // Written entries are accepted exactly when they're sound, and then give the chairs that they
  // say.
  claim every written: List<Entry> {
    if are_writable(convention, written) and tidy(text) == text_of(convention, written) {
      succeeds == (every entry in written { seating.is_sound(convention, entry) })
        and if succeeds {
          result.size == written.size
            and every i in 0..written.size { seating.describes(convention, written[i], result[i]) }
        }
    }
  }

  seating.check_entries(convention, read_entries(convention, text))
}

// Returns an entry for each section. It stops at the first that can't be read, since there's no
// telling which sections the later ones belong to.
fn read_entries(convention: Convention, text: Str) -> List<Entry> {
  claim if succeeds { result.map(entry => entry.section) == convention.sections() }
  claim if fails Refusal(refused) {
    refused.faults is [fault] and fault.section is some(section) and convention.has_section(section)
  }

  // Written entries read back as they were.
  claim every written: List<Entry> {
    if are_writable(convention, written) and tidy(text) == text_of(convention, written) {
      succeeds and result == written
    }
  }

  tokens = split_entries(tidy(text))
  prove every written: List<Entry> {
    if are_writable(convention, written) and tidy(text) == text_of(convention, written) {
      are_tokens_of(convention, written, tokens)
    }
  } by {
    entries_are_tokens(convention, written, written.size)
    line_splits_into_tokens(tokens_of(convention, written, written.size))
  }

  sections = convention.sections()
  var entries = List<Entry>(), at = 0
  for index, section in sections {
    invariant every written: List<Entry> {
      if are_tokens_of(convention, written, tokens) {
        index <= written.size
          and entries == written[..index]
          and at == tokens_of(convention, written, index).size
      }
    }

    prove every written: List<Entry> {
      if are_tokens_of(convention, written, tokens) {
        has_entry_at(convention, written, index, tokens)
      }
    } by {
      next_tokens(convention, written, index, tokens)
    }

    starts_group = index > 0 and convention.separates(sections[index - 1], section)
    if starts_group and at < tokens.size and dashes.has(tokens[at]) { at += 1 }
    token = tokens.get(at) else fail Refusal.of_section(
      section,
      "the shorthand ends before its entry. Write 0 for any section that has no players",
    )

    if dashes.has(token) {
      fail Refusal.of_section(
        section,
        "a dash is in its place, so an entry up to here is missing or extra",
      )
    }

    entries.push(read_entry(section, token))
    at += 1
  }

  if at < tokens.size {
    last = sections.last() else panic("a convention has at least one section")
    fail Refusal.of_section(
      last,
      "it's the last section, but \"{tokens[at..].join(" ")}\" comes after it",
    )
  }

  entries
}

// Splits tidy text at spaces, apart from those inside brackets or just before them.
fn split_entries(text: Str) -> List<Str> {
  claim result.map(token => token.bytes) == tokens_in(text)

  var tokens = List<Str>(), rest = text
  while not rest.is_empty() {
    invariant tokens.map(token => token.bytes) + tokens_in(rest) == tokens_in(text)

    end = token_end(rest)
    tokens.push(rest[..end])
    rest = rest[end..].trim_prefix(" ")
  }

  tokens
}

fn token_end(text: Str) -> Size {
  claim result == token_end_from(text, 0, false)

  var is_in_brackets = false
  for at, byte in text.bytes {
    if byte is '[' | ']' { is_in_brackets = byte == '[' }
    if byte == ' ' and not is_in_brackets and text.get(at + 1) != '[' { return at }
  }

  text.size
}

fn read_entry(section: Str, token: Str) -> Entry {
  claim if succeeds { result.section == section }
  claim if fails Refusal(refused) { blames(refused, section) }
  claim every entry: Entry {
    if is_writable(entry) and entry.section == section and token == entry_text(entry) {
      succeeds and result == entry
    }
  }

  prove every entry: Entry {
    if is_writable(entry) and token == entry_text(entry) { splits_into(token, entry) }
  } by {
    entry_splits_into_chairs(entry)
  }

  (count, rest) = token.cut('[')
  headcount = parse_headcount(section, count.trim())
  details = rest else return Entry { section, headcount, chairs: none }
  (inside, after) = details.cut(']')
  if after is none or inside.has('[') { fail Refusal.of_section(section, "its [ isn't closed") }
  if after is some(extra) and not extra.is_empty() {
    fail Refusal.of_section(section, "\"{extra}\" comes straight after its brackets")
  }

  var chairs = List<WrittenChair>()
  texts = inside.split('.').list()
  for index, text in texts {
    invariant chairs.size == index
    invariant every i in 0..index {
      every chair: WrittenChair {
        if is_writable_chair(section, chair) and texts[i] == chair_text(chair) {
          chairs[i] == chair
        }
      }
    }

    chairs.push(read_chair(section, index + 1, text))
  }

  Entry { section, headcount, chairs }
}

// A number at the front of a chair stands for the section's own instrument.
fn read_chair(section: Str, place: Int, text: Str) -> WrittenChair {
  claim every chair: WrittenChair {
    if is_writable_chair(section, chair) and text == chair_text(chair) {
      succeeds and result == chair
    }
  } by {
    chair_splits_into_words(section, chair)
  }

  var words: List<Text> = text.split('/').map(word => copy word.trim())
  if words.has("") {
    fail Refusal.of_section(section, "chair {place} has a blank in place of an instrument")
  }

  number = words[0].parse_digits(10)
  if number is not none { words[0] = section }
  WrittenChair { number, words }
}

// Writes one line.
pub fn write_entries(convention: Convention, entries: [Entry]) -> Text {
  proved require are_writable(convention, entries)
  claim result == text_of(convention, entries)

  var line = ""
  for index, entry in entries {
    invariant line == tokens_of(convention, entries, index).join(" ")

    if index > 0 {
      line.add(
        if convention.separates(entries[index - 1].section, entry.section) { " - " } else { " " }
      )
    }

    line.add("{entry.headcount}")
    if entry.chairs is some(chairs) { line.add("[{chairs.map(write_chair).join(".")}]") }
  }

  line
}

fn write_chair(chair: WrittenChair) -> Text {
  require chair.words.size > 0
  claim result == chair_text(chair)

  var words = copy chair.words
  if chair.number is some(number) { words[0] = "{number}" }
  words.join("/")
}
