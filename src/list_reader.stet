// Reads a chair list, which a user may have edited since it was printed.
part proofs/list_lines, proofs/whole_list, proofs/list_text

import ./chair_comment { may_hold_doubling, may_lose_doubling }
import ./chair_list {
  chair_line, chair_text, chairs_text, heading_line, instruments_text, lines_of, players_text,
  section_lines, section_text, text_of, total_line,
}
import ./convention { Convention, is_name }
import ./list_writer { players }
import ./proofs/joining
import ./refusal { Refusal, Source }
import ./seating {
  Chair, Entry, Section, WrittenChair, count_players, describes, is_digits, is_orchestra, is_sound,
  parse_headcount,
}
import ./tidying { Line, tidy_lines }

// The total is kept as its digits, since it can be larger than any one number that can be read.
data Total { line_number: Int, digits: Text }

// A heading's headcount, and the chairs on the lines below it.
data Listed { headcount: Size, chairs: List<WrittenChair> = [] }

// What has been read so far. `current` is the section of the latest heading.
type Reading { sections: Map<Text, Listed> = Map(), current: Text? = none, total: Total? = none }
  claim if @current is some(section) { @sections.has(section) }

spec fn states_total(line: [u8], digits: [u8]) -> Bool {
  digits.size > 0
    and (every byte in digits { '0' <= byte <= '9' })
    and (line == digits + " players in all"
      or line == digits + " player in all"
      or line == digits + " in all")
}

// If any line states a total, its value is the sum of the headcounts.
spec fn has_right_total(text: Str, sections: [Section]) -> Bool {
  every line in tidy_lines(text) {
    every digits: Text {
      if states_total(line.text, digits) {
        value_of_digits(digits, 10) == sections.sum(section => section.headcount)
      }
    }
  }
}

// The text is this orchestra's list, once each line is tidied, and its comments are only remarks.
pub spec fn lists(convention: Convention, text: Str, sections: [Section]) -> Bool {
  lines = tidy_lines(text)
  is_orchestra(convention, sections)
    and lines.size == lines_of(sections).size
    and every i in 0..lines.size {
      lines[i].text == lines_of(sections)[i] and not may_lose_doubling(convention, lines[i])
    }
}

// Returns the checked sections in the convention's order, whatever their order in the list.
pub fn read(convention: Convention, text: Str) -> List<Section> {
  claim if succeeds { is_orchestra(convention, result) }

  // No chair's comment may hold a doubling.
  claim if succeeds {
    every line in tidy_lines(text) { not may_lose_doubling(convention, line) }
  }

  // A list that's otherwise right is accepted exactly when any total that it states is right too.
  claim if succeeds { has_right_total(text, result) }
  claim if read_lines(convention, text) returns found
      and found.entries(convention) returns entries
      and seating.check_entries(convention, entries) returns checked {
    succeeds == has_right_total(text, checked)
  }

  // A written list reads back with the same chairs.
  claim every written: List<Section> {
    if lists(convention, text, written) { succeeds and seating.have_same_chairs(result, written) }
  }

  reading = read_lines(convention, text)

  // The sections are checked before the total, since they say better where a fault is.
  sections = seating.check_entries(convention, reading.entries(convention))
  counted = count_players(sections)
  if reading.total is some(total) and without_leading_zeros(total.digits) != "{counted}" {
    fail Refusal.of_line(
      total.line_number,
      "the total is {total.digits}, but the sections have {players(counted)}",
    )
  }

  sections
}

fn read_lines(convention: Convention, text: Str) -> Reading {
  claim if succeeds {
    every line in tidy_lines(text) { not may_lose_doubling(convention, line) }
  }

  claim if succeeds {
    every line in tidy_lines(text) {
      every digits: Text {
        if states_total(line.text, digits) { result.total?.digits == digits }
      }
    }
  }

  claim if succeeds and result.total is some(total) {
    any line in tidy_lines(text) { states_total(line.text, total.digits) }
  }

  claim every written: List<Section> {
    if lists(convention, text, written) { succeeds and has_read_all(result, written) }
  }

  var reading = Reading {}
  lines = tidy_lines(text)
  for index, line in lines {
    // Reading would have stopped at a comment that may hold a doubling.
    invariant every i in 0..index { not may_lose_doubling(convention, lines[i]) }

    // A total is never replaced, since nothing can follow it.
    invariant every i in 0..index {
      every digits: Text {
        if states_total(lines[i].text, digits) { reading.total?.digits == digits }
      }
    }

    invariant every written: List<Section> {
      if lists(convention, text, written) { has_read(reading, written, index) }
    }

    spec before = reading
    prove every written: List<Section> {
      if lists(convention, text, written) {
        is_expected(convention, before, written, index, line.text)
      }
    } by {
      next_line_is_expected(convention, before, written, index)
    }

    reading.add_line(convention, index + 1, line)
    prove every written: List<Section> {
      if lists(convention, text, written) { has_read(reading, written, index + 1) }
    } by {
      reading_goes_on(convention, before, reading, written, index)
    }
  }

  prove every written: List<Section> {
    if lists(convention, text, written) { has_read_all(reading, written) }
  } by {
    reading_ends(reading, written)
  }

  reading
}

fn Reading.entries(self, convention: Convention) -> List<Entry> {
  claim if succeeds { result.map(entry => entry.section) == convention.sections() }
  claim every written: List<Section> {
    if is_orchestra(convention, written) and has_read_all(self, written) {
      succeeds and every i in 0..written.size {
        is_sound(convention, result[i]) and describes(convention, result[i], written[i])
      }
    }
  }

  convention.sections().map(section => @entry(section))
}

fn Reading.entry(self, section: Str) -> Entry {
  listed = @sections.get(section) else fail Refusal.of_section(
    section,
    "it isn't in the list. Write \"{section}: 0 players\" if it has none",
  )

  Entry { section, headcount: listed.headcount, chairs: listed.chairs }
}

fn Reading.add_line(edit self, convention: Convention, line_number: Int, line: Line) {
  claim if old @total is not none { @total == old @total }
  claim if old @total is none and @total is some(total) { states_total(line.text, total.digits) }
  claim every digits: Text {
    if succeeds and states_total(line.text, digits) { @total?.digits == digits }
  }

  claim if may_lose_doubling(convention, line) { fails }

  // A refusal names the section that the line is under, or the one that it tries to begin, or else
  // the line itself.
  claim if fails Refusal(refused) {
    refused.faults is [fault]
      and if fault.section is some(section) {
        section == old @current
          or (line.text.cut(':') is (name, some(_)) and name.size > 0 and section == name.trim())
      } else {
        fault.source == Source.line(line_number)
      }
  }

  // A heading is refused if its section is unknown, or has had one already.
  claim every section: Section {
    if succeeds and splits_as_heading(line.text, section) {
      convention.has_section(section.name) and not (old @sections).has(section.name)
    }
  }

  // Each kind of line that's written is accepted in its place, and adds just what it says.
  spec is_open = old @total is none
  claim if line.text.is_empty() { succeeds and identical(self, old self) }
  claim every digits: Text {
    if is_open and states_total(line.text, digits) {
      succeeds and identical(self, Reading { ..old self, total: @total })
    }
  }

  claim every section: Section {
    if is_open
        and splits_as_heading(line.text, section)
        and convention.has_section(section.name)
        and not (old @sections).has(section.name) {
      succeeds and adds_heading(old self, self, section)
    }
  }

  claim every place: Int {
    every chair: Chair {
      if is_open
          and splits_as_chair(line.text, place, chair)
          and not may_lose_doubling(convention, line)
          and old @current is some(name) {
        succeeds and adds_chair(old self, self, name, place, chair)
      }
    }
  }

  if line.text.is_empty() { return }
  if @total is not none {
    fail Refusal.of_line(line_number, "nothing can follow the total")
  }

  if read_total(line.text) is some(digits) {
    @total = Total { line_number, digits }
  } else if cut_heading(line.text) is some((name, count)) {
    @add_heading(convention, name, count)
  } else {
    section = @current
      else fail Refusal.of_line(line_number, "expected a heading such as \"flute: 2 players\"")

    chair = read_chair(line.text) else fail Refusal.of_section(
      section,
      "line {line_number}, \"{line.text}\", isn't a chair such as \"3. flute, doubling piccolo\"",
    )

    if may_hold_doubling(convention, line.comment) {
      fail Refusal.of_section(
        section,
        "line {line_number} may have a doubling in its comment, but a comment goes after all the doublings",
      )
    }

    @sections[section].chairs.push(chair)
  }
}

// Returns a heading's name and count, from either side of its colon. A name is never empty, and
// never starts with a digit, so a line such as "1. flute: Ann" is left to be refused as a chair.
fn cut_heading(line: Str) -> (Str, Str)? {
  if line.get(0) is some('0'..='9' | ':') { return none }
  (name, count) = line.cut(':')
  (name.trim(), (try count).trim())
}

fn Reading.add_heading(edit self, convention: Convention, section: Str, count: Str) {
  if not convention.has_section(section) {
    fail Refusal.of_section(section, "it isn't a section in the convention")
  }

  if @sections.has(section) { fail Refusal.of_section(section, "it's listed twice") }
  @sections[section] = Listed { headcount: parse_headcount(section, without_noun(count)) }
  @current = section
}

fn read_total(line: Str) -> Str? {
  claim every digits: Text { (result == digits) == states_total(line, digits) }
  claim if line.has('.') or line.has(':') { result is none }

  digits = without_noun(try line.strip_suffix(" in all"))
  if is_digits(digits) { digits } else { none }
}

// The last digit always stays, so "00" gives "0".
fn without_leading_zeros(digits: Str) -> Str {
  claim if is_digits(digits) { result == signed_decimal(value_of_digits(digits, 10)) }

  var rest = digits
  while rest.size > 1 and rest[0] == '0' {
    invariant value_of_digits(rest, 10) == value_of_digits(digits, 10)

    proof leading_zero_adds_nothing(rest)
    rest = rest[1..]
  }

  proof one_decimal(rest)
  rest
}

proof fn leading_zero_adds_nothing(digits: [u8]) {
  require digits.size > 0, digits[0] == '0'
  claim value_of_digits(digits[1..], 10) == value_of_digits(digits, 10)

  if digits.size > 1 { leading_zero_adds_nothing(digits[..digits.size - 1]) }
}

fn without_noun(count: Str) -> Str {
  claim every headcount: Size {
    if count == players_text(headcount) { result == signed_decimal(headcount) }
  }

  count.strip_suffix(" players") else count.strip_suffix(" player") else count
}

fn read_chair(line: Str) -> WrittenChair? {
  claim every place: Int {
    every chair: Chair {
      if splits_as_chair(line, place, chair) {
        result == WrittenChair { number: place, words: chair.instruments }
      }
    }
  }

  (digits, rest) = line.cut('.')
  number = try digits.parse_digits(10)
  var words: List<Text> = (try rest).split(',').map(word => copy word.trim())
  if words.size > 1 { words[1] = try words[1].strip_prefix("doubling ") }
  if words.has("") { return none }
  WrittenChair { number, words }
}
