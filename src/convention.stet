// A library's convention: the order of its sections, and the words that it uses for instruments.
import unicode
import ./tidying { tidy_lines }

pub type Convention {
  // Each section's group, in shorthand order. A dash in the shorthand separates two groups.
  groups: Map<Text, Int> = Map(),
  // The instrument that each word stands for. A word is an abbreviation or a full name.
  meanings: Map<Text, Text> = Map(),
  // The abbreviation to write for each instrument that has one.
  abbreviations: Map<Text, Text> = Map(),
}
  // An instrument's full name and its abbreviation both read back as that instrument.
  claim every _, instrument in @meanings { @meanings.get(instrument) == instrument }
  claim every instrument, word in @abbreviations { @meanings.get(word) == instrument }
  // A section's name means the section's own instrument.
  claim every section, _ in @groups { @meanings.get(section) == section }
  // Every word can be written in shorthand and in a list.
  claim every word, _ in @meanings { is_name(word) }

// A name can't be taken for a number, be trimmed, or be split by either format.
pub spec fn is_name(name: [u8]) -> Bool {
  name.size > 0
    and name[0] is not ' ' | '0'..='9'
    and not name.starts_with("\u{feff}")
    and name[name.size - 1] != ' '
    and every byte in name {
      byte >= ' ' and byte is not '[' | ']' | '.' | '/' | ',' | ':' | '#'
    }
}

// Returns the names of the sections, in shorthand order. Each is named after its own instrument.
pub fn Convention.sections(self) -> List<Text> {
  // No section comes twice.
  claim every i in 0..result.size {
    every j in 0..i { result[i] != result[j] }
  }

  @groups.keys()
}

pub fn Convention.count_sections(self) -> Size { @groups.size }

pub fn Convention.has_section(self, name: Str) -> Bool { @groups.has(name) }

// Returns true if a dash belongs between these two neighboring sections.
pub fn Convention.separates(self, section: Str, next: Str) -> Bool {
  @groups.get(section) != @groups.get(next)
}

// Returns the full name of the instrument that a word stands for.
pub fn Convention.instrument(self, word: Str) -> Text? { @meanings.get(word) }

// Returns an instrument's first abbreviation, or its full name if it has none.
pub fn Convention.abbreviation(self, instrument: Str) -> Text {
  @abbreviations.get(instrument) else instrument
}

// These characters have a job in the shorthand, the chair list or the convention file.
const punctuation = "[]./,:=#"

pub type Mistake =
  | no_sections
  | unreadable_line
  | bad_name(Text)
  | repeated_section(Text)
  | two_meanings(word: Text, first: Text, second: Text)

pub fn Mistake.message(self) -> Text {
  match self {
    :no_sections => "there's no line such as \"sections: flute, oboe\""
    :unreadable_line => "expected a line such as \"sections: flute, oboe\" or \"pic = piccolo\""
    :bad_name(name) =>
      "\"{name}\" can't be a name, which starts with a letter and has none of {punctuation}"
    :repeated_section(name) => "the section {name} is listed twice"
    :two_meanings(word, first, second) => "\"{word}\" would mean both {first} and {second}"
  }
}

pub data BadConvention { line_number: Int?, mistake: Mistake }

pub fn parse(text: Str) -> Convention {
  claim if succeeds { result.sections().size > 0 }

  var convention = Convention {}
  for index, line in tidy_lines(text) {
    convention.add_line(line.text, index) catch mistake {
      fail BadConvention { line_number: index + 1, mistake }
    }
  }

  if convention.groups.is_empty() {
    fail BadConvention { line_number: none, mistake: :no_sections }
  }

  convention
}

// Each line of sections is a group of its own, so the line's index serves as the group's number.
fn Convention.add_line(edit self, line: Str, index: Int) {
  if line.is_empty() { return }
  if line.strip_prefix("sections:") is some(names) {
    for name in names.split(',') { @add_section(parse_name(name), index) }
  } else {
    (word, some(instrument)) = line.cut('=') else fail Mistake.unreadable_line
    @add_abbreviation(parse_name(word), parse_name(instrument))
  }
}

fn parse_name(text: Str) -> Text {
  claim if succeeds { is_name(result) }

  name = text.trim()
  starts_with_letter = name.char_list().first() is some(first) and unicode.is_letter(first)
  has_punctuation = punctuation.bytes.any(mark => name.bytes.has(mark))
  if not starts_with_letter
      or has_punctuation
      or name.char_list().any(c => c.is_unsafe_to_print()) {
    fail Mistake.bad_name(name)
  }

  prove every at in 0..name.size { name[at] >= ' ' } by { control_byte_is_unsafe(name, at) }
  name
}

proof fn control_byte_is_unsafe(text: Str, at: Int) {
  require 0 <= at < text.size
  claim if text[at] < ' ' { text.char_list().any(c => c.is_unsafe_to_print()) }

  if text[at] < ' ' { utf8_chars_cut(text, at) }
}

fn Convention.add_section(edit self, name: Str, group: Int) {
  proved require is_name(name)

  if @has_section(name) { fail Mistake.repeated_section(name) }
  @add_instrument(name)
  @groups[name] = group
}

fn Convention.add_instrument(edit self, name: Str) {
  proved require is_name(name)

  @refuse_other_meaning(name, name)
  @meanings[name] = name
}

fn Convention.add_abbreviation(edit self, word: Str, instrument: Str) {
  proved require is_name(word) and is_name(instrument)

  // A word that has a meaning is never given another one.
  claim every known, meaning in old @meanings { @meanings.get(known) == meaning }

  @add_instrument(instrument)
  @refuse_other_meaning(word, instrument)
  @meanings[word] = instrument
  if not @abbreviations.has(instrument) { @abbreviations[instrument] = word }
}

fn Convention.refuse_other_meaning(self, word: Str, instrument: Str) {
  if @meanings.get(word) is some(first) and first != instrument {
    fail Mistake.two_meanings(word, first, instrument)
  }
}
