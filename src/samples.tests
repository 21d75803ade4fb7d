// What the tests of several modules share.
import unicode
import ./convention { Convention }

pub const small_convention = """
  sections: flute, oboe
  sections: horn, tuba
  fl = flute
  pic = piccolo
  picc = piccolo
  afl = alto flute
  Eh = English horn
  """

pub fn small() -> Convention {
  convention.parse(small_convention) catch _ { panic("the sample convention is valid") }
}

// A list under the small convention.
pub const sample_list = """
  flute: 3 players
    1. flute
    2. flute
    3. flute, doubling piccolo
  oboe: 2 players
    1. oboe
    2. English horn, doubling oboe, alto flute
  horn: 1 player
    1. horn
  tuba: 0 players

  6 players in all

  """

pub const hiring_convention = """
  sections: flute, oboe
  sections: horn
  pic = piccolo
  picc = piccolo
  afl = alto flute
  Eh = English horn
  Wtb = Wagner tuba
  """

pub const hiring_list = """
  flute: 3 players
    1. flute
    2. flute
    3. flute, doubling piccolo
  oboe: 2 players
    1. oboe
    2. oboe
  horn: 1 player
    1. horn

  6 players in all

  """

pub fn solo() -> Convention {
  convention.parse("sections: flute\npic = piccolo") catch _ {
    panic("the sample convention is valid")
  }
}

// Everything that Unicode says must end a line.
pub table LineEnd     | text: Str {
  line_feed           | "\n"
  windows             | "\r\n"
  carriage_return     | "\r"
  vertical_tab        | "\u{b}"
  form_feed           | "\u{c}"
  next_line           | "\u{85}"
  line_separator      | "\u{2028}"
  paragraph_separator | "\u{2029}"
}

// Every character that Unicode has assigned, apart from those for private use.
pub fn assigned_chars() -> List<Char> {
  var chars = List<Char>()
  for code in 0..=0x10ffff {
    char = Char.of(u32(code)) else continue
    if unicode.category(char) is not :unassigned | :private_use { chars.push(char) }
  }

  chars
}

// Every visible ASCII character, and some others that a librarian might type in a name.
pub fn marks() -> List<Char> {
  List.filled_by(94, i => Char(u8(33 + i))) + "♯♭＃’é笛\u{301}".char_list()
}

// Returns the text with other lines in the place of those that have these numbers.
pub fn edited(text: Str, edits: [(Int, Str)]) -> Text {
  var lines = text.lines().map(line => "{line}\n")
  for (line_number, line) in edits { lines[line_number - 1] = "{line}\n" }
  lines.join("")
}
