// What the tests of several modules share.
import unicode
import ./convention { Convention }

pub const small_convention = """
  sections: flute, oboe
  sections: horn, tuba
  fl = flute
  pic = piccolo
  picc = piccolo
  afl = alto flute
  Eh = English horn
  """

pub fn small() -> Convention {
  convention.parse(small_convention) catch _ { panic("the sample convention is valid") }
}

pub const hiring_convention = """
  sections: flute, oboe
  sections: horn
  pic = piccolo
  afl = alto flute
  Eh = English horn
  Wtb = Wagner tuba
  """

pub fn solo() -> Convention {
  convention.parse("sections: flute\npic = piccolo") catch _ {
    panic("the sample convention is valid")
  }
}

// Everything that Unicode says must end a line.
pub table LineEnd     | text: Str {
  line_feed           | "\n"
  windows             | "\r\n"
  carriage_return     | "\r"
  vertical_tab        | "\u{b}"
  form_feed           | "\u{c}"
  next_line           | "\u{85}"
  line_separator      | "\u{2028}"
  paragraph_separator | "\u{2029}"
}

// Every character that Unicode has assigned, apart from those for private use.
pub fn assigned_chars() -> List<Char> {
  var chars = List<Char>()
  for code in 0..=0x10ffff {
    char = Char.of(u32(code)) else continue
    if unicode.category(char) is not :unassigned | :private_use { chars.push(char) }
  }

  chars
}
