// What the tests of several modules share.
import ./convention { Convention }

pub const small_convention = """
  sections: flute, oboe
  sections: horn, tuba
  fl = flute
  pic = piccolo
  picc = piccolo
  afl = alto flute
  Eh = English horn
  """

pub fn small() -> Convention {
  convention.parse(small_convention) catch _ { panic("the sample convention is valid") }
}
