// Facts about joined text, which the proofs of several modules use.

pub proof fn adds_no_byte(parts: [[u8]], separator: [u8], byte: u8) {
  require not separator.has(byte), every part in parts { not part.has(byte) }
  claim not parts.join(separator).has(byte)

  if parts.size > 1 { adds_no_byte(parts[..parts.size - 1], separator, byte) }
}

pub proof fn is_undone_by_split(parts: [[u8]], separator: u8) {
  require parts.size > 0, every part in parts { not part.has(separator) }
  claim parts.join([separator]).parts(separator) == parts

  if parts.size > 1 { is_undone_by_split(parts[..parts.size - 1], separator) }
}

pub proof fn space_is_trimmed(text: [u8]) {
  require text.size > 0, text[0] > ' ', text[text.size - 1] > ' '
  claim (" " + text).trim() == text
}
