// Facts about joined text, which the proofs of both formats use.

pub proof fn starts_with_first(parts: [[u8]], separator: [u8]) {
  require parts.size > 1
  claim parts.join(separator) == parts[0] + separator + parts[1..].join(separator)

  if parts.size > 2 { starts_with_first(parts[..parts.size - 1], separator) }
}

pub proof fn adds_no_byte(parts: [[u8]], separator: [u8], byte: u8) {
  require not separator.has(byte), every part in parts { not part.has(byte) }
  claim not parts.join(separator).has(byte)

  if parts.size > 1 { adds_no_byte(parts[..parts.size - 1], separator, byte) }
}

pub proof fn is_undone_by_split(parts: [[u8]], separator: u8) {
  require parts.size > 0, every part in parts { not part.has(separator) }
  claim parts.join([separator]).parts(separator) == parts

  spec earlier = parts[..parts.size - 1]
  parts_join(earlier.join([separator]), separator, parts[parts.size - 1])
  if parts.size > 1 { is_undone_by_split(earlier, separator) }
}
