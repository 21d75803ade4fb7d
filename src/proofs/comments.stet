// Why a comment can't swallow a printed doubling unnoticed.
part of chair_comment

// A comment that starts before any comma of a printed chair's line ends with the last doubling.
pub proof fn swallowed_doubling_is_noticed(
  convention: Convention,
  comment: Str,
  before: Str,
  name: Str,
) {
  require convention.instrument(name) is not none
  require comment == before + ", " + name or comment == before + ", doubling " + name
  claim may_hold_doubling(convention, comment)

  prove is_name(name)

  spec last = if comment == before + ", " + name { name.bytes } else { "doubling " + name }
  ends_with_piece(comment, before, " " + last)
  joining.space_is_trimmed(last)
  prove (" " + last).cut('#').0.trim() == last
}

// Whatever commas come earlier, the text after the last one is among the pieces that are tried.
proof fn ends_with_piece(comment: [u8], before: [u8], last: [u8]) {
  require comment == before + "," + last, not last.has(',')
  claim comment.cut(',').1 is some(rest) and rest.parts(',').last() == last
}
