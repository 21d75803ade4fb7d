// The rule for a comment on a chair's line. `collapse` refuses a list if such a comment may hold a
// doubling, so `--brief` never writes one that does.
part proofs/comments

import ./convention { Convention, is_name }
import ./proofs/joining
import ./tidying { Line }

// A comment such as "Ann, doubling piccolo" could be a remark, or a name that was put in before the
// chair's doublings. Each piece that follows a comma is tried, as far as any #.
pub fn may_hold_doubling(convention: Convention, comment: Str) -> Bool {
  claim if not comment.has(',') { not result }

  (_, some(rest)) = comment.cut(',') else return false
  rest.split(',').any(piece => reads_as_doubling(convention, piece.cut('#').0.trim()))
}

// An instrument's own name may start with "doubling", so the text is tried both ways.
fn reads_as_doubling(convention: Convention, text: Str) -> Bool {
  convention.instrument(text) is not none
    or convention.instrument(text.trim_prefix("doubling ")) is not none
}

// The line is a chair's, and its comment may hold one of the chair's doublings. Of the lines that
// can be read, only a chair's has a dot.
pub spec fn may_lose_doubling(convention: Convention, line: Line) -> Bool {
  line.text.has('.') and may_hold_doubling(convention, line.comment)
}
