// Every text is tidied before it's read, so that what can't be seen on the page makes no
// difference.
import unicode

// Evens out runs of spaces, and how an accent was typed.
pub fn tidy(text: Str) -> Text { unicode.nfc(unicode.words(text).join(" ")) }

// Some editors start a file with this mark, which isn't part of what the user wrote.
pub fn without_byte_order_mark(file_text: Str) -> Str { file_text.trim_prefix("\u{feff}") }

// A line's text, and what follows the # of its comment, if it has one.
pub data Line { text: Text, comment: Text = "" }

// Returns each line of a file, tidied and parted from its comment. With `skip_invisible`, any mix
// of spaces and invisible characters at the start of a line is dropped first.
pub fn tidy_lines(file_text: Str, skip_invisible: Bool = false) -> List<Line> {
  // `lines()` won't do here, since it would drop a second byte-order mark.
  even_line_ends(without_byte_order_mark(file_text))
    .trim_suffix("\n")
    .split('\n')
    .map(line => tidy_line(if skip_invisible { from_first_visible(line) } else { line }))
}

// What Unicode counts as the end of a line, besides LF. CR LF has to come before CR.
const line_ends: List<Text> = ["\r\n", "\r", "\u{b}", "\u{c}", "\u{85}", "\u{2028}", "\u{2029}"]

// Turns every kind of line break into LF.
fn even_line_ends(text: Str) -> Text {
  var evened: Text = text
  for end in line_ends { evened = evened.replace(end, "\n") }
  evened
}

fn from_first_visible(line: Str) -> Str {
  unicode.split_prefix_where(line, char => char.is_space() or unicode.is_default_ignorable(char)).1
}

// A comment runs from a # that starts a word to the end of the line. A # that's attached to a word
// may be a sharp, as in "horn in F#", so it stays in the text.
fn tidy_line(line: Str) -> Line {
  tidied = tidy(line)
  if tidied.strip_prefix("#") is some(comment) { return Line { text: "", comment } }
  (text, comment) = tidied.cut_text(" #")
  Line { text, comment: comment else "" }
}
