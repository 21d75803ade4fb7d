// A concert's programme, which has a line for each work:
//
//     Dvořák: Carnival: 3[1.2.pic] 3[1.2.Eh] 2 2 - 4 2 3 1
import unicode
import ./convention { Convention }
import ./refusal { Fault, Refusal, Source }
import ./seating { Section }
import ./shorthand
import ./tidying { Line, tidy_lines }

pub data Work { title: Text, sections: List<Section> }

pub spec fn has_no_controls(title: Str) -> Bool {
  every char in title.char_list() { unicode.category(char) is not :control }
}

// Joining files or pasting can put invisible characters at the start of a line, where they'd hide a
// # or a repeated title.
fn lines_of(text: Str) -> List<Line> { tidy_lines(text, skip_invisible: true) }

spec fn written(lines: [Line]) -> [Line] { lines.filter(line => line.text.size > 0) }

// The work has the line's title, and the sections that `expand` finds in its shorthand.
spec fn states(convention: Convention, line: Str, work: Work) -> Bool {
  line.cut_last(':') is (title, some(entries))
    and work.title == title.trim()
    and shorthand.read(convention, entries) returns sections
    and work.sections == sections
}

// For a refused line that a comment may have cut short, as in "Symphony #5: 2 2 - 2 0".
const comment_hint = `a # after a space starts a comment, so write "No. 5" and not "#5"`

// Reads every line, so that one run reports all that need mending.
pub fn read(convention: Convention, text: Str) -> List<Work> fails Refusal {
  // No line is passed over unless it's blank or a comment.
  spec lines = written(lines_of(text))
  claim if succeeds {
    result.size == lines.size > 0
      and every i in 0..lines.size { states(convention, lines[i].text, result[i]) }
  }

  // Each work has a title of its own.
  claim if succeeds {
    every i in 0..result.size {
      result[i].title.size > 0 and every j in 0..i { result[i].title != result[j].title }
    }
  }

  claim if succeeds {
    every work in result {
      has_no_controls(work.title) and seating.is_orchestra(convention, work.sections)
    }
  }

  claim if fails Refusal(refused) { refused.faults.size > 0 }

  var works = List<Work>(), faults = List<Fault>(), title_lines = Map<Text, Int>()
  for index, line in lines_of(text) {
    spec done = written(lines_of(text)[..index])

    invariant if faults.is_empty() {
      works.size == done.size
        and every i in 0..done.size { states(convention, done[i].text, works[i]) }
    }

    invariant every work in works { title_lines.has(work.title) }

    if line.text.is_empty() { continue }
    work = read_work(convention, index + 1, line.text, edit title_lines) catch refused {
      faults.append(refused.faults)
      if line.comment.bytes.first() is some('0'..='9') {
        faults.push(Fault { source: :line(index + 1), reason: comment_hint })
      }

      continue
    }

    works.push(work)
  }

  if not faults.is_empty() { fail Refusal { faults } }
  if works.is_empty() {
    fail Refusal { faults: [Fault { reason: "the programme has no works" }] }
  }

  works
}

// The title is added to `title_lines` even if the shorthand is faulty.
fn read_work(
  convention: Convention,
  line_number: Int,
  line: Str,
  edit title_lines: Map<Text, Int>,
) -> Work fails Refusal {
  claim if succeeds {
    states(convention, line, result)
      and has_no_controls(result.title)
      and seating.is_orchestra(convention, result.sections)
  }

  claim if fails Refusal(refused) { refused.faults.size > 0 }

  (before, some(entries)) = line.cut_last(':')
    else fail Refusal.of_line(line_number, "expected a title, a colon and the work's shorthand")

  title = before.trim()
  if title.is_empty() { fail Refusal.of_line(line_number, "the work has no title") }
  if title_holds_shorthand(convention, title) {
    fail Refusal.of_line(
      line_number,
      "the title holds shorthand, but each work needs a line of its own",
    )
  }

  if title.char_list().any(char => unicode.category(char) is :control) {
    fail Refusal.of_line(line_number, "the title has a control character")
  }

  if title_lines.get(title) is some(earlier) {
    fail Refusal.of_line(line_number, "\"{title}\" is already the title of line {earlier}")
  }

  title_lines[title] = line_number
  Work { title, sections: read_shorthand(convention, :work(line_number, title), entries) }
}

// Reads shorthand as `expand` does, and has each fault say where the shorthand came from.
pub fn read_shorthand(convention: Convention, source: Source, text: Str) -> List<Section>
    fails Refusal {
  shorthand.read(convention, text) catch refused {
    var faults = refused.faults
    for edit fault in faults { fault.source = source }
    fail Refusal { faults }
  }
}

// Returns true if any colon in a tidy title is followed by a run of headcounts, one for each
// section. That's what's left when two works' lines are run together.
//
// Brackets may hold anything, even a colon that starts a run of its own, so many runs can be inside
// brackets at once. Following each in turn would be slow on a title with very many colons. But they
// all go on from the same ], and so gain the same headcounts from there. If any of them gets
// enough, the longest does, so that's the only one to keep.
fn title_holds_shorthand(convention: Convention, title: Str) -> Bool {
  enough = convention.count_sections()
  var longest_in_brackets = 0
  for at, byte in title.bytes {
    earlier = match byte {
      ':' => 0
      ']' if longest_in_brackets > 0 => replace(edit longest_in_brackets, 0)
      else => continue
    }

    run = follow_run(title[at + 1..], earlier, enough)
    if run.length >= enough { return true }
    if run.opens_brackets { longest_in_brackets = max(longest_in_brackets, run.length) }
  }

  false
}

// Headcounts in a row. If the last one opens brackets, the run may go on after they close.
data Run { length: Int, opens_brackets: Bool = false }

// Adds the headcounts at the start of the text to a run that has `earlier` ones, until it has
// enough.
fn follow_run(text: Str, earlier: Int, enough: Size) -> Run {
  var run = Run { length: earlier }, rest = text
  while run.length < enough {
    rest = after_headcount(rest, is_first: run.length == 0) else break
    run = Run { length: run.length + 1, opens_brackets: rest.trim_prefix(" ").starts_with("[") }
  }

  run
}

const digits = ascii_set("0123456789")

// Returns what follows the next headcount's digits, or none if something else comes first. Any but
// the first headcount needs a space before it, or a dash between spaces.
fn after_headcount(text: Str, is_first: Bool) -> Str? {
  var rest = text.trim_prefix(" ")
  if not is_first {
    if not text.starts_with(" ") { return none }
    for dash in shorthand.dashes {
      if rest.strip_prefix(dash)?.strip_prefix(" ") is some(after) {
        rest = after
        break
      }
    }
  }

  end = rest.skip(0, digits)
  if end > 0 { rest[end..] } else { none }
}
