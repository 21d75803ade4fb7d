// The rules that both directions share. Shorthand and chair lists are each read into entries, and
// only an entry that passes `check_entry` becomes a Section, which is what gets printed.
import ./convention { Convention, is_name }
import ./refusal { Fault, Refusal, blames }

// A chair as it was written, before any checks. The first word is the player's main instrument, and
// the rest are doublings. A chair that's written without a number has none.
pub data WrittenChair { number: Int?, words: List<Text> }

// A section as it was written. It has no list of chairs if it's a bare headcount.
pub data Entry { section: Text, headcount: Size, chairs: List<WrittenChair>? }

// One player's seat. The first instrument is the main one, and the rest are doublings.
pub data Chair { instruments: List<Text> } where instruments.size > 0

pub type Section {
  pub readonly name: Text,
  pub readonly headcount: Size,
  // A bare headcount stores no chairs, so that a huge one takes no memory.
  spelled_out: List<Chair>?,
}
  // There's exactly one chair for each player.
  claim if @spelled_out is some(chairs) { chairs.size == @headcount }

// Returns the chair at an index, which counts from 0.
pub fn Section.chair(self, index: Int) -> Chair {
  require 0 <= index < @headcount

  if @spelled_out is some(chairs) { chairs[index] } else { Chair { instruments: [@name] } }
}

pub fn is_digits(text: Str) -> Bool {
  not text.is_empty() and text.bytes.all(byte => byte.is_digit())
}

pub fn parse_headcount(section: Str, text: Str) -> Size {
  claim every headcount: Size {
    if text == signed_decimal(headcount) { succeeds and result == headcount }
  }

  if text.is_empty() { fail Refusal.of_section(section, "it has no headcount") }
  if not is_digits(text) {
    fail Refusal.of_section(section, "expected a headcount in plain digits, but found \"{text}\"")
  }

  if text.parse_digits(10) is some(number) and Size.of(number) is some(headcount) {
    return headcount
  }

  fail Refusal.of_section(section, "the headcount {text} is too large to count")
}

// A chair leaves nothing to be guessed if any number that it has is its place, and it has one or
// more instruments, all known and all different.
spec fn is_clear(convention: Convention, place: Int, chair: WrittenChair) -> Bool {
  (chair.number is none or chair.number == place)
    and chair.words.size > 0
    and (every word in chair.words { convention.instrument(word) is not none })
    and every i in 0..chair.words.size {
      every j in 0..i {
        convention.instrument(chair.words[i]) != convention.instrument(chair.words[j])
      }
    }
}

pub spec fn is_sound(convention: Convention, entry: Entry) -> Bool {
  chairs = entry.chairs else return true
  chairs.size == entry.headcount
    and every i in 0..chairs.size { is_clear(convention, i + 1, chairs[i]) }
}

// The chair has just the instruments that were written for it, in the same order.
spec fn spells(convention: Convention, written: WrittenChair, chair: Chair) -> Bool {
  written.words.size == chair.instruments.size and every i in 0..written.words.size {
    convention.instrument(written.words[i]) == chair.instruments[i]
  }
}

// The section has just the players that the entry asks for, each on the chair that it gives them.
pub spec fn describes(convention: Convention, entry: Entry, section: Section) -> Bool {
  section.name == entry.section
    and section.headcount == entry.headcount
    and if entry.chairs is some(written) {
      written.size == section.headcount
        and every i in 0..written.size { spells(convention, written[i], section.chair(i)) }
    } else {
      every i in 0..section.headcount { section.chair(i).instruments == [entry.section] }
    }
}

// The chair's instruments are all different, and each has its full name from the convention.
spec fn is_known_chair(convention: Convention, chair: Chair) -> Bool {
  (every name in chair.instruments { convention.instrument(name) == name })
    and every i in 0..chair.instruments.size {
      every j in 0..i { chair.instruments[i] != chair.instruments[j] }
    }
}

pub spec fn has_known_chairs(convention: Convention, section: Section) -> Bool {
  chairs = section.spelled_out else return true
  every i in 0..chairs.size { is_known_chair(convention, chairs[i]) }
}

// In shorthand, a chair's number takes the place of its first word, so that has to be the section's
// name.
pub spec fn is_writable_chair(section: Str, chair: WrittenChair) -> Bool {
  chair.words.size > 0
    and (every word in chair.words { is_name(word) })
    and if chair.number is some(number) { number >= 0 and chair.words[0] == section } else { true }
}

pub spec fn is_writable(entry: Entry) -> Bool {
  chairs = entry.chairs else return true
  chairs.size > 0 and every chair in chairs { is_writable_chair(entry.section, chair) }
}

// There's a section for each of the convention's, in its order, and all their chairs are known.
pub spec fn is_orchestra(convention: Convention, sections: [Section]) -> Bool {
  sections.map(section => section.name) == convention.sections()
    and every section in sections { has_known_chairs(convention, section) }
}

// Both have the same sections and players, and the same instruments on each chair.
pub spec fn have_same_chairs(first: [Section], second: [Section]) -> Bool {
  first.size == second.size and every i in 0..first.size {
    first[i].name == second[i].name
      and first[i].headcount == second[i].headcount
      and every place in 0..first[i].headcount { first[i].chair(place) == second[i].chair(place) }
  }
}

pub proof fn orchestra_has_names(convention: Convention, sections: [Section], index: Int) {
  require is_orchestra(convention, sections), 0 <= index < sections.size

  spec section = sections[index]
  claim convention.has_section(section.name) and is_name(section.name)
  claim every place in 0..section.headcount {
    is_known_chair(convention, section.chair(place))
      and every name in section.chair(place).instruments { is_name(name) }
  }
}

spec fn sections_at_fault(convention: Convention, entries: [Entry]) -> [Text?] {
  entries.filter(entry => not is_sound(convention, entry)).map(entry => some(entry.section))
}

// Checks every entry, so that one run reports all the sections that need mending.
pub fn check_entries(convention: Convention, entries: [Entry]) -> List<Section> fails Refusal {
  claim succeeds == every entry in entries { is_sound(convention, entry) }
  claim if succeeds {
    result.size == entries.size
      and every i in 0..entries.size { describes(convention, entries[i], result[i]) }
  }

  claim if succeeds {
    every section in result { has_known_chairs(convention, section) }
  }

  // The refusal names each section that's at fault, in order, and no other.
  claim if fails Refusal(refused) {
    refused.faults.map(fault => fault.section) == sections_at_fault(convention, entries)
  }

  var sections = List<Section>(), faults = List<Fault>()
  for index, entry in entries {
    invariant faults.map(fault => fault.section) == sections_at_fault(convention, entries[..index])
    invariant if faults.is_empty() {
      sections.size == index
        and every i in 0..index { describes(convention, entries[i], sections[i]) }
    }

    section = check_entry(convention, entry) catch refused {
      faults.append(refused.faults)
      continue
    }

    sections.push(section)
  }

  if not faults.is_empty() { fail Refusal { faults } }
  sections
}

pub fn check_entry(convention: Convention, entry: Entry) -> Section {
  claim succeeds == is_sound(convention, entry)
  claim if succeeds { describes(convention, entry, result) }
  claim if succeeds { has_known_chairs(convention, result) }
  claim if fails Refusal(refused) { blames(refused, entry.section) }

  name = entry.section
  headcount = entry.headcount
  written = entry.chairs else return Section { name, headcount, spelled_out: none }
  if written.size != headcount {
    listed = written.size.with_noun("chair is", "chairs are")
    fail Refusal.of_section(name, "the headcount is {headcount}, but {listed} listed")
  }

  var chairs = List<Chair>()
  for index, chair in written {
    invariant chairs.size == index
    invariant every i in 0..index { spells(convention, written[i], chairs[i]) }

    chairs.push(check_chair(convention, name, index + 1, chair))
  }

  Section { name, headcount, spelled_out: chairs }
}

fn check_chair(convention: Convention, section: Str, place: Int, chair: WrittenChair) -> Chair {
  claim succeeds == is_clear(convention, place, chair)
  claim if succeeds { spells(convention, chair, result) }
  claim if succeeds { is_known_chair(convention, result) }

  if chair.number is some(number) and number != place {
    fail Refusal.of_section(
      section,
      "chair {place} is numbered {number}, but chairs count up from 1",
    )
  }

  if chair.words.is_empty() { fail Refusal.of_section(section, "chair {place} is empty") }
  var instruments = List<Text>()
  for word in chair.words {
    instrument = convention.instrument(word) else fail Refusal.of_section(
      section,
      "chair {place} has \"{word}\", which isn't in the convention",
    )
    if instruments.has(instrument) {
      fail Refusal.of_section(section, "chair {place} has {instrument} twice")
    }

    instruments.push(instrument)
  }

  Chair { instruments }
}

pub fn abbreviate_all(convention: Convention, sections: [Section]) -> List<Entry> {
  proved require every section in sections { has_known_chairs(convention, section) }
  claim result.size == sections.size
  claim result.map(entry => entry.section) == sections.map(section => section.name)
  claim every entry in result { is_writable(entry) }
  claim every i in 0..sections.size {
    is_sound(convention, result[i]) and describes(convention, result[i], sections[i])
  }

  sections.map(section => abbreviate(convention, section))
}

// Returns a section's shortest entry, which is a bare headcount unless a chair needs spelling out.
fn abbreviate(convention: Convention, section: Section) -> Entry {
  proved require has_known_chairs(convention, section)
  claim is_sound(convention, result) and describes(convention, result, section)
  claim is_writable(result)

  name = section.name
  headcount = section.headcount
  if section.spelled_out is some(chairs) and chairs.any(chair => chair.instruments != [name]) {
    var written = List<WrittenChair>()
    for index, chair in chairs {
      invariant written.size == index

      written.push(abbreviate_chair(convention, name, index + 1, chair))
    }

    return Entry { section: name, headcount, chairs: written }
  }

  Entry { section: name, headcount, chairs: none }
}

// A chair is numbered only if its main instrument is the section's own.
fn abbreviate_chair(
  convention: Convention,
  section: Str,
  place: Int,
  chair: Chair,
) -> WrittenChair {
  proved require is_known_chair(convention, chair)
  claim is_clear(convention, place, result) and spells(convention, result, chair)
  claim if place > 0 { is_writable_chair(section, result) }

  var words = chair.instruments.map(instrument => convention.abbreviation(instrument))
  if chair.instruments[0] != section { return WrittenChair { number: none, words } }
  words[0] = section
  WrittenChair { number: place, words }
}

pub fn count_players(sections: [Section]) -> i128 {
  claim result == sections.sum(section => section.headcount)

  var total: i128 = 0
  for section in sections { total += i128(section.headcount) }
  total
}
