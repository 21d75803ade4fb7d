// The players that a whole concert needs. Chairs are matched by their section and place alone.
// - `at` is a section's index in the convention, and `index` is a chair's in its section.
// - Chairs are worked out one at a time, so that a huge headcount takes no memory.
import ./convention { Convention }
import ./programme { Work }
import ./refusal { Fault, Refusal }
import ./seating { Chair, Section }
import ./shorthand

pub type Concert {
  pub readonly names: List<Text>,  // of the sections
  pub readonly works: List<Work>,
  pub readonly staff: List<Section>?,
}
  // Every work has the same sections, in the same order, and so does the staff.
  claim every work in @works { work.sections.map(section => section.name) == @names }
  claim if @staff is some(staff) { staff.map(section => section.name) == @names }
  // Titles are printed as they are, so none may have a control character.
  claim every work in @works { programme.has_no_controls(work.title) }
  // A title names just one work.
  claim every i in 0..@works.size {
    every j in 0..i { @works[i].title != @works[j].title }
  }

// Reports the staff's faults and then the programme's, all in one run.
pub fn read(convention: Convention, text: Str, staff_text: Text? = none) -> Concert fails Refusal {
  // The works are the programme's, whatever the staff, and any fault in either refuses the concert.
  claim if succeeds {
    programme.read(convention, text) returns works and result.works == works
  }

  claim if succeeds { result.names == convention.sections() }
  claim if staff_text is some(typed) {
    succeeds
        == (programme.read(convention, text) succeeds
          and shorthand.read(convention, typed) succeeds)
      and if succeeds { result.staff == shorthand.read(convention, typed) }
  } else {
    succeeds == (programme.read(convention, text) succeeds) and if succeeds { result.staff is none }
  }

  var faults = List<Fault>()
  staff = read_staff(convention, staff_text) catch refused {
    faults = refused.faults
    none
  }

  works = programme.read(convention, text) catch refused {
    fail Refusal { faults: faults + refused.faults }
  }

  if not faults.is_empty() { fail Refusal { faults } }
  Concert { names: convention.sections(), works, staff }
}

fn read_staff(convention: Convention, text: Text?) -> List<Section>? {
  programme.read_shorthand(convention, :staff, try text)
}

// The section has a chair at this index, and that chair has the instrument.
spec fn plays(section: Section, index: Int, instrument: Text) -> Bool {
  0 <= index < section.headcount and section.chair(index).instruments.has(instrument)
}

pub fn Concert.headcount(self, at: Int) -> Size {
  require 0 <= at < @names.size

  // Every work's chairs are there, and no chair that no work asks for.
  claim every work in @works { work.sections[at].headcount <= result }
  claim result == 0 or any work in @works { work.sections[at].headcount == result }

  var most: Size = 0
  for work in @works { most = max(most, work.sections[at].headcount) }
  most
}

pub fn Concert.count_players(self) -> i128 {
  claim result == range_list(0, @names.size).sum(at => @headcount(at))

  var total: i128 = 0
  for at in 0..@names.size { total += i128(@headcount(at)) }
  total
}

// Returns none if no staff was given. Spare staff in one section never fill another.
pub fn Concert.count_extras(self) -> i128? {
  claim (result is none) == (@staff is none)
  claim if @staff is some(staff) and result is some(extras) {
    extras == range_list(0, @names.size).sum(at => max(@headcount(at) - staff[at].headcount, 0))
  }

  // The extras are enough to play any work with the staff.
  claim if @staff is some(staff) and result is some(extras) {
    every work in @works {
      range_list(0, @names.size)
          .sum(at => max(work.sections[at].headcount - staff[at].headcount, 0))
        <= extras
    }
  }

  staff = try @staff
  var total: i128 = 0
  for at in 0..@names.size { total += i128(max(@headcount(at) - staff[at].headcount, 0)) }
  total
}

// Returns a chair with every instrument that it plays in any work.
pub fn Concert.chair(self, at: Int, index: Int) -> Chair {
  proved require 0 <= at < @names.size and 0 <= index < @headcount(at)

  // It has all that any work asks of it and nothing else, each instrument once.
  claim every instrument: Text {
    result.instruments.has(instrument)
      == any work in @works { plays(work.sections[at], index, instrument) }
  }

  claim every i in 0..result.instruments.size {
    every j in 0..i { result.instruments[i] != result.instruments[j] }
  }

  // The section's own instrument goes first if it leads the chair in any work.
  claim every work in @works {
    if index < work.sections[at].headcount
        and work.sections[at].chair(index).instruments[0] == @names[at] {
      result.instruments[0] == @names[at]
    }
  }

  own = @names[at]
  var instruments = Set<Text>()
  is_led_by_own = @works.any(
    work => chair_in(work.sections[at], index) is some(chair) and chair.instruments[0] == own
  )
  if is_led_by_own { instruments.add(own) }
  for done, work in @works {
    invariant every instrument: Text {
      instruments.has(instrument)
        == ((is_led_by_own and instrument == own)
          or any i in 0..done { plays(@works[i].sections[at], index, instrument) })
    }

    invariant every i in 0..done {
      if index < @works[i].sections[at].headcount { instruments.size > 0 }
    }

    invariant if is_led_by_own { instruments.size > 0 and instruments.keys()[0] == own }

    if chair_in(work.sections[at], index) is some(chair) { instruments.extend(chair.instruments) }
  }

  Chair { instruments: instruments.keys() }
}

// Returns the titles of the works that have a chair, if it sits out some other work and is the same
// in all of these.
pub fn Concert.only_in(self, at: Int, index: Int) -> List<Text>? {
  require 0 <= at < @names.size and index >= 0

  spec playing = @works.filter(work => index < work.sections[at].headcount)
  claim (result is not none)
    == ((any work in @works { work.sections[at].headcount <= index }) and every one in playing {
      every other in playing {
        one.sections[at].chair(index) == other.sections[at].chair(index)
      }
    })

  claim if result is some(titles) { titles == playing.map(work => work.title) }

  // Nobody is called for a work that they sit out, or misses one that they play.
  claim if result is some(titles) {
    every work in @works {
      titles.has(work.title) == (index < work.sections[at].headcount)
    }
  }

  parts = @works.filter_map(work => chair_in(work.sections[at], index))
  if parts.size == @works.size or parts.any(part => part != parts[0]) { return none }
  @works.filter_map(work => if index < work.sections[at].headcount { work.title } else { none })
}

// Returns the chair's instruments that the staff player in its place lacks, or none if the chair is
// an extra's.
pub fn lacking(staff: Section, index: Int, chair: Chair) -> List<Text>? {
  claim (result is none) == not 0 <= index < staff.headcount
  claim if result is some(needed) {
    every instrument: Text {
      needed.has(instrument)
        == (chair.instruments.has(instrument) and not plays(staff, index, instrument))
    }
  }

  held = try chair_in(staff, index)
  chair.instruments.filter(instrument => not held.instruments.has(instrument))
}

// Returns none if the section has no such chair.
pub fn chair_in(section: Section, index: Int) -> Chair? {
  if 0 <= index < section.headcount { section.chair(index) } else { none }
}
