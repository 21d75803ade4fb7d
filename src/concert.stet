// The players that a whole concert needs. Chairs are matched by their section and place alone.
// - `at` is a section's index in the convention, and `index` is a chair's in its section.
// - Chairs are worked out one at a time, so that a huge headcount takes no memory.
import ./convention { Convention }
import ./programme { Faults, Work }
import ./seating { Chair, Section }

pub type Concert {
  pub readonly names: List<Text>,  // of the sections
  pub readonly works: List<Work>,
  pub readonly staff: List<Section>?,
}
  // Every work has the same sections, in the same order, and so does the staff.
  claim every work in @works { work.sections.map(section => section.name) == @names }
  claim if @staff is some(staff) { staff.map(section => section.name) == @names }

// Reports the staff's faults and then the programme's, all in one run.
pub fn read(rules: Convention, text: Str, staff_text: Text? = none) -> Concert fails Faults {
  var messages = List<Text>()
  staff = read_staff(rules, staff_text) catch faults {
    messages = faults.messages
    none
  }

  works = programme.read(rules, text) catch faults {
    fail Faults { messages: messages + faults.messages }
  }

  if not messages.is_empty() { fail Faults { messages } }
  Concert { names: rules.sections(), works, staff }
}

fn read_staff(rules: Convention, text: Text?) -> List<Section>? {
  programme.read_shorthand(rules, "staff", try text)
}

pub fn Concert.headcount(self, at: Int) -> Size {
  require 0 <= at < @names.size

  var most: Size = 0
  for work in @works { most = max(most, work.sections[at].headcount) }
  most
}

pub fn Concert.count_players(self) -> i128 {
  var total: i128 = 0
  for at in 0..@names.size { total += i128(@headcount(at)) }
  total
}

// Returns none if no staff was given. Spare staff in one section never fill another.
pub fn Concert.count_extras(self) -> i128? {
  staff = try @staff
  var total: i128 = 0
  for at in 0..@names.size { total += i128(max(@headcount(at) - staff[at].headcount, 0)) }
  total
}

// Returns a chair with every instrument that it plays in any work.
pub fn Concert.chair(self, at: Int, index: Int) -> Chair {
  proved require 0 <= at < @names.size and 0 <= index < @headcount(at)

  played = @works.filter_map(work => chair_in(work.sections[at], index))
  own = @names[at]
  var instruments = Set<Text>()
  if played.any(chair => chair.instruments[0] == own) { instruments.add(own) }
  for chair in played { instruments.extend(chair.instruments) }
  Chair { instruments: instruments.keys() }
}

// Returns the chair's instruments that the staff player in its place lacks, or none if the chair is
// an extra's.
pub fn lacking(staff: Section, index: Int, chair: Chair) -> List<Text>? {
  held = try chair_in(staff, index)
  chair.instruments.filter(instrument => not held.instruments.has(instrument))
}

// Returns none if the section has no such chair.
pub fn chair_in(section: Section, index: Int) -> Chair? {
  if 0 <= index < section.headcount { section.chair(index) } else { none }
}
