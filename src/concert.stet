// The players that a whole concert needs. Chairs are matched by their section and place alone.
// - `at` is a section's index in the convention, and `index` is a chair's in its section.
// - Chairs are worked out one at a time, so that a huge headcount takes no memory.
import ./convention { Convention }
import ./programme { Work }
import ./seating { Chair, Section }

pub type Concert { pub readonly names: List<Text>, pub readonly works: List<Work> }
  // Every work has the same sections, in the same order.
  claim every work in @works { work.sections.map(section => section.name) == @names }

pub fn read(rules: Convention, text: Str) -> Concert {
  Concert { names: rules.sections(), works: programme.read(rules, text) }
}

pub fn Concert.headcount(self, at: Int) -> Size {
  require 0 <= at < @names.size

  var most: Size = 0
  for work in @works { most = max(most, work.sections[at].headcount) }
  most
}

pub fn Concert.count_players(self) -> i128 {
  var total: i128 = 0
  for at in 0..@names.size { total += i128(@headcount(at)) }
  total
}

// Returns a chair with every instrument that it plays in any work.
pub fn Concert.chair(self, at: Int, index: Int) -> Chair {
  proved require 0 <= at < @names.size and 0 <= index < @headcount(at)

  played = @works.filter_map(work => chair_in(work.sections[at], index))
  own = @names[at]
  var instruments = Set<Text>()
  if played.any(chair => chair.instruments[0] == own) { instruments.add(own) }
  for chair in played { instruments.extend(chair.instruments) }
  Chair { instruments: instruments.keys() }
}

// Returns none if the section has no such chair.
pub fn chair_in(section: Section, index: Int) -> Chair? {
  if 0 <= index < section.headcount { section.chair(index) } else { none }
}
