// Why shorthand, a list or a programme wasn't converted, and how that's worded for the user.

// The part of the input that a fault was found in.
pub type Source =
  | line(Int)
  | work(line_number: Int, title: Text)  // the shorthand on a programme's line
  | staff

pub data Fault { source: Source? = none, section: Text? = none, reason: Text }

// Returns "source: section: reason", without the parts that the fault doesn't have.
pub fn Fault.message(self) -> Text {
  claim if @source is none and @section is some(section) { result == section + ": " + @reason }

  var message = match @source {
    some(:line(number)) => "line {number}: "
    some(:work(line_number, title)) => "line {line_number}, {title}: "
    some(:staff) => "staff: "
    none => ""
  }

  if @section is some(section) { message.add("{section}: ") }
  message + @reason
}

// Every fault that was found, in the order that they're reported.
pub data Refusal { faults: List<Fault> }

pub fn Refusal.of_section(section: Str, reason: Str) -> Refusal {
  Refusal { faults: [Fault { section, reason }] }
}

pub fn Refusal.of_line(line_number: Int, reason: Str) -> Refusal {
  Refusal { faults: [Fault { source: :line(line_number), reason }] }
}

// The refusal has just one fault, which names this section.
pub spec fn blames(refused: Refusal, section: Str) -> Bool {
  refused.faults.size == 1 and refused.faults[0].section == section
}
