// The command: it reads the convention and the input, converts, and prints the result.
must only panic explicitly

part round_trip

import cli
import io
import system
import ./chair_list
import ./concert { Concert }
import ./concert_list
import ./convention { BadConvention, Convention }
import ./list_reader
import ./list_writer
import ./refusal { Refusal }
import ./seating { Section }
import ./shorthand
import ./tidying

// Converts between wind and brass shorthand, such as 3[1.2.3/pic] 2 2 2 - 4 2 3 1, and a chair
// list.
data Options {
  convention: cli.File,  // the file that gives the section order and the abbreviations
  command: Command,
}

type Command =
  | expand(shorthand: Text?)  // turn shorthand, in quotes or on standard input, into a chair list
  // turn a chair list, in a file or on standard input, into shorthand
  | collapse(list: cli.FileOrDash?)
  // turn a programme, in a file or on standard input, into one chair list for all its works
  | concert(programme: cli.FileOrDash?, ConcertOptions)

data ConcertOptions {
  staff: Text?,  // the permanent players, so that the list notes what they don't cover
  brief: Bool,  // shorten a chair's work notes to "only in ..." on its line, where that says it all
}

Options is cli.Cli { convention as "-c --convention FILE", command as "COMMAND" }
ConcertOptions is cli.Cli { staff as "--staff SHORTHAND" }

const refused_code: u8 = 1
const setup_code: u8 = 2
const lost_output_code: u8 = 3

data InputNotText {}
data LostOutput { cause: io.Error }

fn read_input(path: Path?) -> Text {
  io.reader_or_stdin(path).read_all().into_text() else fail InputNotText {}
}

fn expand(convention: Convention, text: Str) {
  claim if succeeds {
    io.printed() == chair_list.text_of(shorthand.read(convention, text))
  }

  print_list(shorthand.read(convention, text))
}

fn collapse(convention: Convention, text: Str) {
  claim if succeeds {
    io.printed()
      == shorthand.text_of(
        convention,
        seating.abbreviate_all(convention, list_reader.read(convention, text)),
      ) + "\n"
  }

  entries = seating.abbreviate_all(convention, list_reader.read(convention, text))
  print("{shorthand.write_entries(convention, entries)}\n")
}

// It goes a section at a time, since a proof can't follow nested loops inside one `with_stdout`.
fn print_list(sections: [Section]) {
  claim if succeeds { io.printed() == chair_list.text_of(sections) }

  for index, section in sections {
    invariant io.printed() == sections[..index].flat_map(chair_list.section_text)

    print_section(section)
  }

  print(list_writer.write_total(seating.count_players(sections)))
}

fn print_section(section: Section) {
  claim if succeeds {
    io.printed() == chair_list.heading_text(section) + chair_list.chairs_text(section)
  }

  io.with_stdout(add => list_writer.write_section(section, line => add(line))) catch cause {
    fail LostOutput { cause }
  }
}

fn print_concert(convention: Convention, concert: Concert, is_brief: Bool) {
  print(concert_list.write_summary(concert))
  for at in 0..concert.names.size { print_concert_section(convention, concert, at, is_brief) }
  print(list_writer.write_total(concert.count_players()))
}

fn print_concert_section(convention: Convention, concert: Concert, at: Int, is_brief: Bool) {
  require 0 <= at < concert.names.size

  io.with_stdout(
    add => concert_list.write_section(convention, concert, at, is_brief, text => add(text))
  ) catch cause {
    fail LostOutput { cause }
  }
}

fn print(text: Str) {
  claim if succeeds { io.printed() == text }

  io.with_stdout(add => add(text)) catch cause { fail LostOutput { cause } }
}

fn run(options: Options) {
  // Whatever goes wrong with the input, no part of a conversion is printed.
  claim succeeds or fails LostOutput or io.printed() == ""

  convention = convention.parse(io.read_text(options.convention.path()))
  match options.command {
    :expand(some(text)) => expand(convention, text)
    :expand(none) => expand(convention, tidying.without_byte_order_mark(read_input(none)))
    :collapse(list) => collapse(convention, read_input(list?.path()))
    :concert(file, given) => print_concert(
      convention,
      concert.read(convention, read_input(file?.path()), given.staff),
      given.brief,
    )
  }
}

// Prints the message on standard error, with any control characters escaped, and returns the code.
fn report(exit_code: u8, message: Str) -> u8 {
  io.report(exit_code, "chairs: {system.unquoted_line(message)}")
}

fn report_refusal(refused: Refusal) -> u8 {
  claim every fault in refused.faults { report(message: fault.message()) called }

  for fault in refused.faults { _ = report(refused_code, fault.message()) }
  refused_code
}

fn main() -> u8 {
  claim if run failed _ { result != 0 }
  claim after run(_) failed Refusal(found) { report_refusal(refused: found) called }

  options = cli.read<Options>("chairs", reject_repeats: true) catch e { return cli.report(e) }
  run(options) catch failure {
    return match failure {
      Refusal(refused) => report_refusal(refused)
      BadConvention(bad) => {
        line = bad.line_number.map(number => ", line {number}") else ""
        report(setup_code, "{options.convention.text()}{line}: {bad.mistake.message()}")
      }
      io.Error(e) => report(setup_code, "{e}")
      InputNotText(_) => report(setup_code, "the input isn't UTF-8 text")
      LostOutput(lost) => report(lost_output_code, "the output is incomplete: {lost.cause}")
    }
  }

  0
}
