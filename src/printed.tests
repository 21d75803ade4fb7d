// Lists and messages as the program words them, for tests that don't run the whole command.
import ./concert { Concert }
import ./concert_list
import ./convention { Convention }
import ./list_writer
import ./refusal { Refusal }
import ./seating { Section, count_players }

pub fn list_of(sections: [Section]) -> Text {
  var list = ""
  for section in sections { list_writer.write_section(section, line => list.add(line)) }
  list + list_writer.write_total(count_players(sections))
}

pub fn list_for(convention: Convention, concert: Concert, is_brief: Bool = false) -> Text {
  var list = concert_list.write_summary(concert)
  for at in 0..concert.names.size {
    concert_list.write_section(convention, concert, at, is_brief, text => list.add(text))
  }

  list + list_writer.write_total(concert.count_players())
}

// Returns no messages if the reader accepts its input.
pub fn messages_of<T>(reader: fn() -> T fails Refusal) -> List<Text> {
  _ = reader() catch refused { return refused.faults.map(fault => fault.message()) }
  []
}
