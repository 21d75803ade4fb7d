// The chair list, which has a heading for each section, a line for each player, and a total:
//
//     flute: 2 players
//       1. flute
//       2. flute, doubling piccolo, alto flute
//     tuba: 0 players
//
//     2 players in all
import ./seating { Chair, Section, count_players }

// Passes the list to `add` a line at a time, since a few digits of shorthand can make a long one.
pub fn write<E>(sections: [Section], add: fn(Str) fails E) {
  for section in sections {
    add("{section.name}: {players(section.headcount)}\n")
    for index in 0..section.headcount { add("  {index + 1}. {describe(section.chair(index))}\n") }
  }

  add("\n{players(count_players(sections))} in all\n")
}

fn players(count: i128) -> Text {
  if count == 1 { "1 player" } else { "{count} players" }
}

fn describe(chair: Chair) -> Text {
  main = chair.instruments[0]
  doublings = chair.instruments[1..]
  if doublings.is_empty() { main } else { "{main}, doubling {doublings.join(", ")}" }
}
