// The spec's round trip, from text to text, in its two legs. The claims of `expand` and `collapse`
// say that they print the texts that are named here.
// - Each leg supposes that the printed text is already tidy, which is only tested.
part of main

// Whatever list `expand` prints, `collapse` accepts it, and finds the chairs of the shorthand.
pub proof fn expanding_keeps_every_chair(convention: Convention, typed: Str, list: Str) {
  require shorthand.read(convention, typed) succeeds

  spec before = shorthand.read(convention, typed)

  require list == chair_list.text_of(before), list_reader.is_tidy(list)

  claim not (list_reader.read(convention, list) fails _)
  claim if list_reader.read(convention, list) returns after {
    seating.have_same_chairs(after, before)
  }

  list_reader.printed_text_lists(convention, before, list)
}

// Whatever shorthand `collapse` prints, `expand` accepts it, and finds the chairs of the list.
pub proof fn collapsing_keeps_every_chair(convention: Convention, list: Str, collapsed: Str) {
  require list_reader.read(convention, list) succeeds

  spec before = list_reader.read(convention, list)

  require seating.abbreviate_all(convention, before) returns _

  spec line = shorthand.text_of(convention, seating.abbreviate_all(convention, before))

  require collapsed == line + "\n", tidying.tidy(collapsed) == line

  claim not (shorthand.read(convention, collapsed) fails _)
  claim if shorthand.read(convention, collapsed) returns after {
    seating.have_same_chairs(after, before)
  }

  prove shorthand.are_writable(convention, seating.abbreviate_all(convention, before))
}
