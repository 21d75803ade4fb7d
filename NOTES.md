# Notes

## Open questions
- Should a bare headcount, such as `3`, count as leaving something to be guessed? It doesn't
  today: it means that many players, each on the section's own instrument, with no doubling.
- Some catalogues number parts and not seats, as in `3[1.pic.2]`. That's refused today, because a
  chair's number has to be its place in the brackets.
- Does a chair list have to come back as the very same text? Today it keeps every player and
  doubling, but in one standard spelling, so `2[1.2]` comes back as `2`.

## Rules that must always hold
1. A player who doubles is counted once, however many instruments they pick up.
2. A section whose chairs disagree with its headcount is never converted.
3. Nothing is guessed. An unknown instrument, a misnumbered or empty chair, a missing or extra
   entry, and an abbreviation with two meanings are all refused.
4. A refusal names the section at fault, and no part of a conversion is printed.
5. Going to a chair list and back keeps every player, and leaves each doubling on the same chair.
