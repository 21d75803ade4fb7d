// A model of conventions and orchestras, which works out their texts without the program's code.

// Names are made of these, which include the words and marks that the formats use themselves. Each
// has the spelling that's printed, and one that a user might type for it.
pub table Start | printed: Str | typed: Str {
  small         | "a"          | "a"
  capital       | "A"          | "A"
  accented      | "é"          | "e\u{301}"
  hangul        | "가"         | "\u{1100}\u{1161}"
  doubling      | "doubling"   | "doubling"
  sections      | "sections"   | "sections"
  players       | "players"    | "players"
}

pub table Ending | printed: Str | typed: Str {
  digit          | "2"          | "2"
  number         | " 1"         | "  1"
  word           | " b"         | "\u{a0}b"
  dash           | " -"         | "\t-"
  long_dash      | " —"         | " —"
  marks          | "'(*+♭)"     | "'(*+♭)"
  doubling       | " doubling"  | " doubling"
  players        | " players"   | " players"
  in_all         | " in all"    | " in \u{2003}all"
}

type Endings = List<Ending> where it.size <= 3
pub data Name { start: Start, endings: Endings }

fn Name.word(self) -> Word {
  Word {
    printed: @start.printed + @endings.map(ending => ending.printed).join(""),
    typed: @start.typed + @endings.map(ending => ending.typed).join(""),
  }
}

pub data Word { printed: Text, typed: Text }

// An instrument's full name, followed by its abbreviations.
pub data Instrument { words: List<Word> }

pub fn instrument(words: [Str]) -> Instrument {
  Instrument { words: words.map(word => Word { printed: word, typed: word }) }
}

pub fn Instrument.title(self) -> Text { @words[0].printed }
fn Instrument.written(self) -> Text { (@words.get(1) else @words[0]).printed }

// A player with no `lead` plays the section's own instrument. The numbers choose among the
// convention's instruments, and `spelling` among their words.
pub data Player { lead: u8?, extras: List<u8>, spelling: u8? }

// Some shorthand as a librarian might type it, as it's listed, and as it should come back.
pub data Texts { typed: Text = "", listed: Text = "", collapsed: Text = "" }

pub fn section_texts(
  known: [Instrument],
  own: Instrument,
  team: [Player],
  headcount: Int,
) -> Texts {
  var typed = List<Text>(), collapsed = List<Text>(), needs_brackets = false
  var listed = "{own.title()}: {headcount.with_noun("player")}\n"
  for index, player in team {
    spelling = Int(player.spelling else 0)
    lead = if player.lead is some(choice) { known[Int(choice) % known.size] } else { own }
    var usual: Text = if lead == own { "{index + 1}" } else { lead.written() }
    var odd = copy lead.words[spelling % lead.words.size].typed
    listed.add("  {index + 1}. {lead.title()}")
    var held: List<Instrument> = [lead]
    for choice in player.extras {
      extra = known[Int(choice) % known.size]
      if held.has(extra) { continue }
      listed.add(if held.size == 1 { ", doubling {extra.title()}" } else { ", {extra.title()}" })
      usual.add("/{extra.written()}")
      odd.add(" / {extra.words[spelling % extra.words.size].typed}")
      held.push(extra)
    }

    listed.add("\n")
    if lead != own or held.size > 1 { needs_brackets = true }
    typed.push(if player.spelling is none { usual } else { odd })
    collapsed.push(usual)
  }

  count = "{headcount}"
  is_bare =
    headcount == team.size and not needs_brackets and team.all(player => player.spelling is none)
  Texts {
    typed: if is_bare { count } else { "{count}[{typed.join(".")}]" },
    listed,
    collapsed: if needs_brackets { "{count}[{collapsed.join(".")}]" } else { count },
  }
}

pub type Role = starts_group | joins_group | no_section
pub type Miscount = too_few | too_many
type Abbreviations = List<Name> where it.size <= 3
type Team = List<Player> where it.size <= 12

// What's generated for each instrument of a convention. Only a section uses the last two fields.
pub data InstrumentPlan {
  name: Name,
  abbreviations: Abbreviations,
  role: Role,
  team: Team,
  miscount: Miscount?,
}

pub type InstrumentPlans = List<InstrumentPlan> where 1 <= it.size <= 10

// A convention file, an orchestra's texts, and a message for each section that was miscounted.
pub data Case { convention: Text = "", texts: Texts = Texts {}, refusals: List<Text> = [] }

// Lengthens any word that's already taken, since a word can have only one meaning.
pub fn instruments_of(plans: [InstrumentPlan]) -> List<Instrument> {
  var taken = Set<Text>(), instruments = List<Instrument>()
  for plan in plans {
    var words = List<Word>()
    for name in [plan.name] + plan.abbreviations {
      var word = name.word()
      while taken.has(word.printed) {
        word = Word { printed: "{word.printed}x", typed: "{word.typed}x" }
      }

      taken.add(word.printed)
      words.push(word)
    }

    instruments.push(Instrument { words })
  }

  instruments
}

pub fn case_of(plans: InstrumentPlans, with_miscounts: Bool) -> Case {
  known = instruments_of(plans)
  var case = Case {}, abbreviations = "", total = 0
  for index, plan in plans {
    own = known[index]
    name = own.words[0].typed
    for word in own.words[1..] { abbreviations.add("{word.typed} = {name}\n") }

    // The first instrument is always a section, since a convention needs one.
    if index == 0 {
      case.convention.add("sections: {name}")
    } else if plan.role is :no_section {
      abbreviations.add("{name} = {name}\n")
      continue
    } else {
      starts_group = plan.role is :starts_group
      case.convention.add(if starts_group { "\nsections: {name}" } else { ", {name}" })
      case.texts.typed.add(" ")
      case.texts.collapsed.add(if starts_group { " - " } else { " " })
    }

    var headcount: Int = plan.team.size
    if with_miscounts and plan.miscount is some(miscount) and not plan.team.is_empty() {
      headcount += if miscount is :too_few { -1 } else { 1 }
      chairs = plan.team.size.with_noun("chair is", "chairs are")
      case.refusals.push("{own.title()}: the headcount is {headcount}, but {chairs} listed")
    }

    texts = section_texts(known, own, plan.team, headcount)
    case.texts.typed.add(texts.typed)
    case.texts.listed.add(texts.listed)
    case.texts.collapsed.add(texts.collapsed)
    total += plan.team.size
  }

  case.convention.add("\n{abbreviations}")
  case.texts.listed.add("\n{total.with_noun("player")} in all\n")
  case.texts.collapsed.add("\n")
  case
}

// What a comment might have around an instrument's word, after a comma, and whether that could be
// a doubling. No generated name has "Ann", "fee" or a capital D, so the remarks are never names.
pub table Phrase | before: Str          | after: Str | could_double: Bool {
  bare           | " "                  | ""         | true
  unspaced       | ""                   | ""         | true
  doubling       | " doubling "         | ""         | true
  spaced         | "\tdoubling \u{a0} " | "\u{2003}" | true
  before_note    | " doubling "         | " # paid"  | true
  before_sharp   | " "                  | "#paid"    | true
  in_note        | " # "                | ""         | false
  after_name     | " Ann doubling "     | ""         | false
  before_word    | " "                  | " fee"     | false
  doubling_fee   | " doubling "         | " fee"     | false
  capital        | " Doubling "         | ""         | false
  full_stop      | " "                  | "."        | false
}

// A comma in a comment, and what follows it. The numbers choose as a Player's do.
pub data CommentPiece { phrase: Phrase, choice: u8, spelling: u8 }
pub type CommentPieces = List<CommentPiece> where it.size <= 4

pub fn CommentPiece.text(self, known: [Instrument]) -> Text {
  words = known[Int(@choice) % known.size].words
  ",{@phrase.before}{words[Int(@spelling) % words.size].typed}{@phrase.after}"
}

pub fn doubling_in_comment_reason(line_number: Int) -> Text {
  "line {line_number} may have a doubling in its comment, but a comment goes after all the doublings"
}
