// Why written shorthand reads back, from one chair up to the whole line.
part of shorthand

proof fn chair_splits_into_words(section: Str, chair: WrittenChair) {
  require is_writable_chair(section, chair)
  claim chair_text(chair).parts('/') == chair_words(chair)
  claim every word in chair_words(chair) { word.size > 0 and word.trim() == word }
  claim chair_words(chair)[0].parse_digits(10) == chair.number
  claim not chair_text(chair).has('.')
    and not chair_text(chair).has('[')
    and not chair_text(chair).has(']')

  if chair.number is some(number) { number_reads_back(number, 0) }
  joining.is_undone_by_split(chair_words(chair), '/')
  joining.adds_no_byte(chair_words(chair), "/", '.')
}

// Cutting the token at its brackets and dots gives the entry's headcount and chairs.
spec fn splits_into(token: [u8], entry: Entry) -> Bool {
  (count, rest) = token.cut('[')
  if count.trim() != signed_decimal(entry.headcount) { return false }
  chairs = entry.chairs else return rest is none
  details = rest else return false
  (inside, after) = details.cut(']')
  after is some(extra)
    and extra.size == 0
    and not inside.has('[')
    and inside.parts('.') == chairs.map(chair_text)
}

proof fn entry_splits_into_chairs(entry: Entry) {
  require is_writable(entry)
  claim splits_into(entry_text(entry), entry)
  claim is_token(entry_text(entry)) and entry_text(entry)[0] is '0'..='9'

  if entry.chairs is some(chairs) {
    spec texts = chairs.map(chair_text)
    prove every i in 0..texts.size {
      not texts[i].has('.') and not texts[i].has('[') and not texts[i].has(']')
    } by {
      chair_splits_into_words(entry.section, chairs[i])
    }

    joining.adds_no_byte(texts, ".", '[')
    joining.adds_no_byte(texts, ".", ']')
    cut_join(texts.join("."), ']', "")
  }
}

// A token has spaces only inside its brackets, which close at its end.
spec fn is_token(text: [u8]) -> Bool {
  open = text.find_or_end('[')
  open > 0
    and (every at in 0..open { text[at] != ' ' })
    and (open == text.size or text.find_or_end(']') == text.size - 1)
}

spec fn token_end_from(text: [u8], at: Int, is_in_brackets: Bool) -> Int {
  decreases text.size - at
  claim 0 <= result <= text.size and (result == text.size or text[result] == ' ')

  if not 0 <= at < text.size { return text.size }
  if text[at] == ' ' and not is_in_brackets and text.get(at + 1) != '[' { return at }
  token_end_from(text, at + 1, text[at] == '[' or (is_in_brackets and text[at] != ']'))
}

spec fn tokens_in(text: [u8]) -> [[u8]] {
  decreases text.size

  if text.size == 0 { return [] }
  end = token_end_from(text, 0, false)
  if end == text.size { [text] } else { [text[..end]] + tokens_in(text[end + 1..]) }
}

proof fn token_ends_whole(token: [u8], rest: [u8], at: Int) {
  require is_token(token), 0 <= at <= token.size
  require rest.size == 0 or (rest[0] == ' ' and rest.get(1) != '[')
  decreases token.size - at
  claim token_end_from(token + rest, at, token.find_or_end('[') < at < token.size) == token.size

  if at < token.size { token_ends_whole(token, rest, at + 1) }
}

proof fn line_splits_into_tokens(tokens: [[u8]]) {
  require every token in tokens { is_token(token) }
  claim tokens_in(tokens.join(" ")) == tokens
  claim tokens.join(" ").get(0) != '['

  if tokens.size == 1 { token_ends_whole(tokens[0], "", 0) }
  if tokens.size > 1 {
    line_splits_into_tokens(tokens[1..])
    token_ends_whole(tokens[0], " " + tokens[1..].join(" "), 0)
  }
}

proof fn entries_are_tokens(convention: Convention, entries: [Entry], count: Int) {
  require every entry in entries { is_writable(entry) }
  claim every token in tokens_of(convention, entries, count) { is_token(token) }

  if 0 < count <= entries.size {
    entries_are_tokens(convention, entries, count - 1)
    entry_splits_into_chairs(entries[count - 1])
  }
}

proof fn earlier_tokens_stay(convention: Convention, entries: [Entry], few: Int, many: Int) {
  require 0 <= few <= many <= entries.size
  claim tokens_of(convention, entries, few).is_prefix_of(tokens_of(convention, entries, many))

  if few < many { earlier_tokens_stay(convention, entries, few, many - 1) }
}

spec fn are_tokens_of(convention: Convention, entries: [Entry], tokens: [Str]) -> Bool {
  are_writable(convention, entries)
    and tokens.map(token => token.bytes) == tokens_of(convention, entries, entries.size)
}

// After the earlier entries comes a dash, if one belongs there, and then the entry at `index`.
spec fn has_entry_at(convention: Convention, entries: [Entry], index: Int, tokens: [Str]) -> Bool {
  start = tokens_of(convention, entries, index).size
  end = tokens_of(convention, entries, index + 1).size
  0 <= index < entries.size
    and start < end <= tokens.size
    and tokens[end - 1] == entry_text(entries[index])
    and not dashes.has(tokens[end - 1])
    and if index > 0 and convention.separates(entries[index - 1].section, entries[index].section) {
      end == start + 2 and tokens[start] == "-"
    } else {
      end == start + 1
    }
}

proof fn next_tokens(convention: Convention, entries: [Entry], index: Int, tokens: [Str]) {
  require 0 <= index < entries.size, are_tokens_of(convention, entries, tokens)
  claim has_entry_at(convention, entries, index, tokens)

  earlier_tokens_stay(convention, entries, index + 1, entries.size)
}
