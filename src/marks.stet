// Says how the caller's rules read each mark in a typed word. A `word` here is its graphemes, in
// the forms that the rules list.

import unicode

import ./language { Language, Styles, closes }
import ./spelling_spec
import ./words { characters_of, is_no_break_space, printed }

// Text such as ,and or .“Go” closes one word and then begins another. Returns where the space
// between them belongs, or 0 for other text.
pub fn second_word_start(word: [Str], language: Language, styles: Styles) -> Size {
  claim result == spelling_spec.second_word_start(word, language, styles)

  next = word.find_where(mark => not is_no_break(mark) and not styles.closes(mark, language))
    else return 0
  if next == 0 { return 0 }
  for at in 0..next {
    invariant every done in 0..at {
      not spelling_spec.begins_quotation(word, done, language, styles)
    }

    if begins_quotation(word, at, language, styles) { return 0 }
  }

  // Before an opening mark, any mark that doesn't open will do, unless the word opened as "…$5
  // does.
  next_opens = styles.opens(word[next], language)
  last = word[..next].find_last_where(
    mark => never_leads(mark, language, styles)
      or next_opens
        and not styles.opens(word[0], language)
        and not styles.opens(mark, language)
        and not is_no_break(mark)
  ) else return 0
  if (next_opens or is_alphanumeric(word[next])) and not is_no_break(word[last + 1]) {
    last + 1
  } else {
    0
  }
}

// A straight quote that follows a space opens if it's typed against a sign or an ellipsis, or comes
// again before the next space.
pub fn begins_quotation(word: [Str], at: Size, language: Language, styles: Styles) -> Bool {
  require at < word.size
  claim result == spelling_spec.begins_quotation(word, at, language, styles)

  quote = word[at]
  if quote is not `"` | "'" or not styles.opens(quote, language) { return false }
  if at > 0 and not is_no_break(word[at - 1]) { return false }

  rest = word[at + 1..]
  next = rest.first() else return false
  is_any_sign(next, language, styles)
    or next == "…"
    or rest.size >= 3 and rest[..3].all(mark => mark == ".")
    or rest.find_where(mark => mark == quote or is_no_break(mark)) is some(stop)
      and rest[stop] == quote
}

// Closing marks at `start` belong to this word if they lead straight into a letter or a digit, as
// in .5, and may all begin a word. Otherwise, as in »—dit, they close the word before, and this
// one's body comes after them.
pub fn body_start(word: [Str], start: Size, language: Language, styles: Styles) -> Size {
  require start < word.size
  claim start <= result <= word.size
  claim every at in start..result { closes(word[at], language, styles) }
  claim if closes(word[start], language, styles) {
    (result == start) == spelling_spec.leads_into_word(word, start, language, styles)
  }

  var after = start
  while after < word.size and styles.closes(word[after], language) { after += 1 }

  must_close = word[start..after].any(mark => never_leads(mark, language, styles))
  if after < word.size and is_alphanumeric(word[after]) and not must_close { start } else { after }
}

// Says if a closing mark never begins a word. Some may, as in .ca, …and, ’90s, $5 and "yes".
pub fn never_leads(mark: Str, language: Language, styles: Styles) -> Bool {
  claim result == spelling_spec.never_leads(mark, language, styles)

  may_lead = mark is "." | "…" | "'" | "’"
    or is_no_break(mark)
    or is_any_sign(mark, language, styles)
    or styles.opens(mark, language)
  styles.ends_clause(mark, language) or not may_lead
}

// Says if a mark inside a word belongs to what follows it, however it's spaced.
pub fn opens_inside(word: [Str], at: Size, language: Language, styles: Styles) -> Bool {
  require at < word.size

  not is_alphanumeric(word[at])
    and (only_opens(word[at], language, styles) or begins_quotation(word, at, language, styles))
    and not is_loose_currency(word, at)
}

pub fn only_opens(mark: Str, language: Language, styles: Styles) -> Bool {
  claim if result {
    spelling_spec.can_be_seen(mark) and not closes(mark, language, styles)
  }

  styles.opens(mark, language) and not styles.closes(mark, language) and can_be_seen(mark)
}

// A currency sign with a space after it may belong to either neighbor, as in 500 $ 30 days.
pub fn is_loose_currency(word: [Str], at: Size) -> Bool {
  require at < word.size

  is_currency_sign(word[at]) and (at == word.size - 1 or is_no_break(word[at + 1]))
}

// Says if a closing mark has a space before it. A sign that's typed against a letter doesn't, as in
// M$, and nor does a mark that's quoted, as in "$".
pub fn is_set_off(word: [Str], at: Size, language: Language, styles: Styles) -> Bool {
  require at < word.size

  styles.is_spaced(word[at], language)
    and not (at > 0
      and word[at - 1].chars.any(unicode.is_letter)
      and styles.is_listed_sign(word[at], language))
    and not (at > 0 and begins_quotation(word, at - 1, language, styles))
}

pub fn is_punctuation_at(word: [Str], at: Size, language: Language, styles: Styles) -> Bool {
  require at < word.size
  claim result == spelling_spec.is_punctuation_at(word, at, language, styles)

  if is_no_break(word[at]) { return true }
  styles.closes(word[at], language)
    and not styles.is_listed_sign(word[at], language)
    and not (at > 0 and is_no_break(word[at - 1]) and body_start(word, at, language, styles) == at)
}

pub fn is_no_break(grapheme: Str) -> Bool {
  claim if result { printed(characters_of(grapheme)).size == 0 }
  claim result == spelling_spec.is_no_break(grapheme)

  grapheme.chars.all(is_no_break_space)
}

pub fn is_alphanumeric(grapheme: Str) -> Bool {
  claim result == spelling_spec.is_alphanumeric(grapheme)

  grapheme.chars.any(character => unicode.is_letter(character) or unicode.is_digit(character))
}

fn is_any_sign(mark: Str, language: Language, styles: Styles) -> Bool {
  claim result == spelling_spec.is_any_sign(mark, language, styles)

  styles.is_listed_sign(mark, language) or is_currency_sign(mark)
}

pub fn is_currency_sign(grapheme: Str) -> Bool {
  claim result == spelling_spec.is_currency_sign(grapheme)

  grapheme.chars.any(character => unicode.category(character) is :currency_symbol)
}

pub fn can_be_seen(grapheme: Str) -> Bool {
  claim result == spelling_spec.can_be_seen(grapheme)

  not is_no_break(grapheme) and grapheme.chars.any(character => unicode.char_width(character) > 0)
}
