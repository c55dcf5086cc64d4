// Says for claims where the caller's rules let a line begin in typed text. It calls nothing in
// spelling.stet, which is proved to agree with it. A function of the code has the same name as the
// one here that it has to equal.

import unicode

import ./glyph { Glyph, can_begin_line }
import ./language { Language, Styles, closes, ends_clause, is_listed_sign, opens }
import ./words { characters_of, graphemes_of, printed }

// A character that isn't white space, and what the rules say of it.
pub data Place { character: Char, can_begin_line: Bool, is_punctuation: Bool }

pub spec fn places_of(glyphs: [Glyph]) -> [Place] {
  glyphs.flat_map(glyph => place(glyph.character, can_begin_line(glyph), glyph.is_punctuation))
}

pub spec fn places_in_words(words: [Text], language: Language, styles: Styles) -> [Place] {
  words.flat_map(word => places_in_typed(graphemes_of(word), language, styles))
}

// Text such as ,and or .“Go” counts as two words.
pub spec fn places_in_typed(word: [Str], language: Language, styles: Styles) -> [Place] {
  split = second_word_start(listed_forms(word, styles), language, styles)
  places_in_word(word[..split], split, language, styles)
    + places_in_word(word[split..], word.size - split, language, styles)
}

pub spec fn listed_forms(word: [Str], styles: Styles) -> [Str] {
  word.map(grapheme => styles.as_listed(grapheme))
}

pub spec fn second_word_start(word: [Str], language: Language, styles: Styles) -> Int {
  claim 0 <= result <= word.size

  next = word.find_where(mark => not is_no_break(mark) and not closes(mark, language, styles))
    else return 0
  if any at in 0..next { begins_quotation(word, at, language, styles) } { return 0 }

  next_opens = opens(word[next], language, styles)
  last = word[..next].find_last_where(
    mark => never_leads(mark, language, styles)
      or next_opens
        and not opens(word[0], language, styles)
        and not opens(mark, language, styles)
        and not is_no_break(mark)
  ) else return 0
  if (next_opens or is_alphanumeric(word[next])) and not is_no_break(word[last + 1]) {
    last + 1
  } else {
    0
  }
}

// The places in the word's first `count` graphemes.
pub spec fn places_in_word(word: [Str], count: Int, language: Language, styles: Styles) -> [Place] {
  if not 1 <= count <= word.size { return [] }
  places_in_word(word, count - 1, language, styles) + places_in_grapheme(
    characters_of(word[count - 1]),
    can_begin_at(listed_forms(word, styles), count - 1, language, styles),
    is_punctuation_at(listed_forms(word, styles), count - 1, language, styles),
  )
}

// An accent stays with its letter.
pub spec fn places_in_grapheme(
  characters: [Char],
  can_begin: Bool,
  is_punctuation: Bool,
) -> [Place] {
  claim if printed(characters).size == 0 { result.size == 0 }

  last = characters.last() else return []
  places_in_grapheme(characters[..characters.size - 1], can_begin, is_punctuation)
    + place(last, can_begin and characters.size == 1, is_punctuation)
}

// A closing mark can only begin a line if it leads straight into a word, as in .5, or opens one, as
// in "yes". Anything else can, unless it's inside a word and can't be seen.
pub spec fn can_begin_at(word: [Str], at: Int, language: Language, styles: Styles) -> Bool {
  if not 0 <= at < word.size { return false }
  if begins_quotation(word, at, language, styles) { return true }

  is_first = every before in 0..at {
    is_no_break(word[before]) or opens(word[before], language, styles)
  }

  if not closes(word[at], language, styles) { return is_first or can_be_seen(word[at]) }

  goes_on = any after in at..word.size {
    not is_no_break(word[after]) and not closes(word[after], language, styles)
      or begins_quotation(word, after, language, styles)
  }

  is_first
    and goes_on
    and (opens(word[at], language, styles) or leads_into_word(word, at, language, styles))
}

// A straight quote opens whatever marks follow it, as in "%", "... and '?'.
pub spec fn begins_quotation(word: [Str], at: Int, language: Language, styles: Styles) -> Bool {
  if not 0 <= at < word.size - 1 { return false }

  has_ellipsis = word[at + 1] == "…"
    or at + 3 < word.size and every dot in at + 1..=at + 3 { word[dot] == "." }
  comes_again = any again in at + 1..word.size {
    word[again] == word[at] and every between in at + 1..again { not is_no_break(word[between]) }
  }

  word[at] is `"` | "'"
    and opens(word[at], language, styles)
    and (at == 0 or is_no_break(word[at - 1]))
    and (is_any_sign(word[at + 1], language, styles) or has_ellipsis or comes_again)
}

// A mark that's between a no-break space and a word, such as the point of .5, is part of that word.
pub spec fn is_punctuation_at(word: [Str], at: Int, language: Language, styles: Styles) -> Bool {
  if not 0 <= at < word.size { return false }

  begins_word = at > 0 and is_no_break(word[at - 1]) and leads_into_word(word, at, language, styles)
  is_no_break(word[at])
    or closes(word[at], language, styles)
      and not is_listed_sign(word[at], language, styles)
      and not begins_word
}

// There are only closing marks from `at` up to a letter or a digit, and each of them may begin a
// word.
pub spec fn leads_into_word(word: [Str], at: Int, language: Language, styles: Styles) -> Bool {
  at >= 0 and any letter in at..word.size {
    is_alphanumeric(word[letter])
      and not closes(word[letter], language, styles)
      and every mark in at..letter {
        closes(word[mark], language, styles) and not never_leads(word[mark], language, styles)
      }
  }
}

// The mark closes the word before it, even if it's typed against the next.
pub spec fn never_leads(mark: Str, language: Language, styles: Styles) -> Bool {
  ends_clause(mark, language, styles)
    or mark is not "." | "…" | "'" | "’"
      and not is_no_break(mark)
      and not opens(mark, language, styles)
      and not is_any_sign(mark, language, styles)
}

pub spec fn is_any_sign(mark: Str, language: Language, styles: Styles) -> Bool {
  is_listed_sign(mark, language, styles) or is_currency_sign(mark)
}

// Whatever else the rules say, a mark that its language lists as closing begins no line if it ends
// a word, stands alone or comes after a letter and begins no quotation.
pub proof fn closing_marks_stay(word: [Str], at: Int, language: Language, styles: Styles) {
  require 0 <= at < word.size, styles.of(language).closing.has(word[at])
  require at == word.size - 1
    or not begins_quotation(word, at, language, styles)
      and any before in word[..at] { can_be_seen(before) and not opens(before, language, styles) }

  claim not can_begin_at(word, at, language, styles)
}

// Nor does one that only closes, if what follows is a dash, a bracket or any other such sign.
pub proof fn marks_before_signs_stay(word: [Str], at: Int, language: Language, styles: Styles) {
  require 0 <= at < word.size - 1
  require styles.of(language).closing.has(word[at]), not styles.of(language).opening.has(word[at])
  require not is_alphanumeric(word[at + 1]), not closes(word[at + 1], language, styles)
  claim not can_begin_at(word, at, language, styles)
}

// Nor does one that only closes and ends a clause, whatever is around it.
pub proof fn clause_marks_stay(word: [Str], at: Int, language: Language, styles: Styles) {
  require 0 <= at < word.size, styles.of(language).clause.has(word[at])
  require styles.of(language).closing.has(word[at]), not styles.of(language).opening.has(word[at])
  claim not can_begin_at(word, at, language, styles)
}

// Nor does any other punctuation that only closes, except what words such as .ca and ’90s begin
// with.
pub proof fn closing_punctuation_stays(word: [Str], at: Int, language: Language, styles: Styles) {
  require 0 <= at < word.size, word[at] is not "." | "…" | "'" | "’"
  require closes(word[at], language, styles), not opens(word[at], language, styles)
  require not is_any_sign(word[at], language, styles), not is_no_break(word[at])
  claim not can_begin_at(word, at, language, styles)
}

pub spec fn is_no_break(grapheme: Str) -> Bool {
  every character in characters_of(grapheme) { character is '\u{a0}' | '\u{2007}' | '\u{202f}' }
}

pub spec fn can_be_seen(grapheme: Str) -> Bool {
  not is_no_break(grapheme)
    and any character in characters_of(grapheme) { unicode.char_width(character) > 0 }
}

pub spec fn is_alphanumeric(grapheme: Str) -> Bool {
  any character in characters_of(grapheme) {
    unicode.is_letter(character) or unicode.is_digit(character)
  }
}

pub spec fn is_currency_sign(grapheme: Str) -> Bool {
  any character in characters_of(grapheme) { unicode.category(character) is :currency_symbol }
}

spec fn place(character: Char, can_begin: Bool, is_punctuation: Bool) -> [Place] {
  if character.is_space() {
    []
  } else {
    [Place { character, can_begin_line: can_begin, is_punctuation }]
  }
}
