// Turns the captioner's text into glyphs, by the spacing rules of its language.

import unicode

import ./elision { ends_in_elision }
import ./glyph { Glyph, Role, Source, text_of }
import ./language { Language, Styles, closes, opens }
import ./spelling_spec {
  listed_forms, places_in_grapheme, places_in_typed, places_in_word, places_in_words, places_of,
}
import ./pushes { all_from }
import ./words { characters_of, graphemes_of, is_no_break_space, printed, words_of }

pub fn spell(text: Str, source: Source, styles: Styles) -> List<Glyph> {
  claim all_from(result, source)
  claim text_of(result) == printed(characters_of(unicode.nfc(text)))
  claim places_of(result) == places_in_words(words_of(unicode.nfc(text)), source.language, styles)

  var glyphs = List<Glyph>()
  words = words_of(unicode.nfc(text))
  for at, word in words {
    invariant text_of(glyphs) == words[..at].flat_map(done => printed(characters_of(done)))

    spell_typed(edit glyphs, graphemes_of(word), source, styles)
  }

  glyphs
}

fn spell_typed(edit glyphs: List<Glyph>, typed: [Str], source: Source, styles: Styles) {
  claim if all_from(old glyphs, source) { all_from(glyphs, source) }
  claim text_of(glyphs)
    == text_of(old glyphs) + printed(typed.flat_map(grapheme => characters_of(grapheme)))
  claim places_of(glyphs) == places_of(old glyphs) + places_in_typed(typed, source.language, styles)

  word = typed.map(grapheme => styles.as_listed(grapheme))
  split = second_word_start(word, source.language, styles)
  prove typed[..split] + typed[split..] == typed
  spell_word(edit glyphs, typed[..split], word[..split], source, styles)
  spell_word(edit glyphs, typed[split..], word[split..], source, styles)
}

// Text such as ,and or .“Go” closes one word and then begins another. Returns where the space
// between them belongs, or 0 for other text.
fn second_word_start(word: [Str], language: Language, styles: Styles) -> Size {
  claim result == spelling_spec.second_word_start(word, language, styles)

  next = word.find_where(mark => not is_no_break(mark) and not styles.closes(mark, language))
    else return 0
  if next == 0 { return 0 }
  for at in 0..next {
    invariant every done in 0..at {
      not spelling_spec.begins_quotation(word, done, language, styles)
    }

    if begins_quotation(word, at, language, styles) { return 0 }
  }

  // Before an opening mark, any mark that doesn't open will do, unless the word opened as "…$5
  // does.
  is_opening = styles.opens(word[next], language)
  last = word[..next].find_last_where(
    mark => never_leads(mark, language, styles)
      or is_opening
        and not styles.opens(word[0], language)
        and not styles.opens(mark, language)
        and not is_no_break(mark)
  ) else return 0
  if (is_opening or is_alphanumeric(word[next])) and not is_no_break(word[last + 1]) {
    last + 1
  } else {
    0
  }
}

// A word is its opening marks, its letters and then its closing marks, any of which may be missing.
// No-break spaces among the marks are left out, since the rules say how those are spaced.
// The rules are applied to `word`, but what's `typed` is shown.
fn spell_word(edit glyphs: List<Glyph>, typed: [Str], word: [Str], source: Source, styles: Styles) {
  proved require word == listed_forms(typed, styles)
  claim if all_from(old glyphs, source) { all_from(glyphs, source) }
  claim text_of(glyphs)
    == text_of(old glyphs) + printed(typed.flat_map(grapheme => characters_of(grapheme)))
  claim places_of(glyphs)
    == places_of(old glyphs) + places_in_word(typed, typed.size, source.language, styles)

  language = source.language

  var end = word.size
  while end > 0
      and (is_no_break(word[end - 1]) or styles.closes(word[end - 1], language))
      and not begins_quotation(word, end - 1, language, styles) {
    invariant every at in end..word.size {
      (spelling_spec.is_no_break(word[at]) or closes(word[at], language, styles))
        and not spelling_spec.begins_quotation(word, at, language, styles)
    }

    end -= 1
  }

  var start = 0
  while start < end and (is_no_break(word[start]) or styles.opens(word[start], language)) {
    invariant every at in 0..start {
      spelling_spec.is_no_break(word[at]) or opens(word[at], language, styles)
    }

    start += 1
  }

  body = if start < end { body_start(word, start, language, styles) } else { start }
  for at, grapheme in word {
    invariant text_of(glyphs)
      == text_of(old glyphs) + printed(typed[..at].flat_map(done => characters_of(done)))
    invariant places_of(glyphs)
      == places_of(old glyphs) + places_in_word(typed, at, language, styles)

    is_in_body = body <= at < end
    if is_no_break(grapheme) and (not is_in_body or glyphs.last()?.role == :opening) { continue }

    is_opening = at < start or is_in_body and opens_after(glyphs, grapheme, language, styles)
    is_opening_mark = (is_opening or is_in_body and opens_inside(word, at, language, styles))
      and not is_loose_currency(word, at)
    (role, space_before, wants_space) = if is_opening and is_loose_currency(word, at) {
      // It's a word of its own, unless a no-break space holds it to the next.
      (if at == end - 1 { Role.letter } else { :opening }, false, true)
    } else if is_opening {
      (Role.opening, false, styles.is_spaced(grapheme, language))
    } else if begins_quotation(word, at, language, styles) {
      (Role.letter, false, false)
    } else if is_opening_mark and at == end - 1 {
      // As in dit« oui, it belongs to the next word, but is spaced as it was typed.
      (Role.opening, false, true)
    } else if is_in_body {
      is_bound = at > start and (not can_be_seen(grapheme) or styles.closes(grapheme, language))
      (if is_bound { Role.bound } else { :letter }, false, at == end - 1)
    } else {
      (Role.closing, is_set_off(word, at, language, styles), at >= end)
    }

    ends_word = wants_space and not is_opening and (at > start or role is :closing)
    is_joining =
      ends_word and styles.of(language).joining.has(grapheme) and not is_currency_sign(grapheme)
    form = Form {
      role,
      space_before,
      space_after: wants_space and not (is_joining and ends_in_elision(glyphs, language, styles)),
      is_punctuation: is_punctuation_at(word, at, language, styles),
      is_opening_mark,
      is_joining,
      follows_alphanumeric: at > 0 and is_alphanumeric(word[at - 1]),
    }

    add_grapheme(edit glyphs, typed[at], form, source)
  }
}

// A straight quote that follows a space opens if it's typed against a sign or an ellipsis, or comes
// again before the next space.
fn begins_quotation(word: [Str], at: Size, language: Language, styles: Styles) -> Bool {
  require at < word.size
  claim result == spelling_spec.begins_quotation(word, at, language, styles)

  quote = word[at]
  if quote is not `"` | "'" or not styles.opens(quote, language) { return false }
  if at > 0 and not is_no_break(word[at - 1]) { return false }

  rest = word[at + 1..]
  next = rest.first() else return false
  is_any_sign(next, language, styles)
    or next == "…"
    or rest.size >= 3 and rest[..3].all(mark => mark == ".")
    or rest.find_where(mark => mark == quote or is_no_break(mark)) is some(stop)
      and rest[stop] == quote
}

// Inside a word, the rules space an opening mark after another mark, as in l’«eau», but not as in
// élu(e). They don't space a currency sign, since it may end the word, as in U.S.$
fn opens_after(before: [Glyph], mark: Str, language: Language, styles: Styles) -> Bool {
  claim if result {
    spelling_spec.can_be_seen(mark) and not closes(mark, language, styles)
  }

  before.last() is some(last)
    and unicode.is_punctuation_or_symbol(last.character)
    and only_opens(mark, language, styles)
    and not is_currency_sign(mark)
}

// Says if a mark inside a word belongs to what follows it, however it's spaced.
fn opens_inside(word: [Str], at: Size, language: Language, styles: Styles) -> Bool {
  require at < word.size

  not is_alphanumeric(word[at])
    and (only_opens(word[at], language, styles) or begins_quotation(word, at, language, styles))
}

fn only_opens(mark: Str, language: Language, styles: Styles) -> Bool {
  claim if result {
    spelling_spec.can_be_seen(mark) and not closes(mark, language, styles)
  }

  styles.opens(mark, language) and not styles.closes(mark, language) and can_be_seen(mark)
}

// A currency sign with a space after it may belong to either neighbor, as in 500 $ 30 days.
fn is_loose_currency(word: [Str], at: Size) -> Bool {
  require at < word.size

  is_currency_sign(word[at]) and (at == word.size - 1 or is_no_break(word[at + 1]))
}

// Says if a closing mark has a space before it. A sign that's typed against a letter doesn't, as in
// M$, and nor does a mark that's quoted, as in "$".
fn is_set_off(word: [Str], at: Size, language: Language, styles: Styles) -> Bool {
  require at < word.size

  styles.is_spaced(word[at], language)
    and not (at > 0
      and word[at - 1].chars.any(unicode.is_letter)
      and styles.is_listed_sign(word[at], language))
    and not (at > 0 and begins_quotation(word, at - 1, language, styles))
}

// Closing marks at `start` belong to this word if they lead straight into a letter or a digit, as
// in .5, and may all begin a word. Otherwise, as in »—dit, they close the word before, and this
// one's body comes after them.
fn body_start(word: [Str], start: Size, language: Language, styles: Styles) -> Size {
  require start < word.size
  claim start <= result <= word.size
  claim every at in start..result { closes(word[at], language, styles) }
  claim if closes(word[start], language, styles) {
    (result == start) == spelling_spec.leads_into_word(word, start, language, styles)
  }

  var after = start
  while after < word.size and styles.closes(word[after], language) { after += 1 }

  must_close = word[start..after].any(mark => never_leads(mark, language, styles))
  if after < word.size and is_alphanumeric(word[after]) and not must_close { start } else { after }
}

// Says if a closing mark never begins a word. Some may, as in .ca, …and, ’90s, $5 and "yes".
fn never_leads(mark: Str, language: Language, styles: Styles) -> Bool {
  claim result == spelling_spec.never_leads(mark, language, styles)

  may_lead = mark is "." | "…" | "'" | "’"
    or is_no_break(mark)
    or is_any_sign(mark, language, styles)
    or styles.opens(mark, language)
  styles.ends_clause(mark, language) or not may_lead
}

fn is_punctuation_at(word: [Str], at: Size, language: Language, styles: Styles) -> Bool {
  require at < word.size
  claim result == spelling_spec.is_punctuation_at(word, at, language, styles)

  if is_no_break(word[at]) { return true }
  styles.closes(word[at], language)
    and not styles.is_listed_sign(word[at], language)
    and not (at > 0 and is_no_break(word[at - 1]) and body_start(word, at, language, styles) == at)
}

fn is_no_break(grapheme: Str) -> Bool {
  claim if result { printed(characters_of(grapheme)).size == 0 }
  claim result == spelling_spec.is_no_break(grapheme)

  grapheme.chars.all(is_no_break_space)
}

fn is_alphanumeric(grapheme: Str) -> Bool {
  claim result == spelling_spec.is_alphanumeric(grapheme)

  grapheme.chars.any(character => unicode.is_letter(character) or unicode.is_digit(character))
}

fn is_any_sign(mark: Str, language: Language, styles: Styles) -> Bool {
  claim result == spelling_spec.is_any_sign(mark, language, styles)

  styles.is_listed_sign(mark, language) or is_currency_sign(mark)
}

fn is_currency_sign(grapheme: Str) -> Bool {
  claim result == spelling_spec.is_currency_sign(grapheme)

  grapheme.chars.any(character => unicode.category(character) is :currency_symbol)
}

fn can_be_seen(grapheme: Str) -> Bool {
  claim result == spelling_spec.can_be_seen(grapheme)

  not is_no_break(grapheme) and grapheme.chars.any(character => unicode.char_width(character) > 0)
}

// How a grapheme is set.
data Form {
  role: Role,
  space_before: Bool,
  space_after: Bool,
  is_punctuation: Bool,
  is_opening_mark: Bool,
  is_joining: Bool,
  follows_alphanumeric: Bool,
}

// A grapheme is what a reader sees as one character, so all but its first glyph are bound.
fn add_grapheme(edit glyphs: List<Glyph>, grapheme: Str, form: Form, source: Source) {
  spec can_begin = form.role is :letter | :opening
  claim if all_from(old glyphs, source) { all_from(glyphs, source) }
  claim text_of(glyphs) == text_of(old glyphs) + printed(characters_of(grapheme))
  claim places_of(glyphs)
    == places_of(old glyphs)
      + places_in_grapheme(characters_of(grapheme), can_begin, form.is_punctuation)

  characters = grapheme.char_list()
  for at, character in characters {
    invariant text_of(glyphs) == text_of(old glyphs) + printed(characters[..at])
    invariant places_of(glyphs)
      == places_of(old glyphs)
        + places_in_grapheme(characters[..at], can_begin, form.is_punctuation)

    glyphs.push(Glyph {
      character,
      role: if at == 0 { form.role } else { :bound },
      wants_space_before: at == 0 and form.space_before,
      wants_space_after: at == characters.size - 1 and form.space_after,
      is_punctuation: form.is_punctuation,
      is_opening_mark: form.is_opening_mark,
      is_joining: at == characters.size - 1 and form.is_joining,
      follows_alphanumeric: at > 0 or form.follows_alphanumeric,
      source,
    })
  }
}
