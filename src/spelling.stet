// Turns the captioner's text into glyphs, by the spacing rules of its language.

import unicode

import ./elision { ends_in_elision }
import ./glyph { Glyph, Role, Source, text_of }
import ./language { Language, Styles, closes, opens }
import ./marks {
  begins_quotation, body_start, can_be_seen, is_alphanumeric, is_currency_sign, is_loose_currency,
  is_no_break, is_punctuation_at, is_set_off, only_opens, opens_inside, second_word_start,
}
import ./pushes { all_from }
import ./spelling_spec {
  listed_forms, places_in_grapheme, places_in_typed, places_in_word, places_in_words, places_of,
}
import ./words { characters_of, graphemes_of, printed, words_of }

pub fn spell(text: Str, source: Source, styles: Styles) -> List<Glyph> {
  claim all_from(result, source)
  claim text_of(result) == printed(characters_of(unicode.nfc(text)))
  claim places_of(result) == places_in_words(words_of(unicode.nfc(text)), source.language, styles)

  var glyphs = List<Glyph>()
  words = words_of(unicode.nfc(text))
  for at, word in words {
    invariant text_of(glyphs) == words[..at].flat_map(done => printed(characters_of(done)))

    spell_typed(edit glyphs, graphemes_of(word), source, styles)
  }

  glyphs
}

fn spell_typed(edit glyphs: List<Glyph>, typed: [Str], source: Source, styles: Styles) {
  claim if all_from(old glyphs, source) { all_from(glyphs, source) }
  claim text_of(glyphs)
    == text_of(old glyphs) + printed(typed.flat_map(grapheme => characters_of(grapheme)))
  claim places_of(glyphs) == places_of(old glyphs) + places_in_typed(typed, source.language, styles)

  word = typed.map(grapheme => styles.as_listed(grapheme))
  split = second_word_start(word, source.language, styles)
  prove typed[..split] + typed[split..] == typed
  spell_word(edit glyphs, typed[..split], word[..split], source, styles)
  spell_word(edit glyphs, typed[split..], word[split..], source, styles)
}

// A word is its opening marks, its letters and then its closing marks, any of which may be missing.
// No-break spaces among the marks are left out, since the rules say how those are spaced.
// The rules are applied to `word`, but what's `typed` is shown.
fn spell_word(edit glyphs: List<Glyph>, typed: [Str], word: [Str], source: Source, styles: Styles) {
  proved require word == listed_forms(typed, styles)
  claim if all_from(old glyphs, source) { all_from(glyphs, source) }
  claim text_of(glyphs)
    == text_of(old glyphs) + printed(typed.flat_map(grapheme => characters_of(grapheme)))
  claim places_of(glyphs)
    == places_of(old glyphs) + places_in_word(typed, typed.size, source.language, styles)

  language = source.language

  var end = word.size
  while end > 0
      and (is_no_break(word[end - 1]) or styles.closes(word[end - 1], language))
      and not begins_quotation(word, end - 1, language, styles) {
    invariant every at in end..word.size {
      (spelling_spec.is_no_break(word[at]) or closes(word[at], language, styles))
        and not spelling_spec.begins_quotation(word, at, language, styles)
    }

    end -= 1
  }

  var start = 0
  while start < end and (is_no_break(word[start]) or styles.opens(word[start], language)) {
    invariant every at in 0..start {
      spelling_spec.is_no_break(word[at]) or opens(word[at], language, styles)
    }

    start += 1
  }

  body = if start < end { body_start(word, start, language, styles) } else { start }
  for at, grapheme in word {
    invariant text_of(glyphs)
      == text_of(old glyphs) + printed(typed[..at].flat_map(done => characters_of(done)))
    invariant places_of(glyphs)
      == places_of(old glyphs) + places_in_word(typed, at, language, styles)

    is_in_body = body <= at < end
    if is_no_break(grapheme) and (not is_in_body or glyphs.last()?.role == :opening) { continue }

    is_opening = at < start or is_in_body and opens_after(glyphs, grapheme, language, styles)
    is_opening_mark = (is_opening or is_in_body and opens_inside(word, at, language, styles))
      and not is_loose_currency(word, at)
    (role, space_before, wants_space) = if is_opening and is_loose_currency(word, at) {
      // It's a word of its own, unless a no-break space holds it to the next.
      (if at == end - 1 { Role.letter } else { :opening }, false, true)
    } else if is_opening {
      (Role.opening, false, styles.is_spaced(grapheme, language))
    } else if begins_quotation(word, at, language, styles) {
      (Role.letter, false, false)
    } else if is_opening_mark and at == end - 1 {
      // As in dit« oui, it belongs to the next word, but is spaced as it was typed.
      (Role.opening, false, true)
    } else if is_in_body {
      is_bound = at > start and (not can_be_seen(grapheme) or styles.closes(grapheme, language))
      (if is_bound { Role.bound } else { :letter }, false, at == end - 1)
    } else {
      (Role.closing, is_set_off(word, at, language, styles), at >= end)
    }

    ends_word = wants_space and not is_opening and (at > start or role is :closing)
    is_joining =
      ends_word and styles.of(language).joining.has(grapheme) and not is_currency_sign(grapheme)
    form = Form {
      role,
      space_before,
      space_after: wants_space and not (is_joining and ends_in_elision(glyphs, language, styles)),
      is_punctuation: is_punctuation_at(word, at, language, styles),
      is_opening_mark,
      is_joining,
      follows_alphanumeric: at > 0 and is_alphanumeric(word[at - 1]),
    }

    add_grapheme(edit glyphs, typed[at], form, source)
  }
}

// Inside a word, the rules space an opening mark after another mark, as in l’«eau», but not as in
// élu(e). They don't space a currency sign, since it may end the word, as in U.S.$
fn opens_after(before: [Glyph], mark: Str, language: Language, styles: Styles) -> Bool {
  claim if result {
    spelling_spec.can_be_seen(mark) and not closes(mark, language, styles)
  }

  before.last() is some(last)
    and unicode.is_punctuation_or_symbol(last.character)
    and only_opens(mark, language, styles)
    and not is_currency_sign(mark)
}

// How a grapheme is set.
data Form {
  role: Role,
  space_before: Bool,
  space_after: Bool,
  is_punctuation: Bool,
  is_opening_mark: Bool,
  is_joining: Bool,
  follows_alphanumeric: Bool,
}

// A grapheme is what a reader sees as one character, so all but its first glyph are bound.
fn add_grapheme(edit glyphs: List<Glyph>, grapheme: Str, form: Form, source: Source) {
  spec can_begin = form.role is :letter | :opening
  claim if all_from(old glyphs, source) { all_from(glyphs, source) }
  claim text_of(glyphs) == text_of(old glyphs) + printed(characters_of(grapheme))
  claim places_of(glyphs)
    == places_of(old glyphs)
      + places_in_grapheme(characters_of(grapheme), can_begin, form.is_punctuation)

  characters = grapheme.char_list()
  for at, character in characters {
    invariant text_of(glyphs) == text_of(old glyphs) + printed(characters[..at])
    invariant places_of(glyphs)
      == places_of(old glyphs)
        + places_in_grapheme(characters[..at], can_begin, form.is_punctuation)

    glyphs.push(Glyph {
      character,
      role: if at == 0 { form.role } else { :bound },
      wants_space_before: at == 0 and form.space_before,
      wants_space_after: at == characters.size - 1 and form.space_after,
      is_punctuation: form.is_punctuation,
      is_opening_mark: form.is_opening_mark,
      is_joining: at == characters.size - 1 and form.is_joining,
      follows_alphanumeric: at > 0 or form.follows_alphanumeric,
      source,
    })
  }
}
