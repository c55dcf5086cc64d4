// Turns the captioner's text into glyphs, by the spacing rules of its language.

import unicode

import ./forms { Form, form_at, is_dropped_space, parts_of }
import ./glyph { Glyph, Source, text_of }
import ./language { Styles }
import ./marks { second_word_start }
import ./pushes { all_from }
import ./spelling_spec {
  listed_forms, places_in_grapheme, places_in_typed, places_in_word, places_in_words, places_of,
}
import ./words { characters_of, graphemes_of, printed, words_of }

pub fn spell(text: Str, source: Source, styles: Styles) -> List<Glyph> {
  claim all_from(result, source)
  claim text_of(result) == printed(characters_of(unicode.nfc(text)))
  claim places_of(result) == places_in_words(words_of(unicode.nfc(text)), source.language, styles)

  var glyphs = List<Glyph>()
  words = words_of(unicode.nfc(text))
  for at, word in words {
    invariant text_of(glyphs) == words[..at].flat_map(done => printed(characters_of(done)))

    spell_typed(edit glyphs, graphemes_of(word), source, styles)
  }

  glyphs
}

fn spell_typed(edit glyphs: List<Glyph>, typed: [Str], source: Source, styles: Styles) {
  claim if all_from(old glyphs, source) { all_from(glyphs, source) }
  claim text_of(glyphs)
    == text_of(old glyphs) + printed(typed.flat_map(grapheme => characters_of(grapheme)))
  claim places_of(glyphs) == places_of(old glyphs) + places_in_typed(typed, source.language, styles)

  word = typed.map(grapheme => styles.as_listed(grapheme))
  split = second_word_start(word, source.language, styles)
  prove typed[..split] + typed[split..] == typed
  spell_word(edit glyphs, typed[..split], word[..split], source, styles)
  spell_word(edit glyphs, typed[split..], word[split..], source, styles)
}

// The rules are applied to `word`, but what's `typed` is shown.
fn spell_word(edit glyphs: List<Glyph>, typed: [Str], word: [Str], source: Source, styles: Styles) {
  proved require word == listed_forms(typed, styles)
  claim if all_from(old glyphs, source) { all_from(glyphs, source) }
  claim text_of(glyphs)
    == text_of(old glyphs) + printed(typed.flat_map(grapheme => characters_of(grapheme)))
  claim places_of(glyphs)
    == places_of(old glyphs) + places_in_word(typed, typed.size, source.language, styles)

  language = source.language
  parts = parts_of(word, language, styles)
  for at, grapheme in typed {
    invariant text_of(glyphs)
      == text_of(old glyphs) + printed(typed[..at].flat_map(done => characters_of(done)))
    invariant places_of(glyphs)
      == places_of(old glyphs) + places_in_word(typed, at, language, styles)

    if is_dropped_space(glyphs, word, at, parts) { continue }

    form = form_at(glyphs, word, at, parts, language, styles)
    add_grapheme(edit glyphs, grapheme, form, source)
  }
}

// A grapheme is what a reader sees as one character, so all but its first glyph are bound.
fn add_grapheme(edit glyphs: List<Glyph>, grapheme: Str, form: Form, source: Source) {
  spec can_begin = form.role is :letter | :opening
  claim if all_from(old glyphs, source) { all_from(glyphs, source) }
  claim text_of(glyphs) == text_of(old glyphs) + printed(characters_of(grapheme))
  claim places_of(glyphs)
    == places_of(old glyphs)
      + places_in_grapheme(characters_of(grapheme), can_begin, form.is_punctuation)

  characters = grapheme.char_list()
  for at, character in characters {
    invariant text_of(glyphs) == text_of(old glyphs) + printed(characters[..at])
    invariant places_of(glyphs)
      == places_of(old glyphs)
        + places_in_grapheme(characters[..at], can_begin, form.is_punctuation)

    glyphs.push(Glyph {
      character,
      role: if at == 0 { form.role } else { :bound },
      wants_space_before: at == 0 and form.wants_space_before,
      wants_space_after: at == characters.size - 1 and form.wants_space_after,
      is_punctuation: form.is_punctuation,
      belongs_to_next: form.belongs_to_next,
      is_joining: at == characters.size - 1 and form.is_joining,
      follows_alphanumeric: at > 0 or form.follows_alphanumeric,
      source,
    })
  }
}
