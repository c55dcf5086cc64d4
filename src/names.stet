// The speakers' names, and the labels that are made from them.

import unicode

import ./glyph { columns, text_width }
import ./language { Language, Styles }
import ./words { characters_of, without_invisibles }

pub type Names {
  pub readonly line_width: u8,
  is_english_colon_spaced: Bool,
  is_french_colon_spaced: Bool,
  pub readonly given: Map<(Int, Language), Text> = Map(),
}
  // Each name fits in both languages, since it stands in for the other if that's taken away.
  claim every _, name in @given {
    columns(label_with(name, @is_english_colon_spaced)) <= @line_width
      and columns(label_with(name, @is_french_colon_spaced)) <= @line_width
  }

pub fn Names.new(line_width: u8, styles: Styles) -> Names {
  Names {
    line_width,
    is_english_colon_spaced: is_colon_spaced(:english, styles),
    is_french_colon_spaced: is_colon_spaced(:french, styles),
  }
}

fn is_colon_spaced(language: Language, styles: Styles) -> Bool {
  styles.closes(":", language) and styles.is_spaced(":", language)
}

// Returns a name as it's shown, which is empty if it's blank.
pub fn tidied(typed: Str) -> Text {
  unicode.words(unicode.nfc(without_invisibles(typed))).join(" ")
}

// An empty name takes the old one away. Returns false if the name is too wide.
pub fn Names.set(edit self, speaker: Int, language: Language, name: Str) -> Bool {
  claim result == (name.size == 0 or @has_room_for(name))
  claim identical(self, Names { ..old self, given: @given })
  claim result or identical(self, old self)
  claim if result and name.size == 0 { not @given.has((speaker, language)) }
  claim if result and name.size > 0 { @given.get((speaker, language)) == name }
  claim every other: (Int, Language) {
    other == (speaker, language) or @given.get(other) == (old @given).get(other)
  }

  if name.is_empty() {
    @given.swap_remove((speaker, language))
    return true
  }

  widest = max(text_width(@named_label(name, :english)), text_width(@named_label(name, :french)))
  if widest > @line_width { return false }

  @given[(speaker, language)] = name
  true
}

pub fn Names.label(self, speaker: Int, language: Language) -> Text {
  claim characters_of(result) == @label_of(speaker, language)

  name = @given.get((speaker, language))
    else @given.get((speaker, :english))
    else @given.get((speaker, :french))
    else return ">>"
  @named_label(name, language)
}

fn Names.named_label(self, name: Str, language: Language) -> Text {
  claim characters_of(result) == label_with(name, @spaces_colon(language))

  is_spaced = match language {
    :english => @is_english_colon_spaced
    :french => @is_french_colon_spaced
  }

  if is_spaced { ">> {name} :" } else { ">> {name}:" }
}

pub spec fn Names.label_of(self, speaker: Int, language: Language) -> [Char] {
  claim result.size > 0 and columns(result) <= max(2, @line_width)

  other = if language is :english { Language.french } else { :english }
  chosen = if @given.has((speaker, language)) { language } else { other }
  name = @given.get((speaker, chosen)) else return ['>', '>']
  label_with(name, @spaces_colon(language))
}

pub spec fn Names.has_room_for(self, name: Str) -> Bool {
  columns(label_with(name, @spaces_colon(:english))) <= @line_width
    and columns(label_with(name, @spaces_colon(:french))) <= @line_width
}

pub spec fn Names.spaces_colon(self, language: Language) -> Bool {
  if language is :english { @is_english_colon_spaced } else { @is_french_colon_spaced }
}

spec fn label_with(name: Str, is_spaced: Bool) -> [Char] {
  front = ['>', '>', ' '] + characters_of(name)
  if is_spaced { front + [' ', ':'] } else { front + [':'] }
}
