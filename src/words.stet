// Splits text into words and graphemes. The unicode package can do both, but it doesn't claim to
// keep every character, and these functions do.

import unicode

pub spec fn characters_of(text: Str) -> [Char] { text.chars.remaining() }

// All but the white space, which the rules may change.
pub spec fn printed(characters: [Char]) -> [Char] {
  characters.filter(character => not character.is_space())
}

spec fn parts_words(character: Char) -> Bool {
  character.is_space() and character is not '\u{a0}' | '\u{2007}' | '\u{202f}'
}

spec fn with_plain_spaces(characters: [Char]) -> [Char] {
  characters.map(character => if parts_words(character) { ' ' } else { character })
}

// An invisible character, such as a zero-width space, would hide the mark beside it from the rules.
// It's only kept in a grapheme that can be seen, as the joiner in an emoji is.
pub fn without_invisibles(text: Str) -> Text {
  claim visible(characters_of(result)) == visible(characters_of(text))

  var kept = ""
  graphemes = graphemes_of(text)
  for at, grapheme in graphemes {
    invariant visible(characters_of(kept))
      == visible(graphemes[..at].flat_map(done => characters_of(done)))

    add_if_seen(edit kept, grapheme.char_list())
  }

  kept
}

fn add_if_seen(edit kept: Text, grapheme: [Char]) {
  claim visible(characters_of(kept)) == visible(characters_of(old kept)) + visible(grapheme)

  is_seen = grapheme.any(c => not c.is_space() and not unicode.is_default_ignorable(c))
  for character in grapheme {
    if is_seen or not unicode.is_default_ignorable(character) { kept.push_char(character) }
  }
}

spec fn visible(characters: [Char]) -> [Char] {
  characters.filter(character => not unicode.is_default_ignorable(character))
}

// Splits at any space but a no-break one. Two spaces in a row have an empty word between them.
pub fn words_of(text: Str) -> List<Text> {
  claim result.flat_map(word => printed(characters_of(word))) == printed(characters_of(text))

  // It splits at those spaces, and nowhere else.
  claim every word in result {
    not characters_of(word).any(character => parts_words(character))
  }

  claim result.flat_map(word => characters_of(word) + [' '])
    == with_plain_spaces(characters_of(text)) + [' ']

  var words = List<Text>(), word = ""
  characters = text.char_list()
  for at, character in characters {
    invariant words.flat_map(done => printed(characters_of(done))) + printed(characters_of(word))
      == printed(characters[..at])
    invariant words.flat_map(done => characters_of(done) + [' ']) + characters_of(word)
      == with_plain_spaces(characters[..at])
    invariant not characters_of(word).any(other => parts_words(other))
    invariant every done in words { not characters_of(done).any(other => parts_words(other)) }

    if character.is_space() and not is_no_break_space(character) {
      words.push(replace(edit word, ""))
    } else {
      spec before = word
      word.push_char(character)
      prove utf8_chars(word) == utf8_chars(before) + [Int(character)]
      prove characters_of(word) == characters_of(before) + [character]
    }
  }

  words.push(word)
  words
}

pub fn is_no_break_space(character: Char) -> Bool {
  character is '\u{a0}' | '\u{2007}' | '\u{202f}'
}

// A grapheme is what a reader sees as one character, such as a letter and its accents.
pub fn graphemes_of(word: Str) -> List<Str> {
  claim result.flat_map(grapheme => characters_of(grapheme)) == characters_of(word)

  var graphemes = List<Str>(), reader = unicode.graphemes(word)
  while not reader.rest.is_empty() {
    invariant graphemes.flat_map(done => characters_of(done)) + characters_of(reader.rest)
      == characters_of(word)

    spec before = reader.rest
    grapheme = reader.next() else panic("text that isn't empty has a grapheme")
    proof characters_join(grapheme, reader.rest, before)
    graphemes.push(grapheme)
  }

  graphemes
}

proof fn characters_join(front: Str, back: Str, whole: Str) {
  require whole.bytes == front.bytes + back.bytes
  claim characters_of(whole) == characters_of(front) + characters_of(back)
}
