// Waiting text is kept as glyphs: characters that know their spacing and where they came from.
// Spaces aren't stored, since they depend on the neighbors, which a correction may change.

import unicode

import ./language { Language }
import ./timing { Time }
import ./words { characters_of, printed }

// What a glyph does where it stands, which isn't always what the rules list it as.
pub type Role =
  | letter   // It's part of a word's body, and can begin a line.
  | bound    // It's inside a word but can't begin a line, like an accent or the comma in 1,000.
  | opening  // It's in front of a word, and stays with it even across a space.
  | closing  // It's after a word, and stays with it even across a space.

// The push that a glyph came from.
pub data Source { id: Int, speaker: Int, language: Language, spoken_ms: Time, arrived_ms: Time }

pub data Glyph {
  character: Char,
  role: Role,
  // Only a closing mark has a say in the space before it.
  wants_space_before: Bool,
  wants_space_after: Bool,
  // A closing mark that isn't a sign can be spared if its word is gone, as can a no-break space.
  is_punctuation: Bool,
  // A line shouldn't end just after it. The ( of élu(e) has this, though its role is a letter's.
  belongs_to_next: Bool,
  // A joining mark at the end of a word wants a space after it unless that word elides.
  is_joining: Bool,
  // It was typed straight after a letter or a digit, or it's an accent.
  follows_alphanumeric: Bool,
  source: Source,
}

// Claims use this and not `is_attached`, so that a slip in the code doesn't change them too.
pub spec fn can_begin_line(glyph: Glyph) -> Bool { glyph.role is :letter | :opening }

// Returns true if the glyph has to be on the same line as the one before it.
pub fn Glyph.is_attached(self) -> Bool {
  claim result == not can_begin_line(self)

  @role is :bound | :closing
}

// An opening mark belongs to the word after it, even if a space is between them.
pub fn Glyph.ends_word(self) -> Bool { @wants_space_after and @role is not :opening }

pub fn has_space_before(glyphs: [Glyph], at: Int) -> Bool {
  require 0 <= at < glyphs.size

  if at == 0 { return false }
  if glyphs[at].role is :closing {
    glyphs[at].wants_space_before
  } else {
    glyphs[at - 1].wants_space_after
  }
}

// The characters that the glyphs stand for, apart from white space.
pub spec fn text_of(glyphs: [Glyph]) -> [Char] { printed(glyphs.map(glyph => glyph.character)) }

// The characters that a line shows, with its spaces.
pub spec fn spaced(line: [Glyph]) -> [Char] {
  claim without_spaces(result) == without_spaces(line.map(glyph => glyph.character))
  claim printed(result) == text_of(line)

  last = line.last() else return []
  before = line[..line.size - 1]
  has_space = line.size > 1
    and if last.role is :closing {
      last.wants_space_before
    } else {
      line[line.size - 2].wants_space_after
    }

  if has_space { spaced(before) + [' ', last.character] } else { spaced(before) + [last.character] }
}

pub spec fn without_spaces(characters: [Char]) -> [Char] {
  characters.filter(character => character != ' ')
}

// This makes a narrow sign such as ⚠ a wide emoji, so it takes a column.
const emoji_selector: Char = '\u{fe0f}'

pub spec fn columns(characters: [Char]) -> Int {
  characters.sum(character => if character == emoji_selector {
    1
  } else {
    unicode.char_width(character)
  })
}

pub proof fn front_is_no_wider(line: [Glyph], size: Int) {
  require 0 <= size <= line.size
  claim columns(spaced(line[..size])) <= columns(spaced(line))

  if size < line.size { front_is_no_wider(line[..line.size - 1], size) }
}

pub proof fn back_is_no_wider(line: [Glyph], start: Int) {
  require 0 <= start <= line.size
  claim columns(spaced(line[start..])) <= columns(spaced(line))

  if start < line.size { back_is_no_wider(line[..line.size - 1], start) }
}

// A line is its two parts, with a space between them just if the first one wants it.
pub proof fn parts_make_the_line(line: [Glyph], at: Int) {
  require 0 < at < line.size, can_begin_line(line[at])
  claim spaced(line)
    == spaced(line[..at])
      + (if line[at - 1].wants_space_after { [' '] } else { [] })
      + spaced(line[at..])

  if at < line.size - 1 { parts_make_the_line(line[..line.size - 1], at) }
}

// Returns the columns that a glyph adds to a line, including any space before it.
pub fn advance(line: [Glyph], at: Int) -> Int {
  require 0 <= at < line.size
  claim 0 <= result <= 3
  claim columns(spaced(line[..at + 1])) == columns(spaced(line[..at])) + result

  character_width(line[at].character) + if has_space_before(line, at) { 1 } else { 0 }
}

fn character_width(character: Char) -> Int {
  if character == emoji_selector { 1 } else { unicode.char_width(character) }
}

pub fn text_width(text: Str) -> Size {
  claim result == columns(characters_of(text))

  text.char_list().sum(character_width)
}

pub fn width(line: [Glyph]) -> Int {
  claim result == columns(spaced(line))
  claim 0 <= result <= 3 * line.size

  var total = 0
  for at in 0..line.size { total += advance(line, at) }

  total
}

pub fn render(line: [Glyph]) -> Text {
  claim result.char_list() == spaced(line)

  var text = ""
  for at, glyph in line {
    invariant utf8_chars(text) == spaced(line[..at]).map(character => Int(character))

    if has_space_before(line, at) { text.push_char(' ') }
    text.push_char(glyph.character)
  }

  text
}
