// Finds the least harmful places to end a line that has no clean break between words.

import unicode

import ./glyph { Glyph, advance }

// Returns the best of the sizes that a line may have, which end inside a number or inside a word.
pub fn best_splits(
  glyphs: [Glyph],
  inside_number: [Size],
  inside_word: [Size],
  line_width: Int,
) -> List<Size> {
  proved require every size in inside_word { 1 <= size < glyphs.size }
  claim every size in result { inside_number.has(size) or inside_word.has(size) }
  claim result.size > 0 or inside_number.size + inside_word.size == 0

  keeping_marks = inside_word.filter(size => not strands_mark(glyphs, size, line_width))
  before_marks = keeping_marks.filter(size => begins_next_word(glyphs[size - 1], glyphs[size]))
  if not before_marks.is_empty() { return before_marks }
  if not inside_number.is_empty() { return inside_number }
  if keeping_marks.is_empty() { inside_word } else { keeping_marks }
}

// In dit« oui, the mark begins a second word. In l’« eau, it's part of the first.
fn begins_next_word(previous: Glyph, glyph: Glyph) -> Bool {
  glyph.role is :opening
    and glyph.wants_space_after
    and not unicode.is_punctuation_or_symbol(previous.character)
}

// Returns true if a line that ended just before `at` would end with an opening mark, though one
// line could hold that mark and the start of its word.
fn strands_mark(glyphs: [Glyph], at: Size, line_width: Int) -> Bool {
  require at <= glyphs.size

  mark = glyphs[..at].find_last_where(glyph => not glyph.character.is_space()) else return false
  if not glyphs[mark].belongs_to_next { return false }

  var used = 0, has_begun = false
  for offset, glyph in glyphs[mark..] {
    if has_begun and not glyph.is_attached() { break }

    used += advance(glyphs[mark..], offset)
    if used > line_width { return false }
    if not glyph.belongs_to_next and not glyph.character.is_space() { has_begun = true }
  }

  true
}
