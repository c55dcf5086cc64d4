// Finds where a line is allowed to end. The hard rules of layout are all here.

import ./glyph { Glyph, advance }

// Broadcast lines have 32 to 42 columns. The limit keeps the search for breaks within a video
// frame.
pub type LineWidth = Int where 1 <= it <= 255

// Returns the sizes that a line at the front of `glyphs` may have, smallest first. It only splits a
// word that's wider than a line. Unless the text `is_complete`, its last word is kept back, since
// closing punctuation may still follow it.
pub fn line_sizes(glyphs: [Glyph], line_width: LineWidth, is_complete: Bool) -> List<Size> {
  var between_words = List<Size>(), inside_word = List<Size>(), columns = 0
  for at, glyph in glyphs {
    if at > 0 and not glyph.is_attached() {
      if glyph.source.speaker != glyphs[0].source.speaker { return between_words + [at] }
      if glyphs[at - 1].ends_word() { between_words.push(at) } else { inside_word.push(at) }
    }

    columns += advance(glyphs, at)
    if columns > line_width {
      return if between_words.is_empty() { inside_word } else { between_words }
    }
  }

  if is_complete and not glyphs.is_empty() { between_words.push(glyphs.size) }
  between_words
}

// Returns how many glyphs the fullest caption would take.
pub fn caption_capacity(glyphs: [Glyph], line_width: LineWidth) -> Size {
  top = line_sizes(glyphs, line_width, true).last() else return 0
  bottom = line_sizes(glyphs[top..], line_width, true).last() else return top
  top + bottom
}
