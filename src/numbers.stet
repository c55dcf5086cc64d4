// Finds the spaces that are inside a number, as in 250 000.

import unicode

import ./glyph { Glyph }

// A word that ends in a digit is followed at `at` by one of the same speaker's that begins with
// exactly three.
pub spec fn is_inside_number(glyphs: [Glyph], at: Int) -> Bool {
  1 <= at < glyphs.size
    and unicode.is_digit(glyphs[at - 1].character)
    and glyphs[at - 1].wants_space_after
    and glyphs[at - 1].source.speaker == glyphs[at].source.speaker
    and has_digits(glyphs, at, 3)
    and not has_digits(glyphs, at, 4)
}

spec fn has_digits(glyphs: [Glyph], start: Int, count: Int) -> Bool {
  0 <= start <= glyphs.size - count and every at in start..start + count {
    unicode.is_digit(glyphs[at].character) and (at == start or not glyphs[at - 1].wants_space_after)
  }
}
