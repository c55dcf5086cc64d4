// Finds the spaces that are inside a number, as in 250 000.

import unicode

import ./glyph { Glyph, can_begin_line }

// Returns true if a line that ended just before `at` would break a number between its thousands.
pub fn splits_number(glyphs: [Glyph], at: Int) -> Bool {
  claim result == is_inside_number(glyphs, at)

  if not 1 <= at <= glyphs.size - 3 { return false }

  (last, first, second, third) = (glyphs[at - 1], glyphs[at], glyphs[at + 1], glyphs[at + 2])
  is_digit(last)
    and not last.is_attached()
    and last.wants_space_after
    and last.source.speaker == first.source.speaker
    and is_digit(first)
    and runs_into_digit(first, second)
    and runs_into_digit(second, third)
    and not (glyphs.get(at + 3) is some(fourth) and runs_into_digit(third, fourth))
}

fn is_digit(glyph: Glyph) -> Bool { unicode.is_digit(glyph.character) }

fn runs_into_digit(glyph: Glyph, next: Glyph) -> Bool {
  not glyph.wants_space_after and is_digit(next)
}

// A word that ends in a digit is followed at `at` by one of the same speaker's that begins with
// exactly three. A digit that the rules list as a closing mark ends no number.
pub spec fn is_inside_number(glyphs: [Glyph], at: Int) -> Bool {
  1 <= at < glyphs.size
    and unicode.is_digit(glyphs[at - 1].character)
    and can_begin_line(glyphs[at - 1])
    and glyphs[at - 1].wants_space_after
    and glyphs[at - 1].source.speaker == glyphs[at].source.speaker
    and has_digits(glyphs, at, 3)
    and not has_digits(glyphs, at, 4)
}

spec fn has_digits(glyphs: [Glyph], start: Int, count: Int) -> Bool {
  0 <= start <= glyphs.size - count and every at in start..start + count {
    unicode.is_digit(glyphs[at].character) and (at == start or not glyphs[at - 1].wants_space_after)
  }
}
