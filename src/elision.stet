// Decides whether a joining mark joins the next word, which depends on the word before it.

import ./glyph { Glyph, render }
import ./language { Language, Styles, is_among }

// Returns true if the glyphs end in a whole run of letters that the language lists as eliding.
pub fn ends_in_elision(glyphs: [Glyph], language: Language, styles: Styles) -> Bool {
  // If the run has no start, that has been released.
  start = glyphs.find_last_where(glyph => not glyph.follows_alphanumeric) else return false
  is_among(render(glyphs[start..]), styles.of(language).eliding)
}

// Returns the first glyph of a push, with the spacing that it needs after the pushes `before` it.
pub fn spaced_after(before: [Glyph], first: Glyph, styles: Styles) -> Glyph {
  claim result == link(before, first, styles)

  if not first.is_joining { return first }
  Glyph { ..first, wants_space_after: not ends_in_elision(before, first.source.language, styles) }
}

pub spec fn linked(before: [Glyph], glyphs: [Glyph], styles: Styles) -> [Glyph] {
  claim result.size == glyphs.size
  claim every at in 0..glyphs.size { result[at].source == glyphs[at].source }
  claim result.map(unjoined) == glyphs.map(unjoined)

  first = glyphs.first() else return []
  [link(before, first, styles)] + glyphs[1..]
}

spec fn link(before: [Glyph], first: Glyph, styles: Styles) -> Glyph {
  opaque

  claim unjoined(result) == unjoined(first)

  // The first call only asks whether `ends_in_elision` returns, and the second what it says. It
  // builds a text, which could run out of memory, and an opaque spec function can't assume
  // otherwise.
  language = first.source.language
  elides = ends_in_elision(before, language, styles) returns _
    and ends_in_elision(before, language, styles)
  if first.is_joining { Glyph { ..first, wants_space_after: not elides } } else { first }
}

// This lets a claim compare glyphs apart from the space after a joining mark.
pub spec fn unjoined(glyph: Glyph) -> Glyph {
  Glyph { ..glyph, wants_space_after: glyph.wants_space_after or glyph.is_joining }
}
