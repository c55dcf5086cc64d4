// Says what becomes of closing marks that are typed with no waiting word to join.

import ./glyph { Glyph, can_begin_line, text_of }

// This is all that may ever be left out.
pub spec fn is_stray(glyph: Glyph) -> Bool { glyph.is_punctuation and not can_begin_line(glyph) }

// What's kept of the typed glyphs, when they go after those in `before`.
pub spec fn kept_after(before: [Glyph], typed: [Glyph]) -> [Glyph] {
  claim result.size <= typed.size
  claim every glyph in typed[..typed.size - result.size] { before.size == 0 and is_stray(glyph) }
  claim text_of(result) == text_of(typed[typed.size - result.size..])

  if before.size > 0 { return typed }
  start = typed.find_where(glyph => not is_stray(glyph)) else return []
  if can_begin_line(typed[start]) { return typed[start..] }
  [Glyph { ..typed[start], role: :letter }] + typed[start + 1..]
}

// Leaves out the closing punctuation at the front, and returns true if there was any. What's then
// first begins a word, even if it's a sign such as %.
pub fn leave_out_strays(edit glyphs: List<Glyph>) -> Bool {
  claim glyphs == kept_after([], old glyphs)
  claim result == (glyphs.size < old glyphs.size)

  count =
    glyphs.find_where(glyph => not (glyph.is_punctuation and glyph.is_attached())) else glyphs.size
  glyphs.remove_range(0, count)
  if glyphs.size > 0 and glyphs[0].is_attached() { glyphs[0].role = :letter }
  count > 0
}
