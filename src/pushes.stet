// Terms and lemmas for claims about which waiting glyphs came from which push.

import ./glyph { Glyph, Source }

// Ids never go down, so each push's glyphs are together, and no two pushes share an id.
pub spec fn is_in_order(glyphs: [Glyph]) -> Bool {
  every later in 0..glyphs.size {
    every earlier in 0..later {
      glyphs[earlier].source.id < glyphs[later].source.id
        or glyphs[earlier].source == glyphs[later].source
    }
  }
}

pub spec fn all_from(glyphs: [Glyph], source: Source) -> Bool {
  every glyph in glyphs { glyph.source == source }
}

pub proof fn splice_is_in_order(front: [Glyph], middle: [Glyph], back: [Glyph], source: Source) {
  require is_in_order(front), all_from(middle, source), is_in_order(back)
  require every glyph in front { glyph.source.id < source.id }
  require every glyph in back { glyph.source.id > source.id }
  claim is_in_order(front + middle + back)
}
