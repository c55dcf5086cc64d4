// Terms and lemmas for claims about which waiting glyphs came from which push.

import ./elision { linked, unjoined }
import ./glyph { Glyph, Source }
import ./language { Styles }

// Ids never go down, so each push's glyphs are together, and no two pushes share an id.
pub spec fn is_in_order(glyphs: [Glyph]) -> Bool {
  every later in 0..glyphs.size {
    every earlier in 0..later {
      glyphs[earlier].source.id < glyphs[later].source.id
        or glyphs[earlier].source == glyphs[later].source
    }
  }
}

pub spec fn all_from(glyphs: [Glyph], source: Source) -> Bool {
  every glyph in glyphs { glyph.source == source }
}

pub spec fn of_push(glyphs: [Glyph], id: Int) -> [Glyph] {
  glyphs.filter(glyph => glyph.source.id == id)
}

pub spec fn others(glyphs: [Glyph], id: Int) -> [Glyph] {
  glyphs.filter(glyph => glyph.source.id != id)
}

pub spec fn before_push(glyphs: [Glyph], id: Int) -> [Glyph] {
  glyphs.filter(glyph => glyph.source.id < id)
}

// The glyphs of earlier pushes, then `replacement`, and then those of later ones.
pub spec fn replaced(glyphs: [Glyph], id: Int, replacement: [Glyph], styles: Styles) -> [Glyph] {
  spliced(
    before_push(glyphs, id),
    replacement,
    glyphs.filter(glyph => glyph.source.id > id),
    styles,
  )
}

// A joining mark that begins `back` is spaced to suit the word that's now before it.
pub spec fn spliced(front: [Glyph], middle: [Glyph], back: [Glyph], styles: Styles) -> [Glyph] {
  front + middle + linked(if middle.size == 0 { front } else { middle }, back, styles)
}

pub proof fn push_starts_at(glyphs: [Glyph], start: Int, id: Int) {
  require 0 <= start <= glyphs.size
  require every glyph in glyphs[..start] { glyph.source.id < id }
  require every glyph in glyphs[start..] { glyph.source.id >= id }
  claim before_push(glyphs, id) == glyphs[..start]
}

pub proof fn splice_replaces(
  glyphs: [Glyph],
  start: Int,
  end: Int,
  replacement: [Glyph],
  id: Int,
  styles: Styles,
) {
  require 0 <= start < end <= glyphs.size
  require every glyph in glyphs[..start] { glyph.source.id < id }
  require every glyph in glyphs[start..end] { glyph.source.id == id }
  require every glyph in glyphs[end..] { glyph.source.id > id }
  require every glyph in replacement { glyph.source.id == id }

  spec changed = spliced(glyphs[..start], replacement, glyphs[end..], styles)
  claim others(changed, id).map(unjoined) == others(glyphs, id).map(unjoined)
  claim of_push(changed, id) == replacement
  claim changed == replaced(glyphs, id, replacement, styles)

  parts_go_by_id(glyphs[..start], glyphs[start..end], glyphs[end..], id)
  back =
    linked(if replacement.size == 0 { glyphs[..start] } else { replacement }, glyphs[end..], styles)
  parts_go_by_id(glyphs[..start], replacement, back, id)
}

proof fn parts_go_by_id(front: [Glyph], middle: [Glyph], back: [Glyph], id: Int) {
  require every glyph in front { glyph.source.id < id }
  require every glyph in middle { glyph.source.id == id }
  require every glyph in back { glyph.source.id > id }

  spec whole = front + middle + back
  claim whole.filter(glyph => glyph.source.id < id) == front
  claim whole.filter(glyph => glyph.source.id > id) == back
  claim of_push(whole, id) == middle and others(whole, id) == front + back

  prove of_push(front, id).size == 0 and of_push(back, id).size == 0
  prove of_push(middle, id) == middle and others(middle, id).size == 0
  prove others(front, id) == front and others(back, id) == back
}
