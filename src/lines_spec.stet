// Says for claims what makes a line and a caption. It calls none of the code that it checks.

import ./glyph { Glyph, can_begin_line, columns, spaced }
import ./labels { Labels, bottom_label, indent_of, top_label }
import ./lines { Layout }
import ./numbers { is_inside_number }
import ./runs { can_be_laid_out }

// The first `size` glyphs make a line that fits and has one speaker, and they leave behind no
// closing mark or accent of theirs.
pub spec fn is_line(glyphs: [Glyph], size: Int, line_width: Int) -> Bool {
  1 <= size <= glyphs.size
    and columns(spaced(glyphs[..size])) <= line_width
    and (every at in 0..size {
      not can_begin_line(glyphs[at]) or glyphs[at].source.speaker == glyphs[0].source.speaker
    })
    and (size == glyphs.size or can_begin_line(glyphs[size]))
}

// The same, after a label that takes `indent` columns. No word is split to fit beside a label.
pub spec fn is_indented_line(glyphs: [Glyph], size: Int, line_width: Int, indent: Int) -> Bool {
  is_line(glyphs, size, line_width - indent) and (indent == 0 or is_word_end(glyphs, size))
}

// The first `size` glyphs don't stop partway through a word of the first one's speaker.
pub spec fn is_word_end(glyphs: [Glyph], size: Int) -> Bool {
  1 <= size <= glyphs.size
    and (size == glyphs.size
      or glyphs[size].source.speaker != glyphs[0].source.speaker
      or glyphs[size - 1].wants_space_after and glyphs[size - 1].role is not :opening)
}

// There's a label, and the first word doesn't fit beside it.
pub spec fn is_crowded_out(glyphs: [Glyph], line_width: Int, indent: Int) -> Bool {
  indent > 0
    and every size in 1..=glyphs.size { not is_indented_line(glyphs, size, line_width, indent) }
}

// A line can end between words, outside any number, and without a word that has to be kept back.
pub spec fn has_clean_break(
  glyphs: [Glyph],
  line_width: Int,
  has_paused: Bool,
  indent: Int,
) -> Bool {
  any size in 1..=glyphs.size {
    is_indented_line(glyphs, size, line_width, indent)
      and is_word_end(glyphs, size)
      and not is_inside_number(glyphs, size)
      and (has_paused or size < glyphs.size)
  }
}

// Some word is followed by another, so no more punctuation can join it.
pub spec fn has_finished_word(glyphs: [Glyph]) -> Bool {
  any at in 1..glyphs.size {
    glyphs[at - 1].wants_space_after
      and glyphs[at - 1].role is not :opening
      and can_begin_line(glyphs[at])
  }
}

// There's something to show, without waiting for more.
pub spec fn is_ready(glyphs: [Glyph], line_width: Int, has_paused: Bool) -> Bool {
  can_be_laid_out(glyphs, line_width)
    and (has_paused and glyphs.size > 0 or has_finished_word(glyphs))
}

pub spec fn is_caption(glyphs: [Glyph], layout: Layout, line_width: Int, labels: Labels) -> Bool {
  top_indent = indent_of(top_label(glyphs, labels))
  bottom_indent = indent_of(bottom_label(glyphs, layout.top, labels))
  has_top = if layout.top == 0 {
    is_crowded_out(glyphs, line_width, top_indent) and layout.bottom > 0
  } else {
    is_indented_line(glyphs, layout.top, line_width, top_indent)
  }

  has_top
    and (layout.bottom == 0
      or is_indented_line(glyphs[layout.top..], layout.bottom, line_width, bottom_indent))
}

// Its two lines have different speakers, end partway through a word, or are too wide for one.
pub spec fn needs_two_lines(
  glyphs: [Glyph],
  layout: Layout,
  line_width: Int,
  labels: Labels,
) -> Bool {
  (top, end) = (layout.top, layout.top + layout.bottom)
  if not top < end <= glyphs.size { return false }

  // A label that's alone on top already has its space, in the indent.
  front = indent_of(top_label(glyphs, labels))
    + if top == 0 { 0 } else { columns(spaced(glyphs[..top])) + 1 }
  is_too_wide = front + columns(spaced(glyphs[top..end])) > line_width
  has_two_speakers = glyphs[top].source.speaker != glyphs[0].source.speaker
  has_two_speakers or not is_word_end(glyphs, end) or is_too_wide
}

// Neither line ends inside a number if the top one has a clean break, since the caption could end
// there. Nor does the bottom one if it has its own.
pub spec fn keeps_numbers(
  glyphs: [Glyph],
  layout: Layout,
  line_width: Int,
  has_paused: Bool,
  labels: Labels,
) -> Bool {
  (top, end) = (layout.top, layout.top + layout.bottom)
  if end > glyphs.size { return false }

  if has_clean_break(glyphs, line_width, has_paused, indent_of(top_label(glyphs, labels))) {
    return not is_inside_number(glyphs, top) and not is_inside_number(glyphs, end)
  }

  bottom_indent = indent_of(bottom_label(glyphs, top, labels))
  top == end
    or not is_inside_number(glyphs, end)
    or not has_clean_break(glyphs[top..], line_width, has_paused, bottom_indent)
}
