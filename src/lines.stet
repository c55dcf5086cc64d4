// Finds where a line is allowed to end. The hard rules of layout are all here.

import ./glyph {
  Glyph, advance, back_is_no_wider, can_begin_line, columns, front_is_no_wider, spaced,
}
import ./labels { Indent, Labels, indent_for }
import ./lines_spec {
  has_clean_break, has_finished_word, is_caption, is_crowded_out, is_indented_line, is_line,
  is_ready, is_word_end, keeps_numbers,
}
import ./numbers { is_inside_number, splits_number }
import ./runs { can_be_laid_out, run_fits }
import ./splits { best_splits }

// Broadcast lines have 32 to 42 columns. There's a limit because the time to choose a caption's
// breaks grows with the cube of the width.
pub type LineWidth = Int where 1 <= it <= 255

// How many glyphs go on each line of a caption. A caption of one line has none on the bottom, and
// one whose label stands alone has none on the top.
pub data Layout { top: Size, bottom: Size }

// Returns the sizes that a line at the front of `glyphs` may have, smallest first. It only splits a
// number if there's no other break between words, and a word if it's wider than a line and isn't
// beside a label. Unless the text `is_complete`, its last word is kept back, since closing
// punctuation may still follow it.
pub fn line_sizes(
  glyphs: [Glyph],
  line_width: LineWidth,
  is_complete: Bool,
  indent: Indent = 0,
) -> List<Size> {
  claim every size in result {
    is_indented_line(glyphs, size, line_width, indent) and (is_complete or size < glyphs.size)
  }

  claim if is_ready(glyphs, line_width, is_complete) or is_complete and indent > 0 {
    result.size > 0 or is_crowded_out(glyphs, line_width, indent)
  }

  claim if is_complete and is_line(glyphs, glyphs.size, line_width - indent) {
    result.last() == glyphs.size
  }

  claim if has_clean_break(glyphs, line_width, is_complete, indent) {
    result.size > 0 and every size in result { not is_inside_number(glyphs, size) }
  }

  room = line_width - indent
  var between_words = List<Size>(), inside_number = List<Size>(), inside_word = List<Size>()
  var used = 0
  for at, glyph in glyphs {
    invariant used == columns(spaced(glyphs[..at])) and (at == 0 or used <= room)

    // Every size that's listed makes a line. The lists differ in where it ends.
    invariant every size in inside_word { size < at and is_line(glyphs, size, room) }
    invariant every size in inside_number {
      size < at and is_line(glyphs, size, room) and is_word_end(glyphs, size)
    }

    invariant every size in between_words {
      size < at
        and is_line(glyphs, size, room)
        and is_word_end(glyphs, size)
        and not is_inside_number(glyphs, size)
    }

    invariant if between_words.is_empty() and inside_number.is_empty() and inside_word.is_empty() {
      every done in 1..at { not can_begin_line(glyphs[done]) }
    }

    invariant if between_words.is_empty() and inside_number.is_empty() {
      not has_finished_word(glyphs[..at])
    }

    invariant if between_words.is_empty() {
      every done in 1..at {
        not can_begin_line(glyphs[done])
          or not is_word_end(glyphs, done)
          or is_inside_number(glyphs, done)
      }
    }

    if at > 0 and not glyph.is_attached() {
      if glyph.source.speaker != glyphs[0].source.speaker { return between_words + [at] }
      if not glyphs[at - 1].ends_word() {
        inside_word.push(at)
      } else if splits_number(glyphs, at) {
        inside_number.push(at)
      } else {
        between_words.push(at)
      }
    }

    used += advance(glyphs, at)
    if used > room {
      prove if can_be_laid_out(glyphs, line_width) { run_fits(glyphs, 0, at + 1, line_width) }
      prove every size in at + 1..=glyphs.size {
        not is_indented_line(glyphs, size, line_width, indent)
      } by {
        front_is_no_wider(glyphs[..size], at + 1)
      }

      if not between_words.is_empty() { return between_words }
      if indent > 0 { return inside_number }
      return best_splits(glyphs, inside_number, inside_word, line_width)
    }
  }

  if is_complete and not glyphs.is_empty() { between_words.push(glyphs.size) }
  if between_words.is_empty() { inside_number } else { between_words }
}

// The same for a top line, which a label takes alone if the first word doesn't fit beside it.
pub fn top_sizes(
  glyphs: [Glyph],
  line_width: LineWidth,
  is_complete: Bool,
  indent: Indent,
) -> List<Size> {
  claim every size in result {
    if size == 0 {
      is_crowded_out(glyphs, line_width, indent)
    } else {
      is_indented_line(glyphs, size, line_width, indent) and (is_complete or size < glyphs.size)
    }
  }

  claim if is_ready(glyphs, line_width, is_complete)
      or is_complete and is_line(glyphs, glyphs.size, line_width) {
    result.size > 0
  }

  claim if has_clean_break(glyphs, line_width, is_complete, indent) {
    every size in result { size > 0 and not is_inside_number(glyphs, size) }
  }

  if indent > 0 and line_sizes(glyphs, line_width, true, indent).is_empty() { return [0] }
  line_sizes(glyphs, line_width, is_complete, indent)
}

// Returns the captions that may be taken from the front of `glyphs`.
pub fn allowed_layouts(
  glyphs: [Glyph],
  line_width: LineWidth,
  is_complete: Bool,
  labels: Labels,
) -> List<Layout> {
  claim every layout in result {
    is_caption(glyphs, layout, line_width, labels)
      and (is_complete or layout.top + layout.bottom < glyphs.size)
      and keeps_numbers(glyphs, layout, line_width, is_complete, labels)
  }

  claim if is_ready(glyphs, line_width, is_complete) { result.size > 0 }

  var layouts = List<Layout>()
  for top in top_sizes(glyphs, line_width, is_complete, indent_for(labels.top(glyphs))) {
    if top > 0 { layouts.push(Layout { top, bottom: 0 }) }

    // A number that the bottom line would split can wait for the next caption.
    can_end_at_top = top > 0 and not splits_number(glyphs, top)
    indent = indent_for(labels.bottom(glyphs, top))
    for bottom in line_sizes(glyphs[top..], line_width, is_complete, indent) {
      if can_end_at_top and splits_number(glyphs, top + bottom) { continue }
      layouts.push(Layout { top, bottom })
    }
  }

  layouts
}

// Returns how many glyphs the fullest caption would take.
pub fn caption_capacity(
  glyphs: [Glyph],
  line_width: LineWidth,
  labels: Labels = Labels {},
) -> Size {
  claim result <= glyphs.size
  claim if is_line(glyphs, glyphs.size, line_width) { result == glyphs.size }

  top = top_sizes(glyphs, line_width, true, indent_for(labels.top(glyphs))).last() else return 0
  prove if is_line(glyphs, glyphs.size, line_width) and top < glyphs.size {
    is_line(glyphs[top..], glyphs.size - top, line_width)
  } by {
    back_is_no_wider(glyphs, top)
  }

  indent = indent_for(labels.bottom(glyphs, top))
  bottom = line_sizes(glyphs[top..], line_width, true, indent).last() else return top
  top + bottom
}
