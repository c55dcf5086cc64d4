// Finds where a line and a caption are allowed to end. The hard rules on breaks are all here, along
// with the order of last resorts, which `line_sizes` gives for a line and `allowed_layouts` for a
// caption.

import unicode

import ./glyph {
  Glyph, advance, back_is_no_wider, can_begin_line, columns, front_is_no_wider, spaced,
}
import ./labels { Indent, Labels, indent_for, indent_of, top_label }
import ./lines_spec {
  has_clean_break, has_finished_word, is_caption, is_crowded_out, is_indented_line, is_line,
  is_ready, is_word_end, keeps_numbers,
}
import ./numbers { is_inside_number, splits_number }
import ./runs { can_be_laid_out, run_fits }

// Broadcast lines have 32 to 42 columns. There's a limit because the time to choose a caption's
// breaks grows with the cube of the width.
pub type LineWidth = Int where 1 <= it <= 255

// How many glyphs go on each line of a caption. A caption of one line has none on the bottom, and
// one whose label stands alone has none on the top.
pub data Layout { top: Size, bottom: Size }

// Returns the sizes that a line at the front of `glyphs` may have, smallest first. They all end in
// the first of these kinds of place that the line has:
// 1. between words, outside any number
// 2. before an opening mark that begins a second word, as in dit« oui
// 3. at a space inside a number
// 4. inside a word, but not just after an opening mark
// 5. anywhere else inside a word
pub fn line_sizes(
  glyphs: [Glyph],
  line_width: LineWidth,
  has_paused: Bool,
  indent: Indent = 0,
) -> List<Size> {
  claim every size in result {
    is_indented_line(glyphs, size, line_width, indent) and (has_paused or size < glyphs.size)
  }

  claim if is_ready(glyphs, line_width, has_paused) or has_paused and indent > 0 {
    result.size > 0 or is_crowded_out(glyphs, line_width, indent)
  }

  claim if has_paused and is_line(glyphs, glyphs.size, line_width - indent) {
    result.last() == glyphs.size
  }

  claim if has_clean_break(glyphs, line_width, has_paused, indent) {
    result.size > 0 and every size in result { not is_inside_number(glyphs, size) }
  }

  LineEnds { between_words, inside_number, inside_word, overflows } =
    take line_ends(glyphs, line_width - indent, has_paused)
  if not between_words.is_empty() { return between_words }

  // A word is only split if it's wider than a line, and never to fit beside a label.
  if not overflows or indent > 0 { return inside_number }

  keeping_marks = inside_word.filter(size => not strands_mark(glyphs, size, line_width))
  before_marks = keeping_marks.filter(size => begins_next_word(glyphs[size - 1], glyphs[size]))
  if not before_marks.is_empty() { return before_marks }
  if not inside_number.is_empty() { return inside_number }
  if not keeping_marks.is_empty() { return keeping_marks }
  inside_word
}

// The sizes of the lines that fit, have one speaker and leave no closing mark behind, by where they
// end.
data LineEnds {
  between_words: List<Size>,
  inside_number: List<Size>,
  inside_word: List<Size>,
  // The speaker's text goes on past the room that there is.
  overflows: Bool,
}

// Unless the captioner `has_paused`, the last word is kept back, since closing punctuation may
// still follow it.
fn line_ends(glyphs: [Glyph], room: Int, has_paused: Bool) -> LineEnds {
  require room <= 255
  claim every size in result.between_words {
    is_line(glyphs, size, room) and is_word_end(glyphs, size) and not is_inside_number(glyphs, size)
  }

  var between_words = List<Size>(), inside_number = List<Size>(), inside_word = List<Size>()
  var used = 0
  for at, glyph in glyphs {
    invariant used == columns(spaced(glyphs[..at])) and (at == 0 or used <= room)

    // Every size that's listed makes a line. The lists differ in where it ends.
    invariant every size in inside_word { size < at and is_line(glyphs, size, room) }
    invariant every size in inside_number {
      size < at and is_line(glyphs, size, room) and is_word_end(glyphs, size)
    }

    invariant every size in between_words {
      size < at
        and is_line(glyphs, size, room)
        and is_word_end(glyphs, size)
        and not is_inside_number(glyphs, size)
    }

    invariant if between_words.is_empty() and inside_number.is_empty() and inside_word.is_empty() {
      every done in 1..at { not can_begin_line(glyphs[done]) }
    }

    invariant if between_words.is_empty() and inside_number.is_empty() {
      not has_finished_word(glyphs[..at])
    }

    invariant if between_words.is_empty() {
      every done in 1..at {
        not can_begin_line(glyphs[done])
          or not is_word_end(glyphs, done)
          or is_inside_number(glyphs, done)
      }
    }

    if at > 0 and not glyph.is_attached() {
      if glyph.source.speaker != glyphs[0].source.speaker {
        between_words.push(at)
        return LineEnds { between_words, inside_number, inside_word, overflows: false }
      }

      if not glyphs[at - 1].ends_word() {
        inside_word.push(at)
      } else if splits_number(glyphs, at) {
        inside_number.push(at)
      } else {
        between_words.push(at)
      }
    }

    used += advance(glyphs, at)
    if used > room {
      prove if can_be_laid_out(glyphs, room) { run_fits(glyphs, 0, at + 1, room) }
      prove every size in at + 1..=glyphs.size { not is_line(glyphs, size, room) } by {
        front_is_no_wider(glyphs[..size], at + 1)
      }

      return LineEnds { between_words, inside_number, inside_word, overflows: true }
    }
  }

  if has_paused and not glyphs.is_empty() { between_words.push(glyphs.size) }
  LineEnds { between_words, inside_number, inside_word, overflows: false }
}

// In dit« oui, the mark begins a second word. In l’« eau, it's part of the first.
fn begins_next_word(previous: Glyph, glyph: Glyph) -> Bool {
  glyph.role is :opening
    and glyph.wants_space_after
    and not unicode.is_punctuation_or_symbol(previous.character)
}

// Returns true if a line that ended just before `at` would end with an opening mark, though one
// line could hold that mark and the start of its word.
fn strands_mark(glyphs: [Glyph], at: Size, line_width: Int) -> Bool {
  require at <= glyphs.size

  mark = glyphs[..at].find_last_where(glyph => not glyph.character.is_space()) else return false
  if not glyphs[mark].belongs_to_next { return false }

  var used = 0, has_begun = false
  for offset, glyph in glyphs[mark..] {
    if has_begun and not glyph.is_attached() { break }

    used += advance(glyphs[mark..], offset)
    if used > line_width { return false }
    if not glyph.belongs_to_next and not glyph.character.is_space() { has_begun = true }
  }

  true
}

// Returns the sizes that a top line may have. A label takes it alone if no word fits beside it.
pub fn top_sizes(
  glyphs: [Glyph],
  line_width: LineWidth,
  has_paused: Bool,
  indent: Indent,
) -> List<Size> {
  claim every size in result {
    if size == 0 {
      is_crowded_out(glyphs, line_width, indent)
    } else {
      is_indented_line(glyphs, size, line_width, indent) and (has_paused or size < glyphs.size)
    }
  }

  claim if is_ready(glyphs, line_width, has_paused)
      or has_paused and is_line(glyphs, glyphs.size, line_width) {
    result.size > 0
  }

  claim if has_clean_break(glyphs, line_width, has_paused, indent) {
    result.size > 0 and every size in result { size > 0 and not is_inside_number(glyphs, size) }
  }

  if indent > 0 and line_sizes(glyphs, line_width, true, indent).is_empty() { return [0] }
  line_sizes(glyphs, line_width, has_paused, indent)
}

// Returns the captions that may be taken from the front of `glyphs`. One only ends inside a number
// if they all do. So a number that the bottom line would split waits for the next caption, and one
// that needs two lines is kept in one caption.
pub fn allowed_layouts(
  glyphs: [Glyph],
  line_width: LineWidth,
  has_paused: Bool,
  labels: Labels,
) -> List<Layout> {
  claim every layout in result {
    is_caption(glyphs, layout, line_width, labels)
      and (has_paused or layout.top + layout.bottom < glyphs.size)
      and keeps_numbers(glyphs, layout, line_width, has_paused, labels)
  }

  claim if is_ready(glyphs, line_width, has_paused) { result.size > 0 }

  var layouts = possible_layouts(glyphs, line_width, has_paused, labels)
  if layouts.any(layout => not ends_inside_number(glyphs, layout)) {
    layouts.retain(layout => not ends_inside_number(glyphs, layout))
  }

  layouts
}

// Returns each top line alone, and with each bottom line that may follow it.
fn possible_layouts(
  glyphs: [Glyph],
  line_width: LineWidth,
  has_paused: Bool,
  labels: Labels,
) -> List<Layout> {
  spec has_clean_top =
    has_clean_break(glyphs, line_width, has_paused, indent_of(top_label(glyphs, labels)))
  claim every layout in result {
    is_caption(glyphs, layout, line_width, labels)
      and (has_paused or layout.top + layout.bottom < glyphs.size)
  }

  // If the top line has a clean break, the first layout ends there, and so outside any number.
  claim if has_clean_top { result.size > 0 and result[0].bottom == 0 }
  claim every layout in result {
    not has_clean_top or not is_inside_number(glyphs, layout.top)
  }

  claim every layout in result {
    has_clean_top or keeps_numbers(glyphs, layout, line_width, has_paused, labels)
  }

  claim if is_ready(glyphs, line_width, has_paused) { result.size > 0 }

  var layouts = List<Layout>()
  for top in top_sizes(glyphs, line_width, has_paused, indent_for(labels.top(glyphs))) {
    invariant every layout in layouts {
      not has_clean_top or not is_inside_number(glyphs, layout.top)
    }

    invariant every layout in layouts {
      has_clean_top or keeps_numbers(glyphs, layout, line_width, has_paused, labels)
    }

    if top > 0 { layouts.push(Layout { top, bottom: 0 }) }

    indent = indent_for(labels.bottom(glyphs, top))
    for bottom in line_sizes(glyphs[top..], line_width, has_paused, indent) {
      invariant every layout in layouts {
        not has_clean_top or not is_inside_number(glyphs, layout.top)
      }

      layouts.push(Layout { top, bottom })
    }
  }

  layouts
}

fn ends_inside_number(glyphs: [Glyph], layout: Layout) -> Bool {
  splits_number(glyphs, layout.top + layout.bottom)
}

// Returns how many glyphs the fullest caption would take.
pub fn caption_capacity(
  glyphs: [Glyph],
  line_width: LineWidth,
  labels: Labels = Labels {},
) -> Size {
  claim result <= glyphs.size
  claim if is_line(glyphs, glyphs.size, line_width) { result == glyphs.size }

  top = top_sizes(glyphs, line_width, true, indent_for(labels.top(glyphs))).last() else return 0
  prove if is_line(glyphs, glyphs.size, line_width) and top < glyphs.size {
    is_line(glyphs[top..], glyphs.size - top, line_width)
  } by {
    back_is_no_wider(glyphs, top)
  }

  indent = indent_for(labels.bottom(glyphs, top))
  bottom = line_sizes(glyphs[top..], line_width, true, indent).last() else return top
  top + bottom
}
