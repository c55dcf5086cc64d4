// A run is a glyph and those attached to it, such as a letter and its closing marks. No line can
// end inside one. These terms and lemmas are for the proof that a caption can always be made.

import ./glyph { Glyph, can_begin_line, columns, spaced }

pub spec fn is_run(glyphs: [Glyph], start: Int, end: Int) -> Bool {
  0 <= start < end <= glyphs.size
    and can_begin_line(glyphs[start])
    and every at in start + 1..end { not can_begin_line(glyphs[at]) }
}

pub spec fn run_fits(glyphs: [Glyph], start: Int, end: Int, line_width: Int) -> Bool {
  not is_run(glyphs, start, end) or columns(spaced(glyphs[start..end])) <= line_width
}

// The first glyph can begin a line, and every run fits on one.
pub spec fn can_be_laid_out(glyphs: [Glyph], line_width: Int) -> Bool {
  (glyphs.size == 0 or can_begin_line(glyphs[0]))
    and every start: Int, end: Int { run_fits(glyphs, start, end, line_width) }
}

pub proof fn parts_can_be_laid_out(glyphs: [Glyph], at: Int, line_width: Int) {
  require can_be_laid_out(glyphs, line_width), 0 <= at <= glyphs.size
  claim can_be_laid_out(glyphs[..at], line_width)
  claim if at == glyphs.size or can_begin_line(glyphs[at]) {
    can_be_laid_out(glyphs[at..], line_width)
  }

  prove every start: Int, end: Int { run_fits(glyphs[at..], start, end, line_width) } by {
    prove run_fits(glyphs, at + start, at + end, line_width)
  }
}

pub proof fn both_can_be_laid_out(front: [Glyph], back: [Glyph], line_width: Int) {
  require can_be_laid_out(front, line_width), can_be_laid_out(back, line_width)
  claim can_be_laid_out(front + back, line_width)

  // No run crosses the join, since `back` begins a new one.
  (both, join) = (front + back, front.size)
  prove every start: Int, end: Int { run_fits(both, start, end, line_width) } by {
    prove run_fits(front, start, end, line_width)
      and run_fits(back, start - join, end - join, line_width)
  }
}

pub proof fn middle_can_be_laid_out(
  front: [Glyph],
  middle: [Glyph],
  back: [Glyph],
  line_width: Int,
) {
  require front.size == 0 or middle.size > 0 and can_begin_line(middle[0])

  spec whole = front + middle + back
  claim if can_be_laid_out(whole, line_width) { can_be_laid_out(middle, line_width) }

  if can_be_laid_out(whole, line_width) {
    prove every start: Int, end: Int { run_fits(middle, start, end, line_width) } by {
      if is_run(middle, start, end) {
        prove run_fits(whole, front.size + start, front.size + end, line_width)
      }
    }
  }
}
