// The glyphs that haven't been released yet, in order.

import ./glyph { Glyph, width }
import ./lines { LineWidth }

// Text that no layout could show without parting punctuation from its word.
pub type Misfit = stray_mark | too_wide

// The first `released` glyphs are spent. They're removed in batches, so that a release doesn't have
// to move a long backlog.
pub type Queue { line_width: LineWidth, glyphs: List<Glyph> = [], released: Size = 0 }
  where released <= glyphs.size

pub fn Queue.new(line_width: LineWidth) -> Queue { Queue { line_width } }

pub fn Queue.waiting(self) -> [Glyph] { @glyphs[@released..] }

pub fn Queue.append(edit self, more: [Glyph]) fails Misfit {
  // New closing marks join the last letter, and have to fit on a line with it.
  waiting = @waiting()
  last_letter = waiting.find_last_where(glyph => not glyph.is_attached()) else 0
  if misfit(waiting[last_letter..] + more, @line_width) is some(reason) { fail reason }
  @glyphs.extend(more)
}

pub fn Queue.release(edit self, count: Size) {
  require count <= @waiting().size

  @released += count
  if @released > @glyphs.size / 2 {
    self = Queue { line_width: @line_width, glyphs: copy @waiting() }
  }
}

// A glyph and those attached to it can't be split, so each such run has to fit on a line.
fn misfit(glyphs: [Glyph], line_width: LineWidth) -> Misfit? {
  if glyphs.first() is some(first) and first.is_attached() { return :stray_mark }

  var start = 0
  for end in 1..=glyphs.size {
    if end < glyphs.size and glyphs[end].is_attached() { continue }
    if width(glyphs[start..end]) > line_width { return :too_wide }
    start = end
  }

  none
}
