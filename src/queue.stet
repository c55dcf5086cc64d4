// The glyphs that haven't been released yet, in order.

import ./glyph { Glyph, advance, can_begin_line, columns, spaced }
import ./lines { LineWidth }
import ./pushes { is_in_order }
import ./runs {
  both_can_be_laid_out, can_be_laid_out, is_run, middle_can_be_laid_out, parts_can_be_laid_out,
  run_fits,
}

// Text that no layout could show without parting punctuation from its word.
pub type Misfit = stray_mark | too_wide

// The first `released` glyphs are spent. They're removed in batches, so that a release doesn't have
// to move a long backlog.
pub type Queue { pub readonly line_width: LineWidth, glyphs: List<Glyph> = [], released: Size = 0 }
  where released <= glyphs.size
  claim can_be_laid_out(@glyphs[@released..], @line_width)

pub fn Queue.new(line_width: LineWidth) -> Queue { Queue { line_width } }

pub fn Queue.waiting(self) -> [Glyph] {
  claim @glyphs[..@released] + result == @glyphs

  @glyphs[@released..]
}

// Returns where a push's glyphs start and end in `waiting()`. The search starts from the back,
// since most corrections are to recent words.
pub fn Queue.find(self, id: Int) -> (Size, Size)? {
  claim (result is not none) == @waiting().any(glyph => glyph.source.id == id)
  claim if result is some((start, end)) {
    start < end <= @waiting().size
      and every glyph in @waiting()[start..end] { glyph.source.id == id }
  }

  claim if result is some((start, end)) and is_in_order(@waiting()) {
    (every glyph in @waiting()[..start] { glyph.source.id < id })
      and every glyph in @waiting()[end..] { glyph.source.id > id }
  }

  waiting = @waiting()
  last = try waiting.find_last_where(glyph => glyph.source.id == id)
  before = waiting[..last].find_last_where(glyph => glyph.source.id != id) else -1
  (before + 1, last + 1)
}

// Puts `glyphs` in place of `waiting()[start..end]`.
pub fn Queue.replace(edit self, start: Size, end: Size, glyphs: [Glyph]) fails Misfit {
  require start <= end <= @waiting().size
  claim if succeeds {
    @waiting() == old @waiting()[..start] + glyphs + old @waiting()[end..]
  }

  claim succeeds
    == can_be_laid_out(old @waiting()[..start] + glyphs + old @waiting()[end..], @line_width)
  claim if fails { identical(self, old self) }

  // Closing marks on either side may now have a different letter to share a line with.
  (before, after) = (@waiting()[..start], @waiting()[end..])
  from = before.find_last_where(glyph => not glyph.is_attached()) else 0
  to = after.find_where(glyph => not glyph.is_attached()) else after.size
  if misfit(before[from..] + glyphs + after[..to], @line_width) is some(reason) {
    spec checked = before[from..] + glyphs + after[..to]
    proof middle_can_be_laid_out(before[..from], checked, after[to..], @line_width)
    fail reason
  }

  // What's outside the checked stretch fitted already, and no run crosses into it.
  proof parts_can_be_laid_out(@waiting(), from, @line_width)
  proof parts_can_be_laid_out(@waiting(), end + to, @line_width)
  proof both_can_be_laid_out(before + glyphs + after[..to], after[to..], @line_width)
  @glyphs.replace_range(@released + start, @released + end, glyphs)
}

pub fn Queue.release(edit self, count: Size) {
  proved require count <= @waiting().size
  proved require count == @waiting().size or can_begin_line(@waiting()[count])
  claim @waiting() == old @waiting()[count..]

  proof parts_can_be_laid_out(@waiting(), count, @line_width)
  @released += count
  if @released > @glyphs.size / 2 {
    self = Queue { line_width: @line_width, glyphs: copy @waiting() }
  }
}

// A glyph and those attached to it can't be split, so each such run has to fit on a line.
fn misfit(glyphs: [Glyph], line_width: LineWidth) -> Misfit? {
  claim (result is none) == can_be_laid_out(glyphs, line_width)

  if glyphs.first() is some(first) and first.is_attached() { return :stray_mark }

  var start = 0, used = 0
  for at, glyph in glyphs {
    invariant at == 0 and start == 0 or is_run(glyphs, start, at)
    invariant used == columns(spaced(glyphs[start..at])) and used <= line_width
    invariant can_be_laid_out(glyphs[..at], line_width)

    if not glyph.is_attached() { (start, used) = (at, 0) }
    used += advance(glyphs[start..], at - start)
    if used > line_width { return :too_wide }
  }

  none
}
