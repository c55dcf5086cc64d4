// Chooses the most natural of the breaks that lines.stet allows, and then drops one that isn't
// needed. No choice can break a hard rule, so the costs are free to be tuned.

import unicode

import ./glyph { Glyph, columns, has_space_before, parts_make_the_line, render, spaced, width }
import ./labels { Labels, indent_for }
import ./language { Styles, is_among }
import ./lines { Layout, LineWidth, allowed_layouts, caption_capacity }
import ./lines_spec { is_caption, is_ready, is_word_end, keeps_numbers, needs_two_lines }

// A break's cost is the share of a line, in percent, that's worth leaving empty to avoid it.
table Break     | cost: Int {
  sentence      | 0
  clause        | 15
  phrase        | 25
  between_words | 45
  stranding     | 90  // It parts the last word of a sentence from the rest.
  after_lead_in | 120
  at_seam       | 130
  mid_word      | 200
}

// Lines of about the same width only matter a little.
const uneven_cost = 25

// Returns the best caption from the front of `glyphs`, or none if no line can end yet.
pub fn choose_layout(
  glyphs: [Glyph],
  line_width: LineWidth,
  has_paused: Bool,
  is_behind: Bool,
  styles: Styles,
  labels: Labels = Labels {},
) -> Layout? {
  claim if result is some(layout) {
    is_caption(glyphs, layout, line_width, labels)
      and (has_paused or layout.top + layout.bottom < glyphs.size)
      and keeps_numbers(glyphs, layout, line_width, has_paused, labels)
  }

  claim if is_ready(glyphs, line_width, has_paused) { result is not none }

  // Even a short caption takes the minimum time, so empty room costs more when catching up.
  room_cost = if is_behind { 300 } else { 100 }
  capacity = caption_capacity(glyphs, line_width, labels)
  top_indent = indent_for(labels.top(glyphs))
  allowed_layouts(glyphs, line_width, has_paused, labels).min_by(layout => {
    // The break between captions counts double, since the reader can't see past it.
    (top, end) = (layout.top, layout.top + layout.bottom)
    top_break = if top > 0 { classify(glyphs, top, styles).cost } else { 0 }
    breaks = top_break + 2 * classify(glyphs, end, styles).cost

    // A bottom line that's left out doesn't use its label's room either.
    bottom_indent = indent_for(labels.bottom(glyphs, top))
    unused_indent = if end > top { 0 } else { bottom_indent }
    unused = if end < capacity { unused_indent + width(glyphs[end..capacity]) } else { 0 }
    uneven = if end > top {
      (top_indent + width(glyphs[..top]) - bottom_indent - width(glyphs[top..end])).abs()
    } else {
      0
    }

    breaks * line_width + room_cost * unused + uneven_cost * uneven
  })
}

// Puts a caption on one line if it fits there, has one speaker and doesn't end inside a word. This
// comes after the choice of a layout, so that it has no say in which words a caption takes.
pub fn merge_lines(
  layout: Layout,
  glyphs: [Glyph],
  line_width: LineWidth,
  labels: Labels,
) -> Layout {
  proved require is_caption(glyphs, layout, line_width, labels)
  claim is_caption(glyphs, result, line_width, labels)
  claim result.bottom == 0 or needs_two_lines(glyphs, result, line_width, labels)

  // It keeps the same words and never moves a break. If it ends inside a word, nothing changes.
  spec size = layout.top + layout.bottom
  claim result == layout or result == Layout { top: size, bottom: 0 } and is_word_end(glyphs, size)

  // A break between two words becomes one space.
  claim if result != layout and is_word_end(glyphs, layout.top) {
    spaced(glyphs[..result.top])
      == spaced(glyphs[..layout.top]) + [' '] + spaced(glyphs[layout.top..size])
  }

  if layout.bottom == 0 { return layout }

  (speaker, end) = (glyphs[0].source.speaker, layout.top + layout.bottom)
  has_one_speaker = glyphs[layout.top].source.speaker == speaker
  ends_word =
    end == glyphs.size or glyphs[end].source.speaker != speaker or glyphs[end - 1].ends_word()
  fits = indent_for(labels.top(glyphs)) + width(glyphs[..end]) <= line_width
  if layout.top > 0 {
    proof parts_make_the_line(glyphs[..end], layout.top)
  }

  if has_one_speaker and ends_word and fits { Layout { top: end, bottom: 0 } } else { layout }
}

// Says what kind of break it would be if a line ended just before `at`.
fn classify(glyphs: [Glyph], at: Size, styles: Styles) -> Break {
  require 1 <= at <= glyphs.size

  if at == glyphs.size { return :sentence }

  word = last_word(glyphs[..at])
  (last, next) = (glyphs[at - 1], glyphs[at])
  if word[0].source.speaker != next.source.speaker { return :sentence }
  if not last.ends_word() {
    is_seam = unicode.is_punctuation_or_symbol(last.character) or next.belongs_to_next
    return if is_seam { :at_seam } else { :mid_word }
  }

  if is_lead_in(word, styles) { return :after_lead_in }
  if ends_sentence(word, styles) { return :sentence }
  if ends_clause(word, styles) { return :clause }

  next_word = first_word(glyphs[at..])
  if ends_sentence(next_word, styles) { return :stranding }

  begins_phrase = word[0].source.language != next.source.language
    or is_among(render(next_word), styles.of(next.source.language).break_before)
  if begins_phrase { :phrase } else { :between_words }
}

fn is_lead_in(word: [Glyph], styles: Styles) -> Bool {
  require word.size > 0

  is_among(render(word), styles.of(word[0].source.language).keep_with_next)
}

// The period of a title such as "Dr." ends no sentence.
fn ends_sentence(word: [Glyph], styles: Styles) -> Bool {
  require word.size > 0

  has_mark = word.any(
    glyph => glyph.role is :closing
      and styles.ends_sentence("{glyph.character}", glyph.source.language)
  )
  has_mark and not is_lead_in(word, styles)
}

fn ends_clause(word: [Glyph], styles: Styles) -> Bool {
  word.any(
    glyph => glyph.role is :closing
      and styles.ends_clause("{glyph.character}", glyph.source.language)
  )
}

// Returns the last word with its closing marks, and without its opening ones.
fn last_word(glyphs: [Glyph]) -> [Glyph] {
  require glyphs.size > 0
  claim result.size > 0

  var start = glyphs.size - 1
  while start > 0 and not starts_word(glyphs, start) { start -= 1 }
  glyphs[start..]
}

fn first_word(glyphs: [Glyph]) -> [Glyph] {
  require glyphs.size > 0
  claim result.size > 0

  var end = 1
  while end < glyphs.size and not starts_word(glyphs, end) { end += 1 }
  glyphs[..end]
}

fn starts_word(glyphs: [Glyph], at: Int) -> Bool {
  require 1 <= at < glyphs.size

  (previous, glyph) = (glyphs[at - 1], glyphs[at])
  if glyph.is_attached() { return false }
  has_space_before(glyphs, at)
    or previous.role is :opening
    or previous.source.speaker != glyph.source.speaker
}
