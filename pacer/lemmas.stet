// Lemmas that take the proof of `Pacer.poll` from a layout to the lines that show it.

part of pacer

proof fn shown_lines_keep_the_rules(
  lines: [Line],
  glyphs: [Glyph],
  layout: Layout,
  line_width: Int,
  labels: Labels,
) {
  require is_caption(glyphs, layout, line_width, labels), shows(lines, glyphs, layout, labels)
  require if labels.names is some(names) { 2 <= names.line_width <= line_width }
  claim 1 <= lines.size <= 2
    and every line in lines { columns(line.text.char_list()) <= line_width }
  claim lines.sum(line => columns(line.text.char_list())) <= 2 * line_width
  claim labels_each_turn(lines, labels.current_speaker, labels.names is not none)
  claim if labels.names is some(names) { has_true_labels(lines, names) }
}

proof fn shown_lines_are_needed(
  lines: [Line],
  glyphs: [Glyph],
  layout: Layout,
  line_width: Int,
  labels: Labels,
) {
  require shows(lines, glyphs, layout, labels)
  require layout.bottom == 0 or needs_two_lines(glyphs, layout, line_width, labels)
  claim if is_word_end(glyphs, layout.top + layout.bottom) {
    not could_be_one_line(lines, line_width)
  }

  if layout.bottom > 0 {
    (top, bottom) = (lines[0].text.char_list(), lines[1].text.char_list())
    prove columns(top + [' '] + bottom) == columns(top) + 1 + columns(bottom)
  }
}
