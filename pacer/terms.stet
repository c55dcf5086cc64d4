// The terms that the pacer's claims are written in.

part of pacer

spec fn are_in_range(settings: Settings) -> Bool {
  (if settings.has_labels { 2 } else { 1 }) <= settings.line_width <= 255
    and 1 <= settings.characters_per_second < 1 << 31
    and 1 <= settings.min_display_ms < 1 << 31
    and 0 <= settings.pause_ms < 1 << 31
    and 0 <= settings.max_wait_ms < 1 << 31
    and 0 <= settings.turn_gap_ms < 1 << 31
    and 0 <= settings.catch_up_from_ms <= settings.catch_up_full_ms < 1 << 31
}

spec fn keeps_settings(before: Pacer, after: Pacer) -> Bool {
  after.queue.line_width == before.queue.line_width
    and after.timing == before.timing
    and after.has_labels == before.has_labels
    and identical(after.styles, before.styles)
}

spec fn releases_nothing(before: Pacer, after: Pacer) -> Bool {
  after.screen_free_at == before.screen_free_at
    and after.last_released_id == before.last_released_id
    and after.last_speaker == before.last_speaker
}

spec fn has_known_tag(word: Word) -> Bool {
  word.language == language_tag(:english) or word.language == language_tag(:french)
}

spec fn has_no_controls(text: Str) -> Bool {
  every c in characters_of(text) { c.is_space() or unicode.category(c) is not :control }
}

// The glyphs are the text's characters, and a line can begin just where the caller's rules allow.
spec fn spells(glyphs: [Glyph], text: Str, language: Language, styles: Styles) -> Bool {
  text_of(glyphs) == printed(characters_of(text))
    and places_of(glyphs) == places_in_words(words_of(text), language, styles)
}

// The typed glyphs without any stray punctuation, and spaced to suit the word before them.
spec fn fitted(before: [Glyph], typed: [Glyph], styles: Styles) -> [Glyph] {
  linked(before, kept_after(before, typed), styles)
}

// The captioner has paused, or a finished word has waited `max_wait_ms`.
spec fn has_waited_enough(pacer: Pacer, now: Int) -> Bool {
  waiting = pacer.queue.waiting()
  waiting.size > 0 and has_paused_by(pacer, now)
    or has_finished_word(waiting) and is_past_max_wait(pacer, now)
}

spec fn has_paused_by(pacer: Pacer, now: Int) -> Bool {
  now >= pacer.last_typed_at + pacer.timing.pause
}

spec fn is_past_max_wait(pacer: Pacer, now: Int) -> Bool {
  waiting = pacer.queue.waiting()
  waiting.size > 0 and now >= waiting[0].source.arrived_ms + pacer.timing.max_wait
}

// Before a pause, some text is kept back for a closing mark to join. And what fits on one line
// waits for more, until `max_wait_ms` is up.
spec fn is_not_early(before: Pacer, after: Pacer) -> Bool {
  waiting = before.queue.waiting()
  fits_one_line = is_line(waiting, waiting.size, after.queue.line_width)
  has_paused_by(before, after.now)
    or after.queue.waiting().size > 0 and (not fits_one_line or is_past_max_wait(before, after.now))
}

// It starts at the poll and after the last one ended, has its first word's delay, and is shown long
// enough. Far enough behind, it gets just the minimum if more text has waited enough.
spec fn is_timed_right(caption: Caption, before: Pacer, after: Pacer) -> Bool {
  must_hurry = caption.delay_ms > after.timing.catch_up_full and has_waited_enough(after, after.now)
  before.screen_free_at <= caption.start_ms == after.now
    and caption.end_ms == after.screen_free_at
    and before.queue.waiting().first()?.source.spoken_ms == after.now - caption.delay_ms
    and is_readable(caption, after.timing)
    and (not must_hurry or caption.end_ms - caption.start_ms == after.timing.min_display)
}

// It has one or two lines, and they fit. One speaker's caption is on one line if it fits there,
// unless it ends partway through a word.
spec fn fits_the_screen(caption: Caption, before: Pacer, after: Pacer) -> Bool {
  line_width = after.queue.line_width
  ends_word = is_word_end(before.queue.waiting(), released_count(before, after))
  1 <= caption.lines.size <= 2
    and (every line in caption.lines { columns(line.text.char_list()) <= line_width })
    and not (ends_word and could_be_one_line(caption.lines, line_width))
}

// A line has a label just if it begins a turn. Nobody's words are put under another's name, and no
// caption ends with a bare label.
spec fn is_labeled_right(caption: Caption, before: Pacer, after: Pacer) -> Bool {
  silence_ms = after.now - before.screen_free_at
  previous_speaker = if silence_ms >= after.timing.turn_gap { none } else { before.last_speaker }
  labels_each_turn(caption.lines, previous_speaker, after.has_labels)
    and has_true_labels(caption.lines, after.names)
    and after.last_speaker == caption.lines.last()?.speaker
}

// Its lines show just the text that left the front of the queue, after their labels, so none is
// dropped, repeated or reordered. They break no number where another break between words would do.
spec fn shows_released_text(caption: Caption, before: Pacer, after: Pacer) -> Bool {
  (waiting, line_width) = (before.queue.waiting(), after.queue.line_width)
  labels = before.labels_after(after.now - before.screen_free_at)
  text_on(caption.lines) + text_of(after.queue.waiting()) == text_of(waiting)
    and after.last_released_id == caption.last_id
    and any layout: Layout {
      is_caption(waiting, layout, line_width, labels)
        and keeps_numbers(waiting, layout, line_width, has_paused_by(before, after.now), labels)
        and shows(caption.lines, waiting, layout, labels)
        and after.queue.waiting() == waiting[layout.top + layout.bottom..]
        and caption.last_id == waiting[layout.top + layout.bottom - 1].source.id
    }
}

spec fn closes_released_pushes(before: Pacer, after: Pacer) -> Bool {
  after.last_released_id >= before.last_released_id
    and every at in 0..released_count(before, after) {
      before.queue.waiting()[at].source.id <= after.last_released_id
    }
}

spec fn released_count(before: Pacer, after: Pacer) -> Int {
  before.queue.waiting().size - after.queue.waiting().size
}

spec fn text_on(lines: [Line]) -> [Char] { lines.flat_map(line => printed(words_on(line))) }

// The caller finds a line's label and its words by cutting its text at `label_bytes`.
spec fn label_on(line: Line) -> [Char] {
  label = line.text.slice(0, line.label_bytes) else return []
  characters_of(label)
}

spec fn words_on(line: Line) -> [Char] {
  words = line.text.slice(line.label_bytes, line.text.size) else return []
  characters_of(words)
}

spec fn labels_each_turn(lines: [Line], previous_speaker: Int?, has_labels: Bool) -> Bool {
  every at, line in lines {
    begins_turn = if at == 0 {
      previous_speaker != line.speaker
    } else {
      lines[at - 1].speaker != line.speaker
    }

    if has_labels and begins_turn { line.label_bytes > 0 } else { line.label_bytes == 0 }
  }
}

spec fn has_true_labels(lines: [Line], names: Names) -> Bool {
  every at, line in lines {
    line.label_bytes == 0
      or has_own_label(line, names)
        and (line.label_bytes < line.text.size or lines.get(at + 1)?.speaker == line.speaker)
  }
}

spec fn has_own_label(line: Line, names: Names) -> Bool {
  label_on(line) == names.label_of(line.speaker, :english)
    or label_on(line) == names.label_of(line.speaker, :french)
}

spec fn could_be_one_line(lines: [Line], line_width: Int) -> Bool {
  lines.size == 2
    and lines[0].speaker == lines[1].speaker
    and columns(lines[0].text.char_list() + [' '] + lines[1].text.char_list()) <= line_width
}

spec fn is_readable(caption: Caption, timing: Timing) -> Bool {
  shown_ms = caption.end_ms - caption.start_ms
  length = caption.lines.sum(line => columns(line.text.char_list()))
  caption.reading_ms * timing.characters_per_second >= length * 1000
    and (caption.reading_ms == timing.min_display
      or (caption.reading_ms - 1) * timing.characters_per_second < length * 1000)
    and timing.min_display <= shown_ms <= caption.reading_ms
    and (shown_ms == caption.reading_ms or caption.delay_ms > timing.catch_up_from)
}

spec fn shows(lines: [Line], glyphs: [Glyph], layout: Layout, labels: Labels) -> Bool {
  (top, bottom) = (layout.top, layout.bottom)
  lines.size == (if bottom == 0 { 1 } else { 2 })
    and shows_line(lines[0], top_label(glyphs, labels), glyphs, top)
    and (bottom == 0
      or top <= glyphs.size
        and shows_line(lines[1], bottom_label(glyphs, top, labels), glyphs[top..], bottom))
}

spec fn shows_line(line: Line, label: [Char], glyphs: [Glyph], size: Int) -> Bool {
  front = if label.size > 0 and size > 0 { label + [' '] } else { label }
  (if label.size > 0 { 0 } else { 1 }) <= size <= glyphs.size
    and glyphs.size > 0
    and can_begin_line(glyphs[0])
    and line.text.char_list() == front + spaced(glyphs[..size])
    and label_on(line) == label
    and line.label_bytes >= 0
    and (line.label_bytes > 0) == (label.size > 0)
    and (line.label_bytes < line.text.size) == (size > 0)
    and line.speaker == glyphs[0].source.speaker
}
