// Finds the next caption among the waiting glyphs, and builds its lines.

part of pacer

// Returns the labels for a caption that starts this long after the last one ended.
fn Pacer.labels_after(self, silence_ms: Int) -> Labels {
  if not @has_labels { return Labels {} }
  Labels {
    names: @names,
    current_speaker: if silence_ms < @timing.turn_gap { @last_speaker } else { none },
  }
}

// Returns the next caption's layout, if one is due. The pause and the wait run from when words
// arrived, and not from when they were spoken, or a late captioner's words would each go out alone.
fn Pacer.due_layout(self, labels: Labels) -> Layout? {
  claim if result is some(layout) {
    is_caption(@queue.waiting(), layout, @queue.line_width, labels)
      and keeps_numbers(
        @queue.waiting(),
        layout,
        @queue.line_width,
        has_paused_by(self, @now),
        labels,
      )
  }

  claim if has_waited_enough(self, @now) { result is not none }
  claim if result is some(layout) and not has_paused_by(self, @now) {
    layout.top + layout.bottom < @queue.waiting().size
      and (not is_line(@queue.waiting(), @queue.waiting().size, @queue.line_width)
        or is_past_max_wait(self, @now))
  }

  waiting = @queue.waiting()
  first = try waiting.first()
  has_paused = @timing.has_paused(@now - @last_typed_at)
  is_due = @timing.is_due(
    has_paused,
    @now - first.source.arrived_ms,
    () => caption_capacity(waiting, @queue.line_width, labels) < waiting.size,
  )
  if not is_due { return none }

  is_behind = @timing.is_behind(@delay_ms())
  choose_layout(waiting, @queue.line_width, has_paused, is_behind, @styles, labels)
}

fn lines_of(glyphs: [Glyph], layout: Layout, labels: Labels) -> List<Line> {
  require 1 <= layout.top + layout.bottom <= glyphs.size
  claim text_on(result) + text_of(glyphs[layout.top + layout.bottom..]) == text_of(glyphs)
  claim every line_width: Int {
    if can_begin_line(glyphs[0]) and is_caption(glyphs, layout, line_width, labels) {
      shows(result, glyphs, layout, labels)
    }
  }

  top = line_of(labels.top(glyphs), glyphs, layout.top)
  if layout.bottom == 0 { return [top] }
  [top, line_of(labels.bottom(glyphs, layout.top), glyphs[layout.top..], layout.bottom)]
}

// Returns a line of the label and the first `size` glyphs, either of which may be empty.
fn line_of(label: Str, glyphs: [Glyph], size: Size) -> Line {
  require glyphs.size > 0, size <= glyphs.size
  claim printed(words_on(result)) == text_of(glyphs[..size])
  claim if can_begin_line(glyphs[0]) and (size > 0 or label.size > 0) {
    shows_line(result, characters_of(label), glyphs, size)
  }

  words = render(glyphs[..size])
  text = if label.is_empty() { words } else if size == 0 { Text(label) } else { "{label} {words}" }
  Line { text, speaker: glyphs[0].source.speaker, label_bytes: label.size }
}

fn columns_of(lines: [Line]) -> Int {
  require 1 <= lines.size <= 2
  claim result == lines.sum(line => columns(line.text.char_list()))

  lines.sum(line => text_width(line.text))
}
