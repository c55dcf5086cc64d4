// Checks what the caller gives, and turns its text into waiting glyphs.

part of pacer

fn read_timing(settings: Settings) -> Timing? {
  if settings.catch_up_full_ms < settings.catch_up_from_ms { return none }
  Timing {
    characters_per_second: try Positive.of(settings.characters_per_second),
    min_display: try Positive.of(settings.min_display_ms),
    pause: try Span.of(settings.pause_ms),
    max_wait: try Span.of(settings.max_wait_ms),
    catch_up_from: try Span.of(settings.catch_up_from_ms),
    catch_up_full: try Span.of(settings.catch_up_full_ms),
    turn_gap: try Span.of(settings.turn_gap_ms),
  }
}

fn Pacer.checked_now(self, now_ms: Int) -> Time fails Problem {
  now = Time.of(now_ms) else fail :bad_time
  if now < @now { fail :clock_went_back }
  now
}

fn Word.source(self, id: Int, spoken_ms: Time, arrived_ms: Time) -> Source fails Problem {
  claim succeeds == has_known_tag(self)
  claim if succeeds {
    result.id == id
      and result.speaker == @speaker
      and language_tag(result.language) == @language
      and result.spoken_ms == spoken_ms
      and result.arrived_ms == arrived_ms
  }

  Source { id, speaker: @speaker, language: @checked_language(), spoken_ms, arrived_ms }
}

fn Word.checked_language(self) -> Language fails Problem {
  Language.all.get(@language) else fail :bad_language
}

fn checked_text(typed: [u8]) -> Str fails Problem {
  text = typed.utf8() else fail :bad_text
  if text.chars.any(c => unicode.category(c) is :control and not c.is_space()) { fail :bad_text }
  text
}

fn glyphs_for(typed: [u8], source: Source, styles: Styles) -> List<Glyph> fails Problem {
  claim if typed.utf8() is some(text)
      and has_no_controls(text)
      and printed(characters_of(unicode.nfc(without_invisibles(text)))).size > 0 {
    succeeds
  }

  claim if succeeds { typed.utf8() is some(text) and has_no_controls(text) }
  claim if succeeds { result.size > 0 and all_from(result, source) }
  claim if succeeds {
    typed.utf8() is some(text)
      and spells(result, unicode.nfc(without_invisibles(text)), source.language, styles)
  }

  glyphs = spell(without_invisibles(checked_text(typed)), source, styles)
  if glyphs.is_empty() { fail :blank }
  glyphs
}

// Readies new text to go after what's waiting `before` it. Returns true if punctuation was left
// out.
fn fit_after(before: [Glyph], edit glyphs: List<Glyph>, styles: Styles) -> Bool fails Problem {
  claim every source: Source {
    if all_from(old glyphs, source) { all_from(glyphs, source) }
  }

  claim succeeds == (fitted(before, old glyphs, styles).size > 0)
  claim if succeeds {
    glyphs == fitted(before, old glyphs, styles) and result == (glyphs.size < old glyphs.size)
  }

  is_punctuation_left_out = before.is_empty() and leave_out_strays(edit glyphs)
  if glyphs.is_empty() { fail :stray_mark }

  glyphs[0] = spaced_after(before, glyphs[0], styles)
  is_punctuation_left_out
}

fn Pacer.find(self, id: Int) -> (Size, Size) fails Problem {
  if 1 <= id <= @last_released_id { fail :already_released }
  @queue.find(id) else fail :unknown_id
}

// The next glyph is rewritten too, in case it's a joining mark that now follows a different word.
fn rewrite(edit queue: Queue, start: Size, end: Size, take glyphs: List<Glyph>, styles: Styles)
    fails Problem {
  require start <= end <= queue.waiting().size
  spec changed =
    spliced(old queue.waiting()[..start], old glyphs, old queue.waiting()[end..], styles)
  claim succeeds == can_be_laid_out(changed, queue.line_width)
  claim if succeeds { queue.waiting() == changed } else { identical(queue, old queue) }

  var stop = end
  if queue.waiting().get(end) is some(next) {
    before = if glyphs.is_empty() { queue.waiting()[..start] } else { glyphs[..] }
    glyphs.push(spaced_after(before, next, styles))
    stop += 1
  }

  queue.replace(start, stop, glyphs) catch misfit { fail problem_of(misfit) }
}

table problem_of(misfit: Misfit) -> Problem {
  :stray_mark => :stray_mark
  :too_wide   => :too_wide
}
