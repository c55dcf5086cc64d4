// Shapes live English and French words into timed two-line captions. The caller keeps the clock. It
// pushes words as they come, and polls for the next caption, usually once a video frame. All times
// are in milliseconds on that one clock, which starts at 0 or later and never goes back.

// A panic would end the broadcast program, so every index and sum has to be proved safe.
must only panic explicitly

// This file has just what C sees: the types, the calls and their claims.
part pacer/input, pacer/output, pacer/terms, pacer/lemmas

import unicode

import ./src/breaks { choose_layout, merge_lines }
import ./src/elision { linked, spaced_after, unjoined }
import ./src/glyph { Glyph, Source, can_begin_line, columns, render, spaced, text_of, text_width }
import ./src/labels { Labels, bottom_label, top_label }
import ./src/language { Language, Rules, Style, Styles, has_marks_of }
import ./src/late { kept_after, leave_out_strays }
import ./src/lines { Layout, LineWidth, caption_capacity }
import ./src/lines_spec {
  has_finished_word, is_caption, is_line, is_word_end, keeps_numbers, needs_two_lines,
}
import ./src/names { Names, tidied }
import ./src/pushes {
  all_from, before_push, is_in_order, of_push, others, push_starts_at, replaced, splice_replaces,
  spliced,
}
import ./src/queue { Misfit, Queue }
import ./src/runs { can_be_laid_out }
import ./src/spelling { spell }
import ./src/spelling_spec { places_in_words, places_of }
import ./src/timing { Positive, Span, Time, Timing, max_time_ms }
import ./src/words { characters_of, printed, without_invisibles, words_of }

// No setting may be negative, or over 2^31 - 1.
pub data Settings {
  // The most columns in a line, from 1 to 255. With labels it can't be 1.
  line_width: Int = 32,
  // The reading speed, which counts spaces too. It can't be 0.
  characters_per_second: Int = 15,
  // No caption is shown for less than this. It can't be 0.
  min_display_ms: Int = 1500,
  // When nothing has been pushed or corrected for this long, the last word is taken to be complete.
  pause_ms: Int = 1000,
  // When a word has waited this long, its caption no longer waits to be filled.
  max_wait_ms: Int = 3000,
  // Display times begin to shorten when the delay passes this.
  catch_up_from_ms: Int = 4000,
  // They reach the minimum at this delay, which can't be less than `catch_up_from_ms`.
  catch_up_full_ms: Int = 10_000,
  // Begins each speaker's turn with a label, such as ">> Minister:".
  has_labels: Bool = false,
  // A caption that starts this long after the last one ended begins a turn, whoever is speaking.
  turn_gap_ms: Int = 10_000,
}

// What the captioner typed: usually one word or one mark, but it may be several with spaces
// between. It also carries a name to `name_speaker`.
pub data Word {
  // UTF-8. These are bytes so that a damaged feed is refused, and doesn't stop the program.
  text: [u8],
  // pacer_Language_english or pacer_Language_french. It's a plain number so that any other is
  // refused, and doesn't stop the program.
  language: Int,
  // Any number that tells this speaker from the others.
  speaker: Int,
}

// What became of a push or a correction that was accepted.
pub data Receipt {
  id: Int,
  // The text began with closing punctuation that had no waiting word to join. The rest is kept.
  is_punctuation_left_out: Bool,
}

pub data Line {
  text: Text,
  speaker: Int,
  // How many bytes at the front of `text` are its label, without the space after it.
  label_bytes: Int = 0,
}

pub data Caption {
  // One or two lines, top first.
  lines: List<Line>,
  // The time of the poll that released it.
  start_ms: Int,
  // The next caption won't start before this.
  end_ms: Int,
  // How long after its first word was spoken it starts.
  delay_ms: Int,
  // How long it takes to read. It's only shown for less than this to catch up.
  reading_ms: Int,
  // The id of its last word or mark. That one, and all before it, can no longer be corrected.
  last_id: Int,
}

// Why a call was refused. A refused call changes nothing.
pub table Problem  | message: Str {
  bad_line_width   | "the line width must be from 1 to 255, and at least 2 with labels"
  bad_timing       | "a timing setting is out of range"
  bad_time         | "a time is negative, or over 2^60 ms"
  clock_went_back  | "the time is earlier than in a previous call"
  not_yet_spoken   | "the word's time is later than the time now"
  bad_text         | "the text isn't UTF-8, or has a control character"
  blank            | "the text is blank"
  stray_mark       | "a closing mark has no waiting word to join"
  too_wide         | "a letter and its closing marks are wider than a line"
  already_released | "the word has already been released"
  unknown_id       | "no waiting word has that id"
  bad_language     | "the language tag is neither English nor French"
  name_too_wide    | "the name's label would be wider than a line"
}

// One stream of captions.
pub type Pacer {
  timing: Timing,
  styles: Styles,
  queue: Queue,
  names: Names,
  has_labels: Bool,
  now: Time = 0,
  last_typed_at: Time = 0,
  screen_free_at: Int = 0,
  next_id: Size = 1,
  last_released_id: Int = 0,
  // The speaker of the last line that was shown.
  last_speaker: Int? = none,
}
  // Waiting words are in the order of their ids. No id that's waiting or released is given again.
  claim is_in_order(@queue.waiting())
  claim 0 <= @last_released_id < @next_id
  claim every glyph in @queue.waiting() { max(1, @last_released_id) <= glyph.source.id < @next_id }
  // No delay or wait is negative.
  claim @last_typed_at <= @now and @screen_free_at >= 0
  claim every glyph in @queue.waiting() {
    glyph.source.spoken_ms <= glyph.source.arrived_ms <= @last_typed_at
  }
  // Every label fits on a line.
  claim @names.line_width == @queue.line_width and (not @has_labels or @queue.line_width >= 2)
  // These two are proved, though pacer.h lists any `every method` claim as not proved. They're here
  // for methods that are added later. Each export repeats them, and pacer.h gives its verdict
  // there.
  claim every method { keeps_settings(old self, self) }
  claim every method except [poll] { releases_nothing(old self, self) }

// Returns settings that suit a 32-column broadcast.
export fn default_settings() -> Settings { Settings {} }

// Returns a message in English, for a log. It needn't be freed.
export fn describe(problem: Problem) -> Str { problem.message }

// Returns the number for a word's `language`. In C that's just the language's constant, and this
// export is what puts those constants in pacer.h.
export fn language_tag(language: Language) -> Int { Int(language) }

// The pacer keeps its own copy of the rules.
export fn Pacer.new(settings: Settings, english: Rules, french: Rules) -> Pacer fails Problem {
  claim succeeds == are_in_range(settings)
  claim if succeeds {
    result.queue.line_width == settings.line_width
      and result.timing.characters_per_second == settings.characters_per_second
      and result.timing.min_display == settings.min_display_ms
      and result.timing.pause == settings.pause_ms
      and result.timing.max_wait == settings.max_wait_ms
      and result.timing.catch_up_from == settings.catch_up_from_ms
      and result.timing.catch_up_full == settings.catch_up_full_ms
      and result.timing.turn_gap == settings.turn_gap_ms
      and result.has_labels == settings.has_labels
  }

  claim if succeeds {
    has_marks_of(result.styles.english, english) and has_marks_of(result.styles.french, french)
  }

  claim if succeeds {
    not result.has_waiting_words()
      and result.names.given.size == 0
      and result.next_id == 1
      and result.now == 0
      and result.screen_free_at == 0
      and result.last_speaker is none
  }

  line_width = LineWidth.of(settings.line_width) else fail :bad_line_width
  if settings.has_labels and line_width == 1 { fail :bad_line_width }

  timing = read_timing(settings) else fail :bad_timing
  styles = Styles { english: Style(english), french: Style(french) }
  names = Names(u8(line_width), styles)
  Pacer { timing, styles, queue: Queue(line_width), names, has_labels: settings.has_labels }
}

// Adds a word after those already pushed, and gives it an id. Ids count up from 1.
export fn Pacer.push(edit self, word: Word, spoken_ms: Int, now_ms: Int) -> Receipt fails Problem {
  claim keeps_settings(old self, self) and releases_nothing(old self, self)
  claim identical(@names, old @names)
  claim if fails { identical(self, old self) }

  // Ids count up, so none is given twice.
  claim if succeeds { result.id == old @next_id and @next_id == result.id + 1 }

  // It moves the clock on, and restarts the pause.
  claim if succeeds {
    old @now <= now_ms and @now == now_ms and @last_typed_at == now_ms
  }

  // The word goes after all that were waiting, with its id and the caller's tags and times.
  spec before = old @queue.waiting()
  claim if succeeds {
    before.size < @queue.waiting().size
      and @queue.waiting()[..before.size] == before
      and all_from(@queue.waiting()[before.size..], word.source(result.id, spoken_ms, now_ms))
  }

  // What's added is the text that was typed, apart from stray punctuation, which is reported.
  claim if succeeds {
    added = @queue.waiting()[before.size..]
    glyphs_for(word.text, word.source(result.id, spoken_ms, now_ms), old @styles) returns typed
      and word.text.utf8() is some(text)
      and spells(typed, unicode.nfc(without_invisibles(text)), added[0].source.language, @styles)
      and added == fitted(before, typed, @styles)
      and result.is_punctuation_left_out == (added.size < typed.size)
  }

  // It's only refused for a bad time, tag or text, nothing but stray punctuation, or marks that no
  // line could hold.
  claim succeeds
    == (old @now <= now_ms <= max_time_ms
      and 0 <= spoken_ms <= now_ms
      and has_known_tag(word)
      and glyphs_for(
        word.text,
        word.source(old @next_id, spoken_ms, now_ms),
        old @styles,
      ) returns typed
      and fitted(before, typed, @styles).size > 0
      and can_be_laid_out(before + fitted(before, typed, @styles), @queue.line_width))

  now = @checked_now(now_ms)
  spoken = Time.of(spoken_ms) else fail :bad_time
  if spoken > now { fail :not_yet_spoken }

  source = word.source(@next_id, spoken, now)
  var glyphs = glyphs_for(word.text, source, @styles)
  is_punctuation_left_out = fit_after(@queue.waiting(), edit glyphs, @styles)
  end = @queue.waiting().size
  rewrite(edit @queue, end, end, glyphs, @styles)
  @now = now
  @last_typed_at = now
  @next_id += 1
  Receipt { id: source.id, is_punctuation_left_out }
}

// Replaces the text, language and speaker of a push, unless any of it has been released. It keeps
// its id and its time. To insert a word, give it along with its neighbor.
export fn Pacer.correct(edit self, id: Int, word: Word) -> Receipt fails Problem {
  claim keeps_settings(old self, self) and releases_nothing(old self, self)
  claim identical(@names, old @names)
  claim @next_id == old @next_id and @now == old @now
  claim if fails { identical(self, old self) }
  claim if 1 <= id <= old @last_released_id { fails }
  claim others(@queue.waiting(), id).map(unjoined) == others(old @queue.waiting(), id).map(unjoined)

  // The new text takes the old one's place, and the pause restarts.
  claim if succeeds {
    corrected = of_push(@queue.waiting(), id)
    corrected.size > 0
      and @queue.waiting() == replaced(old @queue.waiting(), id, corrected, @styles)
      and @last_typed_at == @now
  }

  // It's the text that was typed, apart from stray punctuation, which is reported.
  spec before = before_push(old @queue.waiting(), id)
  claim if succeeds {
    corrected = of_push(@queue.waiting(), id)
    corrected.size > 0
      and glyphs_for(word.text, corrected[0].source, old @styles) returns typed
      and word.text.utf8() is some(text)
      and spells(
        typed,
        unicode.nfc(without_invisibles(text)),
        corrected[0].source.language,
        @styles,
      )
      and corrected == fitted(before, typed, @styles)
      and result == Receipt { id, is_punctuation_left_out: corrected.size < typed.size }
  }

  // It has the new tags and the old times, so neither its delay nor its wait starts again.
  claim if succeeds {
    corrected = of_push(@queue.waiting(), id)
    every pushed in old @queue.waiting() {
      if pushed.source.id == id {
        all_from(corrected, word.source(id, pushed.source.spoken_ms, pushed.source.arrived_ms))
      }
    }
  }

  // A push that's all still waiting can be corrected, to any good text that lines can hold.
  claim succeeds
    == (id > old @last_released_id and has_known_tag(word) and any pushed in old @queue.waiting() {
      pushed.source.id == id
        and glyphs_for(
          word.text,
          word.source(id, pushed.source.spoken_ms, pushed.source.arrived_ms),
          old @styles,
        ) returns typed
        and fitted(before, typed, @styles).size > 0
        and can_be_laid_out(
          replaced(old @queue.waiting(), id, fitted(before, typed, @styles), @styles),
          @queue.line_width,
        )
    })

  (start, end) = @find(id)
  pushed = @queue.waiting()[start].source
  source = word.source(id, pushed.spoken_ms, pushed.arrived_ms)
  var glyphs = glyphs_for(word.text, source, @styles)

  // `fit_after` may fail, so what comes before the push has to be known ahead of the splice.
  proof push_starts_at(@queue.waiting(), start, id)
  is_punctuation_left_out = fit_after(@queue.waiting()[..start], edit glyphs, @styles)
  proof splice_replaces(@queue.waiting(), start, end, glyphs, id, @styles)
  rewrite(edit @queue, start, end, glyphs, @styles)
  @last_typed_at = @now
  Receipt { id, is_punctuation_left_out }
}

// Takes a push back, unless any of it has been released. Closing marks that were pushed after it
// join the word before it.
export fn Pacer.remove(edit self, id: Int) fails Problem {
  claim keeps_settings(old self, self) and releases_nothing(old self, self)
  claim identical(@names, old @names)
  claim @next_id == old @next_id and @now == old @now
  claim if fails { identical(self, old self) }
  claim if 1 <= id <= old @last_released_id { fails }
  claim others(@queue.waiting(), id).map(unjoined) == others(old @queue.waiting(), id).map(unjoined)

  // All of it is gone, and the pause restarts.
  claim if succeeds {
    @queue.waiting() == replaced(old @queue.waiting(), id, [], @styles)
      and (every glyph in @queue.waiting() { glyph.source.id != id })
      and @last_typed_at == @now
  }

  // A push that's all still waiting can be removed, if lines can hold what's left.
  claim succeeds
    == (id > old @last_released_id
      and (any pushed in old @queue.waiting() { pushed.source.id == id })
      and can_be_laid_out(replaced(old @queue.waiting(), id, [], @styles), @queue.line_width))

  (start, end) = @find(id)
  proof splice_replaces(@queue.waiting(), start, end, [], id, @styles)
  rewrite(edit @queue, start, end, [], @styles)
  @last_typed_at = @now
}

// Gives `name.speaker` a name in `name.language`, for the labels of captions that haven't been
// released. Blank text takes that name away. A speaker with only one name has it in both languages.
export fn Pacer.name_speaker(edit self, name: Word) fails Problem {
  claim keeps_settings(old self, self) and releases_nothing(old self, self)
  claim if fails { identical(self, old self) }

  // It takes no id, doesn't restart the pause and begins no turn.
  claim identical(self, Pacer { ..old self, names: @names })

  // It's only refused for a bad tag or text, or a label that wouldn't fit in both languages.
  claim succeeds
    == (has_known_tag(name)
      and name.text.utf8() is some(text)
      and has_no_controls(text)
      and (tidied(text).size == 0 or (old @names).has_room_for(tidied(text))))

  // It sets that name, and no other.
  claim if succeeds and name.text.utf8() is some(text) {
    every speaker: Int, language: Language {
      kept = @names.given.get((speaker, language))
      if speaker != name.speaker or language_tag(language) != name.language {
        kept == (old @names).given.get((speaker, language))
      } else if tidied(text).size == 0 {
        kept is none
      } else {
        kept == tidied(text)
      }
    }
  }

  language = name.checked_language()
  if not @names.set(name.speaker, language, tidied(checked_text(name.text))) { fail :name_too_wide }
}

// Releases the next caption, if the screen is free and one is due. Show it at once.
export fn Pacer.poll(edit self, now_ms: Int) -> Caption? fails Problem {
  claim keeps_settings(old self, self)
  claim identical(@names, old @names)
  claim @next_id == old @next_id and @last_typed_at == old @last_typed_at

  // It moves the clock on, and is only refused for a bad time.
  claim if fails { identical(self, old self) } else { @now == now_ms }
  claim fails == not old @now <= now_ms <= max_time_ms

  // Words are never stuck. After a pause or a long wait, a free screen gets a caption.
  claim if succeeds and now_ms >= old @screen_free_at and has_waited_enough(old self, now_ms) {
    result is not none
  }

  // Without a caption, nothing is released.
  claim if succeeds and result is none {
    @queue.waiting() == old @queue.waiting() and releases_nothing(old self, self)
  }

  // A caption keeps the rules on its times, its lines, its labels and its words.
  claim if succeeds and result is some(caption) {
    is_not_early(old self, self)
      and is_timed_right(caption, old self, self)
      and fits_the_screen(caption, old self, self)
      and is_labeled_right(caption, old self, self)
      and shows_released_text(caption, old self, self)
  }

  // Every push that it shows any of is closed to corrections, and none is ever opened again.
  claim closes_released_pushes(old self, self)

  @now = @checked_now(now_ms)
  if @now < @screen_free_at { return none }

  labels = @labels_after(@now - @screen_free_at)
  layout = merge_lines(try @due_layout(labels), @queue.waiting(), @queue.line_width, labels)
  lines = lines_of(@queue.waiting(), layout, labels)
  proof shown_lines_keep_the_rules(lines, @queue.waiting(), layout, @queue.line_width, labels)
  proof shown_lines_are_needed(lines, @queue.waiting(), layout, @queue.line_width, labels)
  reading_ms = @timing.reading_time(u16(columns_of(lines)))
  delay_ms = @delay_ms()
  count = layout.top + layout.bottom
  last_id = @queue.waiting()[count - 1].source.id
  @queue.release(count)
  @last_released_id = last_id
  @last_speaker = lines.last()?.speaker

  // Cutting a caption short only wins time back if the next one is ready to take its place.
  is_next_due = @due_layout(@labels_after(0)) is not none
  display_ms = if is_next_due { @timing.shortened(reading_ms, delay_ms) } else { reading_ms }
  @screen_free_at = @now + display_ms
  Caption { lines, start_ms: @now, end_ms: @screen_free_at, delay_ms, reading_ms, last_id }
}

// Returns how long ago the next word to be shown was spoken, as of the last push or poll. It's 0 if
// no word is waiting.
export fn Pacer.delay_ms(self) -> Int {
  claim result >= 0
  claim result == @now - (@queue.waiting().first()?.source.spoken_ms else @now)

  first = @queue.waiting().first() else return 0
  @now - first.source.spoken_ms
}

// At the end of a briefing, keep polling until this is false.
export fn Pacer.has_waiting_words(self) -> Bool {
  claim result == (@queue.waiting().size > 0)

  not @queue.waiting().is_empty()
}
