// Runs generated briefings through the pacer, beside a plain list of what's still to be shown. The
// list doesn't say where to break, but it says when a caption is due and for how long, and checks
// each against the rules in NOTES.md.

import random

import /pacer { Caption, Line, Pacer, Problem, Receipt, Settings }
import /src/language { Language }
import ./shipped { shipped_rules }
import ./stage { word }

// What's typed, and how it should look. A _ is a space that a line shouldn't end at, and a ~ joins
// it to its neighbor. A ^ is a space that becomes a = and joins, if a listed word is waiting before
// its mark.
table Sample | typed: Str                 | language: Language | shown: Str {
  article    | "the"                      | :english           | "the"
  flood      | "flood"                    | :english           | "flood"
  sentence   | "Go home."                 | :english           | "Go home."
  accented   | "e\u{301}te\u{301}"        | :french            | "été"
  town       | "Saint-Jean-sur-Richelieu" | :french            | "Saint-Jean-sur-Richelieu"
  quotation  | "«oui»"                    | :french            | "«_oui_»"
  unspaced   | "dit«"                     | :french            | "dit«_"
  elision    | "l’"                       | :french            | "l’~"
  bracket    | "("                        | :english           | "(~"
  period     | "."                        | :english           | "~."
  colon      | ":"                        | :french            | "~_:"
  possessive | "members’"                 | :english           | "members’"
  shortened  | "don’t"                    | :english           | "don’t"
  decade     | "’90s"                     | :english           | "’90s"
  quote      | "‘"                        | :english           | "‘~"
  unquote    | "’"                        | :english           | "~’"
  unelided   | "l’"                       | :english           | "l’"
  today      | "aujourd’hui"              | :french            | "aujourd’hui"
  apostrophe | "’"                        | :french            | "~’^"
  pronoun    | "J"                        | :french            | "J"
  inner_end  | "!’"                       | :french            | "~!’"
  straight   | `"no"`                     | :french            | `"no"`
  lone_quote | `"`                        | :english           | `~"`
  quoted     | `"%"`                      | :french            | `"%"`
  guillemet  | "»"                        | :english           | "~_»"
  dashed     | "»—"                       | :french            | "~_»—"
  resumed    | "»—dit"                    | :french            | "~_»—dit"
  hurried    | ",and"                     | :english           | "~, and"
  rushed     | "»puis"                    | :french            | "~_» puis"
  dollars    | "$5"                       | :english           | "$5"
  spaced_out | "$ 5"                      | :english           | "$ 5"
  currency   | "$"                        | :english           | "$"
  piastres   | "5$"                       | :french            | "5_$"
  thousands  | "000"                      | :french            | "000"
  million    | "1 250 000"                | :english           | "1 250 000"
  percent    | "%"                        | :english           | "~%"
  rate       | "$/h"                      | :french            | "~_$/h"
  estimate   | ". % or"                   | :english           | "~.% or"
}

// A $ opens in English, and closes in French.
table closing_marks(language: Language) -> Str {
  :english => `.,:!»"’%`
  :french  => `.,:!»"’%$`
}

table Name | typed: Str                  | shown: Str {
  blank    | " \u{200b}"                 | ""
  initial  | "Q"                         | "Q"
  surname  | "Co\u{302}te\u{301}"        | "Côté"
  doctor   | " Dr.\u{a0} Roy "           | "Dr. Roy"
  minister | "Minister of Public Safety" | "Minister of Public Safety"
}

type Width = Int where 3 <= it <= 40
type Wait = Int where 0 <= it <= 2500
type Limit = Int where 0 <= it <= 8000

// A word is pushed some time after it's spoken. A `wait` ends with a poll, and an `idle` doesn't.
type Step =
  | say(Sample, Bool, Wait)
  | correct(u8, Sample, Bool)
  | remove(u8)
  | rename(Name, Language, Bool)
  | wait(Wait)
  | idle(Wait)

data Pace {
  speed: Int,
  min_display: Limit,
  pause: Wait,
  max_wait: Limit,
  catch_up_from: Limit,
  catch_up_over: Limit,
  turn_gap: Wait,
} where 1 <= speed <= 40 and min_display >= 1

fn Pace.settings(self, line_width: Width) -> Settings {
  Settings {
    line_width,
    characters_per_second: @speed,
    min_display_ms: @min_display,
    pause_ms: @pause,
    max_wait_ms: @max_wait,
    catch_up_from_ms: @catch_up_from,
    catch_up_full_ms: @catch_up_from + @catch_up_over,
    turn_gap_ms: @turn_gap,
  }
}

data Push { id: Int, spoken_ms: Int, arrived_ms: Int }
data Cell { character: Char, is_mark: Bool, elides: Bool, sample: Sample, speaker: Int, push: Push }

fn Cell.is_spacing(self) -> Bool { " _~^=".chars.has(@character) }
fn Cell.is_sign(self) -> Bool { @character is '%' | '$' }

fn Cell.is_opening(self) -> Bool {
  not @is_mark and (`(«‘"`.chars.has(@character) or @character == '$' and @sample is :dollars)
}

fn Cell.begins_second_word(self) -> Bool { @sample is :unspaced and @character == '«' }

data GivenName { speaker: Int, language: Language, name: Name }

data Model {
  settings: Settings,
  cells: List<Cell> = [],
  now: Int = 0,
  // The time of the last push or poll, which is all that the pacer knows of the clock.
  last_told: Int = 0,
  last_typed: Int = 0,
  pushes: Int = 0,
  released_id: Int = 0,
  screen_free_at: Int = 0,
  names: List<GivenName> = [],
  last_speaker: Int? = none,
}

fn cells_of(sample: Sample, is_guest: Bool, push: Push) -> List<Cell> {
  var cells = List<Cell>()
  for at, character in "{sample.shown} ".char_list() {
    // A sample that begins with a mark is a word, unless a ~ comes first.
    is_mark = at > 0 and closing_marks(sample.language).chars.has(character)
    elides = sample is :pronoun | :shortened and character is 'J' | 't'
    cells.push(Cell { character, is_mark, elides, sample, speaker: speaker(is_guest), push })
  }

  cells
}

fn speaker(is_guest: Bool) -> Int {
  if is_guest { 2 } else { 1 }
}

// A visible character, and the space before it: "", " " or "_".
data Letter { cell: Cell, gap: Text }

fn letters_of(cells: [Cell]) -> List<Letter> {
  var letters = List<Letter>(), spacing = ""
  for cell in cells {
    if cell.is_spacing() {
      spacing.push_char(cell.character)
      continue
    }

    // A closing mark alone decides the space before it.
    if cell.is_mark and spacing.starts_with("_ ") { spacing = Text(spacing[1..]) }

    is_joined = spacing.has('~') or spacing.has('=') or spacing == ""
    gap = if spacing.has('_') { "_" } else if is_joined { "" } else { " " }
    letters.push(Letter { cell, gap })
    spacing = ""
  }

  letters
}

fn text_of(letters: [Letter]) -> Text {
  var text = ""
  for at, letter in letters {
    if at > 0 and letter.gap != "" { text.add(" ") }
    text.push_char(letter.cell.character)
  }

  text
}

// Makes a change, unless it would leave a mark with no word, or with no room beside a letter.
fn Model.change(edit self, cells: [Cell], typed_at: Int) -> Problem? {
  letters = letters_of(cells)
  if letters.first()?.cell.is_mark == true { return :stray_mark }

  var start = 0
  for at, letter in letters {
    if not letter.cell.is_mark { start = at }
    if text_of(letters[start..at + 1]).char_count() > @settings.line_width { return :too_wide }
  }

  @cells = cells
  for at, cell in cells {
    if cell.character is '^' | '=' {
      elides = letters_of(cells[..at - 1]).last()?.cell.elides == true
      @cells[at].character = if elides { '=' } else { '^' }
    }
  }

  @last_typed = typed_at
  @last_told = typed_at
  none
}

// With no word waiting before it, a push loses the punctuation at its front, and a sign is a word.
fn Model.kept(self, id: Int, typed: [Cell]) -> List<Cell> {
  if @cells.any(cell => cell.push.id < id) { return typed }

  // If there's nothing else, it stays for `change` to refuse.
  start = typed.find_where(cell => cell.is_sign() or not cell.is_mark and not cell.is_spacing())
    else return typed
  [Cell { ..typed[start], is_mark: false }] + typed[start + 1..]
}

fn Model.rewrite(edit self, id: Int, cells_for: fn(Push) -> List<Cell>) -> Problem? {
  if 1 <= id <= @released_id { return :already_released }
  start = @cells.find_where(cell => cell.push.id == id) else return :unknown_id
  after = @cells.filter(cell => cell.push.id > id)
  @change(@cells[..start] + cells_for(@cells[start].push) + after, @last_told)
}

fn changes_speaker(letters: [Letter], at: Int) -> Bool {
  not letters[at].cell.is_mark and letters[at].cell.speaker != letters[0].cell.speaker
}

fn ends_word(letters: [Letter], count: Int) -> Bool {
  count == letters.size or letters[count].gap == " " or changes_speaker(letters, count)
}

fn splits_number(letters: [Letter], count: Int) -> Bool {
  if count == letters.size or changes_speaker(letters, count) { return false }

  next = "{text_of(letters[count..].first_items(4))} ".char_list()
  letters[count - 1].cell.character.is_digit()
    and letters[count].gap == " "
    and next.find_where(character => not character.is_digit()) == 3
}

fn Model.rename(edit self, given: GivenName) -> Problem? {
  is_blank = given.name is :blank
  if not is_blank and ">> {given.name.shown} :".char_count() > @settings.line_width {
    return :name_too_wide
  }

  @names.retain(other => other.speaker != given.speaker or other.language != given.language)
  if not is_blank { @names.push(given) }
  none
}

// Returns whose turn a caption may go on with, if it starts this long after the last one ended.
fn Model.speaker_after(self, silence_ms: Int) -> Int? {
  if silence_ms >= @settings.turn_gap_ms { none } else { @last_speaker }
}

// Returns the label of a line that begins with these letters, or "".
fn Model.label(self, letters: [Letter], previous_speaker: Int?) -> Text {
  first = letters.first()?.cell else return ""
  if not @settings.has_labels or previous_speaker == first.speaker { return "" }

  own = letters[
    ..letters.find_where(letter => letter.cell.is_mark or letter.cell.speaker != first.speaker)
      else letters.size
  ]
  first_word = own.first_where(letter => not letter.cell.is_opening())?.cell else first
  language = first_word.sample.language
  names = @names.filter(given => given.speaker == first.speaker)
  chosen =
    names.first_where(given => given.language == language) else names.first() else return ">>"
  ">> {chosen.name.shown}{if language is :french { " :" } else { ":" }}"
}

// The line would end with an opening mark that has room on a line with the start of its word.
fn Model.strands_mark(self, letters: [Letter], count: Int) -> Bool {
  if not letters[count - 1].cell.is_opening() { return false }

  var end = count
  while letters.get(end)?.cell.is_opening() == true { end += 1 }
  if end < letters.size { end += 1 }
  while letters.get(end)?.cell.is_mark == true { end += 1 }
  text_of(letters[count - 1..end]).char_count() <= @settings.line_width
}

// Returns the most letters that the first line could take.
fn Model.fullest_line(self, letters: [Letter], label: Str = "") -> Int {
  room = @settings.line_width - if label == "" { 0 } else { label.char_count() + 1 }
  var whole_words = 0, before_mark = 0, split_number = 0, split_word = 0
  for count in 1..=letters.size {
    if changes_speaker(letters, count - 1) { break }
    if text_of(letters[..count]).char_count() > room { break }
    if splits_number(letters, count) {
      split_number = count
    } else if ends_word(letters, count) {
      whole_words = count
    } else if not letters[count].cell.is_mark and not @strands_mark(letters, count) {
      split_word = count
      if letters[count].cell.begins_second_word() { before_mark = count }
    }
  }

  if whole_words > 0 { return whole_words }
  if before_mark > 0 and label == "" { return before_mark }
  if split_number > 0 or label != "" { split_number } else { split_word }
}

fn Model.is_due(self, silence_ms: Int) -> Bool {
  first = @cells.first() else return false
  if @now >= @last_typed + @settings.pause_ms { return true }

  letters = letters_of(@cells)
  is_one_word = @fullest_line(letters) == letters.size and letters.all(letter => letter.gap != " ")
  if is_one_word { return false }

  top = @fullest_line(letters, @label(letters, @speaker_after(silence_ms)))
  bottom = @fullest_line(letters[top..], @label(letters[top..], letters[0].cell.speaker))
  overflows = top + bottom < letters.size
  overflows or @now >= first.push.arrived_ms + @settings.max_wait_ms
}

fn Model.display_time(self, reading_ms: Int, delay_ms: Int) -> Int {
  (from, full) = (@settings.catch_up_from_ms, @settings.catch_up_full_ms)
  if delay_ms <= from or not @is_due(0) { return reading_ms }

  spare_ms = reading_ms - @settings.min_display_ms
  reading_ms
    - if delay_ms >= full { spare_ms } else { spare_ms * (delay_ms - from) / (full - from) }
}

fn Model.check_line(edit self, line: Line, previous_speaker: Int?) {
  letters = letters_of(@cells)
  label = @label(letters, previous_speaker)
  expect line.text[..line.label_bytes] == label and line.speaker == letters[0].cell.speaker
  expect line.text.char_count() <= @settings.line_width
  @last_speaker = line.speaker

  if label == "" {
    @check_words(line.text, line.speaker)
  } else if @fullest_line(letters, label) == 0 {
    expect line.text == label
  } else {
    expect line.text.starts_with("{label} ")
    @check_words(line.text[label.size + 1..], line.speaker)
  }
}

fn Model.check_words(edit self, text: Str, line_speaker: Int) {
  letters = letters_of(@cells)
  count = text.chars.filter(character => character != ' ').size
  expect 1 <= count <= letters.size and text == text_of(letters[..count])
  expect letters[..count].all(each => each.cell.is_mark or each.cell.speaker == line_speaker)

  if letters.get(count) is some(next) {
    expect not next.cell.is_mark
    if splits_number(letters, count) {
      // A number is only broken if it began the line.
      for size in 1..count {
        expect splits_number(letters, size) or not ends_word(letters, size)
      }
    }

    if next.gap != " " and next.cell.speaker == line_speaker {
      // A word is only split if it began the line, and still didn't fit.
      // The two words of dit« 1 are also parted if the rest of the number didn't.
      var word_end = 1
      while letters.get(word_end) is some(each)
          and (each.gap != " "
            or next.cell.begins_second_word() and splits_number(letters, word_end)) {
        word_end += 1
      }

      expect count < word_end and text_of(letters[..word_end]).char_count() > @settings.line_width
    }
  }

  @released_id = letters[count - 1].cell.push.id
  var left = count
  while @cells.first() is some(cell) and (left > 0 or cell.is_spacing()) {
    if not cell.is_spacing() { left -= 1 }
    @cells.remove(0)
  }
}

fn Model.check_caption(edit self, caption: Caption) {
  expect caption.start_ms == @now and @now >= @screen_free_at
  expect caption.delay_ms == @now - @cells[0].push.spoken_ms
  expect 1 <= caption.lines.size <= 2
  letters = letters_of(@cells)
  @check_line(caption.lines[0], @speaker_after(@now - @screen_free_at))
  if caption.lines.get(1) is some(bottom) { @check_line(bottom, caption.lines[0].speaker) }
  expect caption.lines.last() is some(last) and last.label_bytes < last.text.size
  expect caption.last_id == @released_id

  // Two lines are only for two speakers, part of a word, or text that's too wide for one.
  if caption.lines is [top, bottom] and top.speaker == bottom.speaker {
    is_partway = not ends_word(letters, letters.size - letters_of(@cells).size)
    expect is_partway or "{top.text} {bottom.text}".char_count() > @settings.line_width
  }

  columns = caption.lines.sum(line => line.text.char_count())
  unhurried_ms = (columns * 1000).ceil_div(@settings.characters_per_second)
  expect caption.reading_ms == max(@settings.min_display_ms, unhurried_ms)
  shown_ms = caption.end_ms - caption.start_ms
  expect @settings.min_display_ms <= shown_ms <= caption.reading_ms
  expect shown_ms == @display_time(caption.reading_ms, caption.delay_ms)
  @screen_free_at = caption.end_ms
}

fn is_shorter(kept: [Cell], typed: [Cell]) -> Bool {
  letters_of(kept).size < letters_of(typed).size
}

fn problem_in(call: fn() fails Problem) -> Problem? {
  call() catch problem { return problem }
  none
}

fn take_step(edit live: Pacer, edit model: Model, step: Step) {
  match step {
    :say(sample, is_guest, lag) => {
      push = Push {
        id: model.pushes + 1,
        spoken_ms: max(0, model.now - lag),
        arrived_ms: model.now,
      }

      typed = cells_of(sample, is_guest, push)
      kept = model.kept(push.id, typed)
      problem = problem_in(() => {
        said = word(speaker(is_guest), sample.typed, sample.language)
        receipt = live.push(said, push.spoken_ms, model.now)
        expect receipt == Receipt { id: push.id, is_punctuation_left_out: is_shorter(kept, typed) }
      })

      expect problem == model.change(model.cells + kept, model.now)
      if problem is none { model.pushes += 1 }
    }
    :correct(back, sample, is_guest) => {
      id = model.pushes + 1 - back % 8
      typed = cells_of(sample, is_guest, Push { id, spoken_ms: 0, arrived_ms: 0 })
      kept = model.kept(id, typed)
      problem = problem_in(() => {
        receipt = live.correct(id, word(speaker(is_guest), sample.typed, sample.language))
        expect receipt == Receipt { id, is_punctuation_left_out: is_shorter(kept, typed) }
      })

      expect problem == model.rewrite(id, push => kept.map(cell => Cell { ..cell, push }))
    }
    :remove(back) => {
      id = model.pushes + 1 - back % 8
      expect problem_in(() => live.remove(id)) == model.rewrite(id, _ => [])
    }
    :rename(name, language, is_guest) => {
      typed = word(speaker(is_guest), name.typed, language)
      expect problem_in(() => live.name_speaker(typed))
        == model.rename(GivenName { speaker: typed.speaker, language, name })
    }
    :wait(ms) => {
      model.now += ms
      model.last_told = model.now
      polled = live.poll(model.now)
      silence_ms = model.now - model.screen_free_at
      expect (polled is not none) == (silence_ms >= 0 and model.is_due(silence_ms))
      if polled is some(caption) { model.check_caption(caption) }
    }
    :idle(ms) => model.now += ms
  }

  expect live.has_waiting_words() == not model.cells.is_empty()
  expect live.delay_ms()
    == model.last_told - (model.cells.first()?.push.spoken_ms else model.last_told)
}

fn run(settings: Settings, steps: [Step]) {
  for has_labels in [false, true] { run_once(Settings { ..settings, has_labels }, steps) }
}

fn run_once(settings: Settings, steps: [Step]) {
  var live = Pacer(settings, shipped_rules(:english), shipped_rules(:french))
  var model = Model { settings }
  for step in steps { take_step(edit live, edit model, step) }

  // Once the captioner has stopped, a caption follows whenever the screen is free.
  while not model.cells.is_empty() {
    model.now = max(model.now + settings.pause_ms, model.screen_free_at)
    model.check_caption(live.poll(model.now) else panic("words are stuck"))
  }

  expect not live.has_waiting_words()
}

test "any steps keep the rules" (line_width: Width, pace: Pace, steps: List<Step>) {
  run(Settings { line_width }, steps)
  run(pace.settings(line_width), steps)
}

test "any two samples keep the rules, after a word and before one" {
  (line_width, is_guest) = (each(3, 4, 5, 8, 32), each(false, true))
  for first in Sample.all {
    for second in Sample.all {
      run(Settings { line_width }, [
        :say(:flood, false, 0),
        :say(first, false, 0),
        :say(second, is_guest, 0),
        :say(:flood, is_guest, 0),
      ])
    }
  }
}

// Generated steps are few, so these runs are for backlogs, and for one speaker's full captions.
test "a long briefing keeps the rules" (line_width: Width, seed: Int) {
  var rng = random.new(seed), steps = List<Step>(), is_guest = false

  // On a coarse clock, a poll often lands just on a limit.
  tick = if rng.below(2) == 0 { 1 } else { 250 }
  longest_wait = tick + time_up_to(edit rng, 2500 - tick, tick)
  kinds_of_step = if rng.below(2) == 0 { 10 } else { 25 }  // The rest are waits, for slow speech.
  for _ in 0..120 {
    sample = Sample.all[rng.below(Sample.all.size)]
    if rng.below(12) == 0 { is_guest = not is_guest }
    if rng.below(10) == 0 { steps.push(:idle(time_up_to(edit rng, longest_wait, tick))) }
    if rng.below(10) == 0 {
      (name, language) = (Name.all[rng.below(Name.all.size)], Language.all[rng.below(2)])
      steps.push(:rename(name, language, rng.below(2) == 0))
    }

    steps.push(match rng.below(kinds_of_step) {
      0 => :correct(u8(rng.below(8)), sample, is_guest)
      1 => :remove(u8(rng.below(8)))
      2..=6 => :say(sample, is_guest, time_up_to(edit rng, 2500, tick))
      else => :wait(time_up_to(edit rng, longest_wait, tick))
    })
  }

  pace = Pace {
    speed: 1 + rng.below(40),
    min_display: tick + time_up_to(edit rng, 2000, tick),
    pause: time_up_to(edit rng, 2500, tick),
    max_wait: time_up_to(edit rng, 6000, tick),
    catch_up_from: time_up_to(edit rng, 8000, tick),
    catch_up_over: time_up_to(edit rng, 8000, tick),
    turn_gap: if rng.below(4) == 0 { 0 } else { time_up_to(edit rng, 2500, tick) },
  }

  run(Settings { line_width }, steps)
  run(pace.settings(line_width), steps)
}

fn time_up_to(edit rng: random.Rng, most_ms: Int, tick: Int) -> Int {
  tick * rng.below(most_ms / tick + 1)
}
