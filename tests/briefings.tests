// Runs generated briefings through the pacer, beside a plain list of what's still to be shown. The
// list doesn't say where to break, but it checks every caption against the rules in NOTES.md.

import random

import /pacer { Caption, Pacer, Problem, Settings, Word }
import /src/language { Language }
import /src/samples { english_rules, french_rules }

// What's typed, and how it should look. A _ is a space that a line shouldn't end at, and a ~ joins
// it to its neighbor.
table Sample | typed: Str                 | language: Language | shown: Str {
  article    | "the"                      | :english           | "the"
  flood      | "flood"                    | :english           | "flood"
  sentence   | "Go home."                 | :english           | "Go home."
  accented   | "e\u{301}te\u{301}"        | :french            | "été"
  town       | "Saint-Jean-sur-Richelieu" | :french            | "Saint-Jean-sur-Richelieu"
  quotation  | "«oui»"                    | :french            | "«_oui_»"
  elision    | "l’"                       | :french            | "l’~"
  bracket    | "("                        | :english           | "(~"
  period     | "."                        | :english           | "~."
  colon      | ":"                        | :french            | "~_:"
}

const closing_marks = ".:»"

type Width = Int where 3 <= it <= 40
type Wait = Int where 0 <= it <= 2500
type Step = say(Sample, Bool) | correct(u8, Sample, Bool) | remove(u8) | wait(Wait)

data Cell { character: Char, id: Int, speaker: Int, spoken_ms: Int }

fn Cell.is_mark(self) -> Bool { closing_marks.chars.has(@character) }
fn Cell.is_spacing(self) -> Bool { " _~".chars.has(@character) }

data Model {
  line_width: Int,
  cells: List<Cell> = [],
  now: Int = 0,
  pushes: Int = 0,
  released_id: Int = 0,
  screen_free_at: Int = 0,
}

fn cells_of(sample: Sample, id: Int, is_guest: Bool, spoken_ms: Int) -> List<Cell> {
  "{sample.shown} ".chars.map(character => Cell {
    character,
    id,
    speaker: speaker(is_guest),
    spoken_ms,
  })
}

fn speaker(is_guest: Bool) -> Int {
  if is_guest { 2 } else { 1 }
}

fn word(sample: Sample, is_guest: Bool) -> Word {
  Word { text: sample.typed.bytes, language: sample.language, speaker: speaker(is_guest) }
}

// A visible character, and the space before it: "", " " or "_".
data Letter { cell: Cell, gap: Text }

fn letters_of(cells: [Cell]) -> List<Letter> {
  var letters = List<Letter>(), spacing = ""
  for cell in cells {
    if cell.is_spacing() {
      spacing.push_char(cell.character)
      continue
    }

    gap = if spacing.has('_') { "_" } else if spacing.has('~') or spacing == "" { "" } else { " " }
    letters.push(Letter { cell, gap })
    spacing = ""
  }

  letters
}

fn text_of(letters: [Letter]) -> Text {
  var text = ""
  for at, letter in letters {
    if at > 0 and letter.gap != "" { text.add(" ") }
    text.push_char(letter.cell.character)
  }

  text
}

// Makes a change, unless it would leave a mark with no word, or with no room beside a letter.
fn Model.change(edit self, cells: [Cell]) -> Problem? {
  letters = letters_of(cells)
  if letters.first()?.cell.is_mark() == true { return :stray_mark }

  var start = 0
  for at, letter in letters {
    if not letter.cell.is_mark() { start = at }
    if text_of(letters[start..at + 1]).char_count() > @line_width { return :too_wide }
  }

  @cells = cells
  none
}

fn Model.rewrite(edit self, id: Int, cells_at: fn(Int) -> List<Cell>) -> Problem? {
  if 1 <= id <= @released_id { return :already_released }
  start = @cells.find_where(cell => cell.id == id) else return :unknown_id
  after = @cells.filter(cell => cell.id > id)
  @change(@cells[..start] + cells_at(@cells[start].spoken_ms) + after)
}

fn Model.check_line(edit self, text: Str, line_speaker: Int) {
  letters = letters_of(@cells)
  count = text.chars.filter(character => character != ' ').size
  expect 1 <= count <= letters.size and text == text_of(letters[..count])
  expect text.char_count() <= @line_width
  expect letters[..count].all(each => each.cell.is_mark() or each.cell.speaker == line_speaker)

  if letters.get(count) is some(next) {
    expect not next.cell.is_mark()
    if next.gap != " " and next.cell.speaker == line_speaker {
      // A word is only split if it began the line, and still didn't fit.
      word_end = letters[1..].find_where(each => each.gap == " ") else letters.size - 1
      expect count <= word_end and text_of(letters[..word_end + 1]).char_count() > @line_width
    }
  }

  @released_id = letters[count - 1].cell.id
  var left = count
  while @cells.first() is some(cell) and (left > 0 or cell.is_spacing()) {
    if not cell.is_spacing() { left -= 1 }
    @cells.remove(0)
  }
}

fn Model.check_caption(edit self, caption: Caption) {
  expect caption.start_ms == @now and @now >= @screen_free_at
  expect caption.delay_ms == @now - @cells[0].spoken_ms
  expect 1 <= caption.lines.size <= 2
  for line in caption.lines { @check_line(line.text, line.speaker) }
  expect caption.last_id == @released_id

  columns = caption.lines.sum(line => line.text.char_count())
  expect caption.reading_ms == max(1500, (columns * 1000).ceil_div(15))
  shown_ms = caption.end_ms - caption.start_ms
  expect 1500 <= shown_ms <= caption.reading_ms
  if caption.delay_ms <= 4000 or @cells.is_empty() { expect shown_ms == caption.reading_ms }
  @screen_free_at = caption.end_ms
}

fn problem_in(call: fn() fails Problem) -> Problem? {
  call() catch problem { return problem }
  none
}

fn take_step(edit live: Pacer, edit model: Model, step: Step) {
  match step {
    :say(sample, is_guest) => {
      spoken_ms = max(0, model.now - 500)
      added = cells_of(sample, model.pushes + 1, is_guest, spoken_ms)
      problem = problem_in(() => { _ = live.push(word(sample, is_guest), spoken_ms, model.now) })
      expect problem == model.change(model.cells + added)
      if problem is none { model.pushes += 1 }
    }
    :correct(back, sample, is_guest) => {
      id = model.pushes + 1 - back % 8
      expect problem_in(() => live.correct(id, word(sample, is_guest)))
        == model.rewrite(id, spoken_ms => cells_of(sample, id, is_guest, spoken_ms))
    }
    :remove(back) => {
      id = model.pushes + 1 - back % 8
      expect problem_in(() => live.remove(id)) == model.rewrite(id, _ => [])
    }
    :wait(ms) => {
      model.now += ms
      if live.poll(model.now) is some(caption) { model.check_caption(caption) }
    }
  }

  expect live.has_waiting_words() == not model.cells.is_empty()
}

fn run(line_width: Width, steps: [Step]) {
  var live = Pacer(Settings { line_width }, english_rules(), french_rules())
  var model = Model { line_width }
  for step in steps { take_step(edit live, edit model, step) }

  // Once the captioner has stopped, a caption follows whenever the screen is free.
  while not model.cells.is_empty() {
    model.now = max(model.now + 1000, model.screen_free_at)
    model.check_caption(live.poll(model.now) else panic("words are stuck"))
  }

  expect not live.has_waiting_words()
}

test "any steps keep the rules" (line_width: Width, steps: List<Step>) { run(line_width, steps) }

// Generated steps are few, so these runs are for backlogs, and for one speaker's full captions.
test "a long briefing keeps the rules" (line_width: Width, seed: Int) {
  var rng = random.new(seed), steps = List<Step>(), is_guest = false
  longest_wait = 1 + rng.below(2500)
  for _ in 0..120 {
    sample = Sample.all[rng.below(Sample.all.size)]
    if rng.below(12) == 0 { is_guest = not is_guest }
    steps.push(match rng.below(10) {
      0 => :correct(u8(rng.below(8)), sample, is_guest)
      1 => :remove(u8(rng.below(8)))
      2..=4 => :wait(rng.below(longest_wait))
      else => :say(sample, is_guest)
    })
  }

  run(line_width, steps)
}
