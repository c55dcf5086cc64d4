// Plays pushes, corrections and names as a broadcast program would. It polls every 20 ms from 0,
// after any other calls at that time.

import /pacer { Caption, Pacer, Receipt, Settings, Word, language_tag }
import /src/language { Language }
import ./shipped { shipped_rules }

pub data Stage { live: Pacer, frame: Int = 0, captions: List<Caption> = [] }

pub fn Stage.new(settings: Settings = Settings {}) -> Stage {
  Stage { live: Pacer(settings, shipped_rules(:english), shipped_rules(:french)) }
}

pub const labeled = Settings { has_labels: true }

pub fn word(speaker: Int, text: Str, language: Language = :english) -> Word {
  Word { text: text.bytes, language: language_tag(language), speaker }
}

pub fn Stage.say(
  edit self,
  now: Int,
  speaker: Int,
  text: Str,
  language: Language = :english,
) -> ignorable Receipt {
  @play_until(now)
  @live.push(word(speaker, text, language), now, now)
}

// Pushes speaker 1's words one at a time, every 500 ms.
pub fn Stage.dictate(edit self, text: Str, language: Language = :english, from: Int = 0) {
  for at, typed in text.words().list() { @say(from + 500 * at, 1, typed, language) }
}

pub fn Stage.fix(
  edit self,
  now: Int,
  id: Int,
  speaker: Int,
  text: Str,
  language: Language = :english,
) -> ignorable Receipt {
  @play_until(now)
  @live.correct(id, word(speaker, text, language))
}

pub fn Stage.cut(edit self, now: Int, id: Int) {
  @play_until(now)
  @live.remove(id)
}

pub fn Stage.name(edit self, now: Int, speaker: Int, text: Str, language: Language = :english) {
  @play_until(now)
  @live.name_speaker(word(speaker, text, language))
}

fn Stage.play_until(edit self, now: Int) {
  while @frame < now {
    if @live.poll(@frame) is some(caption) { @captions.push(caption) }
    @frame += 20
  }
}

fn Stage.play_to_end(edit self) {
  while @live.has_waiting_words() { @play_until(@frame + 1) }
}

// Plays to the end, and returns every caption, with / between its lines.
pub fn Stage.shown(edit self) -> List<Text> {
  @play_to_end()
  @captions.map(caption => caption.lines.map(line => line.text).join(" / "))
}

pub fn Stage.times(self) -> List<(Int, Int)> {
  @captions.map(caption => (caption.start_ms, caption.end_ms))
}

pub fn Stage.label_bytes(self) -> List<Int> {
  @captions.flat_map(caption => caption.lines.map(line => line.label_bytes))
}

// Returns the captions for speaker 1's pushes, which are 100 ms apart.
pub fn captions(pushes: [Str], language: Language, line_width: Int = 32) -> List<Text> {
  var stage = Stage(Settings { line_width })
  for at, text in pushes { stage.say(100 * at, 1, text, language) }
  stage.shown()
}

// The same, with a space for each break.
pub fn unbroken(pushes: [Str], language: Language) -> Text {
  captions(pushes, language).join(" ").replace(" / ", " ")
}

// Returns the lines of every caption for speaker 1's pushes, which all come before the first poll.
pub fn lines(
  pushes: [Str],
  language: Language,
  line_width: Int = 32,
  has_labels: Bool = false,
) -> List<Text> {
  var stage = Stage(Settings { line_width, has_labels })
  for text in pushes { stage.say(0, 1, text, language) }
  stage.play_to_end()
  stage.captions.flat_map(caption => caption.lines.map(line => line.text))
}
