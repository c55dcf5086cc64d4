// Plays several speakers' pushes and names, with the shipped rules and a poll every 20 ms.

import /pacer { Caption, Pacer, Settings, Word, language_tag }
import /src/language { Language }
import ./shipped { shipped_rules }

pub data Stage { live: Pacer, frame: Int = 0, captions: List<Caption> = [] }

pub fn Stage.new(settings: Settings = Settings { has_labels: true }) -> Stage {
  Stage { live: Pacer(settings, shipped_rules(:english), shipped_rules(:french)) }
}

pub fn word(speaker: Int, text: Str, language: Language = :english) -> Word {
  Word { text: text.bytes, language: language_tag(language), speaker }
}

pub fn Stage.say(edit self, now: Int, speaker: Int, text: Str, language: Language = :english) {
  @play_until(now)
  _ = @live.push(word(speaker, text, language), now, now)
}

// Pushes speaker 1's words one at a time, every 500 ms.
pub fn Stage.dictate(edit self, text: Str, language: Language = :english, from: Int = 0) {
  for at, typed in text.words().list() { @say(from + 500 * at, 1, typed, language) }
}

pub fn Stage.name(edit self, now: Int, speaker: Int, text: Str, language: Language = :english) {
  @play_until(now)
  @live.name_speaker(word(speaker, text, language))
}

fn Stage.play_until(edit self, now: Int) {
  while @frame < now {
    if @live.poll(@frame) is some(caption) { @captions.push(caption) }
    @frame += 20
  }
}

// Plays to the end, and returns every caption, with / between its lines.
pub fn Stage.shown(edit self) -> List<Text> {
  while @live.has_waiting_words() { @play_until(@frame + 1) }
  @captions.map(caption => caption.lines.map(line => line.text).join(" / "))
}

pub fn Stage.times(self) -> List<(Int, Int)> {
  @captions.map(caption => (caption.start_ms, caption.end_ms))
}

pub fn Stage.label_bytes(self) -> List<Int> {
  @captions.flat_map(caption => caption.lines.map(line => line.label_bytes))
}
