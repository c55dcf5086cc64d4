// Plays one speaker's pushes as a broadcast program would, with the shipped rules and a poll every
// 40 ms.

import /pacer { Pacer, Receipt, Settings, Word, language_tag }
import /src/language { Language }
import ./shipped { shipped_rules }

pub data Feed { live: Pacer, frame: Int = 0, captions: List<Text> = [] }

pub fn Feed.new(settings: Settings = Settings {}) -> Feed {
  Feed { live: Pacer(settings, shipped_rules(:english), shipped_rules(:french)) }
}

pub fn word(text: Str, language: Language) -> Word {
  Word { text: text.bytes, language: language_tag(language), speaker: 1 }
}

pub fn Feed.say(edit self, now: Int, text: Str, language: Language = :english) -> Receipt {
  @play_until(now)
  @live.push(word(text, language), now, now)
}

pub fn Feed.fix(edit self, now: Int, id: Int, text: Str, language: Language = :english) -> Receipt {
  @play_until(now)
  @live.correct(id, word(text, language))
}

// Plays to the end, and returns every caption, with / between its lines.
pub fn Feed.shown(edit self) -> List<Text> {
  while @live.has_waiting_words() { @play_until(@frame + 1) }
  @captions
}

// Returns the captions for pushes that are 100 ms apart.
pub fn captions(pushes: [Str], language: Language) -> List<Text> {
  var feed = Feed()
  for at, text in pushes { _ = feed.say(100 * at, text, language) }
  feed.shown()
}

// The same, with a space for each break.
pub fn unbroken(pushes: [Str], language: Language) -> Text {
  captions(pushes, language).join(" ").replace(" / ", " ")
}

fn Feed.play_until(edit self, now: Int) {
  while @frame < now {
    if @live.poll(@frame) is some(caption) {
      @captions.push(caption.lines.map(line => line.text).join(" / "))
    }

    @frame += 40
  }
}
