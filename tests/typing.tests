// Checks how the ways of typing a text come out on screen, by the rules that are shipped.

import /pacer { Pacer, Settings, Word }
import /src/language { Language }
import ./shipped { shipped_rules }

// Pushes each text, and returns the lines of all the captions.
fn lines(pushes: [Str], language: Language, line_width: Int = 32) -> List<Text> {
  var live = Pacer(Settings { line_width }, shipped_rules(:english), shipped_rules(:french))
  for text in pushes {
    _ = live.push(Word { text: text.bytes, language, speaker: 1 }, 0, 0)
  }

  var shown = List<Text>(), now = 1000
  while live.poll(now) is some(caption) {
    for line in caption.lines { shown.push(line.text) }
    now = caption.end_ms
  }

  shown
}

test "a closing mark stays with its word when a dash and another word follow it" {
  expect lines(["« Partez »—dit-on ici"], :french, 17) == ["« Partez »—dit-on", "ici"]
  expect lines(["(at noon", ")—or so"], :english) == ["(at noon)—or so"]
  expect lines(["Environ 17,75 $/h"], :french, 13) == ["Environ", "17,75 $/h"]
}

test "a quotation opens after an elision" {
  expect lines(["Voici l’« état »"], :french, 10) == ["Voici", "l’« état »"]
  expect lines(["l’«eau»"], :french) == ["l’« eau »"]
}
