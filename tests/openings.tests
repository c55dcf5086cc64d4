// Checks that an opening mark is on the line where its word starts.

import /pacer { Settings }
import /src/language { Language }
import ./stage { Stage }

fn lines(text: Str, settings: Settings = Settings {}, language: Language = :french) -> List<Text> {
  var stage = Stage(settings)
  stage.say(0, 1, text, language)
  _ = stage.shown()
  stage.captions.flat_map(caption => caption.lines.map(line => line.text))
}

test "a « that's typed against the word before stays with the next" {
  expect lines("Le premier ministre a déclaré« Faites bouillir toute l’eau. »")
    .any(line => line.contains("déclaré« Faites"))
}

test "so does one that follows a no-break space" {
  expect lines("Le ministre a déclaré\u{a0}:\u{a0}« Faites bouillir toute l’eau. »")
    .any(line => line.contains("déclaré\u{a0}:\u{a0}« Faites"))
}

test "a quotation that's wider than a line is split between its letters" {
  half = "a".repeat(15)
  expect lines("« {half}{half} »") == ["« {half}", "{half} »"]
}

test "words that a mark holds together are parted before the mark, and not between letters" {
  expect lines("dit« Attendez ici.", Settings { line_width: 10 }) == ["dit", "« Attendez", "ici."]
  expect lines("dit« 250 000", Settings { line_width: 10 }) == ["dit", "« 250 000"]
}

test "a mark leaves its word if the first letter's closing marks need the room" {
  expect lines("« a »", Settings { line_width: 4 }) == ["«", "a »"]
}

test "a mark doesn't go to another speaker's word" {
  var stage = Stage(Settings {})
  stage.say(0, 1, "Il dit«", :french)
  stage.say(0, 2, "Non", :french)
  expect stage.shown() == ["Il dit« / Non"]
}
