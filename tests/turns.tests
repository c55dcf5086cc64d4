// Checks speakers' labels.

import /pacer { Line, Settings, Word }
import ./stage { Stage, labeled, word }

fn greeting(has_labels: Bool) -> Stage {
  var stage = Stage(Settings { has_labels })
  stage.name(0, 1, "Minister")
  stage.name(0, 1, "Ministre", :french)
  stage.say(0, 1, "Good morning.")
  stage.say(3000, 1, "Bonjour.", :french)
  stage
}

test "the first line has a label, which takes time to read, and a change of language has none" {
  var stage = greeting(true)
  expect stage.shown() == [">> Minister: Good morning.", "Bonjour."]
  expect stage.times() == [(1000, 2734), (4000, 5500)] and stage.label_bytes() == [12, 0]
  expect stage.captions[0].delay_ms == 1000 and stage.captions[0].last_id == 1
}

test "with labels off, names change no caption" {
  var stage = greeting(false)
  expect stage.shown() == ["Good morning.", "Bonjour."]
  expect stage.times() == [(1000, 2500), (4000, 5500)] and stage.label_bytes() == [0, 0]
}

test "the turn's language chooses the name" {
  var stage = Stage(labeled)
  stage.name(0, 1, "Minister")
  stage.name(0, 1, "Ministre", :french)
  stage.say(0, 2, "Quand?", :french)
  stage.say(100, 1, "Demain.", :french)
  expect stage.shown() == [">> Quand? / >> Ministre : Demain."]
  expect stage.times() == [(1100, 3100)]
}

test "a speaker's only name gets the colon of the turn's language" {
  var stage = Stage(labeled)
  stage.name(0, 1, "Côté")
  stage.say(0, 2, "Quand?", :french)
  stage.say(100, 1, "Demain.", :french)
  expect stage.shown() == [">> Quand? / >> Côté : Demain."]
  expect stage.label_bytes() == [2, 11]
}

fn with_long_name() -> Stage {
  var stage = Stage(labeled)
  stage.name(0, 1, "Minister of Public Safety")
  stage
}

test "a label shares its line with a word that just fits" {
  var stage = with_long_name()
  stage.say(0, 1, "No")
  expect stage.shown() == [">> Minister of Public Safety: No"]
}

test "a label takes the top line alone if its word's marks don't fit" {
  var stage = with_long_name()
  stage.say(0, 1, "No")
  stage.say(100, 1, ".")
  expect stage.shown() == [">> Minister of Public Safety: / No."]
  expect stage.captions[0].lines[0]
    == Line { text: ">> Minister of Public Safety:", speaker: 1, label_bytes: 29 }
}

test "a caption is full if the next label needs a line of its own" {
  var stage = with_long_name()
  stage.say(0, 2, "When?")
  stage.say(100, 1, "Now.")
  expect stage.shown() == [">> When?", ">> Minister of Public Safety: / Now."]
  expect stage.times() == [(100, 1600), (1600, 3800)]
}

fn interrupted() -> Stage {
  var stage = Stage(labeled)
  stage.say(0, 1, "We")
  stage.say(0, 2, "um")
  stage.say(0, 1, "agree.")
  stage
}

test "a change of speaker between captions begins a turn" {
  var stage = interrupted()
  expect stage.shown() == [">> We / >> um", ">> agree."]
}

test "labels follow a removal" {
  var stage = interrupted()
  stage.cut(0, 2)
  expect stage.shown() == [">> We agree."]
}

test "labels follow a correction" {
  (speaker, text, shown) = each((1, "all", ">> We all agree."), (2, ",", ">> We, agree."))
  var stage = interrupted()
  stage.fix(0, 2, speaker, text)
  expect stage.shown() == [shown]
}

test "another speaker's closing mark at the end of a caption doesn't give them the turn" {
  (speaker, shown) = each((1, "Yes."), (2, ">> Yes."))
  var stage = Stage(labeled)
  stage.say(0, 1, "Ready")
  stage.say(0, 2, "?")
  stage.say(3000, speaker, "Yes.")
  expect stage.shown() == [">> Ready?", shown]
}

test "a caption begins a turn once the screen has been empty for the gap" {
  (now, shown) = each((11_500, ">> Ready."), (11_480, "Ready."))
  var stage = Stage(labeled)
  stage.say(0, 1, "Wait.")
  stage.say(now, 1, "Ready.")
  expect stage.shown() == [">> Wait.", shown]
  expect stage.times() == [(1000, 2500), (now + 1000, now + 2500)]
}

test "with no gap, every caption begins a turn, even inside a word" {
  var stage = Stage(Settings { has_labels: true, turn_gap_ms: 0, line_width: 5 })
  stage.say(0, 1, "abcdefghijkl mn")
  expect stage.shown() == [">> / abcde", ">> / fghij", ">> kl / mn"]
}

test "a label has the name at its release, and naming begins no turn" {
  is_taken_away = each(false, true)
  var stage = Stage(labeled)
  stage.say(0, 1, "Hello.")
  stage.name(900, 1, " Dr.  Roy ")
  stage.name(1200, 1, "Chair")
  stage.say(3000, 1, "Welcome.")
  stage.say(6000, 2, "Hi.")
  stage.say(6100, 1, "Go on.")
  if is_taken_away { stage.name(6200, 1, "") }
  last = if is_taken_away { ">> Go on." } else { ">> Chair: Go on." }
  expect stage.shown() == [">> Dr. Roy: Hello.", "Welcome.", ">> Hi. / {last}"]
  expect stage.captions.map(caption => caption.start_ms) == [1000, 4000, 7100]
}

test "a refused name leaves the last one in place" {
  var stage = Stage(labeled)
  stage.name(0, 1, "a".repeat(27))
  expect stage.name(0, 1, "b".repeat(28)) fails :name_too_wide
  expect stage.live.name_speaker(Word { ..word(1, "Roy"), language: 7 }) fails :bad_language
  expect stage.live.name_speaker(Word { ..word(1, ""), text: [0xe9] }) fails :bad_text
  stage.say(0, 1, "No")
  expect stage.shown() == [">> {"a".repeat(27)}: / No"]
}

test "a label fits on the narrowest line" {
  var stage = Stage(Settings { has_labels: true, line_width: 2 })
  stage.say(0, each(0, 1, Int.min_value()), "No")
  expect stage.shown() == [">> / No"]
}

test "no label is dropped to catch up" {
  var stage = Stage(labeled)
  stage.name(0, 1, "Minister")
  for turn in 0..100 { stage.say(0, 1 + turn % 2, "Yes.") }
  expect stage.shown() == List.filled(50, Text(">> Minister: Yes. / >> Yes."))
}

test "a typed >> is an ordinary word" {
  (has_labels, shown, label_bytes) = each((false, ">> Go now.", 0), (true, ">> >> Go now.", 2))
  var stage = Stage(Settings { has_labels })
  stage.say(0, 1, ">> Go now.")
  expect stage.shown() == [shown]
  expect stage.times() == [(1000, 2500)] and stage.label_bytes() == [label_bytes]
}

test "a second person only gets a label if they have their own speaker number" {
  (speaker, shown, end_ms) =
    each((2, "Will you resign?", 5500), (3, ">> CTV: Will you resign?", 5600))
  var stage = Stage(labeled)
  stage.name(0, 2, "CBC")
  stage.say(0, 2, "Is it safe?")
  stage.name(3000, speaker, "CTV")
  stage.say(3000, speaker, "Will you resign?")
  expect stage.shown() == [">> CBC: Is it safe?", shown] and stage.times()[1] == (4000, end_ms)
}
