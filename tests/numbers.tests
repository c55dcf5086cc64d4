// Checks where a number that's typed with spaces, such as 250 000, is broken.

import /pacer { Settings }
import /src/language { Language }
import ./stage { Stage, captions }

test "an amount that's pushed in pieces is on one line" {
  var stage = Stage()
  stage.dictate("Dès demain le gouvernement versera 250 000 $ aux villes.", :french)
  expect stage.shown().any(caption => caption.contains("250 000 $"))
}

test "an amount that's pushed whole is on one line" {
  expect captions(["Le gouvernement versera 250 000 $ aux municipalités."], :french)
    == ["Le gouvernement versera / 250 000 $ aux municipalités."]
}

test "a word continues a number if it begins with exactly three digits" {
  language = each(Language.all)
  for next in ["000", "123.", "000,5", "000e", "١٢٣"] {
    expect captions(["b B25 {next}"], language, 4 + next.char_count()) == ["b / B25 {next}"]
  }

  for next in ["00", "0000", "00e", "(000)"] {
    expect captions(["b 25 {next}"], language, 3 + next.size) == ["b 25 / {next}"]
  }

  for last in ["2e", "2,", "2)"] {
    expect captions(["b {last} 000"], language, 6) == ["b {last} / 000"]
  }
}

test "a number that's wider than a line is broken at a space, and kept in one caption" {
  expect captions(["1 250 000 000"], :french, 10) == ["1 250 / 000 000"]
  expect captions(["Voici 1 250 000 000"], :french, 10) == ["Voici", "1 250 / 000 000"]
}

test "a number doesn't wait for thousands that haven't been pushed" {
  var stage = Stage()
  stage.say(0, 1, "250", :french)
  stage.say(1500, 1, "000 $", :french)
  expect stage.shown() == ["250", "000 $"] and stage.times()[0] == (1000, 2500)
}

test "an overdue number is only broken if no other word is ready" {
  (text, first, second) = each(("250 000", "250", "000"), ("Voici 250 000", "Voici", "250 000"))
  var stage = Stage(Settings { max_wait_ms: 500 })
  stage.say(0, 1, text, :french)
  expect stage.shown() == [first, second] and stage.times()[0] == (500, 2000)
}

test "a label keeps its first word beside it, even if the rest of the number doesn't fit" {
  var stage = Stage(Settings { has_labels: true, line_width: 9 })
  stage.say(0, 1, "250 000 $", :french)
  expect stage.shown() == [">> 250 / 000 $"]
}

test "another speaker's digits continue no number" {
  var stage = Stage()
  stage.say(0, 1, "About 250")
  stage.say(0, 2, "300 now")
  expect stage.shown() == ["About 250 / 300 now"]
}

test "a correction or a removal can make a number" {
  var stage = Stage(Settings { line_width: 7 })
  for text in ["b 250", "um", "000"] { stage.say(0, 1, text) }
  if each(false, true) {
    stage.cut(0, 2)
  } else {
    stage.fix(0, 1, 1, "b")
    stage.fix(0, 2, 1, "250", :french)
  }

  expect stage.shown() == ["b / 250 000"]
}

test "a phone number is kept on one line" {
  var stage = Stage()
  stage.say(0, 1, "Call 1 800 622 6232 for help with your claim.")
  expect stage.shown() == ["Call 1 800 622 6232 / for help with your claim."]
  expect stage.times() == [(1000, 3934)]
}

test "a decimal that's pushed whole is shown as typed" {
  var stage = Stage()
  stage.say(0, 1, "une hausse de 3,5 mètres", :french)
  expect stage.shown() == ["une hausse de 3,5 mètres"] and stage.times() == [(1000, 2600)]
}

test "a decimal comma that's pushed apart closes its number, or is left out if it's late" {
  var stage = Stage()
  stage.say(0, 1, "une hausse de 3", :french)
  expect not stage.say(500, 1, ",5 mètres", :french).is_punctuation_left_out
  expect stage.shown() == ["une hausse de 3, 5 mètres"] and stage.times() == [(1500, 3167)]

  stage = Stage()
  stage.say(0, 1, "une hausse de 3", :french)
  expect stage.say(1500, 1, ",5 mètres", :french).is_punctuation_left_out
  expect stage.shown() == ["une hausse de 3", "5 mètres"] and stage.times()[1] == (2500, 4000)
}
