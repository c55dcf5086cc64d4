// Checks the spaces around $ and %.

import /pacer { Pacer, Settings }
import /src/language { Language, Rules }
import ./stage { Stage, captions, unbroken }

test "a sign that ends a word is shown as typed" {
  expect captions(["in U.S.$ today"], :english) == ["in U.S.$ today"]
}

test "French sets a sign off from a number, but not from a letter" {
  expect captions(["5 M$ et 5$"], :french) == ["5 M$ et 5 $"]
}

test "a sign at the end of a word never takes the space from the next" {
  (language, sign) = (each(Language.all), each("$", "%"))
  (front, next) = (each("5", "US", "U.S.", "(US)", "km/", "Can-", "5,"), each("now", "20", "(net)"))
  shown = "{unbroken([front + sign], language)} {next}"
  expect unbroken(["{front}{sign} {next}"], language) == shown
  expect unbroken([front + sign, next], language) == shown
}

test "a sign that's typed against any letter stays against it" {
  (language, sign) = (each(Language.all), each("$", "%"))
  (letters, after) = (each("M", "k", "5G", "US", "é", "x\u{331}"), each("", ".", ")", "/h", " net"))
  typed = "de {letters}{sign}{after}"
  expect captions([typed], language) == [typed]
}

test "French sets off a sign that isn't typed against a letter" {
  sign = each("$", "%")
  expect captions(["M{each(" ", "\u{a0}")}{sign}"], :french) == ["M {sign}"]
  expect captions(["M", sign], :french) == ["M {sign}"]
  expect captions(["(5){sign}"], :french) == ["(5) {sign}"]
}

test "a lone $ makes up no amount" {
  (typed, is_whole) = ("a fine of 500 $ 30 days later", each(true, false))
  var stage = Stage()
  for text in if is_whole { typed.lines() } else { typed.words().list() } { stage.say(0, 1, text) }
  expect stage.shown() == [typed] and stage.times() == [(1000, 2934)]
}

test "an English $ is shown as typed" {
  typed = each("the $ is weak", "$ 5", "$500")
  expect captions([typed], :english) == [typed]
}

test "no currency sign joins a word that was typed apart from it, however the rules list it" {
  sign = each("$", "€")
  rules = Rules {
    opening_marks: "({each("", sign)}",
    closing_marks: ".){each("", sign)}",
    spaced_marks: each("", sign),
    joining_marks: each("", sign),
    sign_marks: each("", sign),
    eliding_words: "us",
  }

  for front in ["", "500 ", "500", "500\u{a0}", "US", "U.S.", "(", "( ", "a —", "a {sign}"] {
    for next in ["30", "is", ".5", "(net)", "—or", "{sign}5"] {
      ways: List<List<Text>> = [
        ["{front}{sign}", next],
        ["{front}{sign} {next}"],
        ["{front}{sign}\u{a0}", next],
        ["{front}{sign}\u{a0}{next}"],
      ]
      for pushes in ways {
        var stage = Stage { live: Pacer(Settings { pause_ms: 0 }, rules, rules) }
        stage.say(0, 1, "so")
        for text in pushes { stage.say(0, 1, text) }
        after_sign =
          stage.shown()[0].split_text(sign).map(part => Text(part))[front.count(sign) + 1]
        expect after_sign.starts_with(" ") or after_sign.starts_with("\u{a0}")
      }
    }
  }
}
