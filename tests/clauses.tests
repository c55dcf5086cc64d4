// Checks closing marks that are typed against the front of the next word.

import /src/language { Language }
import ./stage { Stage, captions, unbroken }

// These never begin a word.
const punctuation: List<Text> = [",", ";", ":", "?", "!", ")", "]", "»", "”"]

test "a comma closes the word before it, though a period may begin one" {
  expect captions(["wait", ",and", "add", ".5"], :english) == ["wait, and add .5"]
}

test "punctuation that's typed against the next word comes out as if it had its space" {
  (language, mark) = (each(Language.all), each(punctuation))
  before = each("", "\u{a0}", ")", ".", "”", `"`, "'", "%", ",")
  next = each("and", "É", "5", ".5", "…and", "’90s", `"and"`, "(and)", "«et»", "$5")

  // A quote that comes again opens, so the mark is inside a word.
  shown = if before == `"` and next == `"and"` {
    "wait {before}{mark}{next}"
  } else {
    unbroken(["wait", "{before}{mark} {next}"], language)
  }

  expect unbroken(["wait", "{before}{mark}{next}"], language) == shown
  expect unbroken(["wait {before}{mark}{next}"], language) == shown
}

test "no line begins with punctuation, whatever is typed around it" {
  (language, mark, line_width) = (each(Language.all), each(punctuation), each(5, 8))
  for before in ["", "(", "«", `"`, ".", "—", "a\u{a0}"] {
    for after in ["", "and", "000000000", "—", "\u{a0}and"] {
      shown = captions(["wait {before}{mark}{after}"], language, line_width)
      expect not shown.join(" / ").contains("/ {mark}")
    }
  }
}

test "late punctuation is left out, and its word is kept" {
  var stage = Stage()
  typed = "{each("", ")", ".")}{each(punctuation)}and"
  expect stage.say(0, 1, typed, each(Language.all)).is_punctuation_left_out
  expect stage.shown() == ["and"]
}

test "other closing marks may begin a word, even with none waiting" {
  (language, typed) = (each(Language.all), each(".5", "…and", "’90s", "...and"))
  expect captions(["so", typed], language) == ["so {typed}"]
  expect captions([typed], language) == [typed]
}

test "a period that's typed against a quotation doesn't run it into the word before" {
  expect unbroken(["Stay home", ".“Go”"], :english) == "Stay home. “Go”"
}

test "closing marks that are typed against an opening one come out as if they had their space" {
  (language, first) = (each(Language.all), each("oui", "l"))
  marks = each(".", "?", "…", ")", "»", "’", "%", ",”", "!\u{a0}»")
  next = each("(go)", "«go»", "“go”", `"(go)"`)
  expect unbroken([first, marks + next], language) == unbroken([first, marks, next], language)
}

test "a straight quote still opens, whatever marks follow it" {
  typed = each(`"$5"`, `"(go)"`, `"…$5"`, "'…(go)'")
  expect unbroken(["said", typed], :english) == "said {typed}"
}

test "a » that's typed against the next word stays on its own word's line" {
  var stage = Stage()
  stage.say(0, 1, "Il a dit « faites bouillir", :french)
  stage.say(0, 1, "»puis il est parti sans un mot.", :french)
  expect stage.shown() == ["Il a dit « faites bouillir » / puis il est parti sans un mot."]
  expect stage.times() == [(1000, 4867)]
}

test "a bracket that's typed against the next word closes the one before" {
  expect captions(["(at noon )or later"], :english) == ["(at noon) or later"]
}

test "a ? that's typed against the next word is only left out if it's late" {
  var stage = Stage()
  stage.say(0, 1, "Safe")
  expect not stage.say(500, 1, "?Do not go.").is_punctuation_left_out
  expect stage.shown() == ["Safe? Do not go."]

  stage = Stage()
  stage.say(0, 1, "Safe")
  expect stage.say(1500, 1, "?Do not go.").is_punctuation_left_out
  expect stage.shown() == ["Safe", "Do not go."] and stage.times()[1] == (2500, 4000)
}

test "a period, an ellipsis, an apostrophe, a sign or a mark that also opens begins a word" {
  typed =
    each("visit any .ca site", "add .5 mm", "wait ...and go", "the ’90s", "a %s", "a $5", `a "b`)
  expect captions([typed], each(Language.all)) == [typed]
}
