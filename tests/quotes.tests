// Checks whether a straight quote opens or closes.

import /src/language { Language }
import ./stage { Stage, captions, labeled }

test "a quotation that begins with an ellipsis stays with its speaker" {
  var stage = Stage(labeled)
  stage.say(0, 1, "Ready?")
  stage.say(100, 2, `"... and then we left."`)
  expect stage.shown() == [`>> Ready? / >> "... and then we left."`]
  expect stage.times() == [(1100, 3434)]
}

test "a quoted sign, ellipsis or mark is shown as typed" {
  typed = each(`Type the "%" sign.`, `He said "... and`, "the '?' key")
  expect captions([typed], :english) == [typed]
  expect captions([`le signe "$" ici`], :french) == [`le signe "$" ici`]
}

test "a quote that's typed against other punctuation closes" {
  marks = each(`".`, `"?`, `"..`, `".'`, `"?…`, `")%`, `.""`, `?"...`)
  expect captions([`He said "no`, marks], :english) == ["He said \"no{marks}"]
}

test "the same quote doesn't count if it comes after a space" {
  expect captions(["no", "\"?{each(" ", "\u{a0}")}\""], :english) == [`no"?"`]
}

// Returns each way to begin a quotation with closing marks.
fn quotations(quote: Str) -> List<Text> {
  var typed = List<Text>()
  for mark in ["%", "$", "…", "..."] {
    for after in ["", "?", "/h", "and", ",and"] { typed.push("{quote}{mark}{after}") }
  }

  for mark in ["", ".", ",", ";", ":", "?", "!", "…", ")", "]", "»", "”", "’", "'", `"`, "%", "$"] {
    for after in ["", ".", "s", "—or", "(s)"] { typed.push("{quote}{mark}{quote}{after}") }
  }

  typed
}

test "any quotation that begins with a mark is shown as typed, and under its own speaker" {
  (language, space) = (each(Language.all), each(" ", "\u{a0}"))
  for quotation in quotations(each(`"`, "'")) {
    expect captions(["C{space}{quotation} ok"], language) == ["C{space}{quotation} ok"]
    expect captions(["C", quotation, "ok"], language) == ["C {quotation} ok"]
    expect captions([space + quotation], language) == [quotation]
    expect captions(["?{space}{quotation}"], language) == [quotation]

    var stage = Stage()
    stage.say(0, 1, "Ready?")
    stage.say(0, 2, space + quotation, language)
    expect stage.shown() == ["Ready? / {quotation}"]
  }
}

test "a lone quote always closes" {
  expect captions([`He said " hello "`], :english) == [`He said" hello"`]
}

test "a quote that's pushed with an ellipsis opens, even if it was meant to close" {
  expect captions([`"no`, `"...`], :english) == [`"no "...`]
}

test "a quote before other punctuation closes, even if it was meant to open" {
  expect captions([`the "? key"`], :english) == [`the"? key"`]
  expect captions([`said "!go now"`], :english) == [`said"! go now"`]
}

test "a quote closes along with punctuation that's typed against the next word" {
  expect captions([`Is it "safe`, `"?Do not go.`], :english) == [`Is it "safe"? Do not go.`]
}
