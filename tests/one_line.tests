// Checks when a caption's two lines become one.

import /pacer { Caption, Line, Settings }
import ./stage { Stage, labeled }

test "two short lines become one, which takes no more words, and whose new space takes time" {
  var stage = Stage()
  stage.dictate("Crews in Hull worked hard all night long.")
  expect stage.shown() == ["Crews in Hull worked hard all", "night long."]
  expect stage.times() == [(3000, 4934), (4940, 6440)]
  expect stage.captions[0] == Caption {
    lines: [Line { text: "Crews in Hull worked hard all", speaker: 1 }],
    start_ms: 3000,
    end_ms: 4934,
    delay_ms: 3000,
    reading_ms: 1934,
    last_id: 6,
  }
}

test "an exact fit counts, and a caption that's a column wider keeps its break" {
  (line_width, shown, end_ms) =
    each((28, "Today, crews worked hard all", 4867), (27, "Today, / crews worked hard all", 4800))
  var stage = Stage(Settings { line_width })
  stage.dictate("Today, crews worked hard all night long.")
  expect stage.shown()[0] == shown and stage.times()[0] == (3000, end_ms)
}

test "a change of language keeps no break" {
  var stage = Stage()
  stage.dictate("Yes,")
  stage.dictate("nous allons tous vous aider dès demain.", :french, from: 500)
  expect stage.shown() == ["Yes, nous allons tous vous aider", "dès demain."]
  expect stage.times() == [(3000, 5134), (5140, 6640)]
}

test "nor does the end of a sentence" {
  var stage = Stage()
  stage.dictate("Yes. Now.")
  expect stage.shown() == ["Yes. Now."]
}

test "the space before a French colon counts toward the width" {
  var stage = Stage()
  stage.dictate("Attention: l’eau monte très vite ce matin à Gatineau.", :french)
  expect stage.shown()[0] == "Attention : / l’eau monte très vite"
  expect stage.times()[0] == (3000, 5134)
}

test "a labeled caption goes on one line, and its label keeps its size" {
  var stage = Stage(labeled)
  stage.dictate("Yes, we will send more crews west today.")
  expect stage.shown() == [">> Yes, we will send more crews", "west today."]
  expect stage.times() == [(3000, 5067), (5080, 6580)] and stage.label_bytes() == [2, 0]
}

test "a label counts toward the width" {
  var stage = Stage(labeled)
  stage.name(0, 1, "Roy")
  stage.dictate("Yes, we will send more crews west today.")
  expect stage.shown()[0] == ">> Roy: Yes, / we will send more crews"
  expect stage.times()[0] == (3000, 5334)
}

test "a caption that ends partway through a word keeps its break, though its pieces would fit" {
  var stage = Stage(labeled)
  stage.dictate("canada.ca/publicsafetyandemergencypreparedness")
  expect stage.shown()[0] == ">> / canada.ca/" and stage.times()[0] == (0, 1500)
}

test "two speakers keep a line each, though they would fit on one" {
  (has_labels, shown) = each((false, "Ready? / Yes."), (true, ">> Ready? / >> Yes."))
  var stage = Stage(Settings { has_labels })
  stage.say(0, 1, "Ready?")
  stage.say(500, 2, "Yes.")
  expect stage.shown() == [shown]
}

test "catching up starts from the reading time of the one line" {
  var stage = Stage(Settings { has_labels: true, catch_up_from_ms: 0, catch_up_full_ms: 1000 })
  stage.say(0, 1, "Water is up. Stay right now.")
  stage.say(
    500,
    2,
    "Intergovernmental-coordination is how, and it has to start in the next few days.",
  )
  expect stage.shown()[0] == ">> Water is up. Stay right now."
  expect stage.captions[0].reading_ms == 2067 and stage.times()[0] == (500, 2284)
}
