// Checks what viewers get when a closing mark comes after its word has been released.

import sim

import /pacer { Receipt }
import /src/language { Language }
import ./stage { Stage }

fn whole(id: Int) -> Receipt { Receipt { id, is_punctuation_left_out: false } }
fn trimmed(id: Int) -> Receipt { Receipt { id, is_punctuation_left_out: true } }

test "the words after a late period are shown" {
  var stage = Stage()
  expect stage.say(0, 1, "Stay home") == whole(1)
  expect stage.say(1500, 1, ". Do not drink") == trimmed(2)
  expect stage.say(1700, 1, "the water.") == whole(3)
  expect stage.shown() == ["Stay home", "Do not drink the water."]
}

test "a correction may begin with a late period" {
  var stage = Stage()
  stage.say(0, 1, "Stay home")
  stage.say(1500, 1, each("Do not drink", ". Do not drink"))
  stage.say(1700, 1, "the water.")
  expect stage.fix(1800, 2, 1, ". Do not boil") == trimmed(2)
  expect stage.shown() == ["Stay home", "Do not boil the water."]
}

test "a late period is refused if it comes alone" {
  var stage = Stage()
  stage.say(0, 1, "Stay home")
  expect stage.say(1500, 1, each(".", ". »", "\u{a0}?\u{a0}")) fails :stray_mark
  expect stage.say(1600, 1, "Thanks") == whole(2)
  expect stage.fix(1700, 2, 1, ".") fails :stray_mark
  expect stage.shown() == ["Stay home", "Thanks"]
}

test "a period that comes in time is kept" {
  var stage = Stage()
  stage.say(0, 1, "Stay home")
  expect stage.say(500, 1, ".") == whole(2)
  expect stage.say(1600, 1, "Thanks") == whole(3)
  expect stage.shown() == ["Stay home.", "Thanks"]
}

test "a removal is refused if it would strand a mark, even one with words after it" {
  var stage = Stage()
  stage.say(0, 1, "Stay")
  stage.say(100, 1, ". Do not")
  expect stage.cut(100, 1) fails :stray_mark
  expect stage.shown() == ["Stay. Do not"]
}

test "a late sign begins a word" {
  var stage = Stage()
  stage.say(0, 1, "80")
  expect stage.say(1500, 1, "% are out") == whole(2)
  expect stage.shown() == ["80", "% are out"]

  stage = Stage()
  stage.say(0, 1, "20", :french)
  expect stage.say(1500, 1, "$/h", :french) == whole(2)
  expect stage.shown() == ["20", "$/h"]
}

test "a sign that comes in time stays with its word, and can't be stranded" {
  var stage = Stage()
  stage.say(0, 1, "80")
  expect stage.say(500, 1, "% are out") == whole(2)
  expect stage.cut(500, 1) fails :stray_mark
  expect stage.shown() == ["80% are out"]
}

test "a sign joins the last waiting number, even if that's another speaker's" {
  var stage = Stage()
  stage.say(0, 1, "80")
  stage.say(100, 2, "In 2019")
  stage.say(200, 1, "%")
  expect stage.shown() == ["80 / In 2019%"]
}

const punctuation: List<Text> = [".", ",", ";", ":", "?", "!", "…", ")", "]", "»", "”", "’", `" `]
const spaces: List<Text> = [" ", "\u{a0}", "\u{202f}"]

// Each of these is shown as it's typed, in either language.
const beginnings: List<Text> = ["Do not", "(go)", "« go »", `"go"`, ".5 m", "…and", "’90s", "—dit"]

fn pick(choices: [Text]) -> Text { choices[Sim.below(choices.size)] }

fn unspaced(text: Str) -> List<Char> { text.chars.filter(character => not character.is_space()) }

type Lateness = Int where 0 <= it <= 3000
type Count = Int where 1 <= it <= 4

test "however late punctuation comes, all that follows it is shown" (
  now: Lateness,
  count: Count,
  language: Language,
  is_correction: Bool,
) {
  var marks = ""
  for _ in 0..count { marks += pick(spaces + [""]) + pick(punctuation) }
  rest = pick(beginnings)
  typed = marks + pick(spaces) + rest

  var stage = Stage()
  stage.say(0, 1, "Stay")
  var receipt = stage.say(now, 1, if is_correction { "um" } else { typed }, language)
  if is_correction { receipt = stage.fix(now, 2, 1, typed, language) }

  if now > 1000 {
    expect receipt == trimmed(2)
    expect stage.shown() == ["Stay", rest]
  } else {
    expect receipt == whole(2)
    expect stage.shown().map(caption => unspaced(caption.replace(" / ", " ")))
      == [unspaced("Stay{typed}")]
  }
}

test "a late sign is shown, whatever is typed before it and after it" {
  (language, sign) = each((Language.english, "%"), (Language.french, "%"), (Language.french, "$"))
  before = each("", "\u{a0}", ")", ") ", ")\u{a0}", ". » ")
  (after, is_correction) = (each("", ".", " more", "/h", "), then"), each(false, true))
  typed = "{before}{sign}{after}"

  var stage = Stage()
  stage.say(0, 1, "80")
  var receipt = stage.say(1500, 1, if is_correction { "um" } else { typed }, language)
  if is_correction { receipt = stage.fix(1600, 2, 1, typed, language) }
  expect receipt == if unspaced(before).is_empty() { whole(2) } else { trimmed(2) }

  // It's now a word, which another mark can join.
  expect stage.say(1700, 1, "!", language) == whole(3)
  expect stage.shown() == ["80", "{sign}{after}!"]
}
