// Checks what viewers get when a closing mark comes after its word has been released.

import sim

import /pacer { Receipt }
import /src/language { Language }
import ./feeds { Feed }

fn whole(id: Int) -> Receipt { Receipt { id, is_punctuation_left_out: false } }
fn trimmed(id: Int) -> Receipt { Receipt { id, is_punctuation_left_out: true } }

test "the words after a late period are shown" {
  var feed = Feed()
  expect feed.say(0, "Stay home") == whole(1)
  expect feed.say(1500, ". Do not drink") == trimmed(2)
  expect feed.say(1700, "the water.") == whole(3)
  expect feed.shown() == ["Stay home", "Do not drink the water."]
}

test "a correction may begin with a late period" {
  var feed = Feed()
  _ = feed.say(0, "Stay home")
  _ = feed.say(1500, each("Do not drink", ". Do not drink"))
  _ = feed.say(1700, "the water.")
  expect feed.fix(1800, 2, ". Do not boil") == trimmed(2)
  expect feed.shown() == ["Stay home", "Do not boil the water."]
}

test "a late period is refused if it comes alone" {
  var feed = Feed()
  _ = feed.say(0, "Stay home")
  expect feed.say(1500, each(".", ". »", "\u{a0}?\u{a0}")) fails :stray_mark
  expect feed.say(1600, "Thanks") == whole(2)
  expect feed.fix(1700, 2, ".") fails :stray_mark
  expect feed.shown() == ["Stay home", "Thanks"]
}

test "a period that comes in time is kept" {
  var feed = Feed()
  _ = feed.say(0, "Stay home")
  expect feed.say(500, ".") == whole(2)
  expect feed.say(1600, "Thanks") == whole(3)
  expect feed.shown() == ["Stay home.", "Thanks"]
}

test "a removal is refused if it would strand a mark, even one with words after it" {
  var feed = Feed()
  _ = feed.say(0, "Stay")
  _ = feed.say(100, ". Do not")
  expect feed.live.remove(1) fails :stray_mark
  expect feed.shown() == ["Stay. Do not"]
}

test "a late sign begins a word" {
  var feed = Feed()
  _ = feed.say(0, "80")
  expect feed.say(1500, "% are out") == whole(2)
  expect feed.shown() == ["80", "% are out"]

  feed = Feed()
  _ = feed.say(0, "20", :french)
  expect feed.say(1500, "$/h", :french) == whole(2)
  expect feed.shown() == ["20", "$/h"]
}

test "a sign that comes in time stays with its word, and can't be stranded" {
  var feed = Feed()
  _ = feed.say(0, "80")
  expect feed.say(500, "% are out") == whole(2)
  expect feed.live.remove(1) fails :stray_mark
  expect feed.shown() == ["80% are out"]
}

const punctuation: List<Text> = [".", ",", ";", ":", "?", "!", "…", ")", "]", "»", "”", "’", `" `]
const spaces: List<Text> = [" ", "\u{a0}", "\u{202f}"]

// Each of these is shown as it's typed, in either language.
const beginnings: List<Text> = ["Do not", "(go)", "« go »", `"go"`, ".5 m", "…and", "’90s", "—dit"]

fn pick(choices: [Text]) -> Text { choices[Sim.below(choices.size)] }

fn unspaced(text: Str) -> List<Char> { text.chars.filter(character => not character.is_space()) }

type Lateness = Int where 0 <= it <= 3000
type Count = Int where 1 <= it <= 4

test "however late punctuation comes, all that follows it is shown" (
  now: Lateness,
  count: Count,
  language: Language,
  is_correction: Bool,
) {
  var marks = ""
  for _ in 0..count { marks += pick(spaces + [""]) + pick(punctuation) }
  rest = pick(beginnings)
  typed = marks + pick(spaces) + rest

  var feed = Feed()
  _ = feed.say(0, "Stay")
  var receipt = feed.say(now, if is_correction { "um" } else { typed }, language)
  if is_correction { receipt = feed.fix(now, 2, typed, language) }

  if now > 1000 {
    expect receipt == trimmed(2)
    expect feed.shown() == ["Stay", rest]
  } else {
    expect receipt == whole(2)
    expect feed.shown().map(caption => unspaced(caption.replace(" / ", " ")))
      == [unspaced("Stay{typed}")]
  }
}

test "a late sign is shown, whatever is typed before it and after it" {
  (language, sign) = each((Language.english, "%"), (Language.french, "%"), (Language.french, "$"))
  before = each("", "\u{a0}", ")", ") ", ")\u{a0}", ". » ")
  (after, is_correction) = (each("", ".", " more", "/h", "), then"), each(false, true))
  typed = "{before}{sign}{after}"

  var feed = Feed()
  _ = feed.say(0, "80")
  var receipt = feed.say(1500, if is_correction { "um" } else { typed }, language)
  if is_correction { receipt = feed.fix(1600, 2, typed, language) }
  expect receipt == if unspaced(before).is_empty() { whole(2) } else { trimmed(2) }

  // It's now a word, which another mark can join.
  expect feed.say(1700, "!", language) == whole(3)
  expect feed.shown() == ["80", "{sign}{after}!"]
}
