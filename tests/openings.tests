// Checks that an opening mark is on the line where its word starts.

import /src/language { Language }
import ./stage { Stage, lines }

test "a « that's typed against the word before stays with the next" {
  expect lines(["Le premier ministre a déclaré« Faites bouillir toute l’eau. »"], :french)
    .any(line => line.contains("déclaré« Faites"))
}

test "so does one that follows a no-break space" {
  expect lines(["Le ministre a déclaré\u{a0}:\u{a0}« Faites bouillir toute l’eau. »"], :french)
    .any(line => line.contains("déclaré\u{a0}:\u{a0}« Faites"))
}

test "a quotation that's wider than a line is split between its letters" {
  half = "a".repeat(15)
  expect lines(["« {half}{half} »"], :french) == ["« {half}", "{half} »"]
}

test "words that a mark holds together are parted before the mark, and not between letters" {
  expect lines(["dit« Attendez ici."], :french, 10) == ["dit", "« Attendez", "ici."]
  expect lines(["dit« 250 000"], :french, 10) == ["dit", "« 250 000"]
}

test "a mark leaves its word if the first letter's closing marks need the room" {
  expect lines(["« a »"], :french, 4) == ["«", "a »"]
}

test "a mark doesn't go to another speaker's word" {
  var stage = Stage()
  stage.say(0, 1, "Il dit«", :french)
  stage.say(0, 2, "Non", :french)
  expect stage.shown() == ["Il dit« / Non"]
}

table Front | typed: Str {
  nothing   | ""
  space     | "dit "
  letter    | "dit"
  digit     | "250"
  no_break  | "dit\u{a0}"
  colon     | "dit\u{a0}:\u{202f}"
  elision   | "de l’"
  dash      | "interministériel—"
}

table Mark  | typed: Str {
  guillemet | "«"
  bracket   | "("
  quote     | "“"
}

table Space | typed: Str {
  nothing   | ""
  plain     | " "
  no_break  | "\u{a0}"
}

// Its `start` is what no line can split.
table Quoted | typed: Str                    | start: Str {
  letter     | "Z"                           | "Z"
  closed     | "Z »"                         | "Z »"
  short      | "Zone sûre »"                 | "Z"
  long       | "Zoogéographiquement-parlant" | "Z"
}

type Width = Int where 3 <= it <= 34

test "an opening mark is on its word's line if there's room, whatever is typed around it" (
  front: Front,
  marks: [(Mark, Space); 3],
  line_width: Width,
  has_labels: Bool,
  language: Language,
) {
  for count in 1..=marks.size {
    opening = marks[..count].map(((mark, space)) => mark.typed + space.typed).join("")
    for quoted in Quoted.all {
      typed = "Il {front.typed}{opening}{quoted.typed}"
      if front is :colon and line_width == 3 {
        // The colon and its two spaces have to be on the line of the letter before them.
        expect lines([typed], language, line_width, has_labels) fails :too_wide
        continue
      }

      whole = lines([typed], language, 255)[0]
      shown = lines([typed], language, line_width, has_labels)
      (before, _) = whole.cut_text(quoted.start)

      var together = Text(quoted.start)
      for character in reverse before.char_list() {
        together = "{character}{together}"
        if character is '«' | '(' | '“' and together.char_count() <= line_width {
          expect shown.any(line => line.contains(together))
        }
      }
    }
  }
}

test "an English $ stays with its amount in a word that's wider than a line" {
  shown = lines(["infrastructure{each("", "—")}$500—unfortunately"], :english, each(2..32))
  expect shown.any(line => line.contains("$5"))
}
