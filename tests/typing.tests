// Checks how the ways of typing a text come out on screen, by the rules that are shipped.

import unicode

import /src/language { Language }
import ./shipped { shipped_rules }
import ./stage { captions, lines }

test "a closing mark stays with its word when a dash and another word follow it" {
  expect lines(["« Partez »—dit-on ici"], :french, 17) == ["« Partez »—dit-on", "ici"]
  expect lines(["(at noon", ")—or so"], :english) == ["(at noon)—or so"]
  expect lines(["Environ 17,75 $/h"], :french, 13) == ["Environ", "17,75 $/h"]
}

test "a quotation opens after an elision" {
  expect lines(["Voici l’« état »"], :french, 10) == ["Voici", "l’« état »"]
  expect lines(["l’«", "état", "»"], :french) == ["l’« état »"]
  expect lines(["l’«eau»"], :french) == ["l’« eau »"]
}

table Enclosure | opening: Str | closing: Str | shown: Str {
  guillemets    | "«"          | "»"          | "« eau »"
  quotes        | "“"          | "”"          | "“eau”"
  brackets      | "["          | "]"          | "[eau]"
  nested        | "«\u{a0}("   | ")»"         | "« (eau) »"
}

test "an opening mark is spaced by the rules and keeps its word, whatever sign comes before it" {
  before = each("", "l’", "qu'", "ex-", "ou/", "dit—", "dit,")
  (marks, space) = (each(Enclosure.all), each("", " ", "\u{a0}", "\u{202f}"))
  typed = "Ah {before}{marks.opening}{space}eau{space}{marks.closing}"
  shown = "{before}{marks.shown}"
  expect lines([typed], :french, shown.char_count()) == ["Ah", shown]
}

test "a ’ that's pushed alone in French stays with its word" {
  expect lines(["Ah", "‘oui", "’", "."], :french, 7) == ["Ah", "‘oui’."]
  expect lines(["l", "’", "eau"], :french) == ["l’eau"]
}

test "a mark that ends a word comes out the same if it's pushed alone" {
  (language, line_width) = (each(Language.all), each(6, 7, 32))
  mark = each(".", ",", ";", ":", "?", "!", "…", "%", ")", "]", "»", "”", "’", "'", `"`)

  // French sets off a lone sign, but not one that's typed against a letter.
  front = if mark == "%" and language is :french { "Ah 100" } else { "Ah oui" }
  expect lines([front, mark, "et"], language, line_width)
    == lines([front + mark, "et"], language, line_width)
}

test "a character that can't be seen doesn't take a closing mark from its word" {
  // This is how a typesetter glues a thin space in place.
  expect lines(["Ah oui\u{2060}\u{2009}\u{2060}!"], :french, 6) == ["Ah", "oui!"]
  expect lines(["\u{feff}«oui»"], :french) == ["« oui »"]
  expect lines(["\u{feff}"], :french) fails :blank
}

test "a character that can't be seen changes no caption, wherever it's typed" {
  invisible = each("\u{ad}", "\u{200b}", "\u{200e}", "\u{202e}", "\u{2060}", "\u{3164}", "\u{feff}")
  (language, line_width) = (each(Language.all), each(7, 32))
  typed = "Oui ! M. Roy a dit : l’«eau» ( 5 % ) monte ."
  expected = lines([typed], language, line_width)
  for size in 0..=typed.size {
    front = typed.first_bytes(size)
    expect lines(["{front}{invisible}{typed[front.size..]}"], language, line_width) == expected
  }
}

test "a joiner or a selector is only kept as part of a character that can be seen" {
  expect lines(["Ah oui {each("\u{200c}", "\u{200d}", "\u{fe0f}")}!"], :french) == ["Ah oui!"]
  expect lines(["👩\u{200d}⚕\u{fe0f}"], :french) == ["👩\u{200d}⚕\u{fe0f}"]
}

test "a lone ! with a selector or a joiner closes its word" {
  mark = each("!\u{fe0f}", "!\u{200d}")
  expect lines(["Go", mark], :english) == ["Go{mark}"]
}

test "a closing mark is read as a plain one, whatever invisible characters are part of it" {
  hidden = each("\u{200c}", "\u{200d}", "\u{fe0e}", "\u{fe0f}", "\u{34f}", "\u{fe0f}\u{200d}")
  language = each(Language.all)
  for mark in `.,;:?!…)]»”’'"%$`.chars {
    for pattern in ["Go _ on", "Go_ on", "Go _on", "_ on", "_on", "Go _?_ on", `Go "___ on`] {
      shown = lines([pattern.replace("_", "{mark}{hidden}")], language)
      expect shown.map(line => line.replace(hidden, ""))
        == lines([pattern.replace("_", "{mark}")], language)
    }
  }
}

test "a sign that's shown as an emoji takes two columns" {
  expect lines(["⚠\u{fe0f} Flood"], :english, 7) == ["⚠\u{fe0f}", "Flood"]
  expect lines(["⚠\u{fe0f} Flood"], :english, 8) == ["⚠\u{fe0f} Flood"]
}

// `display_width` measures a whole line, where the pacer adds up its characters.
test "no line looks too wide, however its characters combine" {
  base = each("a", "1", "⚠", "☝", "日", "👩", "🇨")
  parts = ["", "\u{301}", "\u{fe0e}", "\u{fe0f}", "\u{20e3}", "\u{200d}⚕", "🏽", "🇦"]
  for first in parts {
    for second in parts {
      shown = lines(["{base}{first}{second}".repeat(12)], :english, 8)
      expect shown.all(line => unicode.display_width(line) <= 8)
    }
  }
}

test "a sentence that ends in mm. isn't taken for the title MM." {
  expect lines(["Il est tombé 50 mm. Les routes sont fermées"], :french)
    == ["Il est tombé 50 mm.", "Les routes sont fermées"]
}

test "each title keeps its name, and in lower case ends a sentence like any word" {
  language = each(Language.all)
  rules = shipped_rules(language)
  titles = rules.keep_with_next.words().filter(word => word.ends_with("."))
  expect titles.size > 0
  for title in titles {
    for word in [Text(title), unicode.upper(title)] {
      expect lines(["aaaa bbbb {word} cccc"], language, 14) == ["aaaa bbbb", "{word} cccc"]
    }

    word = unicode.lower(title)
    expect lines(["aaaa bbbb {word} cccc"], language, 14) == ["aaaa bbbb {word}", "cccc"]
  }
}

test "an unlisted abbreviation or a title after a dash ends a sentence, and a listed one never does" {
  ferry = "The ferry will be closed to all traffic until Jan. 15 at the very earliest."
  expect captions([ferry], :english)[0].ends_with("until Jan.")

  officer = "We have asked our chief public health officer—Dr. Tam—to lead the federal response."
  expect captions([officer], :english)[0] == "We have asked our chief / public health officer—Dr."
  expect lines(["Go to 40 Main St. It opens at noon today."], :english)
    == ["Go to 40 Main St. It opens", "at noon today."]
}

test "a sentence's last word can be stranded if it begins with an opening mark" {
  (amount, last_caption) = each(("$500.", "$500."), ("5000.", "receive 5000."))
  typed = "Every household that was told to leave last week will receive {amount}"
  expect captions([typed], :english)[1] == last_caption
}

test "a word that's wider than a line can be split after its first sign" {
  shown = lines(["#SemaineDeLaSecuriteCivileAuCanada"], :french, has_labels: true)
  expect shown[..2] == [">>", "#"]
}

test "a closing mark is spaced by its own rule, even straight after an opening one" {
  expect lines(["(%)"], :french) == ["( %)"]
  expect lines(["« … et"], :french) == ["«… et"]
}
