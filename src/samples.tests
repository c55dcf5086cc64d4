// Rules and helpers that the tests share.

import ./glyph { Glyph, Source }
import ./language { Language, Rules, Style, Styles }
import ./spelling

pub fn english_rules() -> Rules {
  Rules {
    opening_marks: `(“"$`,
    closing_marks: `.,;:?!…)”"%`,
    sentence_marks: ".?!…",
    clause_marks: ",;:",
    break_before: "and but because",
    keep_with_next: "a an the of to Dr.",
    sign_marks: "%",
  }
}

pub fn french_rules() -> Rules {
  Rules {
    opening_marks: "(«",
    closing_marks: ".,;:?!…)»%$",
    spaced_marks: "«»:%$",
    joining_marks: "'’",
    sentence_marks: ".?!…",
    clause_marks: ",;:",
    break_before: "et mais car",
    keep_with_next: "le la les un une de à M.",
    sign_marks: "%$",
    eliding_words: "l qu",
  }
}

pub fn styles() -> Styles {
  Styles { english: Style(english_rules()), french: Style(french_rules()) }
}

pub fn said(text: Str, language: Language = :english, speaker: Int = 1) -> List<Glyph> {
  spelling.spell(text, Source { id: 0, speaker, language, spoken_ms: 0, arrived_ms: 0 }, styles())
}
