// Reads the rules in hosts/c/canadian_rules.h, so that tests use the very ones that callers get.

import /src/language { Language, Rules }

const header: Str = embed "../hosts/c/canadian_rules.h"

pub fn shipped_rules(language: Language) -> Rules {
  (_, rest) = header.cut_text("pacer_Rules canadian_{language.name} = ")
  (fields, _) = (rest else panic("the header has no rules for this language")).cut_text("\n};")
  Rules {
    opening_marks: rule(fields, "opening_marks"),
    closing_marks: rule(fields, "closing_marks"),
    spaced_marks: rule(fields, "spaced_marks"),
    joining_marks: rule(fields, "joining_marks"),
    sentence_marks: rule(fields, "sentence_marks"),
    clause_marks: rule(fields, "clause_marks"),
    break_before: rule(fields, "break_before"),
    keep_with_next: rule(fields, "keep_with_next"),
    sign_marks: rule(fields, "sign_marks"),
    eliding_words: rule(fields, "eliding_words"),
  }
}

// Joins the string literals in `.name = RULE("…" "…")`.
fn rule(fields: Str, name: Str) -> Text {
  (_, rest) = fields.cut_text(".{name} = RULE(")
  var text = "", is_quoted = false, is_escaped = false
  for character in (rest else panic("the header lacks a rule")).chars {
    if is_escaped {
      if character is not '"' | '\\' { panic("the header has an escape that this can't read") }
      text.push_char(character)
      is_escaped = false
    } else if character == '\\' {
      is_escaped = true
    } else if character == '"' {
      is_quoted = not is_quoted
    } else if is_quoted {
      text.push_char(character)
    } else if character == ')' {
      return text
    }
  }

  panic("a rule in the header has no end")
}

test "the header's strings are read as C reads them" {
  expect rule(`.a = RULE("x"), .b = RULE("(\")’ "   "and"), .c = RULE("")`, "b") == `(")’ and`
}
