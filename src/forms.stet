// Chooses the role and the spacing of each grapheme in a word.

import unicode

import ./elision { ends_in_elision }
import ./glyph { Glyph, Role }
import ./language { Language, Styles, closes, opens }
import ./marks {
  begins_quotation, body_start, can_be_seen, is_alphanumeric, is_currency_sign, is_loose_currency,
  is_no_break, is_punctuation_at, is_set_off, only_opens, opens_inside,
}
import ./spelling_spec

// A word has four parts, any of which may be empty. They're its opening marks, any marks that close
// the word before it, as in »—dit, its body, and its closing marks.
pub data Parts { opening_end: Size, body_start: Size, body_end: Size }

pub fn parts_of(word: [Str], language: Language, styles: Styles) -> Parts {
  var end = word.size
  while end > 0
      and (is_no_break(word[end - 1]) or styles.closes(word[end - 1], language))
      and not begins_quotation(word, end - 1, language, styles) {
    invariant every at in end..word.size {
      (spelling_spec.is_no_break(word[at]) or closes(word[at], language, styles))
        and not spelling_spec.begins_quotation(word, at, language, styles)
    }

    end -= 1
  }

  var start = 0
  while start < end and (is_no_break(word[start]) or styles.opens(word[start], language)) {
    invariant every at in 0..start {
      spelling_spec.is_no_break(word[at]) or opens(word[at], language, styles)
    }

    start += 1
  }

  body = if start < end { body_start(word, start, language, styles) } else { start }
  Parts { opening_end: start, body_start: body, body_end: end }
}

fn Parts.is_in_body(self, at: Size) -> Bool { @body_start <= at < @body_end }

// A no-break space among a word's outer marks, or after an opening one, is left out, since the
// rules say how those are spaced.
pub fn is_dropped_space(before: [Glyph], word: [Str], at: Size, parts: Parts) -> Bool {
  require at < word.size

  is_no_break(word[at]) and (not parts.is_in_body(at) or before.last()?.role == :opening)
}

// What a grapheme does in its word.
type Kind =
  | opening_mark      // The « of «oui and l’«eau, which the rules space.
  | loose_currency    // The $ of $ 5, where it's listed as opening.
  | inner_quote       // The first " of "%", if a no-break space holds it to the word before.
  | inner_opening     // The ( of élu(e), which is spaced as typed.
  | trailing_opening  // The « of dit« oui, which is spaced as typed.
  | body
  | closing_mark

fn kind_at(
  before: [Glyph],
  word: [Str],
  at: Size,
  parts: Parts,
  language: Language,
  styles: Styles,
) -> Kind {
  require at < word.size

  if at < parts.opening_end {
    return if is_loose_currency(word, at) { :loose_currency } else { :opening_mark }
  }

  is_in_body = parts.is_in_body(at)
  if is_in_body and opens_after(before, word[at], language, styles) { return :opening_mark }
  if begins_quotation(word, at, language, styles) { return :inner_quote }
  if not is_in_body { return :closing_mark }
  if not opens_inside(word, at, language, styles) { return :body }
  if at == parts.body_end - 1 { :trailing_opening } else { :inner_opening }
}

// Inside a word, the rules space an opening mark after another mark, as in l’«eau», but not as in
// élu(e). They don't space a currency sign, since it may end the word, as in U.S.$
fn opens_after(before: [Glyph], mark: Str, language: Language, styles: Styles) -> Bool {
  claim if result {
    spelling_spec.can_be_seen(mark) and not closes(mark, language, styles)
  }

  before.last() is some(last)
    and unicode.is_punctuation_or_symbol(last.character)
    and only_opens(mark, language, styles)
    and not is_currency_sign(mark)
}

// How a grapheme is set. Glyph has the same fields, and says what they mean.
pub data Form {
  role: Role,
  wants_space_before: Bool = false,
  wants_space_after: Bool = false,
  is_punctuation: Bool = false,
  belongs_to_next: Bool = false,
  is_joining: Bool = false,
  follows_alphanumeric: Bool = false,
}

// Returns how to set `word[at]`, after the glyphs that come `before` it.
pub fn form_at(
  before: [Glyph],
  word: [Str],
  at: Size,
  parts: Parts,
  language: Language,
  styles: Styles,
) -> Form {
  require at < word.size

  kind = kind_at(before, word, at, parts, language, styles)
  form = role_and_spacing(kind, word, at, parts, language, styles)
  is_joining = can_elide(kind, at, parts) and is_joining_mark(word[at], language, styles)
  elides = is_joining and ends_in_elision(before, language, styles)
  Form {
    ..form,
    wants_space_after: form.wants_space_after and not elides,
    is_punctuation: is_punctuation_at(word, at, language, styles),
    is_joining,
    follows_alphanumeric: at > 0 and is_alphanumeric(word[at - 1]),
  }
}

fn role_and_spacing(
  kind: Kind,
  word: [Str],
  at: Size,
  parts: Parts,
  language: Language,
  styles: Styles,
) -> Form {
  require at < word.size

  (grapheme, ends_body) = (word[at], at == parts.body_end - 1)
  match kind {
    :opening_mark => Form {
      role: :opening,
      wants_space_after: styles.is_spaced(grapheme, language),
      belongs_to_next: true,
    }
    // It's a word of its own, unless a no-break space holds it to the next.
    :loose_currency => Form {
      role: if ends_body { :letter } else { :opening },
      wants_space_after: true,
    }
    // These two are inside a word, and :opening would make what follows them a new one. A letter's
    // role still lets them begin a line, so the quote doesn't close the word before it. (It's only
    // outside the body if the rules list the no-break space itself as closing.)
    :inner_quote | :inner_opening => Form { role: :letter, belongs_to_next: parts.is_in_body(at) }
    :trailing_opening => Form { role: :opening, wants_space_after: true, belongs_to_next: true }
    :body => {
      is_bound =
        at > parts.opening_end and (not can_be_seen(grapheme) or styles.closes(grapheme, language))
      Form { role: if is_bound { :bound } else { :letter }, wants_space_after: ends_body }
    }
    :closing_mark => Form {
      role: :closing,
      wants_space_before: is_set_off(word, at, language, styles),
      wants_space_after: at >= parts.body_end,
    }
  }
}

// A joining mark can only elide if it ends a word, and isn't that whole word.
fn can_elide(kind: Kind, at: Size, parts: Parts) -> Bool {
  match kind {
    :opening_mark | :loose_currency | :inner_quote | :inner_opening => false
    :trailing_opening | :body => at == parts.body_end - 1 and at > parts.opening_end
    :closing_mark => at >= parts.body_end
  }
}

// Only the mark's own language can make it join, and never if it's a currency sign.
fn is_joining_mark(mark: Str, language: Language, styles: Styles) -> Bool {
  styles.of(language).joining.has(mark) and not is_currency_sign(mark)
}
