// The spacing and break rules that the caller supplies for each language.

import unicode

import ./words { characters_of, graphemes_of, printed }

pub type Language = english | french

// One language's rules. A field of marks lists characters, as in ".,?!". A field of words lists
// them with spaces between, and matches them in upper or lower case. But an abbreviation that's
// listed with a capital needs it, so that "MM." doesn't match "mm."
pub data Rules {
  // Marks that belong to the word after them, such as ( and «.
  opening_marks: Text = "",
  // Marks that belong to the word before them, such as a period and ».
  closing_marks: Text = "",
  // The opening and closing marks that a space sets off from their word, such as « » : in French.
  spaced_marks: Text = "",
  // After one of the `eliding_words`, these join the next word with no space, as in l’eau. List one
  // as closing too, if it may be pushed apart from its word.
  joining_marks: Text = "",
  // The closing marks that end a sentence, which is the best place for a break.
  sentence_marks: Text = "",
  // The closing marks that end a clause, which is the next best. They never begin a word, even
  // if they're of a kind that may, as the period of .5 does.
  clause_marks: Text = "",
  // Words that are good to break before, such as conjunctions.
  break_before: Text = "",
  // Words that are bad to break after, such as articles and titles. Give "Dr." its period.
  keep_with_next: Text = "",
  // The closing marks that are signs and not punctuation, such as %. One that's typed with no
  // waiting word to join begins a word.
  sign_marks: Text = "",
  // Words that a joining mark joins to the next, such as l and qu. List them without the mark.
  eliding_words: Text = "",
}

// A language's rules, in a form that's quick to look things up in.
pub data Style {
  opening: Set<Text>,
  closing: Set<Text>,
  spaced: Set<Text>,
  joining: Set<Text>,
  sentence: Set<Text>,
  clause: Set<Text>,
  break_before: Set<Text>,
  keep_with_next: Set<Text>,
  signs: Set<Text>,
  eliding: Set<Text>,
}

// The style has just the caller's marks, of the kinds that decide what's kept and where a line can
// begin.
pub spec fn has_marks_of(style: Style, rules: Rules) -> Bool {
  lists(rules.opening_marks, style.opening)
    and lists(rules.closing_marks, style.closing)
    and lists(rules.joining_marks, style.joining)
    and lists(rules.sign_marks, style.signs)
    and lists(rules.clause_marks, style.clause)
}

spec fn lists(marks: Str, set: Set<Text>) -> Bool {
  every mark: Text {
    set.has(mark) == any listed in graphemes_of(unicode.nfc(marks)) { listed == mark }
  }
}

pub fn Style.new(rules: Rules) -> Style {
  claim has_marks_of(result, rules)

  Style {
    opening: mark_set(rules.opening_marks),
    closing: mark_set(rules.closing_marks),
    spaced: mark_set(rules.spaced_marks),
    joining: mark_set(rules.joining_marks),
    sentence: mark_set(rules.sentence_marks),
    clause: mark_set(rules.clause_marks),
    break_before: word_set(rules.break_before),
    keep_with_next: word_set(rules.keep_with_next),
    signs: mark_set(rules.sign_marks),
    eliding: word_set(rules.eliding_words),
  }
}

fn mark_set(marks: Str) -> Set<Text> {
  claim lists(marks, result)

  var set = Set<Text>()
  composed = unicode.nfc(marks)
  listed = graphemes_of(composed)
  for at, mark in listed {
    invariant every other: Text {
      set.has(other) == any done in listed[..at] { done == other }
    }

    set.add(mark)
  }

  set
}

fn word_set(words: Str) -> Set<Text> {
  var set = Set<Text>()
  for word in unicode.words(unicode.nfc(words)) {
    if word.ends_with(".") {
      set.add(word)
      set.add(unicode.upper(word))
    } else {
      set.add(unicode.lower(word))
    }
  }

  set
}

// Looks a word up in one of a style's sets of words.
pub fn is_among(word: Str, words: Set<Text>) -> Bool {
  words.has(word) or words.has(unicode.lower(word))
}

pub data Styles { english: Style, french: Style }

pub fn Styles.of(self, language: Language) -> read Style {
  match language {
    :english => @english
    :french => @french
  }
}

// A mark follows its own language's rules, or the other language's if its own don't list it. Each
// of these four says what the method of Styles with the same name has to return.
pub spec fn opens(mark: Str, language: Language, styles: Styles) -> Bool {
  if is_english_mark(mark, language, styles) {
    styles.english.opening.has(mark)
  } else {
    styles.french.opening.has(mark)
  }
}

pub spec fn closes(mark: Str, language: Language, styles: Styles) -> Bool {
  if is_english_mark(mark, language, styles) {
    styles.english.closing.has(mark)
  } else {
    styles.french.closing.has(mark)
  }
}

pub spec fn is_listed_sign(mark: Str, language: Language, styles: Styles) -> Bool {
  if is_english_mark(mark, language, styles) {
    styles.english.signs.has(mark)
  } else {
    styles.french.signs.has(mark)
  }
}

pub spec fn ends_clause(mark: Str, language: Language, styles: Styles) -> Bool {
  if is_english_mark(mark, language, styles) {
    styles.english.clause.has(mark)
  } else {
    styles.french.clause.has(mark)
  }
}

spec fn is_english_mark(mark: Str, language: Language, styles: Styles) -> Bool {
  if language is :english {
    is_listed(mark, styles.english)
  } else {
    not is_listed(mark, styles.french)
  }
}

spec fn is_listed(mark: Str, style: Style) -> Bool {
  style.opening.has(mark) or style.closing.has(mark) or style.joining.has(mark)
}

// Returns what the rules know a grapheme as. A closing mark is still that mark with an invisible
// selector or joiner after it, unless it's listed that way too.
pub fn Styles.as_listed(self, grapheme: Str) -> Str {
  claim result == grapheme or printed(characters_of(result)).size > 0

  first = grapheme.chars.first() else return grapheme
  plain = grapheme.first_bytes(first.utf8_size())
  is_disguised = plain.size < grapheme.size
    and plain.chars.any(character => not character.is_space())
    and grapheme.trim_prefix(plain).chars.all(unicode.is_default_ignorable)
    and (@english.closing.has(plain) or @french.closing.has(plain))
    and not @english.lists(grapheme)
    and not @french.lists(grapheme)
  if is_disguised { plain } else { grapheme }
}

fn Style.lists(self, mark: Str) -> Bool {
  @opening.has(mark) or @closing.has(mark) or @joining.has(mark)
}

pub fn Styles.opens(self, mark: Str, language: Language) -> Bool {
  claim result == opens(mark, language, self)

  @for_mark(mark, language).opening.has(mark)
}

pub fn Styles.closes(self, mark: Str, language: Language) -> Bool {
  claim result == closes(mark, language, self)

  // Spelling asks this of every letter, for which `for_mark` would take twice as many lookups.
  own = @of(language)
  own.closing.has(mark) or @other_than(language).closing.has(mark) and not own.lists(mark)
}

pub fn Styles.is_listed_sign(self, mark: Str, language: Language) -> Bool {
  claim result == is_listed_sign(mark, language, self)

  @for_mark(mark, language).signs.has(mark)
}

pub fn Styles.is_spaced(self, mark: Str, language: Language) -> Bool {
  @for_mark(mark, language).spaced.has(mark)
}

pub fn Styles.ends_sentence(self, mark: Str, language: Language) -> Bool {
  @for_mark(mark, language).sentence.has(mark)
}

pub fn Styles.ends_clause(self, mark: Str, language: Language) -> Bool {
  claim result == ends_clause(mark, language, self)

  @for_mark(mark, language).clause.has(mark)
}

// Returns the style that says how to set a mark. One that only the other language lists follows
// that language, so a » still stays with its word when a French quotation ends in English.
fn Styles.for_mark(self, mark: Str, language: Language) -> read Style {
  own = @of(language)
  if own.lists(mark) { own } else { @other_than(language) }
}

fn Styles.other_than(self, language: Language) -> read Style {
  match language {
    :english => @french
    :french => @english
  }
}
