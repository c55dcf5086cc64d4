// Says which lines of a caption begin a turn, and with what label.

import ./glyph { Glyph, columns, text_width }
import ./language { Language }
import ./names { Names }
import ./words { characters_of }

// What one caption's labels depend on, apart from its text.
pub data Labels {
  // There are none if labels are off.
  names: read Names? = none,
  // The speaker whose turn the caption may go on with.
  current_speaker: Int? = none,
}

// Returns the label of the top line, which is empty if it has none.
pub fn Labels.top(self, glyphs: [Glyph]) -> Text {
  claim characters_of(result) == top_label(glyphs, self)

  @after(@current_speaker, glyphs)
}

// Returns the label of a bottom line that comes after the first `top` glyphs.
pub fn Labels.bottom(self, glyphs: [Glyph], top: Size) -> Text {
  require top <= glyphs.size
  claim characters_of(result) == bottom_label(glyphs, top, self)

  @after(glyphs.first()?.source.speaker, glyphs[top..])
}

fn Labels.after(self, previous_speaker: Int?, glyphs: [Glyph]) -> Text {
  claim characters_of(result) == label_after(previous_speaker, glyphs, self)

  names = @names else return ""
  if glyphs.is_empty() or glyphs[0].source.speaker == previous_speaker { return "" }
  names.label(glyphs[0].source.speaker, first_language(glyphs))
}

// A word's opening marks have no say in its language, unless they're all that there is of it.
fn first_language(glyphs: [Glyph]) -> Language {
  require glyphs.size > 0
  claim result == language_of_first_word(glyphs)

  first = glyphs[0].source
  for glyph in glyphs {
    if glyph.source.speaker != first.speaker or glyph.role is :closing { break }
    if glyph.role is :letter { return glyph.source.language }
  }

  first.language
}

// The columns that a label and its space take from a line of words.
pub type Indent = Int where 0 <= it <= 256

pub fn indent_for(label: Str) -> Indent {
  proved require columns(characters_of(label)) <= 255
  claim result == indent_of(characters_of(label))

  if label.is_empty() { 0 } else { text_width(label) + 1 }
}

pub spec fn indent_of(label: [Char]) -> Int {
  claim result >= 0 and (result == 0) == (label.size == 0)

  if label.size == 0 { 0 } else { columns(label) + 1 }
}

pub spec fn top_label(glyphs: [Glyph], labels: Labels) -> [Char] {
  label_after(labels.current_speaker, glyphs, labels)
}

pub spec fn bottom_label(glyphs: [Glyph], top: Int, labels: Labels) -> [Char] {
  if 0 < top < glyphs.size {
    label_after(glyphs[0].source.speaker, glyphs[top..], labels)
  } else {
    []
  }
}

// The label of a line at the front of `glyphs`.
pub spec fn label_after(previous_speaker: Int?, glyphs: [Glyph], labels: Labels) -> [Char] {
  claim columns(result) <= max(2, labels.names?.line_width else 0)

  names = labels.names else return []
  first = glyphs.first() else return []
  if previous_speaker == first.source.speaker { return [] }
  names.label_of(first.source.speaker, language_of_first_word(glyphs))
}

spec fn language_of_first_word(glyphs: [Glyph]) -> Language {
  first = glyphs.first() else return :english
  at = glyphs.find_where(
    glyph => glyph.role is :letter | :closing or glyph.source.speaker != first.source.speaker
  ) else return first.source.language
  is_word = glyphs[at].role is :letter and glyphs[at].source.speaker == first.source.speaker
  if is_word { glyphs[at].source.language } else { first.source.language }
}
