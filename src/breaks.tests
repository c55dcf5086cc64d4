import ./samples { said, styles }

// Lays out all of the glyphs, with / between lines and | between captions.
fn laid_out(glyphs: [Glyph], line_width: LineWidth, is_behind: Bool = false) -> Text {
  var captions = List<Text>(), start = 0
  while choose_layout(glyphs[start..], line_width, true, is_behind, styles()) is some(layout) {
    (middle, end) = (start + layout.top, start + layout.top + layout.bottom)
    top = render(glyphs[start..middle])
    captions.push(if end == middle { top } else { "{top} / {render(glyphs[middle..end])}" })
    start = end
  }

  captions.join(" | ")
}

fn english(text: Str) -> Text { laid_out(said(text), 24) }
fn french(text: Str) -> Text { laid_out(said(text, :french), 24) }

test "text that fits on one line isn't broken" {
  expect english("Hello. Welcome, all.") == "Hello. Welcome, all."
}

test "lines are about even when no break is better" {
  expect english("one two three four five six") == "one two three / four five six"
}

test "a break prefers the end of a sentence, then of a clause, then a conjunction" {
  expect english("Yes, we can. Crews will go now") == "Yes, we can. / Crews will go now"
  expect english("Right now, crews and boats wait") == "Right now, / crews and boats wait"
  expect english("Crews wait and more boats come") == "Crews wait / and more boats come"
  expect french("Il pleut mais nous partons tous") == "Il pleut / mais nous partons tous"
}

test "a caption ends with its sentence when that leaves little room unused" {
  expect english("Water levels are falling across Quebec. We expect more news soon.")
    == "Water levels are / falling across Quebec. | We expect more / news soon."
}

test "a sentence ends even inside a quotation" {
  expect french("« Partez. » Nous irons demain") == "« Partez. » / Nous irons demain"
}

test "an article or a title stays with the next word, by its own language's list" {
  expect english("Please meet THE new members") == "Please meet / THE new members"
  expect english("Please meet Dr. Roy right now") == "Please meet / Dr. Roy right now"
  expect french("Nous irons À Gatineau demain") == "Nous irons / À Gatineau demain"
  expect english("Nous irons À Gatineau demain") == "Nous irons À / Gatineau demain"
}

test "a change of language is a good place for a break" {
  expect laid_out(said("Thank you") + said("merci beaucoup tous", :french), 24)
    == "Thank you / merci beaucoup tous"
}

test "each speaker has their own line" {
  expect laid_out(said("Ready?") + said("Oui.", :french, 2) + said("Go."), 24)
    == "Ready? / Oui. | Go."
}

test "a word that's too wide is split at a seam if it has one, and kept in one caption" {
  expect french("Voici Saint-Jean-sur-Richelieu.") == "Voici | Saint-Jean- / sur-Richelieu."
  expect french("anticonstitutionnellement.") == "anticonstitut / ionnellement."
}

test "a very long word fills whole captions" {
  expect laid_out(said("abcdefghijklmnopqrs."), 4) == "abcd / efgh | ijkl / mnop | qrs."
}

test "the last word of a sentence isn't stranded in the next caption" {
  expect english("Crews will check my home while power goes back on.")
    == "Crews will check my / home while power goes | back on."
}

test "captions are packed fuller when they're behind" {
  speech = said("Water levels are now falling. We expect more good news by noon.")
  expect laid_out(speech, 24)
    == "Water levels / are now falling. | We expect more / good news by noon."
  expect laid_out(speech, 24, true)
    == "Water levels are now / falling. We expect more | good news by noon."
}

// Returns the lines of a caption that took `top` glyphs and then `bottom`, after `merge_lines`.
fn after_merging(glyphs: [Glyph], top: Size, bottom: Size, line_width: LineWidth) -> List<Text> {
  layout = merge_lines(Layout { top, bottom }, glyphs, line_width, Labels {})
  lines = [glyphs[..layout.top], glyphs[layout.top..layout.top + layout.bottom]]
  lines.filter(line => not line.is_empty()).map(line => render(line))
}

test "two lines are joined by their columns, and not their bytes or characters" {
  expect after_merging(said("x̱é 水"), 3, 1, 5) == ["x̱é 水"]
  expect after_merging(said("x̱é 水"), 3, 1, 4) == ["x̱é", "水"]
}

test "a caption that ends inside a word keeps its break" {
  expect after_merging(said("a b-cdefghij"), 1, 2, 8) == ["a", "b-"]
  expect after_merging(said("a-b-cdefghijk"), 2, 2, 8) == ["a-", "b-"]
  expect after_merging(said(each("a « bcdefghi", "a (bcdefghi"), :french), 1, 1, 8).size == 2
  expect after_merging(said("a l’bcdefghi", :french), 1, 2, 8) == ["a", "l’"]
}

test "an opening mark or an elision ends a word if no more of its speaker's is waiting" {
  after = each(said(""), said("b", :french, 2))
  expect after_merging(said("a «", :french) + after, 1, 1, 8) == ["a «"]
  expect after_merging(said("a l’", :french) + after, 1, 2, 8) == ["a l’"]
}

test "another speaker's closing mark doesn't keep two lines apart" {
  expect after_merging(said("a b") + said("?", :english, 2), 1, 2, 8) == ["a b?"]
}
