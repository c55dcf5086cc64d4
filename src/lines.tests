import ./glyph { render }
import ./samples { said }

fn lines(glyphs: [Glyph], line_width: LineWidth, is_complete: Bool = true) -> List<Text> {
  line_sizes(glyphs, line_width, is_complete).map(size => render(glyphs[..size]))
}

test "a line ends after any word that fits" {
  expect lines(said("one two three"), 7) == ["one", "one two"]
  expect lines(said("one two three"), 6) == ["one"]
  expect lines(said("one two"), 7) == ["one", "one two"]
  expect lines(said(""), 7).is_empty()
}

test "marks stay with their word, even across a space" {
  expect lines(said("dit « oui » : non", :french), 20)
    == ["dit", "dit « oui » :", "dit « oui » : non"]
  expect lines(said("dit « oui » : non", :french), 12) == ["dit"]
  expect lines(said("de l’ eau", :french), 7) == ["de"]
}

test "a line ends where the speaker changes" {
  expect lines(said("Ready now?") + said("Oui", :french, 2), 32) == ["Ready", "Ready now?"]
}

test "a closing mark belongs to its word's speaker, whatever it's tagged with" {
  expect lines(said("Ready") + said("? Yes", :english, 2), 32) == ["Ready?"]
}

test "the last word is kept back until the text is complete" {
  expect lines(said("one two"), 32, false) == ["one"]
  expect lines(said("one"), 32, false).is_empty()
}

test "only a word that's wider than a line is split" {
  expect lines(said("abcd"), 3) == ["a", "ab", "abc"]
  expect lines(said("a bcde"), 3) == ["a"]
}

test "a split leaves punctuation and accents with a letter" {
  expect lines(said("abc."), 3) == ["a", "ab"]
  expect lines(said("1,000"), 3) == ["1,", "1,0"]
  expect lines(said("x̱x̱x̱"), 2) == ["x̱", "x̱x̱"]
}

test "a caption holds two lines" {
  expect caption_capacity(said("aa bb cc dd ee"), 5) == 8
  expect caption_capacity(said("aa"), 5) == 2
  expect caption_capacity(said("a") + said("b", :english, 2) + said("c"), 5) == 2
}
