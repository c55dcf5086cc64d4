import ./glyph { render }
import ./names { Names }
import ./samples { said, styles }

fn lines(glyphs: [Glyph], line_width: LineWidth, has_paused: Bool = true) -> List<Text> {
  line_sizes(glyphs, line_width, has_paused).map(size => render(glyphs[..size]))
}

test "a line ends after any word that fits" {
  expect lines(said("one two three"), 7) == ["one", "one two"]
  expect lines(said("one two three"), 6) == ["one"]
  expect lines(said("one two"), 7) == ["one", "one two"]
  expect lines(said(""), 7).is_empty()
}

test "marks stay with their word, even across a space" {
  expect lines(said("dit « oui » : non", :french), 20)
    == ["dit", "dit « oui » :", "dit « oui » : non"]
  expect lines(said("dit « oui » : non", :french), 12) == ["dit"]
  expect lines(said("de l’ eau", :french), 7) == ["de"]
}

test "a line ends where the speaker changes" {
  expect lines(said("Ready now?") + said("Oui", :french, 2), 32) == ["Ready", "Ready now?"]
}

test "a closing mark belongs to its word's speaker, whatever it's tagged with" {
  expect lines(said("Ready") + said("? Yes", :english, 2), 32) == ["Ready?"]
}

test "the last word is kept back until the text is complete" {
  expect lines(said("one two"), 32, false) == ["one"]
  expect lines(said("one"), 32, false).is_empty()
}

test "only a word that's wider than a line is split" {
  expect lines(said("abcd"), 3) == ["a", "ab", "abc"]
  expect lines(said("a bcde"), 3) == ["a"]
}

test "a split leaves punctuation and accents with a letter" {
  expect lines(said("abc."), 3) == ["a", "ab"]
  expect lines(said("1,000"), 3) == ["1,", "1,0"]
  expect lines(said("x̱x̱x̱"), 2) == ["x̱", "x̱x̱"]
}

test "a caption holds two lines" {
  expect caption_capacity(said("aa bb cc dd ee"), 5) == 8
  expect caption_capacity(said("aa"), 5) == 2
  expect caption_capacity(said("a") + said("b", :english, 2) + said("c"), 5) == 2
}

test "a label leaves less room, and no word is split beside it" {
  expect line_sizes(said("one two"), 10, true, 3) == [3, 6]
  expect line_sizes(said("one two"), 9, true, 3) == [3]
  expect line_sizes(said(each("one.", "abcdefg", "« a »"), :french), 6, true, each(3, 6, 7))
    .is_empty()
}

test "a label only takes the top line alone if the first word doesn't fit beside it" {
  expect top_sizes(said("No"), 5, true, 3) == [2]
  expect top_sizes(said("No"), 5, false, 3).is_empty()
  expect top_sizes(said("No."), 5, each(false, true), 3) == [0]
}

test "a caption holds less with labels" {
  names = Names(5, styles())
  expect caption_capacity(said("aa bb cc dd ee"), 5, Labels { names }) == 6
  expect caption_capacity(said("aa bb cc dd ee"), 5, Labels { names, current_speaker: 1 }) == 8
  expect caption_capacity(said("aaa b c"), 5, Labels { names }) == 4
  expect caption_capacity(said("a") + said("bb", :english, 2), 5, Labels { names }) == 3
  expect caption_capacity(said("a") + said("bbb", :english, 2), 5, Labels { names }) == 1
}
