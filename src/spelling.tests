import ./glyph { render, width }
import ./language { Language, Rules, Style }
import ./samples { said }

fn respaced(text: Str, language: Language) -> Text { render(said(text, language)) }

test respaced {
  "  good \t morning\n", :english         => "good morning"
  "Note : up 5 % ( to $ 20 ) !", :english => "Note: up 5% (to $ 20)!"
  `He said "no" .`, :english              => `He said "no".`
  "the members' vote", :english           => "the members' vote"
  "Note: «5%» ou 20$ ?", :french          => "Note : « 5 % » ou 20 $?"
  "«\u{a0}Oui\u{202f}!\u{a0}»", :french   => "« Oui! »"
  "l’ eau qu' il boit", :french           => "l’eau qu'il boit"
  "à 10:30 sur canada.ca", :french        => "à 10:30 sur canada.ca"
  "10\u{a0}000 doses", :french            => "10\u{a0}000 doses"
  "e\u{301}te\u{301}", :french            => "été"
  "5$ or 5\u{a0}$ US$ each", :english     => "5$ or 5\u{a0}$ US$ each"
  "", :french                             => ""
}

test "a mark is spaced by its own language tag" {
  expect render(said("«", :french) + said("Thanks", :english) + said(":", :french)) == "« Thanks :"
  expect render(said("Merci", :french) + said(":", :english)) == "Merci:"
}

test "a mark that only the other language lists follows that language" {
  expect respaced("«thanks»", :english) == "« thanks »"
  expect respaced("“ merci ”", :french) == "“merci”"
}

test "a mark at the end of a word follows every list that it's in" {
  (opening, closing, spaced, joining) = (each("", "/"), each("", "/"), each("", "/"), each("", "/"))
  eliding = each("", "et")
  style = Style(Rules {
    opening_marks: opening,
    closing_marks: closing,
    spaced_marks: spaced,
    joining_marks: joining,
    eliding_words: eliding,
  })

  source = Source { id: 0, speaker: 1, language: :french, spoken_ms: 0, arrived_ms: 0 }
  before = if closing != "" and spaced != "" { " " } else { "" }
  after = if joining != "" and eliding != "" { "" } else { " " }
  expect render(spell("et/ ou", source, Styles { english: style, french: style }))
    == "et{before}/{after}ou"
}

test "a word may begin with a closing mark" {
  expect respaced("about .5 at .gc.ca", :english) == "about .5 at .gc.ca"
  expect respaced("so ...and then", :english) == "so ...and then"
}

test "a closing mark joins its word even if an unlisted mark follows it" {
  expect respaced("'stop .' Then", :english) == "'stop.' Then"
  expect respaced("(yes )— or", :english) == "(yes)— or"
  expect respaced("«oui »— ou", :french) == "« oui »— ou"
  expect respaced("«oui .»—ou", :french) == "« oui. »—ou"
  expect respaced("stop .\u{200b}", :english) == "stop.\u{200b}"
}

test "width counts columns and not bytes" {
  expect width(said("Été: là", :french)) == 8
  expect width(said("Sḵwx̱wú7mesh")) == 11
  expect width(said("日本")) == 4
}

test "a mark that's listed with a selector follows that listing" {
  style = Style(Rules { closing_marks: "!!\u{fe0f}", spaced_marks: "!\u{fe0f}" })
  source = Source { id: 0, speaker: 1, language: :french, spoken_ms: 0, arrived_ms: 0 }
  expect render(spell("a!\u{fe0f} b !\u{200d}", source, Styles { english: style, french: style }))
    == "a !\u{fe0f} b!\u{200d}"
}
