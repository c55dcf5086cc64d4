// Checks that words which are typed apart stay apart, unless the first is a listed elision.

import ./feeds { Feed, captions }

test "a French word that doesn't elide keeps its space after an apostrophe" {
  expect captions(["‘oui’ et", "Workers' Board"], :french) == ["‘oui’ et Workers' Board"]
}

test "a lone ' closes the word before it, and joins the next if that word elides" {
  expect captions(["L", "'", "eau", "jusqu’", "à"], :french) == ["L'eau jusqu’à"]
  expect captions(["'go", "'", "."], each(:english, :french)) == ["'go'."]
}

test "a correction can end an elision" {
  var feed = Feed()
  for at, text in ["l", "’", "eau"] { _ = feed.say(100 * at, text, :french) }
  _ = feed.fix(300, 1, "‘oui", :french)
  expect feed.shown() == ["‘oui’ eau"]
}
