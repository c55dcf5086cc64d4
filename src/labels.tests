import ./samples { said, styles }

fn minister() -> Names {
  var names = Names(32, styles())
  expect names.set(1, :english, "Minister") and names.set(1, :french, "Ministre")
  names
}

test "a line has a label unless it goes on with the turn before it" {
  (names, glyphs) = (minister(), said("a b") + said("c", :english, 2))
  expect Labels { names }.top(glyphs) == ">> Minister:"
  expect Labels { names, current_speaker: 2 }.top(glyphs) == ">> Minister:"
  expect Labels { names, current_speaker: 1 }.top(glyphs) == ""
  expect Labels { names }.bottom(glyphs, each(0, 1, 3)) == ""
  expect Labels { names, current_speaker: 2 }.bottom(glyphs, 2) == ">>"
  expect Labels {}.top(glyphs) == "" and Labels {}.bottom(glyphs, 2) == ""
}

test "the first word chooses the language, whatever its opening marks are tagged with" {
  names = minister()
  labels = Labels { names }
  expect labels.top(said("Oui", :french) + said("yes")) == ">> Ministre :"
  expect labels.top(said("«", :french) + said("yes")) == ">> Minister:"
  expect labels.top(said("«", :french)) == ">> Ministre :"
  expect labels.top(said("«", :french) + said("yes", :english, 2)) == ">> Ministre :"
  expect labels.top(said("(…)", :french) + said("yes")) == ">> Ministre :"
}
