// Checks the spaces around $ and %.

import ./feeds { captions }

test "a sign that ends a word is shown as typed" {
  expect captions(["in U.S.$ today"], :english) == ["in U.S.$ today"]
}

test "French sets a sign off from a number, but not from a letter" {
  expect captions(["5 M$ et 5$"], :french) == ["5 M$ et 5 $"]
}
