// Checks closing marks that are typed against the front of the next word.

import ./feeds { captions }

test "a comma closes the word before it, though a period may begin one" {
  expect captions(["wait", ",and", "add", ".5"], :english) == ["wait, and add .5"]
}
