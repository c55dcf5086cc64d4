// Checks what viewers get when a closing mark comes after its word has been released.

import ./feeds { Feed }

test "the words after a late period are shown" {
  var feed = Feed()
  expect feed.say(0, "Stay home") == 1
  expect feed.say(1500, ". Do not drink") == 2
  expect feed.say(1700, "the water.") == 3
  expect feed.shown() == ["Stay home", "Do not drink the water."]
}

test "a correction may begin with a late period" {
  var feed = Feed()
  _ = feed.say(0, "Stay home")
  _ = feed.say(1500, each("Do not drink", ". Do not drink"))
  _ = feed.say(1700, "the water.")
  feed.fix(1800, 2, ". Do not boil")
  expect feed.shown() == ["Stay home", "Do not boil the water."]
}
