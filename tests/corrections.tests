// Checks which pushes can still be corrected or removed.

import ./stage { Stage }

test "the first waiting word can only be removed once the closing mark after it has been" {
  var stage = Stage()
  for text in ["No", ",", "it is safe."] { stage.say(0, 1, text) }
  expect stage.cut(100, 1) fails :stray_mark
  stage.cut(100, 2)
  stage.cut(100, 1)

  // The pause restarts from the poll at 80.
  expect stage.shown() == ["it is safe."] and stage.times() == [(1080, 2580)]
}

const report = "Crews have worked all night and the river is now falling."
const report_caption = "Crews have worked all night / and the river is now falling."

test "a sentence that's pushed apart can be corrected after the one before is released" {
  var stage = Stage()
  stage.say(0, 1, report)
  stage.say(0, 1, "For help, call 811.")
  stage.fix(500, 2, 1, "For help, call 911.")
  expect stage.shown() == [report_caption, "For help, call 911."]
  expect stage.times() == [(0, 3734), (3740, 5240)]
}

test "a long push can't be corrected once its front is released" {
  var stage = Stage()
  stage.say(0, 1, "{report} For help, call 811.")
  expect stage.fix(500, 1, 1, "{report} For help, call 911.") fails :already_released
  expect stage.shown() == [report_caption, "For help, call 811."]
}

test "a removed id is called released once a later push is shown" {
  var stage = Stage()
  for text in ["Stay", "um", "home."] { stage.say(0, 1, text) }
  stage.cut(200, 2)
  expect stage.cut(400, 2) fails :unknown_id
  expect stage.cut(2000, 2) fails :already_released
  expect stage.shown() == ["Stay home."]
}
