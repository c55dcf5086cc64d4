import ./src/samples { english_rules, french_rules }

fn pacer(settings: Settings = Settings {}) -> Pacer {
  Pacer(settings, english_rules(), french_rules())
}

fn english(text: Str, speaker: Int = 1) -> Word {
  Word { text: text.bytes, language: language_tag(:english), speaker }
}

fn french(text: Str, speaker: Int = 1) -> Word {
  Word { text: text.bytes, language: language_tag(:french), speaker }
}

// Pushes a word at the moment when it's spoken.
fn Pacer.say(edit self, word: Word, now_ms: Int) { _ = @push(word, now_ms, now_ms) }

// Polls, and returns the caption's lines with / between them, or "" if none was released.
fn Pacer.shown(edit self, now_ms: Int) -> Text {
  caption = @poll(now_ms) else return ""
  caption.lines.map(line => line.text).join(" / ")
}

test "words are released when the captioner pauses" {
  var live = pacer()
  expect live.push(english("Good morning,", 7), 100, 500).id == 1
  expect live.push(french("bonjour!", 8), 600, 900).id == 2
  expect live.poll(1899) is none and live.delay_ms() == 1799 and live.has_waiting_words()
  expect live.poll(1900) == Caption {
    lines: [Line { text: "Good morning,", speaker: 7 }, Line { text: "bonjour!", speaker: 8 }],
    start_ms: 1900,
    end_ms: 3400,
    delay_ms: 1800,
    reading_ms: 1500,
    last_id: 2,
  }

  expect live.delay_ms() == 0 and not live.has_waiting_words()
}

test "a full caption goes at once, and the next waits until it has been read" {
  var live = pacer(Settings { line_width: 9, characters_per_second: 7 })
  live.say(english("aaaa bbbb cccc dddd"), 0)
  expect live.shown(0) == ""
  live.say(english("eeee"), 10)
  expect live.shown(10) == "aaaa bbbb / cccc dddd"
  expect live.shown(2581) == ""  // 18 columns take 2,572 ms.
  expect live.shown(2582) == "eeee"
}

test "slow speech doesn't wait for a full caption, but its newest word waits for punctuation" {
  var live = pacer()
  for at, word in ["one", "two", "three", "four"] { live.say(english(word), 900 * at) }
  expect live.shown(2999) == ""
  expect live.shown(3000) == "one two three"
  live.say(english("?"), 3100)
  expect live.shown(4500) == "four?"
}

test "a word waits for just as long as the caller's max_wait_ms" {
  max_wait_ms = each(1, 700, 8000)
  var live = pacer(Settings { max_wait_ms, pause_ms: 60_000 })
  _ = live.push(english("one two"), 0, 500)
  expect live.shown(500 + max_wait_ms - 1) == ""
  expect live.shown(500 + max_wait_ms) == "one"
}

test "a late captioner's words still gather into captions" {
  var live = pacer()
  _ = live.push(english("very"), 0, 9000)
  expect live.shown(9100) == ""
  _ = live.push(english("late"), 300, 9300)
  expect live.shown(10_300) == "very late"
}

test "a closing mark that overflows the line takes its word along" {
  var live = pacer(Settings { line_width: 9 })
  live.say(french("aaaa bbbb cccc dddd"), 0)
  live.say(french(":"), 0)
  expect live.shown(0) == "aaaa / bbbb cccc"
  expect live.shown(5000) == "dddd :"
}

test "a closing mark doesn't begin a line when a dash follows it" {
  var live = pacer(Settings { line_width: 12 })
  live.say(french("dit « partez »—"), 0)
  expect live.shown(1000) == "dit / « partez »—"
  expect live.push(french("»—"), 1000, 1000).is_punctuation_left_out
  expect live.shown(2500) == "—"
}

test "a closing mark is refused once its word has been released" {
  var live = pacer()
  expect live.say(english("."), 0) fails :stray_mark
  live.say(english("Done"), 0)
  expect live.shown(1000) == "Done"
  expect live.say(english("."), 1001) fails :stray_mark
}

test "marks that no line could hold are refused" {
  var live = pacer(Settings { line_width: 4 })
  expect live.say(english("no!!!!"), 0) fails :too_wide
  live.say(english("no!!"), 0)
  live.say(english("!"), 0)
  expect live.say(english("!"), 0) fails :too_wide
  expect live.shown(1000) == "n / o!!!"
}

test "bad text, tags and times are refused, and change nothing" {
  var live = pacer()
  live.say(english("kept"), 100)
  expect live.say(
    Word { text: [0xe9], language: language_tag(:french), speaker: 1 },
    900,
  ) fails :bad_text
  expect live.say(english("a\u{0}b"), 900) fails :bad_text
  expect live.say(english(" \u{a0}\n"), 900) fails :blank
  untagged = Word { ..english("a"), language: each(-1, 2, 7, 256) }
  expect live.say(untagged, 900) fails :bad_language
  expect live.correct(1, untagged) fails :bad_language
  expect live.say(english("a"), 99) fails :clock_went_back
  expect live.push(english("a"), 901, 900) fails :not_yet_spoken
  expect live.push(english("a"), -1, 900) fails :bad_time
  expect live.poll(99) fails :clock_went_back
  expect live.poll(Int.max_value()) fails :bad_time
  expect live.push(english("too"), 100, 100).id == 2
  expect live.shown(1 << 60) == "kept too"
}

test "a time that's too far ahead blocks pushes until then" {
  var live = pacer()
  live.say(english("Stay"), 50_000)
  expect live.say(english("home."), each(1000, 49_999)) fails :clock_went_back
  live.say(english("home."), 50_000)
  expect live.shown(51_000) == "Stay home."
}

test "the default settings are those in README.md" {
  expect default_settings() == Settings {
    line_width: 32,
    characters_per_second: 15,
    min_display_ms: 1500,
    pause_ms: 1000,
    max_wait_ms: 3000,
    catch_up_from_ms: 4000,
    catch_up_full_ms: 10_000,
    has_labels: false,
    turn_gap_ms: 10_000,
  }
}

test "bad settings are refused" {
  expect pacer(Settings { line_width: each(0, 256) }) fails :bad_line_width
  expect pacer(Settings { line_width: 1, has_labels: true }) fails :bad_line_width
  expect pacer(Settings { turn_gap_ms: each(-1, 1 << 31) }) fails :bad_timing
  expect pacer(Settings { characters_per_second: 0 }) fails :bad_timing
  expect pacer(Settings { min_display_ms: 0 }) fails :bad_timing
  expect pacer(Settings { pause_ms: -1 }) fails :bad_timing
  expect pacer(Settings { max_wait_ms: 1 << 31 }) fails :bad_timing
  expect pacer(Settings { catch_up_from_ms: 2, catch_up_full_ms: 1 }) fails :bad_timing
}

// This fills a 30-column line, so two of them take 4 s to read.
const full_line = "aaaaaaaaaaaaaaaaaaaaaaaaaaaaaa "

// Returns how long the first caption is shown, if some full lines have waited this long.
fn display_time(line_count: Size, delay_ms: Int) -> Int {
  var live = pacer()
  live.say(english(full_line.repeat(line_count)), 0)
  caption = live.poll(delay_ms) else panic("no caption was due")
  expect caption.reading_ms == 4000 and caption.delay_ms == delay_ms
  caption.end_ms - caption.start_ms
}

test "display time falls toward the minimum as the delay grows" {
  expect display_time(4, 4000) == 4000
  expect display_time(4, 4600) == 3750
  expect display_time(4, 7000) == 2750
  expect display_time(4, 10_000) == 1500
  expect display_time(4, 3_600_000) == 1500
}

test "a late caption keeps its reading time if nothing is ready to follow it" {
  expect display_time(2, 60_000) == 4000

  var live = pacer()
  _ = live.push(english(full_line.repeat(2) + "next"), 0, 60_000)
  expect live.poll(60_000)?.end_ms == 64_000
}

test "a shortened caption is followed by a blank screen if a push restarts the pause" {
  var live = pacer()
  _ = live.push(english(full_line.repeat(2) + "Boil"), 0, 60_000)
  expect live.poll(61_000)?.end_ms == 62_500
  live.say(english("it."), 62_000)
  expect live.shown(62_999) == ""
  expect live.shown(63_000) == "Boil it."
}

// Speaks at 25 characters a second for two minutes, then at 10. Returns the delay of each caption.
fn delays_through_a_rush(settings: Settings) -> List<Int> {
  var live = pacer(settings), delays = List<Int>()
  for now in 0..180_000 by 100 {
    if now % (if now < 120_000 { 200 } else { 500 }) == 0 { live.say(english("word"), now) }
    if live.poll(now) is some(caption) { delays.push(caption.delay_ms) }
  }

  delays
}

test "it keeps up with a speaker who outruns the reading speed, and then recovers" {
  delays = delays_through_a_rush(Settings {})
  expect delays.max() is some(worst) and 4000 < worst < 10_000
  expect delays.last() is some(last) and last <= 4000

  never_hurries = Settings { catch_up_from_ms: 999_000, catch_up_full_ms: 999_000 }
  expect delays_through_a_rush(never_hurries).max() is some(unhurried) and unhurried > 60_000
}

test "a correction can change a word's text, language and speaker, and keeps its time" {
  var live = pacer()
  live.say(english("Note"), 100)
  live.say(english("Gatino"), 200)
  _ = live.correct(1, french("Note:"))
  _ = live.correct(2, english("in Gatineau", 2))
  caption = live.poll(1200) else panic("no caption was due")
  expect caption.lines
    == [Line { text: "Note :", speaker: 1 }, Line { text: "in Gatineau", speaker: 2 }]
  expect caption.delay_ms == 1100 and caption.last_id == 2
}

test "a correction restarts the pause, but not its word's wait" {
  var live = pacer()
  for at, word in ["won", "two", "three", "four"] { live.say(english(word), 900 * at) }
  expect live.shown(2999) == ""
  _ = live.correct(1, english("one"))
  expect live.shown(each(3000, 3998)) == "one two three"
}

test "a word can be corrected until its caption is released, even while another is on screen" {
  var live = pacer()
  live.say(english("First."), 0)
  expect live.shown(1000) == "First."
  live.say(english("Secnd"), 1000)
  live.say(english("."), 1000)
  expect live.shown(2000) == ""
  expect live.correct(1, english("Third")) fails :already_released
  expect live.remove(1) fails :already_released
  _ = live.correct(2, english("Second"))
  expect live.shown(3000) == "Second."
}

test "a push that's partly released can't be corrected, and the rest is still shown" {
  var live = pacer(Settings { line_width: 4 })
  live.say(english("abcdefghij"), 0)
  expect live.shown(0) == "abcd / efgh"
  expect live.correct(1, english("x")) fails :already_released
  live.say(english("."), 0)
  expect live.shown(2000) == "ij."
}

test "removing a word hands its closing mark to the word before, and needs one to be there" {
  var live = pacer()
  for word in ["Yes", "um", "."] { live.say(english(word), 0) }
  live.remove(2)
  expect live.remove(1) fails :stray_mark
  expect live.correct(1, english(",")) fails :stray_mark
  expect live.shown(1000) == "Yes."
}

test "a correction is refused if it would join more marks than a line holds" {
  var live = pacer(Settings { line_width: 4 })
  for word in ["a!!", "b", "??"] { live.say(english(word), 0) }
  expect live.remove(2) fails :too_wide
  expect live.correct(2, english("b!!")) fails :too_wide
  expect live.shown(1000) == "a!! / b??"
}

test "an id that was never given, or was removed, is unknown" {
  var live = pacer()
  live.say(english("gone"), 0)
  live.remove(1)
  expect live.correct(each(-1, 0, 1, 2), english("x")) fails :unknown_id
  expect not live.has_waiting_words()
}

test "taking a word back to retype it doesn't count as a pause" {
  var live = pacer()
  live.say(english("Good"), 0)
  live.say(english("mourning"), 800)
  expect live.shown(1500) == ""
  live.remove(2)
  expect live.shown(1600) == ""
  live.say(english("morning"), 2000)
  expect live.shown(3000) == "Good morning"
}

test "a name is refused for a bad tag or text, or a label that's too wide" {
  var live = pacer()
  live.name_speaker(english("a".repeat(27)))
  expect live.name_speaker(english("b".repeat(28))) fails :name_too_wide
  expect live.name_speaker(Word { ..english(each("Roy", "")), language: 7 }) fails :bad_language
  expect live.name_speaker(Word { ..english(""), text: [0xe9] }) fails :bad_text
  expect live.name_speaker(english("a\u{0}b")) fails :bad_text
  expect live.names.label(1, :english) == ">> {"a".repeat(27)}:"
}

test "a blank name is accepted at any width" {
  var live = pacer(Settings { line_width: each(1, 2, 32) })
  expect live.name_speaker(french(each("", " \u{200b}"))) succeeds
}

test "naming takes no id, and doesn't restart the pause" {
  var live = pacer()
  live.say(english("Hello."), 0)
  expect live.shown(900) == ""
  live.name_speaker(english("Roy"))
  expect live.shown(1000) == "Hello."
  expect live.push(english("Welcome."), 1000, 1000).id == 2
}

fn what_shows(grapheme: Str) -> Text {
  if grapheme.chars.any(c => not c.is_space() and not unicode.is_default_ignorable(c)) {
    return grapheme
  }

  if grapheme.chars.any(c => c.is_space()) { " " } else { "" }
}

test "any text that's accepted comes out within the width, and whole but for late punctuation" (
  texts: List<Text>,
  narrow: Bool,
  has_periods: Bool,
) {
  line_width = if narrow { 3 } else { 32 }
  var live = pacer(Settings { line_width }), typed = "", shown = "", now = 1000, is_trimmed = false
  for drawn in texts {
    text = if has_periods { ".{drawn}" } else { drawn }
    receipt = live.push(french(text), 0, 0) catch _ { continue }
    if receipt.is_punctuation_left_out {
      expect receipt.id == 1
      is_trimmed = true
    }

    typed.add(unicode.nfc(unicode.graphemes(text).map(what_shows).join("")))
  }

  while live.has_waiting_words() {
    caption = live.poll(now) else panic("words are stuck")
    for line in caption.lines {
      expect line.text.char_list().sum(unicode.char_width) <= line_width
      shown.add(line.text)
    }

    now = caption.end_ms
  }

  (all, kept) =
    (typed.chars.filter(c => not c.is_space()), shown.chars.filter(c => not c.is_space()))
  left_out = all[..all.size - kept.size]
  expect left_out + kept == all and is_trimmed == (left_out.size > 0)
  expect left_out.all(mark => `.,;:?!…)»”"`.chars.has(mark))
}
