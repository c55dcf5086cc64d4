import ./language { Rules, Style }
import ./samples { styles }

fn Names.both(self, speaker: Int) -> List<Text> {
  [@label(speaker, :english), @label(speaker, :french)]
}

test tidied {
  " Dr.  Roy "                      => "Dr. Roy"
  "\u{a0}M.\u{202f}\t\u{a0}Roy\r\n" => "M. Roy"
  "Co\u{302}te\u{200b}\u{301}"      => "Côté"
  "\u{feff}Roy \u{200b} Jr\u{ad}"   => "Roy Jr"
  "«Roy» , ( l’ élu ):"             => "«Roy» , ( l’ élu ):"
  " \u{200b}\u{a0}\n"               => ""
}

test "a name serves for both languages until the other has its own" {
  var names = Names(32, styles())
  expect names.both(1) == [">>", ">>"]
  expect names.set(1, :english, "Chair") and names.both(1) == [">> Chair:", ">> Chair :"]
  expect names.set(1, :french, "Ministre") and names.both(1) == [">> Chair:", ">> Ministre :"]
  expect names.set(1, :english, "Minister") and names.both(1) == [">> Minister:", ">> Ministre :"]
  expect names.both(2) == [">>", ">>"]
  expect names.set(1, :english, "") and names.both(1) == [">> Ministre:", ">> Ministre :"]
  expect names.set(1, :french, "") and names.both(1) == [">>", ">>"]
}

test "a name has to fit in both languages, even if the other has its own" {
  var names = Names(9, styles())
  expect names.set(1, :french, "Côté")
  expect not names.set(1, each(Language.all), each("Chair", "日本a"))
  expect names.both(1) == [">> Côté:", ">> Côté :"]
}

test "the caller's rules space the colon" {
  english = Style(Rules { closing_marks: ":", spaced_marks: ":" })
  var names = Names(8, Styles { english, french: Style(Rules { closing_marks: ":" }) })
  expect names.set(1, :french, "Roy") and names.both(1) == [">> Roy :", ">> Roy:"]
  expect not names.set(1, :french, "Côté")
}
