// Checks that words which are typed apart stay apart, unless the first is a listed elision.

import unicode

import /pacer { Settings }
import /src/language { Language }
import ./stage { Stage, captions }

test "a French word that doesn't elide keeps its space after an apostrophe" {
  expect captions(["‘oui’ et", "Workers' Board"], :french) == ["‘oui’ et Workers' Board"]
}

test "a lone ' closes the word before it, and joins the next if that word elides" {
  expect captions(["L", "'", "eau", "jusqu’", "à"], :french) == ["L'eau jusqu’à"]
  expect captions(["'go", "'", "."], each(:english, :french)) == ["'go'."]
}

test "a ' that's typed at the front of a word stays there" {
  typed = each("'go'", "'(go)'", "'-5'", "'#go'", "'…go'")
  expect captions(["plan C", typed], each(:english, :french)) == ["plan C {typed}"]
}

test "a quotation that ends in a listed word is taken for an elision" {
  expect captions(["‘vitamine C’ et"], :french) == ["‘vitamine C’et"]
  expect captions(["‘élu(e)s’ et"], :french) == ["‘élu(e)s’et"]
}

test "a correction can end an elision" {
  var stage = Stage()
  for at, text in ["l", "’", "eau"] { stage.say(100 * at, 1, text, :french) }
  stage.fix(300, 1, 1, "‘oui", :french)
  expect stage.shown() == ["‘oui’ eau"]
}

const eliding = "c d j l m n s t qu jusqu lorsqu puisqu quoiqu quelqu presqu aujourd"

test "a listed word joins the next in French, if it's the whole run of letters" {
  (mark, is_alone) = (each("'", "’"), each(false, true))
  for listed in eliding.words() {
    for cased in [Text(listed), unicode.upper(listed), unicode.upper(listed[..1]) + listed[1..]] {
      for front in ["", "(", "‘", "ex-", "qu’", "de ", "de\u{a0}", "⚠\u{fe0f}"] {
        expect is_joined(front + cased, mark, is_alone, :french)
      }

      for front in ["a", "é", "x\u{331}", "3"] {
        expect not is_joined(front + cased, mark, is_alone, :french)
      }

      expect not is_joined(cased + ")", mark, is_alone, :french)
      expect not is_joined(cased, mark, is_alone, :english)
    }
  }
}

fn is_joined(first: Str, mark: Str, is_alone: Bool, language: Language) -> Bool {
  shown = if is_alone {
    captions([first, mark, "eau"], language)
  } else {
    captions([first + mark, "eau"], language)
  }

  if shown == ["{first}{mark}eau"] { return true }

  expect shown == ["{first}{mark} eau"]
  false
}

test "a word that's partly released doesn't elide" {
  typed = each("aujourd", "placard")
  var stage = Stage(Settings { line_width: 3 })
  for at, text in [typed, "’", "a"] { stage.say(100 * at, 1, text, :french) }
  expect stage.shown() == ["{typed[..3]} / {typed[3..6]}", "d’ / a"]
}

table Piece | letters: Str | mark: Str | language: Language {
  article   | "l"          | ""        | :french
  elided    | "Qu"         | "'"       | :french
  noun      | "mal"        | ""        | :french
  quoted    | "‘oui"       | "’"       | :french
  curly     | ""           | "’"       | :french
  straight  | ""           | "'"       | :french
  initial   | "C"          | ""        | :english
  unquote   | ""           | "'"       | :english
}

fn expected_text(pieces: [Piece]) -> Text {
  var text = "", is_listed = false, needs_space = false
  for piece in pieces {
    if piece.letters != "" {
      if needs_space { text.add(" ") }
      is_listed = eliding.words().has(unicode.lower(piece.letters))
    }

    text.add(piece.letters + piece.mark)
    needs_space = not (is_listed and piece.mark != "" and piece.language is :french)
    if piece.mark != "" { is_listed = false }
  }

  text
}

fn Piece.typed(self) -> Text { @letters + @mark }

// A letter and 32 marks are wider than a line.
fn has_too_many_marks(text: Str) -> Bool { text.replace("’", "'").contains("'".repeat(32)) }

// A line may only end at a space, or inside a word that's wider than a line.
fn expect_lines_read(captions: [Text], text: Str) {
  var rest = text
  for line in captions.join(" / ").split_text(" / ") {
    expect rest.starts_with(line)
    after = rest[line.size..]
    expect after == "" or after.starts_with(" ") or rest.cut(' ').0.char_count() > 32
    rest = after.trim_start()
  }

  expect rest == ""
}

type Edit = say(Piece) | correct(u8, Piece) | remove(u8)

test "after any pushes, corrections and removals, just the listed elisions are joined" (
  edits: List<Edit>,
) {
  // The first word is left alone, so that every mark has one to join.
  var stage = Stage(), waiting = List<(Int, Piece)>(), text = Piece.article.typed()
  var last_id = stage.say(0, 1, text, :french).id
  for change in edits {
    var changed = copy waiting, is_refused = false
    {
      match change {
        :say(piece) => {
          changed.push((last_id + 1, piece))
          last_id = stage.say(0, 1, piece.typed(), piece.language).id
        }
        _ if waiting.is_empty() => {}
        :correct(drawn, piece) => {
          changed[drawn % waiting.size].1 = piece
          stage.fix(0, waiting[drawn % waiting.size].0, 1, piece.typed(), piece.language)
        }
        :remove(drawn) => stage.cut(0, changed.remove(drawn % waiting.size).0)
      }
    } catch :too_wide {
      is_refused = true
    }

    changed_text = expected_text([Piece.article] + changed.map(pushed => pushed.1))
    expect is_refused == has_too_many_marks(changed_text)
    if not is_refused { (waiting, text) = (changed, changed_text) }
  }

  expect_lines_read(stage.shown(), text)
}
