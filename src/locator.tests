import ./draft { Word }
import ./helpers { parsed }

fn locator_for(body: Str) -> Locator { Locator(Edition(parsed(body, copies: "A"), 0)) }

fn lemma_in(line: Str, from: Size, to: Size) -> Text {
  located = locator_for(line)
  located.lemma(located.span(0, from, to))
}

test "a repeated word is numbered, whatever its case and punctuation" {
  line = "The sea, the sea and their ships"
  expect lemma_in(line, 0, 1) == "The¹"
  expect lemma_in(line, 3, 4) == "the²"
  expect lemma_in(line, 1, 3) == "sea¹,"
  expect lemma_in(line, 6, 7) == "their"
  expect lemma_in("on ".repeat(12), 9, 10) == "on¹⁰"
}

const unseen_marks: List<Char> = "\u{ad}\u{200b}\u{200d}\u{200e}\u{2060}\u{fe00}".char_list()

// Each changes how a character is typed, but not what a reader takes it for.
type Retyping = typeset | unbreakable | mark_before(u8) | mark_after(u8)

fn Retyping.apply(self, typed: Str) -> Text {
  match self {
    :typeset => typed.replace("'", "’").replace("-", "\u{2010}")
    :unbreakable => typed.replace("-", "\u{2011}")
    :mark_before(mark) => "{unseen_marks[Int(mark) % unseen_marks.size]}{typed}"
    :mark_after(mark) => "{typed}{unseen_marks[Int(mark) % unseen_marks.size]}"
  }
}

fn as_read(text: Str) -> Text {
  var seen = text.replace("’", "'").replace("\u{2010}", "-").replace("\u{2011}", "-")
  for mark in unseen_marks { seen = seen.replace("{mark}", "") }
  seen
}

test "lines that look the same are cited in the same way" (
  words: List<Word>,
  changes: List<(u16, Retyping)>,
) {
  line = (words + [:the]).map(word => word.text).join(" ").replace(" 's", "'s")
  var typed = line.char_list().map(c => "{c}")
  for (position, change) in changes {
    at = Int(position) % typed.size
    typed[at] = change.apply(typed[at])
  }

  plain = locator_for(line)
  retyped = locator_for(typed.join(""))
  expect retyped.tokens.size == plain.tokens.size
  for at in 0..plain.tokens.size {
    for span in [plain.span(0, at, at), plain.span(0, at, at + 1)] {
      expect as_read(retyped.lemma(span)) == plain.lemma(span)
    }
  }
}

test "only a word's own line counts" {
  located = locator_for("the sea\nthe land and the sea")
  expect located.lemma(located.span(0, 0, 1)) == "the"
  across = located.span(0, 1, 2).through(located.span(1, 0, 4))
  expect across.line_numbers() == "1–2"
  expect located.lemma(across) == "sea … the²"
}

test "a span over several lines quotes from its first and its last" {
  located = locator_for("sea sea —\nsea sea land\n— on")
  expect located.lemma(located.span(0, 2, 3).through(located.span(1, 0, 3))) == "— … land"
  expect located.lemma(located.span(1, 1, 3).through(located.span(2, 0, 1))) == "sea² … —"
  expect located.lemma(located.span(0, 2, 3).through(located.span(1, 0, 1))) == "— sea¹"
}

test "a span of more than two words is given by its ends" {
  expect lemma_in("we came, saw and left.", 1, 4) == "came, saw"
  expect lemma_in("we came, saw and left.", 0, 4) == "we … saw"
  expect lemma_in("we came, saw and left.", 1, 7) == "came … left."
}

test "a sign that stands alone is numbered like a word" {
  expect lemma_in("salt & silk & gold", 3, 4) == "&²"
}

test "a word's own superscript is set apart" {
  expect lemma_in("m m m²", 1, 2) == "m²"
  expect lemma_in("m m m²", 2, 3) == "“m²”"
}

test "a point follows the word before it, or else comes before the first" {
  expect lemma_in("on and on, home", 4, 4) == "on², ^"
  expect lemma_in("“on and on", 1, 1) == "^ on¹"
  expect lemma_in("* *", 1, 1) == "*¹ ^"
  expect lemma_in("* *", 0, 0) == "^ *¹"
  expect lemma_in(`{A:}`, 0, 0) == "^"
}

test "a point on another line doesn't stretch a span" {
  located = locator_for("one\ntwo\nthree")
  expect located.span(0, 1, 1).through(located.span(1, 0, 1)).through(located.span(2, 0, 0))
    == located.span(1, 0, 1)
}
