fn pieces(wording: Str) -> Text { split(wording).map(token => token.text).join("/") }

test "punctuation around a word is apart from it" {
  expect pieces("“We sailed,” he  said—twice.") == "“/We/sailed/,/”/he/said/—/twice/."
  expect pieces("salt & silk") == "salt/&/silk"
  expect pieces("  ") == ""
}

test "punctuation and accents inside a word are part of it" {
  word = each("king's", "sea-road", "d(omi)ni", "1,000", "cite\u{301}s", "a\u{f1ac}b")
  expect pieces(word) == word
}

test "so are a curly apostrophe, a raised dot, square brackets and a decimal point" {
  word = each("king’s", "col·legi", "d[omi]ni", "2.5")
  expect pieces(word) == word
}

test "brackets around any part of a word belong to it, and those around all of it don't" {
  (open, close) = each(("(", ")"), ("[", "]"), ("⟨", "⟩"), ("<", ">"))
  word = "domini"
  from = each(0..word.size)
  to = each(from + 1..=word.size)
  expanded = "{word[..from]}{open}{word[from..to]}{close}{word[to..]}"
  expected = if to - from == word.size { "{open}/{word}/{close}" } else { expanded }
  expect pieces(expanded) == expected
  expect pieces("{open}{expanded}{close},") == "{open}/{expected}/{close}/,"
}

test "a bracket belongs to a word even if its partner is in the next, or past an apostrophe" {
  expect pieces("th⟨e ki⟩ng [the king]'s") == "th⟨e/ki⟩ng/[/the/king]'s"
  expect pieces("⟨‘A⟩qaba king[s’] (‘sea’)") == "⟨‘A⟩qaba/king[s’]/(/‘/sea/’/)"
}

test "a full stop is part of a word only directly between two letters, or two digits" {
  expect pieces("A.D. left.The") == "A.D/./left.The"
  expect pieces("p.5 5.The m².The so...on go.’The go.\u{2bc}")
    == "p/./5/5/./The/m²/./The/so/./././on/go/./’/The/go/./\u{2bc}"
}

test "two hyphens are a dash, and part the words beside them" {
  expect pieces("sea--road") == "sea/-/-/road"
  expect pieces("se[a-][-r]oad") == "se[a-]/[/-/r]oad"
}

test "outside a word, signs that look different aren't counted together" {
  expect split("‘ ’ ' ⸗ \u{2010} -").map(token => token.key()) == ["‘", "'", "'", "⸗", "-", "-"]
  expect split("\u{2bc}")[0].key() != split("'")[0].key()
}

test "case, and how an accent was typed, don't make a different word" {
  expect Token { text: "Cite\u{301}" }.key() == Token { text: "cité" }.key()
  expect Token { text: "cite" }.key() != Token { text: "cité" }.key()
}

table Keystroke | text: Str {
  letter        | "é"
  digit         | "1"
  space         | " "
  comma         | ","
  hyphen        | "-"
  quote         | "“"
  apostrophe    | "‘"
  full_stop     | "."
  open          | "⟨"
  close         | "⟩"
  soft_hyphen   | "\u{ad}"
}

test "joining gives back what was split, with single spaces" (keys: List<Keystroke>) {
  wording = keys.map(key => key.text).join("")
  expect join(split(wording)) == wording.words().list().join(" ")
}
