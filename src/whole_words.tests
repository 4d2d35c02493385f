// Checks that signs never make two words of one.
import ./helpers { notes_on }

table Apostrophe | text: Str {
  straight       | "'"
  closing        | "’"
  opening        | "‘"
  modifier       | "\u{2bc}"
}

table Hyphen  | text: Str {
  plain       | "-"
  typeset     | "\u{2010}"
  unbreakable | "\u{2011}"
  double      | "⸗"
  hebrew      | "\u{5be}"
  full_width  | "\u{ff0d}"
}

table Brackets | open: Str | close: Str {
  round        | "("       | ")"
  square       | "["       | "]"
  angle        | "⟨"       | "⟩"
  typed_angle  | "<"       | ">"
}

table Letters | text: Str {
  one         | "a"
  abbreviated | "a.a"
  accented    | "e\u{301}.\u{f1ac}.a"
}

table Link          | text: Str {
  direct            | ""
  apostrophe        | "'"
  hyphen            | "-"
  hyphen_apostrophe | "-'"
  apostrophe_hyphen | "'-"
}

// Part of a word, or all of one if it isn't in brackets.
type Spelling =
  | letters(Letters)
  | linked(Spelling, Link, Spelling)
  | bracketed(Brackets, Spelling)
  | bracketed_start(Brackets, Spelling, Link, Spelling)  // as in [sea-]road
  | bracketed_link(Brackets, Spelling, Link, Spelling)   // as in sea[-]road
  | bracketed_end(Brackets, Spelling, Link, Spelling)    // as in sea[-road]

fn Spelling.typed(self) -> Text {
  match self {
    :letters(letters) => letters.text
    :linked(start, link, end) => "{start.typed()}{link.text}{end.typed()}"
    :bracketed(pair, inside) => "{pair.open}{inside.typed()}{pair.close}"
    :bracketed_start(pair, start, link, end) =>
      "{pair.open}{start.typed()}{link.text}{pair.close}{end.typed()}"
    :bracketed_link(pair, start, link, end) =>
      "{start.typed()}{pair.open}{link.text}{pair.close}{end.typed()}"
    :bracketed_end(pair, start, link, end) =>
      "{start.typed()}{pair.open}{link.text}{end.typed()}{pair.close}"
  }
}

type Word = Spelling where it is not :bracketed(_, _) | :letters(:one)

test "no piece of a word is counted as an occurrence" (
  word: Word,
  apostrophe: Apostrophe,
  hyphen: Hyphen,
) {
  typed = word.typed().replace("'", apostrophe.text).replace("-", hyphen.text)
  expect notes_on("{typed} \{A: a | B: one} a", copies: "AB") == ["1  a¹] one B"]
}

test "a word is quoted and counted whole, whichever apostrophe and hyphen it has" (
  word: Word,
  apostrophe: Apostrophe,
  hyphen: Hyphen,
  around: Brackets,
) {
  typed = word.typed().replace("'", apostrophe.text).replace("-", hyphen.text)
  body = "{word.typed()} {around.open}‘\{A: {typed} | B: one}’{around.close}."
  expect notes_on(body, copies: "AB") == ["1  {typed}²] one B"]
}
