// Checks that signs never make two words of one, or one word of two.
import ./helpers { edition_of, notes_on, parsed }

table Apostrophe | text: Str {
  straight       | "'"
  closing        | "’"
  opening        | "‘"
  modifier       | "\u{2bc}"
}

table Hyphen  | text: Str {
  plain       | "-"
  typeset     | "\u{2010}"
  unbreakable | "\u{2011}"
  double      | "⸗"
  hebrew      | "\u{5be}"
  full_width  | "\u{ff0d}"
}

table Brackets | open: Str | close: Str {
  round        | "("       | ")"
  square       | "["       | "]"
  angle        | "⟨"       | "⟩"
  typed_angle  | "<"       | ">"
}

table Letters | text: Str {
  one         | "a"
  abbreviated | "a.a"
  accented    | "e\u{301}.\u{f1ac}.a"
}

table Link          | text: Str {
  direct            | ""
  apostrophe        | "'"
  hyphen            | "-"
  hyphen_apostrophe | "-'"
  apostrophe_hyphen | "'-"
}

// Part of a word, or all of one if it isn't in brackets.
type Spelling =
  | letters(Letters)
  | linked(Spelling, Link, Spelling)
  | bracketed(Brackets, Spelling)
  | bracketed_start(Brackets, Spelling, Link, Spelling)  // as in [sea-]road
  | bracketed_link(Brackets, Spelling, Link, Spelling)   // as in sea[-]road
  | bracketed_end(Brackets, Spelling, Link, Spelling)    // as in sea[-road]

fn Spelling.typed(self) -> Text {
  match self {
    :letters(letters) => letters.text
    :linked(start, link, end) => "{start.typed()}{link.text}{end.typed()}"
    :bracketed(pair, inside) => "{pair.open}{inside.typed()}{pair.close}"
    :bracketed_start(pair, start, link, end) =>
      "{pair.open}{start.typed()}{link.text}{pair.close}{end.typed()}"
    :bracketed_link(pair, start, link, end) =>
      "{start.typed()}{pair.open}{link.text}{pair.close}{end.typed()}"
    :bracketed_end(pair, start, link, end) =>
      "{start.typed()}{pair.open}{link.text}{end.typed()}{pair.close}"
  }
}

type Word = Spelling where it is not :bracketed(_, _) | :letters(:one)

test "no piece of a word is counted as an occurrence" (
  word: Word,
  apostrophe: Apostrophe,
  hyphen: Hyphen,
) {
  typed = word.typed().replace("'", apostrophe.text).replace("-", hyphen.text)
  expect notes_on("{typed} \{A: a | B: one} a", copies: "AB") == ["1  a¹] one B"]
}

test "a word is quoted and counted whole, whichever apostrophe and hyphen it has" (
  word: Word,
  apostrophe: Apostrophe,
  hyphen: Hyphen,
  around: Brackets,
) {
  typed = word.typed().replace("'", apostrophe.text).replace("-", hyphen.text)
  body = "{word.typed()} {around.open}‘\{A: {typed} | B: one}’{around.close}."
  expect notes_on(body, copies: "AB") == ["1  {typed}²] one B"]
}

// One of each sort that may be inside a word or a number, and one that never is.
const signs: List<Text> = ["", "⸗", "‘", "⟨", ".", ",", "\u{ad}", "—"]

// Whether a reader takes two letters, or two digits, with this between them for one word.
fn reads_as_one(neighbor: Str, between: Str) -> Bool {
  seen = between.replace("\u{ad}", "")
  seen.replace("⟨", "") is "" | "⸗" | "‘" | "⸗‘" | "‘⸗"
    or seen == "."
    or (seen == "," and neighbor == "1")
}

// Each digit stands for a sign, and each _ for a word that B omits.
const layouts: List<Text> = [
  "1 _23", "12_ 3", "1_ _23", "12_ _3", "1 _2_ 3", " _123_ ", "1_ 2 _3", "1_ 2_ 3", "1 _2 _3",
  " _1 _2_ 3_ ",
]

test "two words stay two, whatever signs and omitted words are between them" {
  neighbor = each("a", "1")
  layout = each(layouts).replace("_", `{A: sea | B:}`).replace("1", each(signs))
  for second in signs {
    for third in signs {
      body = neighbor + layout.replace("2", second).replace("3", third) + neighbor
      collated = parsed(body, copies: "AB")
      wording = collated.recover(1)
      expect not reads_as_one(neighbor, wording.trim_prefix(neighbor).trim_suffix("{neighbor}\n"))
      expect edition_of(collated, 1).contains("\n1  {wording}")
    }
  }
}
