import ./helpers { edition_of, notes_on, parsed }

test "there are no notes where the copies agree" {
  expect notes_on(each("", "the sea", `the {AB: sea | CD: sea}`)) == []
}

test "a note is worded from the base's side" {
  body = `the {A: red | B D: old | C:} city`
  expect notes_on(body, base: 0) == ["1  red] old BD; om. C"]
  expect notes_on(body, base: 1) == ["1  old] red A; om. C"]
  expect notes_on(body, base: 2) == ["1  the ^] add. red A; add. old BD"]
}

test "a note has only the words that differ, and has them whole" {
  expect notes_on(`{*: the great red city | B: the great old city},`) == ["1  red] old B"]
  expect notes_on(`to “Cambalu{*: c | B: k}”`) == ["1  Cambaluc] Cambaluk B"]
  expect notes_on(`it {*: blew | B:}, and`) == ["1  blew] om. B"]
  expect notes_on(`we sailed{*: , | B: .} then`) == ["1  sailed,] sailed. B"]
}

test "a word that begins or ends in brackets is quoted whole" {
  expect notes_on(`{*: dom(inus) | B: dom(ini)},`) == ["1  dom(inus)] dom(ini) B"]
  expect notes_on(`{*: th[e] | B: th[y]}`) == ["1  th[e]] “th[y]” B"]
  expect notes_on(`{*: (con)tra | B: (ex)tra}`) == ["1  (con)tra] (ex)tra B"]
}

test "a piece of a word isn't an occurrence" {
  expect notes_on(`In A.D. 1271 {*: a | B: one} man rode a mile.`) == ["1  a¹] one B"]
  expect notes_on(`The Khan, i.e. the king, said {*: I | B: we} might go as I wished.`)
    == ["1  I¹] we B"]
  expect notes_on(`From San‘a {*: a | B: one} man rode a mile.`) == ["1  a¹] one B"]
  expect notes_on(`⟨T⟩he king said {*: he | B: she} would go as he wished.`) == ["1  he¹] she B"]
  expect notes_on(`<T>he king said {*: he | B: she} would go.`) == ["1  he] she B"]
  road = each("sea-[r]oad", "sea⸗road")
  expect notes_on("By the {road} the \{*: sea | B: lake} meets the sea.") == ["1  sea¹] lake B"]
}

test "a word is the same with any apostrophe inside it" {
  expect notes_on("We saw the king\u{2bc}s men and the \{*: king's | B: queen's} horse.")
    == ["1  king's²] queen's B"]
}

test "a word with a sign inside it is quoted whole" {
  expect notes_on(`We saw the {*: Ka‘ba | B: Ka‘bah} there.`) == ["1  Ka‘ba] Ka‘bah B"]
  expect notes_on(`{*: k[ing]'s | B: k[ing]'z}`) == ["1  k[ing]'s] “k[ing]'z” B"]
}

test "an occurrence is counted in the line that's printed" {
  body = `{A: the | *: a} king and {*: the | C: his} queen`
  expect notes_on(body, base: 0) == ["1  the¹] a BCD", "1  the²] his C"]
  expect notes_on(body, base: 1) == ["1  a] the A", "1  the] his C"]
}

test "words that look the same are counted together" {
  expect notes_on("Cam\u{ad}baluc or \{*: Cambaluc | B:}") == ["1  Cambaluc²] om. B"]
  expect notes_on(`king's or {*: king’s | B:}`) == ["1  king’s²] om. B"]
}

test "a typeset hyphen doesn't make another occurrence" {
  expect notes_on("sea\u{2011}road \{*: sea | B:} to sea") == ["1  sea¹] om. B"]
}

test "a note isn't located by a mark that can't be seen" {
  expect notes_on("sea,\u{200f} \{*: | B: so} on") == ["1  sea,\u{200f} ^] add. so B"]
}

test "words may be added at the start of a line, or be the whole of it" {
  expect notes_on("\{*: | B: So} we left\n\{*: | B: Amen.}")
    == ["1  ^ we] add. So B", "2  ^] add. Amen. B"]
}

test "a lost copy is named in each note, and apart from one that omits" {
  expect notes_on(`{lost B} the {*: red | C:} city`).last() == "1  red] om. C; lac. B"
  expect notes_on(`{lost B} the {*: | C: red} city`).last() == "1  the ^] add. red C; lac. B"
}

test "a reading can't pass for a loss or for two readings" {
  expect notes_on(`au {*: port | B: lac. | C: x D; y}`) == ["1  port] “lac.” B; “x D; y” C"]
}

test "a copy's own quotation marks can't pass for the note's" {
  expect notes_on(`{*: sea | B: “land | C: sky”}`) == ["1  sea] ““land” B; sky” C"]
  expect notes_on(`{*: sea | C: land B; sky}`) == ["1  sea] “land B; sky” C"]
  expect notes_on(`{*: port | B: lac. | C: “lac.”}`) == ["1  port] “lac.” B; ““lac.”” C"]
}

test "a reading can't pass for an omission, an addition or the end of a lemma" {
  expect notes_on(`{*: sea | B: om. | C: add. x | D: x]}`)
    == ["1  sea] “om.” B; “add. x” C; “x]” D"]
}

test "the text's own caret can't pass for a point" {
  expect notes_on(`was {lost B}{resumes B} ^ fair`) == ["1  was ^] lac. B"]
  expect notes_on(`{lost B} was ^ {resumes B} fair`) == ["1  was “^”] lac. B"]
}

test "a copy's own dots or superscript can't pass for the edition's words" {
  expect notes_on(`{*: salt and silk | B: salt … silk}`) == ["1  salt … silk] “salt … silk” B"]
  expect notes_on(`m {*: m | B: m²}`) == ["1  m²] “m²” B"]
}

test "a loss has a note of its own, even where the survivors agree" {
  expect notes_on("the sea \{lost B D} and the\nland and the \{resumes B D} sky of the north")
    == ["1–2  and … the¹] lac. BD"]
  expect notes_on(`one {lost B} two {lost C} three {resumes B} four`)
    == ["1  two three] lac. B", "1  three four] lac. C"]
}

test "a loss of the base says whose words are printed" {
  expect notes_on(`one {lost A} two {lost B} three {resumes A B} four`)
    == ["1  two] lac. A (text from B)", "1  three] lac. AB (text from C)"]
  expect notes_on(`{lost A B C} one`) == ["1  one] lac. ABC (text from D)"]
}

test "a loss where the edition has no words is still noted" {
  expect notes_on(`one {lost B}{resumes B} two`, base: each(0, 1)) == ["1  one ^] lac. B"]
  expect notes_on(`one {lost ABCD}{resumes ABCD} two`) == ["1  ⟨***⟩] lac. ABCD"]
}

test "an omission that runs on takes one note" {
  expect notes_on("we \{*: came to Acre | B:}\n\{*: and then we | B:} left")
    == ["1–2  came … we] om. B"]
}

test "notes stay apart unless they're one omission by the same copies" {
  expect notes_on(`{*: one | B:}, {*: two | B:}`) == ["1  one] om. B", "1  two] om. B"]
  expect notes_on(`{*: one | B:} {*: two | BC:}`) == ["1  one] om. B", "1  two] om. BC"]
  expect notes_on(`{*: one | B: x} {*: two | B: x}`) == ["1  one] x B", "1  two] x B"]
  expect notes_on(`{*: one | B:} {lost B}{resumes B} {*: two | B:}`)
    == ["1  one] om. B", "1  one ^] lac. B", "1  two] om. B"]
}

test "a loss comes before a disagreement that begins with it" {
  expect notes_on(`{lost B} {*: red | C:}`) == ["1  red] lac. B", "1  red] om. C; lac. B"]
}

test "a loss that begins on a line that the base omits is listed under the line that it gives" {
  expect notes_on("\{lost B} \{*: | C: one}\ntwo") == ["1  ^] add. one C; lac. B", "2  two] lac. B"]
}

test "only the base's loss is split where the lender changes" {
  expect notes_on(`{lost D} one {lost A} two {lost B} three`)
    == ["1  one … three] lac. D", "1  two] lac. A (text from B)", "1  three] lac. AB (text from C)"]
}

test "line numbers and notes are in columns, with one blank line between sections" {
  body = "\n" + "on\n".repeat(8) + "\{lost B} to\n\{A: Acre | C: Tyre}"
  page = edition_of(parsed(body), 0)
  expect page.starts_with("A  (base)\nB\nC\n\n 1  on\n")
  expect page.ends_with(
    "\n 9  to\n10  Acre\n\nNotes\n9–10  to Acre] lac. B\n10    Acre] Tyre C; lac. B\n"
  )
}

test "a stretch has one note, shared by the copies that omit just the same run" {
  expect notes_on("we \{omits D B} came to\n\nAcre \{rejoins B D} at last")
    == ["1–2  came … Acre] om. BD (whole stretch)"]
  expect notes_on(`{omits B} one {rejoins B} {omits B} two {rejoins B}`)
    == ["1  one two] om. B (whole stretch)"]
  expect notes_on(`{omits B} one {omits C} two {rejoins B} three {rejoins C}`)
    == ["1  one two] om. B (whole stretch)", "1  two three] om. C (whole stretch)"]
}

test "only the base's run is split where the lender changes" {
  expect notes_on(`{omits A D} one {omits B} two {rejoins A B D}`) == [
    "1  one] om. A (whole stretch, text from B)",
    "1  one two] om. D (whole stretch)",
    "1  two] om. AB (whole stretch, text from C)",
  ]
}

test "a stretch has a note only if some copy has words in it" {
  expect notes_on(`one {omits B} ` + each("", `{*:}`) + ` {rejoins B} two`, base: each(0, 1)) == []
  expect notes_on(`one {omits B} {lost C}{resumes C} {rejoins B}`, base: each(0, 1))
    == ["1  one ^] lac. C"]
  expect notes_on(`one {omits B} {*: | C: two} {rejoins B}`, base: each(0, 1))
    == ["1  one ^] om. B (whole stretch)", "1  one ^] add. two C; om. B"]
}

test "a loss with no text breaks only the lost copy's run" {
  expect notes_on(`{omits B C} one {lost B}{resumes B} two {rejoins B C}`) == [
    "1  one] om. B (whole stretch)",
    "1  one two] om. C (whole stretch)",
    "1  one ^] lac. B",
    "1  two] om. B (whole stretch)",
  ]
  expect notes_on(`{omits B C} one {lost B}{resumes B} {rejoins B C}`)
    == ["1  one] om. BC (whole stretch)", "1  one ^] lac. B"]
}

test "only the copies that have a stretch decide what a note in it quotes" {
  expect notes_on(`{omits B} {A: sea | CD: sea} {*: the red city | C: the old city} {rejoins B}`)
    == ["1  sea … city] om. B (whole stretch)", "1  red] old C; om. B"]
}

test "in a stretch, one om. comes after the other readings and before lac." {
  expect notes_on(`{omits D} {A: red | B: | C: old} {rejoins D}`).last() == "1  red] old C; om. BD"
  expect notes_on(`{lost B} {omits C} {A: red | D: old} {rejoins C}`).last()
    == "1  red] old D; om. C; lac. B"
  expect notes_on(`{A: red | B: | *: old}`) == ["1  red] om. B; old CD"]
}

test "an omission that runs on inside a stretch takes one note" {
  expect notes_on(`{omits B} {*: one | C:} {*: two | C:} {rejoins B} {*: three | BC:}`)
    == ["1  one two] om. B (whole stretch)", "1  one two] om. BC", "1  three] om. BC"]
}

test "of notes that begin together, losses come first, then stretches, then disagreements" {
  expect notes_on(`{omits C} {omits B} {lost D} one {rejoins C} two {rejoins B}`)
    == ["1  one two] lac. D", "1  one two] om. B (whole stretch)", "1  one] om. C (whole stretch)"]
  expect notes_on(`{omits B} {lost D} {A: red | C: old} {rejoins B}`)
    == ["1  red] lac. D", "1  red] om. B (whole stretch)", "1  red] old C; om. B; lac. D"]
}
