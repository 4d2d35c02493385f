import ./helpers { header, mistake_in, parsed, recovered }
import ./markup

test "a copy that omits a stretch has nothing there: no common text, * reading or gap" {
  expect recovered(`one {omits B} two {*: three | C: tree} {rejoins B} four`)
    == ["one two three four", "one four", "one two tree four"]
  expect recovered(`{omits B, C}one {rejoins B}two{rejoins C}`) == ["one two", "two", ""]
}

test "a copy that omits a stretch has its lines and paragraphs as for any omission" {
  expect recovered("one\n\{omits B}\ntwo\n\nthree\n\{rejoins B}\nfour")[1] == "one\n\nfour"
  expect recovered("one \{omits B} two\nthree \{rejoins B} four")[1] == "one\nfour"
  expect parsed("one\n\{omits B}\ntwo\n\{rejoins B} \{lost C}\nthree").lines.size == 3
}

test "a copy that's lost in a stretch is only lost, and omits the rest if it resumes" {
  expect recovered(`a {omits B} b {lost B} c {resumes B} d {rejoins B} e`)[1] == "a ⟨***⟩ e"
  expect recovered(`a {lost B} b {omits B} c {rejoins B} d {resumes B} e`)[1] == "a ⟨***⟩ e"
  expect recovered(`a {omits B} b {lost AC}{resumes AC} c {rejoins B} d`)
    == ["a b ⟨***⟩ c d", "a d", "a b ⟨***⟩ c d"]
}

test "every copy that \{only} doesn't name omits its stretch" {
  expect recovered(`one {only B C} two {*: three | C: tree} {end only} four`)
    == ["one four", "one two three four", "one two tree four"]
  expect markup.parse("@copy A\n\{only A}\n@copy B\none\n\{end only}\ntwo").recover(1) == "two\n"
}

test "a copy omits wherever any stretch says so" {
  expect recovered(`a {omits A B} b {rejoins B} {only A B} c {rejoins A} d {end only} e`)
    == ["a d e", "a c d e", "a b e"]
  expect recovered(`a {only B} {omits A} b {rejoins A} c {omits C} {end only} d {rejoins C}`)
    == ["a d", "a b c d", "a"]
}

test "mistakes in marking a stretch" {
  expect mistake_in(header + `{omits B} x {omits C B}`) == "4:13: B's last \{omits} is still open"
  expect mistake_in(header + `{omits B} x {rejoins BC}`) == `4:13: there's no {omits C} to close`
  expect mistake_in(header + "x \{omits B C}\n\{omits A} \{rejoins B} y")
    == `4:3: this stretch is never closed by {rejoins C}`
  expect mistake_in(header + each(`Jeru{omits B}salem`, `Acre{omits B}—`))
    == "4:14: a stretch can't split a word or its punctuation; mark it at a space"
  expect mistake_in(header + `{*: x {omits B} y}`)
    == `4:1: this place has to be closed before the next {`
  expect mistake_in(header + `{omits}`) == "4:7: expected a copy's letter"
  expect mistake_in(header + `{omits D}`) == "4:8: there's no copy D"
}

test "mistakes in marking what only some copies have" {
  expect mistake_in(header + `{only A B} x {only A}`)
    == `4:14: the last {only} is still open; inside it, use {omits}`
  expect mistake_in(header + `{omits B} x {end only}`) == `4:13: there's no {only} to close`
  expect mistake_in(header + `{only A} x {rejoins B}`) == `4:12: there's no {omits B} to close`
  expect mistake_in(header + "x \{only A}\ny \{omits B}")
    == `4:3: this stretch is never closed by {end only}`
  expect mistake_in(header + "x \{omits B}\ny \{only A}")
    == `4:3: this stretch is never closed by {rejoins B}`
  expect mistake_in(header + `{only A} x {end only A}`) == "4:22: expected } after end only"
  expect mistake_in(header + `{only}`) == "4:6: expected a copy's letter"
  expect mistake_in(header + `{only A} {*: x | B: y}`)
    == "4:10: B omits this whole stretch, so a place can't name it"
  expect mistake_in(header + `{only A} ` + each(`{lost A}  x`, `{omits A} x`))
    == "4:20: every copy is omitting or lost here, so none can have this text"
}

test "mistakes inside a stretch" {
  expect mistake_in(header + `{omits B} {*: x | B:` + each("}", " y}"))
    == "4:11: B omits this whole stretch, so a place can't name it"
  expect mistake_in(header + `{omits B} {AC: x | *: y}`)
    == "4:11: no copy that has this stretch is left to have the * reading"
  expect mistake_in(
    header + each(`{omits A B C}       `, `{omits AB} {lost C} `) + each("x", `{*:}`)
  ) == "4:21: every copy is omitting or lost here, so none can have this text"
}

test "an unused * is blamed on a stretch even if the omitting copy is lost too" {
  expect mistake_in(header + `{omits B} {lost B} {AC: x | *: y}`)
    == "4:20: no copy that has this stretch is left to have the * reading"
  expect mistake_in(header + `{only ABC}{lost B} {AC: x | *: y}`)
    == "4:20: no surviving copy is left to have the * reading"
}
